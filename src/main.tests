// These tests run the real main on a simulated machine.
import server/scenarios { CommandResult, check_all_or_nothing, run_command, write_file }

const example = embed "../example/"

fn with_tool(scene: fn()) {
  scenarios.run(main, autostart: false, () => {
    for (name, contents) in example { write_file(name, contents) }
    scene()
  })
}

// Returns what a command prints, which has to succeed.
fn output(command: Str) -> Text {
  ran = run_command(command)
  expect ran.stderr == "" and ran.exit_code == 0
  ran.stdout
}

fn load_example() {
  _ = output("init db inventory.map")
  for table in ["north", "south", "models"] { _ = output("load db {table} {table}.csv") }
}

fn refusal(message: Str) -> CommandResult {
  CommandResult { exit_code: 2, stderr: "exchange: {message}\n" }
}

test "check says where a mapping's mistake is" with scenarios {
  with_tool(() => {
    write_file("bad.map", "source s(a)\nrule r: s(x) -> t(x)")
    expect run_command("check bad.map")
      == refusal("bad.map:2:17: no table called t has been declared")
    expect run_command("check absent.map")
      == CommandResult { exit_code: 3, stderr: "exchange: absent.map: no such file or folder\n" }
  })
}

const endless = "target staff(name, boss) rule boss: staff(_, b) -> staff(b, _)"

const endless_message = """
  endless.map: these rules could invent placeholders forever:
    rule boss invents staff.boss for each staff.boss
  """

test "check refuses a cycle that creates placeholders" with scenarios {
  with_tool(() => {
    write_file("endless.map", endless)
    expect run_command("check endless.map") == refusal(endless_message)
  })
}

test "check prints each rule's joins" with scenarios {
  with_tool(() => {
    write_file("copy.map", "source s(a) target t(a, b) rule copy: s(x) -> t(x, _)")
    expect run_command("check copy.map")
      == CommandResult { stdout: "rule copy\n  for each new row of s\n  look for t by (a)\n" }
  })
}

test "such a mapping gets no store, so nothing can be loaded" with scenarios {
  with_tool(() => {
    write_file("endless.map", endless)
    expect run_command("init db endless.map") == refusal(endless_message)
    expect run_command("load db north north.csv")
      == refusal("there's no store there, so run init first")
  })
}

test "a load is kept, and a bad one changes nothing" with scenarios {
  with_tool(() => {
    expect output("init db inventory.map") == ""
    expect output("load db north north.csv") == "north: 3 rows\n"
    expect output("load db north north.csv") == "north: 3 rows, as before\n"
    expect run_command("load db north south.csv")
      == refusal("south.csv:1: there's no column called serial")
    expect run_command("load db location north.csv")
      == refusal("the mapping has no source called location")
    expect output("status db")
      == "north: 3 rows from north.csv\nsouth: not loaded\nmodels: not loaded\n"
  })
}

test "whatever fails, init makes a whole store or none" with scenarios {
  with_tool(() => check_all_or_nothing("init db inventory.map", reads: ["status db"]))
}

test "whatever fails, a table has its old rows or its new ones" with scenarios {
  with_tool(() => {
    load_example()
    write_file("new.csv", "serial,kind,room\nSN9,desk,Attic")
    check_all_or_nothing("load db north new.csv", reads: ["status db"])
  })
}
