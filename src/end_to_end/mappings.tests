// What `check` and `init` say about a mapping.
import server/scenarios { CommandResult, run_command, write_file }
import ./tool { refusal, with_tool }

test "check prints each rule's joins" with scenarios {
  with_tool(() => {
    write_file("copy.map", "source s(a) target t(a, b) rule copy: s(x) -> t(x, _)")
    expect run_command("check copy.map")
      == CommandResult { stdout: "rule copy\n  for each new row of s\n  look for t by (a)\n" }
  })
}

test "check says where a mapping's mistake is" with scenarios {
  with_tool(() => {
    write_file("bad.map", "source s(a)\nrule r: s(x) -> t(x)")
    expect run_command("check bad.map")
      == refusal("bad.map:2:17: no table called t has been declared")
    expect run_command("check absent.map")
      == CommandResult { exit_code: 3, stderr: "exchange: absent.map: no such file or folder\n" }
  })
}

const endless = "target staff(name, boss) rule boss: staff(_, b) -> staff(b, _)"

const endless_message = """
  endless.map: these rules could invent placeholders forever:
    rule boss invents staff.boss for each staff.boss
  """

test "check refuses a cycle that creates placeholders" with scenarios {
  with_tool(() => {
    write_file("endless.map", endless)
    expect run_command("check endless.map") == refusal(endless_message)
  })
}

test "check refuses a cycle that another rule feeds from a source" with scenarios {
  with_tool(() => {
    write_file("endless.map", "source person(name) {endless} rule hire: person(n) -> staff(n, _)")
    expect run_command("check endless.map") == refusal(endless_message)
  })
}

test "a mapping whose cycle creates placeholders gets no store, so nothing can be loaded"
    with scenarios {
  with_tool(() => {
    write_file("endless.map", endless)
    expect run_command("init db endless.map") == refusal(endless_message)
    expect run_command("load db north north.csv")
      == refusal("there's no store there, so run init first")
  })
}
