// A damaged store is reported, and each message's remedy mends it.
import system
import server/scenarios { CommandResult, run_command, write_file }
import ../instance { Firing, Step }
import ../source { SourceFile }
import ../store
import ./stores {
  chase_corrected_february, chase_two_sites, corrected_equipment, example_equipment,
  example_locations, example_unknowns, fixes_header, load_example, two_sites,
}
import ./tool { Damage, damage, damage_report, output, with_tool }

const whole_store_commands = [
  "status db", "chase db", "conflicts db", "show db equipment", "unknowns db", "export db --to o",
]

const checkpoints_remedy = "run chase --restart"

// Each command that speaks for the whole store has to report the file. So does `corrections`,
// unless the file holds checkpoints, which it doesn't read.
fn expect_reported(file: Str, remedy: Str) {
  report = damage_report(file, remedy)
  for command in whole_store_commands { expect run_command(command) == report }
  if remedy != checkpoints_remedy { expect run_command("corrections db") == report }
}

test "any damage to any file is reported by each command that speaks for the whole store"
    with scenarios {
  with_tool(() => {
    load_example()
    _ = output("chase db")
    (name, remedy) = each(
      ("manifest", "make a new store"),
      ("data-1", "load the source north again"),
      ("data-2", "load the source south again"),
      ("data-3", "load the source models again"),
      ("data-4", checkpoints_remedy),
    )
    damage("db/{name}", each(Damage.all))
    expect_reported(name, remedy)
  })
}

test "damage to one of a source's files names that file, and no other is added beside it"
    with scenarios {
  with_tool(() => {
    chase_two_sites()
    (file, name, other) = each(("data-1", "hq.csv", "annex.csv"), ("data-2", "annex.csv", "hq.csv"))
    damage("db/{file}", each(Damage.all))
    remedy = "load {name} into the source north again, with --add"
    expect_reported(file, remedy)
    for added in ["north.csv", other] {
      expect run_command("load db north {added} --add") == damage_report(file, remedy)
    }

    expect output("load db north {other}") == "north: 2 rows, so the chase will start again\n"
  })
}

test "damaged corrections are reported, and correcting again mends or clears them" with scenarios {
  with_tool(() => {
    chase_corrected_february()
    damage("db/data-2", each(Damage.all))
    expect_reported("data-2", "run correct again")

    expect output("load db north feb.csv") == "north: 6 rows, as before\n"
    if each(false, true) {
      expect output("correct db fixes.csv") == "6 corrections, so the chase will start again\n"
      _ = output("chase db")
      expect output("show db equipment") == corrected_equipment
    } else {
      write_file("none.csv", fixes_header)
      expect output("correct db none.csv") == "0 corrections, so the chase will start again\n"
      expect run_command("chase db").exit_code == 1
    }
  })
}

test "init and load give the remedy for a damaged manifest" with scenarios {
  with_tool(() => {
    load_example()
    damage("db/manifest", :changed)
    for command in ["init db inventory.map", "load db north north.csv"] {
      expect run_command(command) == damage_report("manifest", "make a new store")
    }
  })
}

test "a store that has lost its manifest is reported as damaged" with scenarios {
  with_tool(() => {
    load_example()
    damage("db/manifest", :lost)
    expect run_command("status db") == damage_report("manifest", "make a new store")
  })
}

test "damaged checkpoints are reported, and a restart replaces them" with scenarios {
  with_tool(() => {
    load_example()
    first = output("chase db")
    write_file("db/data-4", "damaged")
    expect run_command("chase db") == damage_report("data-4", checkpoints_remedy)
    expect output("chase db --restart") == first
  })
}

test "a damaged source and damaged checkpoints each say how to mend them" with scenarios {
  with_tool(() => {
    write_file(
      "chain.map",
      """
        source item(serial, site)
        target equipment(serial, room) target room(name, building) target building(name, site)
        rule r: item(i, s) -> exists r, b: building(b, s), room(r, b), equipment(i, r)
        """,
    )
    write_file("item.csv", "serial,site\nSN1,North\nSN2,North\n")
    expect output("init db chain.map") == ""
    expect output("load db item item.csv") == "item: 2 rows\n"

    write_file("db/data-1", "x")
    expect run_command("status db") == damage_report("data-1", "load the source item again")
    expect output("load db item item.csv") == "item: 2 rows\n"
    rounds = "round 1: 2 firings, 0 merges\nfinished after 1 round\n"
    expect output("chase db") == rounds

    write_file("db/data-3", "x")
    expect run_command("show db building") == damage_report("data-3", checkpoints_remedy)
    expect output("chase db --restart") == rounds
    expect output("show db building") == "name,site\n?3,North\n?4,North\n"
  })
}

test "--add mends a source's only file, but adds nothing beside it" with scenarios {
  with_tool(() => {
    load_example()
    damage("db/data-1", each(Damage.all))
    expect run_command("load db north north-feb.csv --add")
      == damage_report("data-1", "load the source north again")
    expect output("load db north north.csv --add")
      == "north: 3 rows from north.csv in place of 3, 3 in all\n"
    _ = output("chase db")
    expect output("show db equipment") == example_equipment
  })
}

// Runs the command. If it reports damage, does just what the message says, and tries it again.
fn run_with_remedies(command: Str, edit remedies: Set<Text>) {
  ran = run_command(command)
  if ran.exit_code == 0 { return }

  remedy = ran.stderr.trim().cut_text(" is damaged, so ").1 else "nothing"
  expect ran.exit_code == 3 and remedies.add(remedy)
  match remedy.words().list() {
    ["load", "the", "source", table, "again"] => _ = output("load db {table} {table}.csv")
    ["load", name, "into", "the", "source", table, "again,", "with", "--add"] =>
      _ = output("load db {table} {name} --add")
    ["run", "chase", "--restart"] => run_with_remedies("chase db --restart", edit remedies)
    else => panic("the message gives no remedy")
  }

  run_with_remedies(command, edit remedies)
}

test "whichever data files are damaged, doing as told and chasing gives the same tables"
    with scenarios {
  set_time_limit(120s)
  with_tool(() => {
    load_example()
    _ = output("chase db")
    kind = each(Damage.all)
    for file in 1..=4 {
      if each(false, true) { damage("db/data-{file}", kind) }
    }

    var remedies = Set<Text>()
    run_with_remedies(each("status db", "chase db"), edit remedies)
    _ = output("chase db")
    expect output("show db equipment") == example_equipment
      and output("show db location") == example_locations
    expect output("unknowns db") == example_unknowns
  })
}

test "whichever of a source's files are damaged, doing as told keeps them all, in order"
    with scenarios {
  set_time_limit(120s)
  with_tool(() => {
    chase_two_sites()
    kind = each(Damage.all)
    for file in 1..=3 {
      if each(false, true) { damage("db/data-{file}", kind) }
    }

    var remedies = Set<Text>()
    run_with_remedies(each("status db", "chase db", "load db north annex.csv --add"), edit remedies)
    run_with_remedies("chase db", edit remedies)
    expect output("show db equipment") == two_sites
    expect output("status db").starts_with("north: 4 rows from hq.csv, annex.csv\n")
  })
}

// Writes the store that a faulty chase would: its steps are all allowed, but some were never taken.
fn write_store_that_stopped_early(fired_rows: [Int]) {
  var disk = system.FakeDisk.new()
  with Fs, Disk, FileInfo, FileControl = edit disk {
    store.create("db", "source s(a, b) target t(a, b) key(a) rule copy: s(x, y) -> t(x, y)")
    var saved = store.open("db", :writing)
    _ = saved.put_source("s", SourceFile {
      file: "s.csv",
      lines: [2, 3],
      cells: ["1", "x", "1", ""],
    })

    saved.add_round(fired_rows.map(row => Step.fired(Firing { rule: 0, rows: [row] })))
    saved.finish()
  }

  for name in ["db/manifest", "db/data-1", "db/data-2"] { write_file(name, disk.files[name]) }
}

test "tables that lack a firing or a merge aren't given out, and a restart mends them"
    with scenarios {
  with_tool(() => {
    lacks_firing = each(true, false)
    write_store_that_stopped_early(if lacks_firing { [0] } else { [0, 1] }) catch _ {
      panic("the fake disk works")
    }

    broken = if lacks_firing { "the rule copy" } else { "a key of t" }
    stderr = "exchange: the store's tables don't satisfy {broken}, so try chase --restart\n"
    for command in ["show db t", "unknowns db", "export db --to out"] {
      expect run_command(command) == CommandResult { exit_code: 3, stderr }
    }

    _ = output("chase db --restart")
    expect output("show db t") == "a,b\n1,x\n"
  })
}
