// `load`, with and without --add.
import server/scenarios { CommandResult, read_file_bytes, run_command, write_file }
import ./stores { chase_two_sites, fixes_header, items_map, load_example, trail_header, two_sites }
import ./tool { csv_output, output, refusal, with_tool }

test "a load is kept, and a bad one changes nothing" with scenarios {
  with_tool(() => {
    expect output("init db inventory.map") == ""
    expect output("load db north north.csv") == "north: 3 rows\n"
    expect output("load db north north.csv") == "north: 3 rows, as before\n"
    expect run_command("load db north south.csv")
      == refusal("south.csv:1: there's no column called serial")
    expect run_command("load db location north.csv")
      == refusal("the mapping has no source called location")
    expect output("status db")
      == "north: 3 rows from north.csv\nsouth: not loaded\nmodels: not loaded\nnot finished after 0 rounds\n"
  })
}

test "a CSV file that isn't UTF-8 is refused, with its line" with scenarios {
  with_tool(() => {
    load_example()
    write_file("latin.csv", concat(["model,kind\nT14,laptop\nK2,caf", [0xe9], " machine\n"]))
    expect run_command("load db models latin.csv") == refusal("latin.csv:3: this line isn't UTF-8")
  })
}

type HighByte = u8 where it >= 0x80

test "each command refuses a stray byte anywhere in its input, and says where" (
  place: u16,
  stray: HighByte,
) with scenarios {
  with_tool(() => {
    _ = output("init db inventory.map")
    for (command, sample) in [
      ("check", "inventory.map"),
      ("init new", "inventory.map"),
      ("load db north", "north.csv"),
    ] {
      var contents = read_file_bytes(sample) else panic("the example has this file")
      at = place % (contents.size + 1)
      line = contents[..at].split('\n').count()
      contents.insert(at, stray)
      write_file("bad", contents)
      expect run_command("{command} bad") == refusal("bad:{line}: this line isn't UTF-8")
    }
  })
}

test "a spreadsheet's empty lines are no rows, and the others keep their lines" with scenarios {
  with_tool(() => {
    write_file("items.map", items_map.replace("north", "item"))
    _ = output("init db items.map")
    lines: List<Text> = [
      "serial,note,kind,room",
      "SN1,,laptop,Lab",
      ",,,",
      `"","","",""`,
      ",label worn off,,",
      "SN2,,,Lobby",
      ",,,",
      "",
    ]
    write_file("hq.csv", lines.join("\r\n"))
    expect output("load db item hq.csv") == "item: 3 rows\n"

    for (rows, line) in [
      ("SN3,desk,Annex\nSN4,desk,Annex\n,,\n", "2 rows from annex.csv, 5 in all"),
      ("SN5,scanner,Annex\n", "1 row from annex.csv in place of 2, 4 in all"),
      ("SN5,scanner,Annex\n,,\n,,", "1 row from annex.csv, 4 in all, as before"),
    ] {
      write_file("annex.csv", "serial,kind,room\n{rows}")
      expect output("load db item annex.csv --add") == "item: {line}\n"
    }

    write_file("wide.csv", "serial,kind,room\nSN6,desk,Lab\n,,,,\n")
    expect run_command("load db item wide.csv --add")
      == refusal("wide.csv:3: a row has a different number of cells than the header")
    expect output("chase db") == "round 1: 4 firings, 0 merges\nfinished after 1 round\n"
    expect output("unknowns db") == """
      placeholder,table,row,column,origin
      ?1,equipment,3,serial,empty cell at hq.csv:5
      ?2,equipment,3,kind,empty cell at hq.csv:5
      ?3,equipment,3,room,empty cell at hq.csv:5
      ?4,equipment,4,kind,empty cell at hq.csv:6

      """
  })
}

test "an added file's rows come last, and a file that's sent again keeps its place" with scenarios {
  with_tool(() => {
    chase_two_sites()
    expect output("show db equipment") == two_sites

    write_file("hq.csv", "serial,kind,room\nSN1,laptop,Lab 3\nSN2,printer,\nSN4,desk,Lab 2\n")
    expect output("load db north hq.csv --add")
      == "north: 3 rows from hq.csv in place of 2, 5 in all, so the chase will start again\n"
    expect output("status db")
      == "north: 5 rows from hq.csv, annex.csv\nnot finished after 0 rounds\n"
    expect output("chase db") == "round 1: 5 firings, 1 merge\nfinished after 1 round\n"
    expect output("show db equipment")
      == "serial,kind,room\nSN1,laptop,Lab 3\nSN2,printer,Lobby\nSN4,desk,Lab 2\nSN3,monitor,?1\n"
  })
}

test "a file that takes another's place says how many rows that had" with scenarios {
  with_tool(() => {
    _ = output("init db inventory.map")
    _ = output("load db north north.csv")
    for (count, line) in [
      (2, "2 rows from inv.csv, 5 in all"),
      (3, "3 rows from inv.csv in place of 2, 6 in all"),
      (0, "0 rows from inv.csv in place of 3, 3 in all"),
      (1000, "1,000 rows from inv.csv in place of 0, 1,003 in all"),
      (1000, "1,000 rows from inv.csv, 1,003 in all, as before"),
      (1, "1 row from inv.csv in place of 1,000, 4 in all"),
    ] {
      write_file("inv.csv", "serial,kind,room\n" + "SN9,desk,Attic\n".repeat(count))
      expect output("load db north inv.csv --add") == "north: {line}\n"
    }
  })
}

test "adding the same file again, or a bad one, changes nothing" with scenarios {
  with_tool(() => {
    chase_two_sites()
    name = each("hq.csv", "annex.csv")
    expect output("load db north {name} --add")
      == "north: 2 rows from {name}, 4 in all, as before\n"

    for bad in [name, "new.csv"] {
      write_file(bad, "serial,kind\nSN9,desk")
      expect run_command("load db north {bad} --add")
        == refusal("{bad}:1: there's no column called room")
    }

    expect output("show db equipment") == two_sites
  })
}

test "--add needs no earlier load, and takes another spelling of a name for another file"
    with scenarios {
  with_tool(() => {
    _ = output("init db inventory.map")
    for name in ["m.csv", "M.csv"] { write_file(name, "model,kind\nT14,laptop") }
    for at, name in ["m.csv", "./m.csv", "M.csv"] {
      expect output("load db models {name} --add") == "models: 1 row from {name}, {at + 1} in all\n"
    }

    expect output("status db").contains("not loaded\nmodels: 3 rows from m.csv, ./m.csv, M.csv\n")
  })
}

test "a file with only a header is one of the source's files" with scenarios {
  with_tool(() => {
    chase_two_sites()
    for name in ["shed.csv", "hq.csv"] { write_file(name, "kind,serial,room\n") }
    expect output("load db north shed.csv --add")
      == "north: 0 rows from shed.csv, 4 in all, so the chase will start again\n"
    expect output("load db north hq.csv --add")
      == "north: 0 rows from hq.csv in place of 2, 2 in all\n"
    expect output("status db").starts_with("north: 2 rows from hq.csv, annex.csv, shed.csv\n")
  })
}

test "a load without --add replaces all of the files, even with one of them" with scenarios {
  with_tool(() => {
    chase_two_sites()
    name = each("hq.csv", "annex.csv")
    expect output("load db north {name}") == "north: 2 rows, so the chase will start again\n"
    expect output("status db") == "north: 2 rows from {name}\nnot finished after 0 rounds\n"
    expect read_file_bytes("db/data-1") is none and read_file_bytes("db/data-2") is none

    expect output("load db north {name} --add")
      == "north: 2 rows from {name}, 2 in all, as before\n"
  })
}

test "unknowns, conflicts and the trail name each row by its own file and line" with scenarios {
  with_tool(() => {
    chase_two_sites()
    expect output("unknowns db").ends_with("\n?1,equipment,4,room,empty cell at annex.csv:3\n")

    write_file("shed.csv", "serial,kind,room\nSN1,Tablt,\n")
    write_file("fixes.csv", fixes_header + `"north(_, ""Tablt"", _)",set,kind,tablet,Typo`)
    for command in ["load db north shed.csv --add", "correct db fixes.csv"] { _ = output(command) }
    stderr = """
      exchange: 1 conflict:
        equipment with serial "SN1" has two values for kind: "laptop" and "tablet"
          hq.csv:2: north("SN1", "laptop", "Lab 2")
          shed.csv:2: north("SN1", "tablet", _) corrected by fixes.csv:2

      """
    expect run_command("chase db") == CommandResult { exit_code: 1, stderr }
    expect csv_output("conflicts db")[1..].map(line => "{line[2]} {line[3]}")
      == [`hq.csv:2 north("SN1", "laptop", "Lab 2")`, `shed.csv:2 north("SN1", "Tablt", "")`]
    expect output("corrections db")
      == "{trail_header}fixes.csv:2,shed.csv:2,set,kind,Tablt,tablet,Typo\n"
  })
}
