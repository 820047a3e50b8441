// `correct` and `corrections`, and what they change in the other commands' answers.
import server/scenarios { CommandResult, read_file, read_file_bytes, run_command, write_file }
import ./stores {
  chase_corrected_february, corrected_equipment, february_fixes, fixes_header, load_example,
  load_january, trail_header,
}
import ./tool { csv_output, damage, damage_report, output, refusal, with_tool }

test "corrections settle a conflict, and outlast a reload" with scenarios {
  with_tool(() => {
    chase_corrected_february()
    expect output("show db equipment") == corrected_equipment
    expect output("unknowns db").ends_with("\n?1,equipment,4,room,empty cell at feb.csv:6\n")
  })
}

test "the same corrections or a bad file change nothing, and others start the chase over"
    with scenarios {
  with_tool(() => {
    chase_corrected_february()
    expect output("correct db fixes.csv") == "6 corrections, as before\n"
    write_file("bad.csv", "{february_fixes}\n,\"north(_, _, _)\",drop,,,")
    expect run_command("correct db bad.csv") == refusal("bad.csv:9: a correction needs a reason")
    expect output("show db equipment") == corrected_equipment

    (name, text) = each(
      ("renamed.csv", february_fixes),
      ("fixes.csv", "\n{february_fixes}"),
      ("fixes.csv", february_fixes.replace("Moved", "Gone")),
    )
    write_file(name, text)
    expect output("correct db {name}") == "6 corrections, so the chase will start again\n"
    expect run_command("show db equipment") == refusal("the chase hasn't finished")
  })
}

test "a file without corrections clears them, and changes no store that has none" with scenarios {
  with_tool(() => {
    chase_corrected_february()
    write_file("none.csv", fixes_header)
    expect output("correct db none.csv") == "0 corrections, so the chase will start again\n"
    expect read_file_bytes("db/data-2") is none and run_command("chase db").exit_code == 1

    write_file("feb.csv", "serial,kind,room\nSN1,Printr,Attic\n")
    for command in ["load db north feb.csv", "chase db"] { _ = output(command) }
    expect output("correct db none.csv") == "0 corrections, as before\n"
    expect output("show db equipment") == "serial,kind,room\nSN1,Printr,Attic\n"
  })
}

test "two sets that differ on a cell stop the chase, until either file changes" with scenarios {
  with_tool(() => {
    load_january()
    write_file(
      "fixes.csv",
      "{february_fixes}\n" + `,"north(""SN2"", _, _)",set,kind,copier,It copies`,
    )
    expect output("correct db fixes.csv") == "7 corrections\n"
    for command in ["chase db", "conflicts db"] {
      expect run_command(command)
        == refusal("jan.csv:4: fixes.csv:4 and fixes.csv:9 set kind to different values")
    }

    expect csv_output("corrections db").count(line => line[1] == "jan.csv:4") == 2
    expect output("status db").contains("\n7 corrections from fixes.csv, 4 unused\n")

    write_file("jan.csv", "serial,kind,room\nSN2,printer,Lobby")
    for command in ["load db north jan.csv", "chase db"] { _ = output(command) }
    expect output("show db equipment") == "serial,kind,room\nSN2,copier,Print room\n"
  })
}

const february_trail = trail_header + """
  fixes.csv:2,feb.csv:5,set,kind,tablet,laptop,"Seen on the desk, by Ada"
  fixes.csv:4,feb.csv:2,set,kind,Printr,printer,Misspelled
  fixes.csv:4,feb.csv:6,set,kind,Printr,printer,Misspelled
  fixes.csv:5,feb.csv:3,drop,,,,Scrapped
  fixes.csv:6,feb.csv:6,set,room,n/a,,Not a room
  fixes.csv:7,unused,set,room,,Print room,Moved
  fixes.csv:8,feb.csv:7,set,kind,,monitor,Only monitors have no kind

  """

test "the trail is printed, counted and exported" with scenarios {
  with_tool(() => {
    chase_corrected_february()
    expect output("corrections db") == february_trail
    expect output("status db")
      == "north: 6 rows from feb.csv\n6 corrections from fixes.csv, 1 unused\nfinished after 1 round\n"
    expect output("export db --to out") == "equipment: 4 rows\n1 unknown\n"
    expect read_file("out/corrections.csv") == february_trail

    damage("db/data-4", :lost)
    expect output("corrections db") == february_trail
    damage("db/data-3", :changed)
    expect run_command("corrections db") == damage_report("data-3", "load the source north again")
  })
}

test "a correction is unused until its source is loaded" with scenarios {
  with_tool(() => {
    _ = output("init db inventory.map")
    write_file("one.csv", fixes_header + `"models(_, _)",drop,,,Obsolete`)
    expect output("correct db one.csv") == "1 correction\n"
    expect output("corrections db") == "{trail_header}one.csv:2,unused,drop,,,,Obsolete\n"
    expect output("status db").contains("not loaded\n1 correction from one.csv, 1 unused\nnot fin")

    expect output("load db models models.csv") == "models: 2 rows\n"
    expect output("status db").contains("models.csv\n1 correction from one.csv, 0 unused\nnot fin")
  })
}

test "a store without corrections has an empty trail, and doesn't export it" with scenarios {
  with_tool(() => {
    load_example()
    for command in ["chase db", "export db --to out"] { _ = output(command) }
    expect output("corrections db") == trail_header and read_file("out/corrections.csv") is none
  })
}

test "a conflict shows a row as corrected, and the worksheet matches it as loaded" with scenarios {
  with_tool(() => {
    load_example()
    write_file("north.csv", "serial,kind,room\nSN2,printer,Lobby\n\nSN 1,,Lab 2\nSN3,monitor,Lab 2")
    write_file(
      "fixes.csv",
      fixes_header
        + [
          `"north(""SN 1"", _, _)",set,serial,SN1,Mistyped`,
          `"north(""SN2"", _, _)",drop,,,Scrapped`,
          `"north(_, """", _)",set,kind,tablet,Guessed`,
          `"models(""U27"", _)",set,kind,monitor,Checked`,
        ].join("\n"),
    )
    for command in ["load db north north.csv", "correct db fixes.csv"] { _ = output(command) }

    stderr = """
      exchange: 1 conflict:
        equipment with serial "SN1" has two values for kind: "tablet" and "laptop"
          north.csv:4: north("SN1", "tablet", "Lab 2") corrected by fixes.csv:2, fixes.csv:4
          south.csv:2: south("SN1", "T14", "Ada")
          models.csv:2: models("T14", "laptop")

      """
    expect run_command("chase db") == CommandResult { exit_code: 1, stderr }
    expect csv_output("conflicts db")[1..].map(line => "{line[2]} {line[3]}") == [
      `north.csv:4 north("SN 1", "", "Lab 2")`,
      `south.csv:2 south("SN1", "T14", "Ada")`,
      `models.csv:2 models("T14", "laptop")`,
    ]
  })
}
