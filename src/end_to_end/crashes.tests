// Each command that writes is tried with a kill, a power cut and a failing disk at each of its file
// operations.
import server/scenarios { check_all_or_nothing, write_file }
import ./stores { chase_corrected_february, chase_two_sites, fixes_header, load_example }
import ./tool { output, with_tool }

test "whatever fails, init makes a whole store or none" with scenarios {
  set_time_limit(120s)
  with_tool(() => check_all_or_nothing("init db inventory.map", reads: ["status db"]))
}

test "whatever fails, a table has its old rows or its new ones" with scenarios {
  set_time_limit(120s)
  with_tool(() => {
    load_example()
    write_file("new.csv", "serial,kind,room\nSN9,desk,Attic")
    check_all_or_nothing("load db north new.csv", reads: ["status db"])
  })
}

test "whatever fails, new rows never go with the old rows' tables" with scenarios {
  set_time_limit(120s)
  with_tool(() => {
    load_example()
    _ = output("chase db")
    write_file("new.csv", "serial,kind,room\nSN9,desk,Attic")
    check_all_or_nothing("load db north new.csv", reads: ["status db", "show db equipment"])
  })
}

test "whatever fails, a load keeps the corrections" with scenarios {
  set_time_limit(120s)
  with_tool(() => {
    chase_corrected_february()
    check_all_or_nothing("load db north jan.csv", reads: ["corrections db", "show db equipment"])
  })
}

test "whatever fails, a file is added whole or not at all, and the others stay" with scenarios {
  set_time_limit(120s)
  with_tool(() => {
    chase_two_sites()
    name = each("hq.csv", "shed.csv")
    write_file(name, "serial,kind,room\nSN9,desk,Attic")
    check_all_or_nothing("load db north {name} --add", reads: ["status db", "show db equipment"])
  })
}

test "whatever fails, the tables and the trail go with the old corrections or the new"
    with scenarios {
  set_time_limit(120s)
  with_tool(() => {
    chase_corrected_february()
    write_file("new.csv", fixes_header + each("", `"north(_, ""tablet"", _)",drop,,,Lost`))
    reads: List<Text> = ["status db", "corrections db", "show db equipment"]
    check_all_or_nothing("correct db new.csv", reads: reads)
  })
}

test "whatever fails, a round is checkpointed whole or not at all" with scenarios {
  set_time_limit(120s)
  with_tool(() => {
    load_example()
    if each(false, true) { _ = output("chase db --rounds 1") }
    check_all_or_nothing("chase db --rounds 1", reads: ["status db"])
  })
}

test "whatever interrupts a chase, running it again gives the same tables" with scenarios {
  set_time_limit(120s)
  with_tool(() => {
    load_example()
    check_all_or_nothing("chase db", reads: ["show db equipment", "unknowns db"])
  })
}

test "whatever fails, an export is whole or missing" with scenarios {
  set_time_limit(120s)
  with_tool(() => {
    load_example()
    _ = output("chase db")
    check_all_or_nothing("export db --to out")
  })
}
