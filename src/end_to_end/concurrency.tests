// Commands that run on one store at the same time.
import server/scenarios { check_concurrent, write_file }
import ./stores { fixes_header, load_example }
import ./tool { output, with_tool }

table Concurrent | arguments: Str {
  load           | "load db north new.csv"
  correct        | "correct db fixes.csv"
  add            | "load db north new.csv --add"
  restart        | "chase db --restart"
  conflicts      | "conflicts db"
  show           | "show db equipment"
}

test "two commands at once act as if one ran after the other" (
  first: Concurrent,
  second: Concurrent,
) with scenarios {
  set_time_limit(120s)
  with_tool(() => {
    load_example()
    _ = output("chase db")
    write_file("new.csv", "serial,kind,room\nSN9,desk,Attic")
    write_file("fixes.csv", fixes_header + `"north(_, _, _)",set,room,Yard,Moved`)
    check_concurrent(first.arguments, second.arguments, reads: ["status db", "show db equipment"])
  })
}

test "two sites that add their files at once both get in" with scenarios {
  set_time_limit(120s)
  with_tool(() => {
    _ = output("init db inventory.map")
    check_concurrent("load db north north.csv --add", "load db north north-feb.csv --add", reads: [
      "status db",
    ])
  })
}
