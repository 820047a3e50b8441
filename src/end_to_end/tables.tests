// Running the chase, and the tables and unknowns that it gives.
import csv
import server/scenarios { read_file, read_file_bytes, run_command, write_file }
import ../model { Problem, says_no_more }
import ./stores {
  example_equipment, example_locations, example_unknowns, load_example, load_problem,
}
import ./tool { output, refusal, with_tool }

test "a chase needs every source" with scenarios {
  with_tool(() => {
    _ = output("init db inventory.map")
    expect run_command(each("chase db", "conflicts db"))
      == refusal("the source north hasn't been loaded")
  })
}

test "a chase can be paused, and running it again adds nothing" with scenarios {
  with_tool(() => {
    load_example()
    expect output("chase db --rounds 1")
      == "round 1: 8 firings, 5 merges\nnot finished after 1 round\n"
    expect output("chase db") == "round 2: 1 firing, 0 merges\nfinished after 2 rounds\n"

    before = ["manifest", "data-4"].map(name => read_file_bytes("db/{name}"))
    expect before.all(contents => contents is not none)
    expect output("load db north north.csv") == "north: 3 rows, as before\n"
    expect output("chase db") == "finished after 2 rounds\n"
    expect ["manifest", "data-4"].map(name => read_file_bytes("db/{name}")) == before
  })
}

test "the example's tables and unknowns are printed and exported" with scenarios {
  with_tool(() => {
    load_example()
    _ = output("chase db")
    expect output("show db equipment") == example_equipment
      and output("unknowns db") == example_unknowns
    expect run_command("show db north") == refusal("the mapping has no target called north")

    expect output("export db --to out") == "equipment: 4 rows\nlocation: 3 rows\n3 unknowns\n"
    expect read_file("out/tables/equipment.csv") == example_equipment
    expect read_file("out/tables/location.csv") == example_locations
    expect read_file("out/unknowns.csv") == example_unknowns
    expect run_command("export db --to out") == refusal("the folder to export to already exists")
  })
}

test "unfinished tables, or ones from rows that have been replaced, aren't given out"
    with scenarios {
  with_tool(() => {
    load_example()
    if each(false, true) {
      _ = output("chase db --rounds 1")
    } else {
      _ = output("chase db")
      write_file("models.csv", "model,kind")
      _ = output("load db models models.csv")
    }

    for command in ["show db equipment", "unknowns db", "export db --to out"] {
      expect run_command(command) == refusal("the chase hasn't finished")
    }
  })
}

// Loads the texts as one column, copies them to a target, and expects `show` to give them back.
fn expect_round_trip(texts: [Text]) {
  with_tool(() => {
    quoted = texts.map(text => "\"{text.replace("\"", "\"\"")}\"")
    write_file("copy.map", "source s(a) target t(a) key(a) rule copy: s(x) -> t(x)")
    write_file("s.csv", "a\n{quoted.join("\n")}")
    for command in ["init db copy.map", "load db s s.csv", "chase db"] { _ = output(command) }

    shown = csv.rows(output("show db t"), ',') catch e { panic("show writes CSV: {e}") }
    expect shown[1..].map(row => without_mark(row[0])) == Set.of(texts).keys()
  })
}

fn without_mark(cell: Str) -> Text {
  number = cell[cell.skip(0, "?")..]
  is_marked = cell.starts_with("?") and number != "" and number.bytes.all(c => c.is_digit())
  if is_marked { cell[1..] } else { cell }
}

type Known = Text where it.size > 0

test "any texts stay apart, and come out as they went in" (texts: List<Known>) with scenarios {
  expect_round_trip(texts.map(text => Text(text)))
}

test "texts that look like labels, like CSV or like each other come out as they went in"
    with scenarios {
  expect_round_trip([
    "?1",
    "??1",
    "?01",
    "?",
    "1",
    "01",
    " 1",
    " ",
    "a",
    "A",
    "a,b",
    "\"",
    "\n",
    "\r",
    "\r\n",
    "\u{feff}a",
    "=1",
    "\u{0}",
    "1",
  ])
}

// Each round is a run of its own, so all of them go through the checkpoints.
fn compare_commands_with_model(problem: Problem) {
  if not problem.is_weakly_acyclic() {
    write_file("random.map", problem.mapping_text())
    expect run_command("init db random.map").exit_code == 2
    return
  }

  load_problem(problem)
  var chased = run_command("chase db --rounds 1")
  while chased.stdout.contains("not finished") { chased = run_command("chase db --rounds 1") }
  solved = problem.solve()
  expect chased.exit_code == if solved is none { 1 } else { 0 }
  wanted = solved?.filter(fact => model.targets.has(fact.table)) else return

  _ = output("export db --to out")
  shown = model.targets.map(table => output("show db t{table}"))
  for at, table in model.targets { expect read_file("out/tables/t{table}.csv") == shown[at] }
  expect read_file("out/unknowns.csv") == output("unknowns db")

  written = model.read_targets(shown)
  model.expect_unknowns(written, output("unknowns db"))
  expect model.broken_key(problem.keys, written) is none
  expect says_no_more(written, wanted) and says_no_more(wanted, written)
}

test "the tables that show and export write agree with the model" with scenarios {
  set_time_limit(120s)
  problem = model.random_problem(each(0..200))
  with_tool(() => compare_commands_with_model(problem))
}
