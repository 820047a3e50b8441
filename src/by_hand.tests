// Compares a store that has corrections with one whose files were edited by hand. The editing is
// written from the rules alone, and uses none of the program's code.
import random { Rng }
import server/scenarios { read_file, run_command, write_file }
import ./main
import ./model

type Rows = List<List<Text>>

// A term is "_" or a cell's text. Without a column, it's a drop.
data Fix { table: Int, terms: List<Text>, column: Int?, value: Text }

// The sources' rows and the corrections, each of which starts on line 2 of its file.
data Files { tables: List<Rows> = [[], []], fixes: List<Fix> = [] }

fn pick(edit rng: Rng, texts: [Text]) -> Text { texts[rng.below(texts.size)] }

fn random_rows(edit rng: Rng) -> Rows {
  List.filled_by(rng.below(6), _ => List.filled_by(2, _ => pick(edit rng, ["A", "B", "C", ""])))
}

fn random_fix(edit rng: Rng) -> Fix {
  column: Int? = if rng.below(4) == 0 { none } else { rng.below(2) }
  Fix {
    table: rng.below(2),
    terms: List.filled_by(2, _ => pick(edit rng, ["_", "_", "_", "A", "B", "C", ""])),
    column,
    value: if column is none { "" } else { pick(edit rng, ["A", "B", "D", ""]) },
  }
}

fn Fix.fits(self, table: Int, row: [Text]) -> Bool {
  @table == table and every at, term in @terms { term == "_" or term == row[at] }
}

fn Fix.action_and_column(self) -> Text {
  if @column is some(column) { "set,c{column}" } else { "drop," }
}

fn Files.drops(self, table: Int, row: [Text]) -> Bool {
  @fixes.any(fix => fix.column is none and fix.fits(table, row))
}

// A dropped row leaves a blank line, so the others keep theirs. Returns none if two sets differ.
fn Files.edited(self, table: Int) -> Rows? {
  var rows = @tables[table]
  for at, loaded in @tables[table] {
    if @drops(table, loaded) {
      rows[at] = []
      continue
    }

    for column in 0..2 {
      sets = @fixes.filter(fix => fix.column == column and fix.fits(table, loaded))
      if sets.any(fix => fix.value != sets[0].value) { return none }
      if sets.first() is some(fix) { rows[at][column] = fix.value }
    }
  }

  rows
}

fn Files.trail(self) -> Text {
  var text = "correction,place,action,column,old,new,reason\n"
  for number, fix in @fixes {
    var found = List<(Text, Text)>()
    for at, row in @tables[fix.table] {
      if not fix.fits(fix.table, row) { continue }
      place = "t{fix.table}.csv:{at + 2}"
      match fix.column {
        none => found.push((place, ""))
        some(column) => if not @drops(fix.table, row) { found.push((place, row[column])) }
      }
    }

    if found.is_empty() { found.push(("unused", "")) }
    for (place, was) in found {
      text.add("fixes.csv:{number + 2},{place},{fix.action_and_column()},{was},{fix.value},why\n")
    }
  }

  text
}

fn load(store: Str, table: Int, rows: Rows) {
  write_file("t{table}.csv", "c0,c1\n{rows.map(row => row.join(",")).join("\n")}")
  expect run_command("load {store} t{table} t{table}.csv").exit_code == 0
}

fn correct(fixes: [Fix]) {
  lines = fixes.map(fix => {
    terms = fix.terms.map(term => if term == "_" { "_" } else { "\"\"{term}\"\"" })
    "\"t{fix.table}({terms.join(", ")})\",{fix.action_and_column()},{fix.value},why"
  })

  write_file("fixes.csv", "row,action,column,value,reason\n{lines.join("\n")}")
  expect run_command("correct db fixes.csv").exit_code == 0
}

// Loads, corrects and chases in a random order, and returns the files that came last.
fn random_history(edit rng: Rng) -> Files {
  var files = Files {}, steps: List<Int> = [0, 0, 1, 1, 2, 2, 3, 3, 3]
  rng.shuffle(edit steps)
  for step in steps {
    match step {
      0 | 1 => {
        files.tables[step] = random_rows(edit rng)
        load("db", step, files.tables[step])
      }
      2 => {
        files.fixes = List.filled_by(rng.below(7), _ => random_fix(edit rng))
        correct(files.fixes)
      }
      else => _ = run_command("chase db --rounds {rng.between(1, 3)}")
    }

    expect run_command("corrections db").stdout == files.trail()
  }

  files
}

fn compare_with_edited(files: Files) {
  chased = run_command("chase db")
  for table in 0..2 {
    rows = files.edited(table) else {
      expect chased.exit_code == 2 and chased.stderr.ends_with(" to different values\n")
      return
    }

    load("hand", table, rows)
  }

  wanted = run_command("chase hand")
  expect chased.exit_code == wanted.exit_code
  expect chased.stderr.lines().map(line => line.cut_text(" corrected by ").0)
    == wanted.stderr.lines()
  for store in ["db", "hand"] {
    expect (run_command("export {store} --to {store}-out").exit_code == 0)
      == (wanted.exit_code == 0)
  }

  for name in ["tables/t2.csv", "tables/t3.csv", "tables/t4.csv", "unknowns.csv"] {
    expect read_file("db-out/{name}") == read_file("hand-out/{name}")
  }
}

test "in any order, loads and corrections give what editing the files by hand would"
    with scenarios {
  set_time_limit(120s)
  seed = each(0..200)
  problem = model.random_problem(seed)
  if not problem.is_weakly_acyclic() { return }

  scenarios.run(main.main, autostart: false, () => {
    write_file("random.map", problem.mapping_text())
    for store in ["db", "hand"] { expect run_command("init {store} random.map").exit_code == 0 }

    var rng = random.new(seed)
    compare_with_edited(random_history(edit rng))
  })
}
