// Compares a store that has corrections and added files with one whose files were pasted together
// and edited by hand. That's written from the rules alone, and uses none of the program's code.
import random { Rng }
import server/scenarios { CommandResult, read_file, run_command, write_file }
import ./main
import ./model

type Rows = List<List<Text>>

// A term is "_" or a cell's text. Without a column, it's a drop.
data Fix { table: Int, terms: List<Text>, column: Int?, value: Text }

// A file's rows, and the line that each is on.
data Sent { name: Text, rows: Rows = [], lines: List<Int> = [] }

// Each of the lines has two cells and a note, and is only a row if one of those has something in
// it.
fn Sent.of(name: Str, lines: Rows) -> Sent {
  var sent = Sent { name }
  for at, cells in lines {
    if cells == ["", "", ""] { continue }
    sent.rows.push(cells[..2])
    sent.lines.push(at + 2)
  }

  sent
}

// Each source's files, and the corrections. Rows and corrections start on line 2 of their file.
data Files { tables: List<List<Sent>> = [[], []], fixes: List<Fix> = [] }

fn Files.pasted(self, table: Int) -> Rows { @tables[table].flat_map(sent => sent.rows) }

fn Files.places(self, table: Int) -> List<Text> {
  @tables[table].flat_map(sent => sent.lines.map(line => "{sent.name}:{line}"))
}

// Rewrites each place in a pasted file as the place that its row came from.
fn Files.unpasted(self, text: Str) -> Text {
  var rewritten = Text(text)
  for table in 0..2 {
    for at, place in reverse @places(table) {
      rewritten = rewritten.replace("t{table}.csv:{at + 2}", place)
    }
  }

  rewritten
}

fn pick(edit rng: Rng, texts: [Text]) -> Text { texts[rng.below(texts.size)] }

fn random_lines(edit rng: Rng) -> Rows {
  List.filled_by(rng.below(6), _ => {
    cells = List.filled_by(2, _ => pick(edit rng, ["A", "B", "C", ""]))
    cells + [pick(edit rng, ["", "x"])]
  })
}

fn random_fix(edit rng: Rng) -> Fix {
  column: Int? = if rng.below(4) == 0 { none } else { rng.below(2) }
  Fix {
    table: rng.below(2),
    terms: List.filled_by(2, _ => pick(edit rng, ["_", "_", "_", "A", "B", "C", ""])),
    column,
    value: if column is none { "" } else { pick(edit rng, ["A", "B", "D", ""]) },
  }
}

fn Fix.fits(self, table: Int, row: [Text]) -> Bool {
  @table == table and every at, term in @terms { term == "_" or term == row[at] }
}

fn Fix.action_and_column(self) -> Text {
  if @column is some(column) { "set,c{column}" } else { "drop," }
}

fn Files.drops(self, table: Int, row: [Text]) -> Bool {
  @fixes.any(fix => fix.column is none and fix.fits(table, row))
}

// A dropped row leaves a blank line, so the others keep theirs. Returns none if two sets differ.
fn Files.edited(self, table: Int) -> Rows? {
  var rows = @pasted(table)
  for at, loaded in @pasted(table) {
    if @drops(table, loaded) {
      rows[at] = []
      continue
    }

    for column in 0..2 {
      sets = @fixes.filter(fix => fix.column == column and fix.fits(table, loaded))
      if sets.any(fix => fix.value != sets[0].value) { return none }
      if sets.first() is some(fix) { rows[at][column] = fix.value }
    }
  }

  rows
}

fn Files.trail(self) -> Text {
  var text = "correction,place,action,column,old,new,reason\n"
  for number, fix in @fixes {
    var found = List<(Text, Text)>()
    for at, row in @pasted(fix.table) {
      if not fix.fits(fix.table, row) { continue }
      place = @places(fix.table)[at]
      match fix.column {
        none => found.push((place, ""))
        some(column) => if not @drops(fix.table, row) { found.push((place, row[column])) }
      }
    }

    if found.is_empty() { found.push(("unused", "")) }
    for (place, was) in found {
      text.add("fixes.csv:{number + 2},{place},{fix.action_and_column()},{was},{fix.value},why\n")
    }
  }

  text
}

fn load(store: Str, table: Int, lines: Rows) {
  write_file("t{table}.csv", "c0,c1,note\n{lines.map(line => line.join(",")).join("\n")}")
  expect run_command("load {store} t{table} t{table}.csv").exit_code == 0
}

// Sends one of three files, with its columns in either order, and now and then without --add.
fn Files.send(edit self, edit rng: Rng, table: Int) {
  var lines = random_lines(edit rng)
  sent = Sent.of("{pick(edit rng, ["a", "b", "c"])}{table}.csv", lines)
  lines.insert(0, ["c0", "c1", "note"])
  if rng.below(2) == 0 { lines = lines.map(line => line.reversed()) }
  write_file(sent.name, lines.map(line => line.join(",")).join("\n"))

  adds = rng.below(6) > 0
  had_rounds = not run_command("status db").stdout.ends_with(" after 0 rounds\n")
  before = copy @tables[table]
  if not adds { @tables[table] = [] }
  match @tables[table].find_where(each => each.name == sent.name) {
    some(at) => @tables[table][at] = sent
    none => @tables[table].push(sent)
  }

  option = if adds { " --add" } else { "" }
  stdout = load_message(table, before, @tables[table], sent, adds, had_rounds)
  expect run_command("load db t{table} {sent.name}{option}") == CommandResult { stdout }

  count = @pasted(table).size.with_noun("row", "rows")
  names = @tables[table].map(each => each.name).join(", ")
  expect run_command("status db").stdout.lines()[table] == "t{table}: {count} from {names}"
}

// `before` and `after` are the source's files. What an --add says has to account for all their
// rows.
fn load_message(
  table: Int,
  before: [Sent],
  after: [Sent],
  sent: Sent,
  adds: Bool,
  had_rounds: Bool,
) -> Text {
  (was, now) = (before.sum(file => file.rows.size), after.sum(file => file.rows.size))
  var text = "t{table}: {sent.rows.size.with_noun("row", "rows")}"
  if adds {
    text.add(" from {sent.name}")
    if after.size == before.size and after != before {
      text.add(" in place of {was + sent.rows.size - now}")
    }

    text.add(", {now} in all")
  }

  if after == before {
    text.add(", as before")
  } else if had_rounds {
    text.add(", so the chase will start again")
  }

  text + "\n"
}

fn correct(fixes: [Fix]) {
  lines = fixes.map(fix => {
    terms = fix.terms.map(term => if term == "_" { "_" } else { "\"\"{term}\"\"" })
    "\"t{fix.table}({terms.join(", ")})\",{fix.action_and_column()},{fix.value},why"
  })

  write_file("fixes.csv", "row,action,column,value,reason\n{lines.join("\n")}")
  expect run_command("correct db fixes.csv").exit_code == 0
}

// Loads, corrects and chases in a random order, and returns the files that came last.
fn random_history(edit rng: Rng, adds: Bool) -> Files {
  var files = Files {}, steps: List<Int> = [0, 0, 1, 1, 2, 2, 3, 3, 3]
  if adds { steps.extend([0, 0, 1, 1]) }
  rng.shuffle(edit steps)
  for step in steps {
    match step {
      0 | 1 if adds => files.send(edit rng, step)
      0 | 1 => {
        lines = random_lines(edit rng)
        files.tables[step] = [Sent.of("t{step}.csv", lines)]
        load("db", step, lines)
      }
      2 => {
        files.fixes = List.filled_by(rng.below(7), _ => random_fix(edit rng))
        correct(files.fixes)
      }
      else => _ = run_command("chase db --rounds {rng.between(1, 3)}")
    }

    expect run_command("corrections db").stdout == files.trail()
  }

  files
}

fn compare_with_edited(files: Files) {
  chased = run_command("chase db")
  for table in 0..2 {
    rows = files.edited(table) else {
      expect chased.exit_code == 2 and chased.stderr.ends_with(" to different values\n")
      return
    }

    // A row that corrections have emptied is still a row, so each gets a note.
    load("hand", table, rows.map(row => if row.is_empty() { [] } else { row + ["x"] }))
  }

  wanted = run_command("chase hand")
  expect chased.exit_code == wanted.exit_code
  expect chased.stderr.lines().map(line => line.cut_text(" corrected by ").0)
    == files.unpasted(wanted.stderr).lines()
  for store in ["db", "hand"] {
    expect (run_command("export {store} --to {store}-out").exit_code == 0)
      == (wanted.exit_code == 0)
  }

  for name in ["tables/t2.csv", "tables/t3.csv", "tables/t4.csv", "unknowns.csv"] {
    expect read_file("db-out/{name}")
      == read_file("hand-out/{name}").map(text => files.unpasted(text))
  }
}

fn compare_random_history(seed: Int, adds: Bool) {
  problem = model.random_problem(seed)
  if not problem.is_weakly_acyclic() { return }

  scenarios.run(main.main, autostart: false, () => {
    write_file("random.map", problem.mapping_text())
    for store in ["db", "hand"] { expect run_command("init {store} random.map").exit_code == 0 }

    var rng = random.new(seed)
    compare_with_edited(random_history(edit rng, adds))
  })
}

test "in any order, loads and corrections give what editing the files by hand would"
    with scenarios {
  set_time_limit(120s)
  compare_random_history(each(0..200), false)
}

test "in any order, added files and corrections give what pasting and editing by hand would"
    with scenarios {
  set_time_limit(120s)
  compare_random_history(each(0..200), true)
}
