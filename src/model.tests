// A slow and obvious chase, written from the spec, and random problems to try it on. It uses none
// of the engine's code. A cell or a term is a text: "?…" is a placeholder, a capital letter is a
// known value, and a small letter is a variable.
import csv
import random { Rng }

pub data Fact { table: Int, cells: List<Text> }
pub data Law { body: List<Fact>, head: List<Fact> }

// Tables 0 and 1 are the sources, and the other three are the targets.
pub data Problem { keys: List<List<List<Int>>>, laws: List<Law>, facts: List<Fact> }

pub const widths = [2, 2, 2, 2, 3]
pub const targets: List<Int> = [2, 3, 4]

pub fn is_placeholder(cell: Str) -> Bool { cell.starts_with("?") }
fn is_variable(term: Str) -> Bool { term[0] is 'a'..='z' }

fn pick(edit rng: Rng, letters: Str) -> Text { "{Char(letters[rng.below(letters.size)])}" }

pub fn random_fact(edit rng: Rng, table: Int, letters: Str) -> Fact {
  Fact { table, cells: List.filled_by(widths[table], _ => pick(edit rng, letters)) }
}

pub fn random_problem(seed: Int) -> Problem {
  var rng = random.new(seed)
  keys = List.filled_by(5, table => {
    choices: List<List<Int>> = [[0], [1], [0, 1]]
    choices.filter(key => table >= 2 and rng.below(if key == [0] { 2 } else { 5 }) == 0)
  })

  laws = List.filled_by(rng.between(2, 5), number => {
    tables = if number < 2 { 2 } else { 5 }
    body = List.filled_by(
      rng.between(1, 1 + number % 3),
      _ => random_fact(edit rng, rng.below(tables), "xxxyyyzzzwA"),
    )
    letters = body.flat_map(atom => atom.cells).join("").repeat(2) + "ppqB"
    head = List.filled_by(rng.between(1, 2), _ => random_fact(edit rng, rng.between(2, 4), letters))
    Law { body, head }
  })

  var facts = List.filled_by(rng.between(2, 7), _ => random_fact(edit rng, rng.below(2), "ABCD??"))
  for number in 0..facts.size {
    for column, edit cell in facts[number].cells {
      if cell == "?" { cell = "?s{number}.{column}" }
    }
  }

  Problem { keys, laws, facts }
}

// Mostly unknown values, and more rules and rows, so that merges ripple through several rounds.
pub fn busy_problem(seed: Int) -> Problem {
  var rng = random.new(seed), problem = random_problem(seed)
  problem.laws.clear()
  for _ in 0..4 {
    for law in random_problem(rng.below(1 << 40)).laws {
      problem.laws.push(law)
      if not problem.is_weakly_acyclic() { _ = problem.laws.pop() }
    }
  }

  problem.facts = List.filled_by(12, number => {
    cells = List.filled_by(2, column => if rng.below(4) == 0 { "A" } else { "?s{number}.{column}" })
    Fact { table: rng.below(2), cells }
  })

  problem
}

// Most atoms hang on an earlier one by one of `links`. Some close a ring, or have one of `extras`.
fn linked_atoms(edit rng: Rng, count: Size, tables: [Int], links: Str, extras: Str) -> List<Fact> {
  List.filled_by(count, at => {
    var atom = random_fact(edit rng, tables[rng.below(tables.size)], links[..at + 2] + extras)
    atom.cells[0] = pick(edit rng, links[max(at - 1, 0)..at + 1])
    if rng.below(3) > 0 { atom.cells[1] = links[at + 1..at + 2] }
    rng.shuffle(edit atom.cells)
    atom
  })
}

// Chains, trees and rings on both sides of the arrow. Their chase needn't end, and `solve` can't
// split their heads.
pub fn long_problem(seed: Int) -> Problem {
  var rng = random.new(seed), problem = random_problem(seed)
  for _ in 0..3 {
    body = linked_atoms(edit rng, rng.between(2, 5), [0, 0, 1, 1] + targets, "uvwxyz", "kA")
    letters = body.flat_map(atom => atom.cells).join("")
    head =
      linked_atoms(edit rng, rng.between(1, 4), targets, pick(edit rng, letters) + "pqrs", letters)
    problem.laws.push(Law { body, head })
  }

  for edit law in problem.laws {
    rng.shuffle(edit law.body)
    rng.shuffle(edit law.head)
  }

  for _ in 0..6 {
    problem.facts.push(random_fact(edit rng, rng.below(2), "ABCD"))
  }

  problem
}

pub fn Problem.mapping_text(self) -> Text {
  var text = ""
  for table, width in widths {
    columns = List.filled_by(width, column => "c{column}").join(", ")
    text.add("{if table < 2 { "source" } else { "target" }} t{table}({columns})")
    for key in @keys[table] {
      text.add(" key({key.map(column => "c{column}").join(", ")})")
    }

    text.add("\n")
  }

  for number, law in @laws {
    unknowns = law.unknowns()
    exists = if unknowns.is_empty() { "" } else { "exists {unknowns.join(", ")}: " }
    text.add("rule r{number}: {atoms_text(law.body)} -> {exists}{atoms_text(law.head)}\n")
  }

  text
}

fn atoms_text(atoms: [Fact]) -> Text {
  atoms
    .map(atom => {
      terms = atom.cells.map(term => if is_variable(term) { copy term } else { "\"{term}\"" })
      "t{atom.table}({terms.join(", ")})"
    })
    .join(", ")
}

pub fn Problem.source_files(self) -> List<Text> {
  [0, 1].map(table => {
    rows = @facts
      .filter(fact => fact.table == table)
      .map(
        fact => fact.cells.map(cell => if is_placeholder(cell) { "" } else { copy cell }).join(",")
      )

    // The note keeps a row of nothing but unknowns from being an empty line.
    "c0,c1,note\n{rows.map(row => "{row},x").join("\n")}"
  })
}

fn has_term(atoms: [Fact], term: Text) -> Bool { atoms.any(atom => atom.cells.has(term)) }

fn Law.unknowns(self) -> List<Text> {
  Set.of(@head.flat_map(atom => atom.cells))
    .keys()
    .filter(term => is_variable(term) and not has_term(@body, term))
}

// A head's two atoms are two rules, unless they share an unknown.
fn Law.parts(self) -> List<Law> {
  if @unknowns().any(unknown => @head.all(atom => atom.cells.has(unknown))) { return [copy self] }
  @head.map(atom => Law { body: @body, head: [atom] })
}

// The ways to extend `start` so that every atom becomes one of the facts, or just the first of
// them.
pub fn matches(
  atoms: [Fact],
  facts: [Fact],
  start: Map<Text, Text>,
  is_free: fn(Str) -> Bool,
  wants_all: Bool,
) -> List<Map<Text, Text>> {
  atom = atoms.first() else return [copy start]
  var found = List<Map<Text, Text>>()
  for fact in facts {
    if fact.table != atom.table { continue }
    var values = start
    fits = every column, term in atom.cells {
      fact.cells[column]
        == if is_free(term) { values.get_or_insert(term, fact.cells[column]) } else { term }
    }

    if fits {
      found.append(matches(atoms[1..], facts, values, is_free, wants_all))
    }

    if not wants_all and not found.is_empty() { break }
  }

  found
}

// A rule's head that should be among the facts and isn't, with new placeholders named after
// `fresh`.
pub fn missing_head(laws: [Law], facts: [Fact], fresh: Int) -> List<Fact>? {
  for law in laws {
    for values in matches(law.body, facts, Map(), is_variable, true) {
      if not matches(law.head, facts, values, is_variable, false).is_empty() { continue }
      return law.head.map(atom => Fact {
        table: atom.table,
        cells: atom.cells.map(term => {
          if not is_variable(term) {
            copy term
          } else {
            copy values.get(term) else "?{term}{fresh}"
          }
        }),
      })
    }
  }

  none
}

// Two different cells that a key says are equal.
pub fn broken_key(keys: [List<List<Int>>], facts: [Fact]) -> (Text, Text)? {
  for a in facts {
    for b in facts {
      if a.table != b.table { continue }
      if not keys[a.table].any(key => key.all(at => a.cells[at] == b.cells[at])) { continue }
      for at, cell in a.cells {
        if cell != b.cells[at] { return (copy cell, copy b.cells[at]) }
      }
    }
  }

  none
}

// The sources and targets once nothing is left to do, or none if two known values would be equated.
pub fn Problem.solve(self) -> List<Fact>? {
  var facts = copy @facts, fresh = 0
  loop {
    fresh += 1
    if broken_key(@keys, facts) is some((a, b)) {
      if not is_placeholder(a) and not is_placeholder(b) { return none }
      (from, to) = if is_placeholder(a) { (a, b) } else { (b, a) }
      for edit fact in facts {
        for edit cell in fact.cells {
          if cell == from { cell = to }
        }
      }

      facts = Set.of(facts).keys()
    } else {
      head = missing_head(@laws.flat_map(law => law.parts()), facts, fresh) else return facts
      for fact in head { facts.push_unique(fact) }
    }
  }
}

// Whether the chase is sure to end: no column that feeds a placeholder can be reached from it.
pub fn Problem.is_weakly_acyclic(self) -> Bool {
  var reaches = Set<(Text, Text)>(), invents = List<(Text, Text)>()
  for law in @laws.flat_map(law => law.parts()) {
    unknowns = law.unknowns()
    for atom in law.head {
      for from in law.body {
        for i, term in from.cells {
          if not is_variable(term) or not has_term(law.head, term) { continue }
          for j, written in atom.cells {
            edge = ("{from.table}.{i}", "{atom.table}.{j}")
            if unknowns.has(written) { invents.push(edge) }
            if unknowns.has(written) or written == term { reaches.add(edge) }
          }
        }
      }
    }
  }

  loop {
    known = reaches.keys()
    for (a, b) in known {
      for (c, d) in known {
        if b == c { reaches.add((a, d)) }
      }
    }

    if reaches.size == known.size { break }
  }

  not invents.any(((from, to)) => reaches.has((to, from)))
}

// Whether some values for the placeholders make each of `facts` one of `others`. Facts that no
// placeholder ties together are tried apart, or the search would take too long.
pub fn says_no_more(facts: [Fact], others: [Fact]) -> Bool {
  var left = copy facts
  while left.pop() is some(first) {
    var block: List<Fact> = [first]
    while left.find_where(fact => is_tied(fact, block)) is some(at) { block.push(left.remove(at)) }
    if matches(block, others, Map(), is_placeholder, false).is_empty() { return false }
  }

  true
}

fn is_tied(fact: Fact, block: [Fact]) -> Bool {
  fact.cells.any(cell => is_placeholder(cell) and block.any(other => other.cells.has(cell)))
}

fn csv_rows(text: Str) -> List<List<Text>> {
  csv.rows(text, ',') catch e { panic("the engine writes CSV: {e}") }
}

// Reads a CSV text for each target.
pub fn read_targets(files: [Text]) -> List<Fact> {
  var facts = List<Fact>()
  for at, table in targets {
    rows = csv_rows(files[at])
    expect rows[0] == List.filled_by(widths[table], column => "c{column}")
    for cells in rows[1..] { facts.push(Fact { table, cells }) }
  }

  expect Set.of(facts).size == facts.size
  facts
}

// The list of unknowns has to name each cell that holds a placeholder, once, and no others.
pub fn expect_unknowns(written: [Fact], list: Str) {
  var places = List<Text>()
  for table in targets {
    for row, fact in written.filter(each => each.table == table) {
      for column, cell in fact.cells {
        if is_placeholder(cell) { places.push("{cell},t{table},{row + 2},c{column}") }
      }
    }
  }

  expect csv_rows(list)[1..].map(line => line[..4].join(",")).sorted() == places.sorted()
}
