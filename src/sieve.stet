// Applies a probe's tests to a whole table at once, so that the audit's join can leave them out.
import ./equalities { Value }
import ./mapping { Atom, Term }
import ./meaning { Choice, Row, Tables, is_match, spells, value_of }
import ./plan { Probe }

spec fn has_row(rows: [Row], atom: Atom, choice: Choice) -> Bool {
  any row in rows { spells(atom, choice.values, row) }
}

// Each match of the body has one of these rows for the atom.
pub spec fn are_enough(rows: [Row], atom: Atom, body: [Atom], tables: Tables) -> Bool {
  every choice: Choice {
    if is_match(body, choice.values, tables) { has_row(rows, atom, choice) }
  }
}

pub fn passing_rows(probe: Probe, body: [Atom], tables: Tables) -> List<Row> {
  claim body.get(probe.atom) is some(atom) and are_enough(result, atom, body, tables)

  atom = body[probe.atom]
  var rows = tables[atom.table].filter(row => has_shape(atom, row))
  for test in probe.tests {
    invariant are_enough(rows, atom, body, tables)

    keep_joined(edit rows, atom, passing_rows(test, body, tables), body[test.atom])
  }

  rows
}

// Keeps the atom's rows that agree with one of the other atom's, on the terms that both have.
fn keep_joined(edit rows: List<Row>, atom: Atom, other_rows: [Row], other: Atom) {
  claim every choice: Choice {
    if has_row(old rows, atom, choice) and has_row(other_rows, other, choice) {
      has_row(rows, atom, choice)
    }
  }

  common = atom.terms.filter(term => other.terms.has(term))
  var wanted = Set<Row>()
  for at, row in other_rows {
    invariant every choice: Choice {
      if has_row(other_rows[..at], other, choice) { wanted.has(values_for(common, choice)) }
    }

    wanted.put(cells_for(common, other, row))
  }

  rows.retain(row => wanted.has(cells_for(common, atom, row)))
}

spec fn values_for(terms: [Term], choice: Choice) -> [Value] {
  terms.map(term => value_of(term, choice.values) else 0)
}

// Whether the row has the atom's constants, and one value for each of its variables.
fn has_shape(atom: Atom, row: [Value]) -> Bool {
  every column, term in atom.terms {
    row[column] == if term is :constant(constant) { constant } else { cell_for(term, atom, row) }
  }
}

fn cells_for(terms: [Term], atom: Atom, row: [Value]) -> Row {
  claim every choice: Choice {
    if spells(atom, choice.values, row) { result == values_for(terms, choice) }
  }

  terms.map(term => cell_for(term, atom, row))
}

fn cell_for(term: Term, atom: Atom, row: [Value]) -> Value {
  claim every choice: Choice {
    if spells(atom, choice.values, row) { value_of(term, choice.values) == result }
  }

  row[atom.terms.find(term) else panic("the atom has this term")]
}
