// Applies a probe's tests to a whole table at once, so that the audit's join can leave them out.
import ./equalities { Value }
import ./mapping { Atom, Term }
import ./meaning { Choice, Row, Tables, is_match, spells, value_of }
import ./plan { Probe }

// Each match of the body has one of these rows for the atom.
pub spec fn are_enough(rows: [Row], atom: Atom, body: [Atom], tables: Tables) -> Bool {
  every choice: Choice {
    if is_match(body, choice.values, tables) {
      any row in rows { spells(atom, choice.values, row) }
    }
  }
}

pub fn passing_rows(probe: Probe, body: [Atom], tables: Tables) -> List<Row> {
  claim body.get(probe.atom) is some(atom) and are_enough(result, atom, body, tables)

  atom = body[probe.atom]
  var rows = tables[atom.table].filter(row => has_shape(atom, row))
  for test in probe.tests {
    invariant are_enough(rows, atom, body, tables)

    other = body[test.atom]
    common = atom.terms.filter(term => other.terms.has(term))
    var passing = Set<Row>()
    for row in passing_rows(test, body, tables) { passing.put(cells_for(common, other, row)) }
    rows.retain(row => passing.has(cells_for(common, atom, row)))
  }

  rows
}

// Whether the row has the atom's constants, and one value for each of its variables.
fn has_shape(atom: Atom, row: [Value]) -> Bool {
  every column, term in atom.terms {
    row[column] == if term is :constant(constant) { constant } else { cell_for(term, atom, row) }
  }
}

fn cells_for(terms: [Term], atom: Atom, row: [Value]) -> Row {
  terms.map(term => cell_for(term, atom, row))
}

fn cell_for(term: Term, atom: Atom, row: [Value]) -> Value {
  claim every choice: Choice {
    if spells(atom, choice.values, row) { value_of(term, choice.values) == result }
  }

  row[atom.terms.find(term) else panic("the atom has this term")]
}
