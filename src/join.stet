// Runs a planned join over the live rows.
import ./equalities { Value }
import ./index { hash_of }
import ./live { Live }
import ./mapping { Rule, Term }
import ./plan { Join, Probe }

// A match in progress: a resolved value for each variable, and a row for each atom. The plan says
// which of them have been set so far.
pub data Match { values: List<Value>, rows: List<Int> }

pub fn Match.new(rule: Rule, atom_count: Size) -> Match {
  Match { values: List.filled(rule.variables.size, 0), rows: List.filled(atom_count, 0) }
}

fn Match.value_of(self, term: Term) -> Value {
  match term {
    :constant(constant) => constant
    :variable(variable) => @values[variable]
  }
}

pub fn ensure_indexes(edit live: Live, probes: [Probe]) {
  for probe in probes { live.ensure_index(probe.table, probe.columns) }
}

// Calls `visit` for the matches of the join whose first atom is one of these rows, which have to be
// in order. It may skip a match if one with earlier rows gives the head the same values.
pub fn for_each_match(live: Live, join: Join, rows: [Int], edit found: Match, visit: fn(Match)) {
  first = join.probes[0]
  may_repeat = join.probes.size > 1 and first.outputs.size < first.binds.count(binds => binds)
  var seen = Set<List<Value>>()
  for row in rows {
    if may_repeat {
      if not try_row(live, first, row, edit found) { continue }
      outputs = first.outputs.map(column => found.value_of(first.terms[column]))
      if not seen.put(outputs) { continue }
    }

    _ = search(live, join.probes, [row], edit found, each => {
      visit(each)
      false
    })
  }
}

// Whether the joins, which all ask the same thing, have a match for the values in `found`.
pub fn has_match(live: Live, joins: [Join], edit found: Match) -> Bool {
  cheapest = if joins.size == 1 {
    0
  } else {
    joins.find_min_by(join => candidates(live, join.probes[0], found).size)
      else panic("a head has an atom")
  }

  probes = joins[cheapest].probes
  search(live, probes, candidates(live, probes[0], found), edit found, _ => true)
}

// Tries these rows for the first probe. Stops and returns true at the first match that's wanted.
fn search(
  live: Live,
  probes: [Probe],
  rows: [Int],
  edit found: Match,
  is_wanted: fn(Match) -> Bool,
) -> Bool {
  for position, row in rows {
    if not try_row(live, probes[0], row, edit found) { continue }
    is_done = if probes.size == 1 {
      is_wanted(found)
    } else {
      search(live, probes[1..], candidates(live, probes[1], found), edit found, is_wanted)
    }

    if is_done { return true }

    // The atom only has to exist, and its earliest row has shown that.
    if position == 0 and probes[0].outputs.is_empty() { break }
  }

  false
}

fn candidates(live: Live, probe: Probe, found: Match) -> [Int] {
  from live, probe

  hash = hash_of(probe.columns, column => found.value_of(probe.terms[column]))
  live.rows(probe.table, probe.columns, hash)
}

fn try_row(live: Live, probe: Probe, row: Int, edit found: Match) -> Bool {
  for column, term in probe.terms {
    value = live.instance.value(probe.table, row, column)
    if probe.binds[column] and term is :variable(variable) {
      found.values[variable] = value
    } else if value != found.value_of(term) {
      return false
    }
  }

  found.rows[probe.atom] = row
  true
}
