// Runs the planned join of a rule's body over the live rows.
import ./equalities { Value }
import ./index { hash_of }
import ./live { Live }
import ./mapping { Rule, Term }
import ./plan { Join, Probe }

// A match in progress: a resolved value for each variable, and a row for each atom. The plan says
// which of them have been set so far.
pub data Match { values: List<Value>, rows: List<Int> }

pub fn Match.new(rule: Rule) -> Match {
  Match { values: List.filled(rule.variables.size, 0), rows: List.filled(rule.body.size, 0) }
}

fn Match.value_of(self, term: Term) -> Value {
  match term {
    :constant(constant) => constant
    :variable(variable) => @values[variable]
  }
}

pub fn ensure_indexes(edit live: Live, probes: [Probe]) {
  for probe in probes { live.ensure_index(probe.table, probe.columns) }
}

// The rows that a probe has gone on with, by the values that they were looked up by.
type Memo = Map<List<Value>, List<Int>>

// Calls `visit` for the matches of the join whose first atom is one of these rows. It may skip a
// match if one with earlier rows gives the head the same values.
pub fn for_each_match(live: Live, join: Join, rows: [Int], edit found: Match, visit: fn(Match)) {
  var memos = join.probes.map(_ => Memo())
  if join.probes.size > 1 and may_repeat(join.probes[0]) {
    distinct = distinct_rows(live, join.probes[0], rows, edit found)
    visit_matches(live, join.probes, distinct, edit found, edit memos, visit)
  } else {
    visit_matches(live, join.probes, rows, edit found, edit memos, visit)
  }
}

// Tries these rows for the first probe. There's a memo for each atom.
fn visit_matches(
  live: Live,
  probes: [Probe],
  rows: [Int],
  edit found: Match,
  edit memos: [Memo],
  visit: fn(Match),
) {
  for row in rows {
    if not try_row(live, probes[0], row, edit found) { continue }
    next = probes.get(1) else {
      visit(found)
      continue
    }

    all = candidates(live, next, found)
    if all.size > 1 and may_repeat(next) {
      useful = useful_rows(live, next, all, edit found, edit memos[next.atom])
      visit_matches(live, probes[1..], useful, edit found, edit memos, visit)
    } else {
      visit_matches(live, probes[1..], all, edit found, edit memos, visit)
    }
  }
}

// Whether different rows can give the rest of the join the same values.
fn may_repeat(probe: Probe) -> Bool { probe.outputs.size < probe.binds.count(binds => binds) }

// The same as `distinct_rows`, for a probe's candidates, which it goes through at most once.
fn useful_rows(
  live: Live,
  probe: Probe,
  rows: [Int],
  edit found: Match,
  edit memo: Memo,
) -> List<Int> {
  // The atom only has to exist, and its earliest row shows that.
  if probe.outputs.is_empty() and try_row(live, probe, rows[0], edit found) { return [rows[0]] }

  wanted = probe.columns.map(column => found.value_of(probe.terms[column]))
  memo.get_or_insert_by(wanted, () => distinct_rows(live, probe, rows, edit found))
}

// Of the rows that fit, the earliest for each set of values that the rest of the join would get.
fn distinct_rows(live: Live, probe: Probe, rows: [Int], edit found: Match) -> List<Int> {
  var earliest = Map<List<Value>, Int>()
  for row in rows {
    if not try_row(live, probe, row, edit found) { continue }

    outputs = probe.outputs.map(column => found.value_of(probe.terms[column]))
    edit best = earliest.get_or_insert(outputs, row)
    best = min(best, row)
  }

  earliest.values()
}

fn candidates(live: Live, probe: Probe, found: Match) -> [Int] {
  from live, probe

  hash = hash_of(probe.columns, column => found.value_of(probe.terms[column]))
  live.rows(probe.table, probe.columns, hash)
}

fn try_row(live: Live, probe: Probe, row: Int, edit found: Match) -> Bool {
  for column, term in probe.terms {
    value = live.instance.value(probe.table, row, column)
    if probe.binds[column] and term is :variable(variable) {
      found.values[variable] = value
    } else if value != found.value_of(term) {
      return false
    }
  }

  found.rows[probe.atom] = row
  true
}
