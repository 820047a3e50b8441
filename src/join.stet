// Runs the planned join of a rule's body over the live rows.
import ./equalities { Value }
import ./index { hash_of }
import ./live { Live }
import ./mapping { Rule, Term }
import ./plan { Join, Probe }

// A match in progress: a resolved value for each variable, and a row for each atom. The plan says
// which of them have been set so far.
pub data Match { values: List<Value>, rows: List<Int> }

pub fn Match.new(rule: Rule) -> Match {
  Match { values: List.filled(rule.variables.size, 0), rows: List.filled(rule.body.size, 0) }
}

fn Match.value_of(self, term: Term) -> Value {
  match term {
    :constant(constant) => constant
    :variable(variable) => @values[variable]
  }
}

pub fn ensure_indexes(edit live: Live, probes: [Probe]) {
  for probe in probes {
    live.ensure_index(probe.table, probe.columns)
    ensure_indexes(edit live, probe.tests)
  }
}

// For each set of values that some variables have had, the earliest rows that gave it.
pub type Earliest {
  pub readonly rows: Map<List<Value>, List<Int>>,
  key: List<Value> = [],  // This is reused, so that values which were seen before need no new list.
}

pub fn Earliest.new() -> Earliest { Earliest { rows: Map() } }

pub fn Match.keep_if_earliest(self, variables: [Int], edit earliest: Earliest) {
  earliest.key.clear()
  for variable in variables { earliest.key.push(@values[variable]) }
  edit best = earliest.rows.get_or_insert_by(earliest.key, () => copy @rows)
  if @rows < best { best = @rows }
}

fn Match.restore(edit self, variables: [Int], values: [Value], rows: [Int]) {
  for at, variable in variables { @values[variable] = values[at] }
  for atom, row in rows { @rows[atom] = row }
}

// The rows that a probe has gone on with, by the values that they had to have.
type Memo = Map<List<Value>, List<Int>>

// Calls `visit` for the matches of the join whose first atom is one of these rows. It may skip a
// match if one with earlier rows gives the head the same values.
pub fn for_each_match(live: Live, join: Join, rows: [Int], edit found: Match, visit: fn(Match)) {
  var memos = found.rows.map(_ => Memo())
  first = join.stages.first()
    else return visit_rows(live, join.probes, rows, edit found, edit memos, visit)

  var reached = Earliest()
  for row in rows {
    if try_row(live, join.probes[0], row, edit found, edit memos) {
      found.keep_if_earliest(first, edit reached)
    }
  }

  for at, variables in join.stages {
    rest = join.probes[at + 1..]
    for values, earliest in replace(edit reached.rows, Map()) {
      found.restore(variables, values, earliest)
      if join.stages.get(at + 1) is some(next) {
        visit_matches(
          live,
          rest[..1],
          edit found,
          edit memos,
          each => each.keep_if_earliest(next, edit reached),
        )
      } else {
        visit_matches(live, rest, edit found, edit memos, visit)
      }
    }
  }
}

// Goes on from `found` with these probes. There's a memo for each atom.
fn visit_matches(
  live: Live,
  probes: [Probe],
  edit found: Match,
  edit memos: [Memo],
  visit: fn(Match),
) {
  probe = probes.first() else return visit(found)
  all = candidates(live, probe, found)
  if all.size > 1 and may_skip_rows(probe) {
    useful = useful_rows(live, probe, all, edit found, edit memos)
    visit_rows(live, probes, useful, edit found, edit memos, visit)
  } else {
    visit_rows(live, probes, all, edit found, edit memos, visit)
  }
}

// Tries these rows for the first probe.
fn visit_rows(
  live: Live,
  probes: [Probe],
  rows: [Int],
  edit found: Match,
  edit memos: [Memo],
  visit: fn(Match),
) {
  for row in rows {
    if try_row(live, probes[0], row, edit found, edit memos) {
      visit_matches(live, probes[1..], edit found, edit memos, visit)
    }
  }
}

// Whether rows can fail a test, or give the rest of the join the same values as others do.
fn may_skip_rows(probe: Probe) -> Bool {
  not probe.tests.is_empty()
    or probe.outputs.is_empty()
    or probe.outputs.size < probe.binds.count(binds => binds)
}

// The same as `distinct_rows`, for a probe's candidates, which it goes through at most once.
fn useful_rows(
  live: Live,
  probe: Probe,
  rows: [Int],
  edit found: Match,
  edit memos: [Memo],
) -> List<Int> {
  // The atom only has to exist, and its earliest row shows that. With tests, a later row could
  // still make an earlier match, if one of them is written first.
  if probe.outputs.is_empty()
      and probe.tests.is_empty()
      and bind_row(live, probe, rows[0], edit found) {
    return [rows[0]]
  }

  wanted = probe.fixed.map(column => found.value_of(probe.terms[column]))
  if memos[probe.atom].get(wanted) is some(known) { return known }

  useful = distinct_rows(live, probe, rows, edit found, edit memos)
  memos[probe.atom][wanted] = useful
  useful
}

// For each set of values that the rest of the join would get, the row that makes the earliest
// match.
fn distinct_rows(
  live: Live,
  probe: Probe,
  rows: [Int],
  edit found: Match,
  edit memos: [Memo],
) -> List<Int> {
  var earliest = Earliest()
  for row in rows {
    if try_row(live, probe, row, edit found, edit memos) {
      found.keep_if_earliest(probe.outputs, edit earliest)
    }
  }

  earliest.rows.map((_, best) => best[probe.atom])
}

fn candidates(live: Live, probe: Probe, found: Match) -> [Int] {
  from live, probe

  hash = hash_of(probe.columns, column => found.value_of(probe.terms[column]))
  live.rows(probe.table, probe.columns, hash)
}

// If the row fits and passes the tests, puts it in `found`, with the earliest rows that show that.
fn try_row(live: Live, probe: Probe, row: Int, edit found: Match, edit memos: [Memo]) -> Bool {
  bind_row(live, probe, row, edit found)
    and probe.tests.all(test => passes(live, test, edit found, edit memos))
}

fn passes(live: Live, test: Probe, edit found: Match, edit memos: [Memo]) -> Bool {
  all = candidates(live, test, found)
  best = if all.size > 1 {
    useful_rows(live, test, all, edit found, edit memos).first()
  } else {
    all.first()
  }

  best is some(row) and try_row(live, test, row, edit found, edit memos)
}

fn bind_row(live: Live, probe: Probe, row: Int, edit found: Match) -> Bool {
  for column, term in probe.terms {
    value = live.instance.value(probe.table, row, column)
    if probe.binds[column] and term is :variable(variable) {
      found.values[variable] = value
    } else if value != found.value_of(term) {
      return false
    }
  }

  found.rows[probe.atom] = row
  true
}
