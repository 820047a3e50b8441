// Looks for a rule's head among the live rows. No fixed order of its atoms suits all data, so each
// step takes the one that has the fewest rows to try.
import ./equalities { Value }
import ./index { hash_of }
import ./live { Live }
import ./mapping { Rule, Term }
import ./plan { Probe }

// A search leaves this as it found it, so one can be used for many.
pub type HeadSearch {
  values: List<Value?>,
  is_found: List<Bool>,   // For each atom, whether it has a row.
  trail: List<Int> = [],  // The variables that those rows have set, in order.
}

pub fn HeadSearch.new(rule: Rule) -> HeadSearch {
  HeadSearch {
    values: List<Value?>.filled(rule.variables.size, none),
    is_found: List.filled(rule.head.size, false),
  }
}

// Gives a resolved value to a variable that the head takes from the body.
pub fn HeadSearch.set(edit self, variable: Int, value: Value) { @values[variable] = value }

pub fn HeadSearch.has_match(edit self, live: Live, probes: [Probe]) -> Bool {
  @finds_rest(live, probes, @is_found.size)
}

// Looks for the `count` atoms that have no row yet.
fn HeadSearch.finds_rest(edit self, live: Live, probes: [Probe], count: Int) -> Bool {
  (probe, rows) = @next_probe(live, probes)
  mark = @trail.size
  var is_matched = false
  @is_found[probe.atom] = true
  for row in rows {
    fits = @try_row(live, probe, row)
    is_matched = fits and (count == 1 or @finds_rest(live, probes, count - 1))
    for variable in @trail[mark..] { @values[variable] = none }
    @trail.truncate(mark)

    // If the atom only has to exist, its other rows would lead to the same.
    if is_matched or (fits and probe.outputs.is_empty()) { break }
  }

  @is_found[probe.atom] = false
  is_matched
}

// The cheapest probe that can be used now, and its candidates.
fn HeadSearch.next_probe(self, live: Live, probes: [Probe]) -> (read Probe, [Int]) {
  from live, probes

  var best: (read Probe, [Int])? = none, lowest = Int.max_value()
  for probe in probes {
    if @is_found[probe.atom] { continue }
    rows = @candidates(live, probe) else continue
    cost = probe.cost(rows.size)
    if cost < lowest { (best, lowest) = ((probe, rows), cost) }
    if cost <= 1 { break }
  }

  best else panic("a plan has a way to each atom of the head")
}

// Returns none if the probe needs a value that isn't set yet.
inline fn HeadSearch.candidates(self, live: Live, probe: Probe) -> [Int]? {
  from live, probe

  if probe.columns.any(column => @value_of(probe.terms[column]) is none) { return none }
  hash = hash_of(probe.columns, column => @value_of(probe.terms[column]) else panic("it's set"))
  live.rows(probe.table, probe.columns, hash)
}

fn HeadSearch.try_row(edit self, live: Live, probe: Probe, row: Int) -> Bool {
  for column, term in probe.terms {
    value = live.instance.value(probe.table, row, column)
    if term is :variable(variable) and @values[variable] is none {
      @values[variable] = value
      @trail.push(variable)
    } else if @value_of(term) != value {
      return false
    }
  }

  true
}

fn HeadSearch.value_of(self, term: Term) -> Value? {
  match term {
    :constant(constant) => constant
    :variable(variable) => @values[variable]
  }
}
