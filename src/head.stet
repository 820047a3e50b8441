// Looks for a rule's head among the live rows. No fixed order of its atoms suits all data, so each
// step takes the one that has the fewest rows to try.
import ./equalities { Value }
import ./index { hash_of }
import ./live { Live }
import ./mapping { Atom, Rule, Term }
import ./plan { Probe, few_rows }

// The atoms that have a row, and the values in the others. Nothing else affects the rest of a
// search.
data Question { is_found: List<Bool>, values: List<Value?> }

// The candidate at which a long search stopped. If the instance has taken steps since, that's only
// a good place to start.
data Bookmark { position: Int, step_count: Int }

// Goes through an atom's candidates from `start` to the last, and then, if it wraps, through those
// before `start`.
data Cursor { row_count: Int, start: Int = 0, wraps: Bool = false, passed_over: Int = 0 }

// Returns none once there are no more candidates.
fn Cursor.position(self) -> Int? {
  ahead = @start + @passed_over
  if ahead < @row_count { return ahead }
  if @wraps and @passed_over < @row_count { ahead - @row_count } else { none }
}

// One of these can be used for many searches, even as the live rows change.
pub type HeadSearch {
  atoms: List<Atom>,
  values: List<Value?>,
  is_found: List<Bool>,   // For each atom, whether it has a row.
  bound: List<Int> = [],  // The variables that those rows have set, in order.
  bookmarks: Map<Question, Bookmark> = Map(),

  // This is only a field so that a test can bookmark every search, or none.
  bookmark_threshold: Int = few_rows,
}

pub fn HeadSearch.new(rule: Rule) -> HeadSearch {
  HeadSearch {
    atoms: rule.head,
    values: List<Value?>.filled(rule.variables.size, none),
    is_found: List.filled(rule.head.size, false),
  }
}

// Gives a resolved value to a variable that the head takes from the body.
pub fn HeadSearch.set(edit self, variable: Int, value: Value) { @values[variable] = value }

pub fn HeadSearch.has_match(edit self, live: Live, probes: [Probe]) -> Bool {
  @finds_rest(live, probes, @is_found.size)
}

// Looks for the `count` atoms that have no row yet, and leaves the values as they were.
fn HeadSearch.finds_rest(edit self, live: Live, probes: [Probe], count: Int) -> Bool {
  (probe, rows) = @next_probe(live, probes)
  step_count = live.instance.steps.size
  bound_count = @bound.size
  var cursor = @start_cursor(rows.size, step_count), is_matched = false

  @is_found[probe.atom] = true
  while cursor.position() is some(at) {
    fits = @try_row(live, probe, rows[at])
    is_matched = fits and (count == 1 or @finds_rest(live, probes, count - 1))
    @unbind_after(bound_count)

    // If the atom only has to exist, its other rows would lead to the same.
    if is_matched or (fits and probe.outputs.is_empty()) { break }
    cursor.passed_over += 1
  }

  @is_found[probe.atom] = false
  @leave_bookmark(cursor, step_count)
  is_matched
}

fn HeadSearch.unbind_after(edit self, count: Int) {
  for variable in @bound[count..] { @values[variable] = none }
  @bound.truncate(count)
}

// Starts at the bookmark for this question, if there is one.
fn HeadSearch.start_cursor(self, row_count: Int, step_count: Int) -> Cursor {
  if row_count <= @bookmark_threshold or @bookmarks.is_empty() { return Cursor { row_count } }
  bookmark = @bookmarks.get(@question()) else return Cursor { row_count }

  // After a step the earlier candidates may fit, so the cursor has to go round to them.
  wraps = bookmark.step_count != step_count
  Cursor { row_count, start: min(bookmark.position, row_count), wraps }
}

fn HeadSearch.leave_bookmark(edit self, cursor: Cursor, step_count: Int) {
  if cursor.passed_over <= @bookmark_threshold { return }
  position = cursor.position() else cursor.row_count
  @bookmarks[@question()] = Bookmark { position, step_count }
}

fn HeadSearch.question(self) -> Question {
  var values = List<Value?>()
  for at, atom in @atoms {
    if @is_found[at] { continue }
    for term in atom.terms { values.push(@value_of(term)) }
  }

  Question { is_found: @is_found, values }
}

// The cheapest probe that can be used now, and its candidates.
fn HeadSearch.next_probe(self, live: Live, probes: [Probe]) -> (read Probe, [Int]) {
  from live, probes

  var best: (read Probe, [Int])? = none, lowest = Int.max_value()
  for probe in probes {
    if @is_found[probe.atom] { continue }
    rows = @candidates(live, probe) else continue
    cost = probe.cost(rows.size)
    if cost < lowest { (best, lowest) = ((probe, rows), cost) }
    if cost <= 1 { break }
  }

  best else panic("a plan has a way to each atom of the head")
}

// Returns none if the probe needs a value that isn't set yet.
inline fn HeadSearch.candidates(self, live: Live, probe: Probe) -> [Int]? {
  from live, probe

  if probe.columns.any(column => @value_of(probe.terms[column]) is none) { return none }
  hash = hash_of(probe.columns, column => @value_of(probe.terms[column]) else panic("it's set"))
  live.rows(probe.table, probe.columns, hash)
}

fn HeadSearch.try_row(edit self, live: Live, probe: Probe, row: Int) -> Bool {
  for column, term in probe.terms {
    value = live.instance.value(probe.table, row, column)
    if term is :variable(variable) and @values[variable] is none {
      @values[variable] = value
      @bound.push(variable)
    } else if @value_of(term) != value {
      return false
    }
  }

  true
}

fn HeadSearch.value_of(self, term: Term) -> Value? {
  match term {
    :constant(constant) => constant
    :variable(variable) => @values[variable]
  }
}
