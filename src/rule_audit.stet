// The audit of one rule: it goes through the body's matches, and finds a head for each. The plan
// says which atom to take next, what to look it up by, which others only serve as its tests, and
// which variables are no longer needed.
import parallel
import ./equalities { Value }
import ./lookup { Lookup }
import ./mapping { Atom, Mapping, Rule, Term }
import ./meaning {
  Choice, Row, Tables, fills_head, has_head, is_match, satisfies_rule, spells, value_of,
}
import ./plan { Probe, RulePlan, few_rows, plan_rule }
import ./sieve { are_enough, passing_rows }

// The values that a search has found so far, for some of a rule's variables.
type Partial = List<Value?>

type Verdict =
  | covered  // Each match has its head.
  | broken   // One of them doesn't.
  | gave_up  // The budget ran out first.

// The atoms of the head that have no row yet, and the values of their terms.
data Question { waiting: List<Int>, values: List<Value?> }

// What a rule's audit looks in. It never changes, so the cores can share it.
type Search {
  lookup: read Lookup,
  rule: read Rule,
  head_probes: [Probe],
  head_atoms: [Int],
  tested: [Int],         // The atoms of the body that have tests.
  passing: read Lookup,  // A table for each of those, of the rows that pass.
}
  claim @passing.tables.size == @tested.size and every table, at in @tested {
    @rule.body.get(at) is some(atom)
      and are_enough(@passing.tables[table], atom, @rule.body, @lookup.tables)
  }

// One way through a search, with all that changes as it goes.
type Walk {
  search: read Search,
  budget: Int = Int.max_value(),  // How many more of the body's rows it may try.

  // How many candidates a long search for a head passed over. That only says where to start, so the
  // proof needs nothing of it.
  bookmarks: Map<Question, Int> = Map(),
}

// `more` has all the values that `fewer` has.
spec fn extends(more: [Value?], fewer: [Value?]) -> Bool {
  every variable, value in fewer {
    value is none or (variable < more.size and more[variable] == value)
  }
}

// The same as `spells`, but for the ignored columns.
spec fn fits(atom: Atom, ignored: [Int], values: [Value?], row: [Value]) -> Bool {
  row.size == atom.terms.size and every column, term in atom.terms {
    ignored.has(column) or value_of(term, values) == row[column]
  }
}

// The head is there for each match of the body that has these values.
spec fn is_covered(rule: Rule, values: [Value?], tables: Tables) -> Bool {
  every choice: Choice {
    if extends(choice.values, values) and is_match(rule.body, choice.values, tables) {
      has_head(rule, choice.values, tables)
    }
  }
}

pub fn check_rule(edit lookup: Lookup, mapping: Mapping, rule: Rule) -> Bool {
  claim identical(lookup.tables, old lookup.tables)
  claim if result { satisfies_rule(lookup.tables, rule) }

  plan = plan_rule(mapping, rule)
  ensure_indexes(edit lookup, plan.head)

  // One start can take far longer than another, so first look for one that takes linear time.
  row_count = (rule.body + rule.head).sum(atom => lookup.tables[atom.table].size)
  for start in Set.of(plan.body.map(join => join.anchor)) {
    verdict = check_from(edit lookup, rule, plan, start, 2 * row_count)
    if verdict is not :gave_up { return verdict is :covered }
  }

  // Otherwise start at a target if there is one, as the chase did when that first had rows.
  start = rule.body.find_where(atom => mapping.tables[atom.table].side is :target) else 0
  check_from(edit lookup, rule, plan, plan.body[start].anchor, none) is :covered
}

// Runs the join that starts at this atom. It gives up if that would try more than `limit` rows.
fn check_from(edit lookup: Lookup, rule: Rule, plan: RulePlan, start: Int, limit: Int?) -> Verdict {
  claim identical(lookup.tables, old lookup.tables)
  claim if result is :covered { satisfies_rule(lookup.tables, rule) }

  probes = plan.body[start].probes
  ensure_indexes(edit lookup, probes.filter(probe => probe.tests.is_empty()))

  tested_probes = probes.filter(probe => not probe.tests.is_empty())
  tables = tested_probes.map(probe => passing_rows(probe, rule.body, lookup.tables))
  var passing = Lookup.new(tables)
  for table, probe in tested_probes { passing.ensure_index(table, probe.columns, probe.ignored) }

  tested = tested_probes.map(probe => probe.atom)
  head_atoms = List.filled_by(rule.head.size, atom => atom)
  search = Search { lookup, rule, head_probes: plan.head, head_atoms, tested, passing }
  unset = List<Value?>.filled(rule.variables.size, none)
  budget = limit else return search.check_in_parallel(probes, unset)
  var walk = Walk { search, budget }
  walk.check(probes, unset)
}

fn ensure_indexes(edit lookup: Lookup, probes: [Probe]) {
  claim identical(lookup.tables, old lookup.tables)

  for probe in probes {
    lookup.ensure_index(probe.table, probe.columns, probe.ignored)
  }
}

const share_count = 8

fn Search.check_in_parallel(self, probes: [Probe], values: Partial) -> Verdict {
  claim if result is :covered { is_covered(@rule, values, @lookup.tables) }

  atom = @rule.body[probes[0].atom]
  (table, rows) = @body_candidates(probes[0], values)
  shares =
    List.filled_by(share_count, share => rows.filter(row => row.floor_mod(share_count) == share))
  verdicts = parallel.map(shares, share => @check_share(probes, table, share, values))
  if verdicts.has(:broken) { return :broken }
  if verdicts.has(:gave_up) { return :gave_up }

  // Each row is in one of the shares.
  prove every row in rows { @covers_row(atom, probes[0].ignored, table, row, values) }

  :covered
}

fn Search.check_share(
  self,
  probes: [Probe],
  table: [Row],
  rows: [Int],
  values: Partial,
) -> Verdict {
  require probes.size > 0, 0 <= probes[0].atom < @rule.body.size
  claim if result is :covered {
    every row in rows {
      @covers_row(@rule.body[probes[0].atom], probes[0].ignored, table, row, values)
    }
  }

  var walk = Walk { search: self }
  walk.check_rows(probes, table, rows, values)
}

// Joins the rest of the body with these probes, and looks for each match's head.
fn Walk.check(edit self, probes: [Probe], values: Partial) -> Verdict {
  claim if result is :covered { is_covered(@search.rule, values, @search.lookup.tables) }

  probe = probes.first() else return if @finds_head(values) { :covered } else { :broken }
  (table, rows) = @search.body_candidates(probe, values)
  @check_rows(probes, table, rows, values)
}

// Tries these rows of the table for the first probe.
fn Walk.check_rows(
  edit self,
  probes: [Probe],
  table: [Row],
  rows: [Int],
  values: Partial,
) -> Verdict {
  require probes.size > 0, 0 <= probes[0].atom < @search.rule.body.size
  claim if result is :covered {
    every row in rows {
      @search.covers_row(@search.rule.body[probes[0].atom], probes[0].ignored, table, row, values)
    }
  }

  probe = probes[0]
  atom = @search.rule.body[probe.atom]
  for row in rows {
    if @budget <= 0 { return :gave_up }
    @budget -= 1

    bound = bind(atom, probe.ignored, table[row], values) else continue
    next = without_unneeded(bound, probe)
    verdict = @check(probes[1..], next)
    if verdict is not :covered { return verdict }

    // The atom only has to exist, so its other rows would lead to the same.
    if next == values { return :covered }
  }

  :covered
}

// The same as `is_covered`, for the matches that use this row for the atom.
spec fn Search.covers_row(
  self,
  atom: Atom,
  ignored: [Int],
  table: [Row],
  row: Int,
  values: [Value?],
) -> Bool {
  cells = table.get(row) else return true
  every choice: Choice {
    if extends(choice.values, values)
        and fits(atom, ignored, choice.values, cells)
        and is_match(@rule.body, choice.values, @lookup.tables) {
      has_head(@rule, choice.values, @lookup.tables)
    }
  }
}

fn Walk.finds_head(edit self, values: Partial) -> Bool {
  claim if result { is_covered(@search.rule, values, @search.lookup.tables) }

  if not @search.is_ready(values) {
    panic("a plan sets the shared variables, and joins the whole head")
  }

  filled = @fill(@search.head_atoms, values) else return false
  prove is_match(@search.rule.head, filled, @search.lookup.tables)
  prove every choice: Choice {
    if extends(choice.values, values) {
      fills_head(
        @search.rule,
        choice.values,
        Choice { values: filled }.values,
        @search.lookup.tables,
      )
    }
  }

  true
}

// This is all that the proof needs of a plan.
fn Search.is_ready(self, values: Partial) -> Bool {
  every at, atom in @rule.head {
    @head_atoms.has(at)
      and atom.terms.all(term => known(term, values) is not none or @rule.invents(term))
  }
}

// Looks for values that make rows of these atoms of the head.
fn Walk.fill(edit self, waiting: [Int], take values: Partial) -> Partial? {
  claim if result is some(filled) {
    extends(filled, old values) and every at in waiting {
      @search.rule.head.get(at) is some(atom) and is_match([atom], filled, @search.lookup.tables)
    }
  }

  if waiting.is_empty() { return values }

  (probe, rows) = @search.next_probe(waiting, values)
  atom = @search.rule.head[probe.atom]
  others = waiting.filter(at => at != probe.atom)
  may_be_marked = rows.size > few_rows and not @bookmarks.is_empty()
  start = if may_be_marked { @bookmarks.get(@search.question(waiting, values)) else 0 } else { 0 }
  var filled: Partial? = none, at = start
  while at < rows.size {
    if bind(atom, [], @search.lookup.tables[atom.table][rows[at]], values) is some(bound) {
      filled = @fill(others, bound)
      if filled is not none or probe.outputs.is_empty() { break }
    }

    at += 1
  }

  if at - start > few_rows { @bookmarks[@search.question(waiting, values)] = at }
  filled
}

fn Search.question(self, waiting: [Int], values: Partial) -> Question {
  Question {
    waiting,
    values: waiting.flat_map(at => @rule.head[at].terms.map(term => known(term, values))),
  }
}

// The cheapest way to look up one of these atoms of the head, and its candidates.
fn Search.next_probe(self, waiting: [Int], values: Partial) -> (read Probe, [Int]) {
  from self

  var best: (read Probe, [Int])? = none, lowest = Int.max_value()
  for probe in @head_probes {
    if not waiting.has(probe.atom) { continue }
    if probe.columns.any(column => known(probe.terms[column], values) is none) { continue }

    rows = candidates(@lookup, probe.table, @rule.head[probe.atom], probe, values)
    cost = probe.cost(rows.size)
    if cost < lowest { (best, lowest) = ((probe, rows), cost) }
    if cost <= 1 { break }
  }

  best else panic("a plan has a way to each atom of the head")
}

// The table that an atom of the body gets its rows from, and which of those to try.
fn Search.body_candidates(self, probe: Probe, values: Partial) -> ([Row], [Int]) {
  from self
  claim @rule.body.get(probe.atom) is some(atom) and every choice: Choice {
    (table, rows) = result
    if extends(choice.values, values) and is_match(@rule.body, choice.values, @lookup.tables) {
      any at in rows {
        0 <= at < table.size and fits(atom, probe.ignored, choice.values, table[at])
      }
    }
  }

  atom = @rule.body[probe.atom]
  match @tested.find(probe.atom) {
    some(table) => (@passing.tables[table], candidates(@passing, table, atom, probe, values))
    none => (@lookup.tables[atom.table], candidates(@lookup, atom.table, atom, probe, values))
  }
}

fn candidates(lookup: Lookup, table: Int, atom: Atom, probe: Probe, values: Partial) -> [Int] {
  from lookup
  claim 0 <= table < lookup.tables.size and every choice: Choice {
    rows = lookup.tables[table]
    every row in rows {
      if extends(choice.values, values) and spells(atom, choice.values, row) {
        any at in result {
          0 <= at < rows.size and fits(atom, probe.ignored, choice.values, rows[at])
        }
      }
    }
  }

  lookup.candidates(
    table,
    probe.columns,
    probe.ignored,
    column => known(try atom.terms.get(column), values),
  )
}

fn known(term: Term, values: [Value?]) -> Value? {
  claim result == value_of(term, values)

  match term {
    :constant(constant) => constant
    :variable(variable) => try values.get(variable)
  }
}

// Adds just the values that make the atom fit this row, or returns none if none could.
fn bind(atom: Atom, ignored: [Int], row: [Value], values: Partial) -> Partial? {
  claim if result is some(bound) { extends(bound, values) and fits(atom, ignored, bound, row) }
  claim every choice: Choice {
    if extends(choice.values, values) and fits(atom, ignored, choice.values, row) {
      result is some(bound) and extends(choice.values, bound)
    }
  }

  if row.size != atom.terms.size { return none }

  var bound = values
  for column, term in atom.terms {
    if ignored.has(column) { continue }
    if term is :variable(variable) and bound[variable] is none {
      bound[variable] = row[column]
    } else if known(term, bound) != row[column] {
      return none
    }
  }

  bound
}

// Forgets the variables that the probe set and nothing later uses.
fn without_unneeded(take values: Partial, probe: Probe) -> Partial {
  claim extends(old values, result)

  for column, term in probe.terms {
    if probe.binds[column] and term is :variable(variable) and not probe.outputs.has(variable) {
      values[variable] = none
    }
  }

  values
}
