// Plans a rule's joins: an order for its body's atoms, and the indexes to look up each atom by.
import graph
import ./mapping { Atom, Mapping, Rule, Term, mentions }

// One step of a join, which finds the rows for one atom.
pub data Probe {
  atom: Int,
  table: Int,
  terms: List<Term>,
  binds: List<Bool>,  // For each column, whether it sets its variable. If not, it has to match.
  fixed: List<Int>,  // The columns whose values are known beforehand.
  columns: List<Int>,  // Those of them to look the rows up by.
  is_unique: Bool,  // Whether those pin down the row.
  outputs: List<Int> = [],  // The variables that it sets, and that are needed afterward.
  ignored: List<Int> = [],  // Rows that differ only in these columns would multiply the join.

  // A row only counts if each of these finds a row too. They take values from this atom alone, and
  // give none to the rest of the rule.
  tests: List<Probe> = [],
}

// How many ways a search can go on from a probe that has this many candidates.
pub fn Probe.cost(self, row_count: Int) -> Int {
  if @outputs.is_empty() { min(row_count, 1) } else { row_count }
}

// A search for a head only remembers how far it got if it passed over more rows than this. Most
// searches are short, and are never asked for again.
pub const few_rows = 16

pub data Join {
  probes: List<Probe>,

  // The atoms before this one only lead to its rows. A join that starts here has them as tests.
  anchor: Int,

  // For each of the first few probes, the variables that are needed after it. The join goes on once
  // for each set of their values, of which there are no more than that probe's table has rows.
  stages: List<List<Int>>,
}

pub data RulePlan {
  body: List<Join>,   // A join that starts at each atom, for when its table has new rows.
  head: List<Probe>,  // The ways to look up its atoms. Each step of a search takes the cheapest.
  shared: List<Int>,  // The variables that the head takes from the body.
}

pub fn plan_rule(mapping: Mapping, rule: Rule) -> RulePlan {
  shared = List
    .filled_by(rule.variables.size, variable => variable)
    .filter(variable => mentions(rule.body, variable) and mentions(rule.head, variable))
  body = Planner { mapping, atoms: rule.body, shared: Set.of(shared) }
  head = Planner { mapping, atoms: rule.head, shared: Set.of(shared) }
  RulePlan {
    body: body.positions().map(start => body.plan_join(start)),
    head: head.plan_head(),
    shared,
  }
}

// Plans one side of a rule. Its atoms are referred to by their positions.
data Planner { mapping: read Mapping, atoms: [Atom], shared: Set<Int> }

fn Planner.positions(self) -> List<Int> { List.filled_by(@atoms.size, atom => atom) }

fn Planner.variables(self, atoms: [Int]) -> Set<Int> {
  var variables = Set<Int>()
  for atom in atoms {
    for term in @atoms[atom].terms {
      if term is :variable(variable) { variables.add(variable) }
    }
  }

  variables
}

fn Planner.plan_join(self, start: Int) -> Join {
  (ordered, lead_count) = @order_probes(start)
  var probes = List<Probe>(), stages = List<List<Int>>()
  for at, probe in ordered {
    // A probe that's alone multiplies nothing, so rows that its tests tell apart can stay apart.
    later = if ordered.size == 1 {
      @positions().filter(atom => atom != start)
    } else {
      ordered[at + 1..].map(each => each.atom)
    }

    (own, needed) = (@variables([probe.atom]), @variables(later).union(@shared))
    if at < lead_count or (at == lead_count and not later.is_empty() and not needed.has_all(own)) {
      stages.push(own.intersection(needed).keys())
    }

    probes.push(@with_outputs(probe, needed))
  }

  Join { probes, anchor: ordered[lead_count].atom, stages }
}

// From `start`, goes to an atom that has all the values that are still needed, for as long as there
// is one, and then takes the rest. Also returns how many steps were of the first kind.
fn Planner.order_probes(self, start: Int) -> (List<Probe>, Int) {
  var probes = List<Probe>(), bound = Set<Int>(), next = @plan_probe(start, bound)
  var waiting = @positions(), lead_count = 0
  loop {
    bound.add_all(@variables([next.atom]))
    probes.push(@with_tests(next, bound, edit waiting))

    carried = @variables(waiting).union(@shared).intersection(bound)
    if probes.size == lead_count + 1 and @best_probe(waiting, carried, bound) is some(best) {
      next = best
      lead_count += 1
    } else {
      next = @best_probe(waiting, Set(), bound) else return (probes, lead_count)
    }
  }
}

// Removes the probe's atom from `waiting`, and those that only serve as its tests. `bound` has the
// variables that are set once it has a row.
fn Planner.with_tests(self, take probe: Probe, bound: Set<Int>, edit waiting: List<Int>) -> Probe {
  waiting.retain(atom => atom != probe.atom)
  for group in @linked_groups(waiting, bound) {
    variables = @variables(group)
    given = variables.intersection(bound)
    if variables.difference(bound).has_any(@shared) { continue }
    if not @variables([probe.atom]).has_all(given) { continue }

    // A ring has no such atom, or leaves some over, and so is joined like any other atoms.
    first = @best_probe(group, given, bound) else continue
    var rest = copy group
    test = @with_tests(first, @variables([first.atom]).union(bound), edit rest)
    if not rest.is_empty() { continue }

    waiting.retain(atom => not group.has(atom))
    probe.tests.push(test)
  }

  probe.tests.sort_by(test => test.rank())
  probe
}

// Splits the atoms into groups that share no variables but those in `bound`.
fn Planner.linked_groups(self, atoms: [Int], bound: Set<Int>) -> List<List<Int>> {
  var groups = graph.UnionFind.new()
  for at, atom in atoms {
    free = @variables([atom]).difference(bound)
    for other in atoms[..at] {
      if @variables([other]).has_any(free) { _ = groups.union(other, atom) }
    }
  }

  labels = groups.labels(@atoms.size)
  atoms.group_by(atom => labels[atom]).values()
}

// Of the atoms that have all the wanted variables, takes whichever is best pinned down, or on a
// tie, the one that's written first.
fn Planner.best_probe(self, atoms: [Int], wanted: Set<Int>, bound: Set<Int>) -> Probe? {
  atoms
    .filter(atom => @variables([atom]).has_all(wanted))
    .map(atom => @plan_probe(atom, bound))
    .min_by(probe => probe.rank())
}

// An atom that's pinned down needs just one probe. Any other can be looked up after all the rest,
// after any one of them, or first.
fn Planner.plan_head(self) -> List<Probe> {
  var probes = List<Probe>(), bound = copy @shared, waiting = @positions()
  while waiting.find_where(atom => @plan_probe(atom, bound).is_unique) is some(at) {
    atom = waiting.remove(at)
    probes.push(@plan_probe(atom, bound))
    bound.add_all(@variables([atom]))
  }

  for atom in waiting {
    others = waiting.filter(other => other != atom)
    var choices = others.map(other => @variables([other]))
    choices.insert(0, @variables(others))
    choices.push(Set())
    for earlier in take choices {
      probe = @with_outputs(@plan_probe(atom, earlier.union(bound)), @variables(others))
      if not probes.any(each => each.atom == atom and each.columns == probe.columns) {
        probes.push(probe)
      }
    }
  }

  probes
}

// `needed` has the variables that are used after the probe.
fn Planner.with_outputs(self, take probe: Probe, needed: Set<Int>) -> Probe {
  for column, term in probe.terms {
    :variable(variable) = term else continue
    if not probe.binds[column] { continue }
    if needed.has(variable) {
      probe.outputs.push(variable)
    } else if @atoms.size > 1 and not probe.is_unique and not probe.terms[column + 1..].has(term) {
      probe.ignored.push(column)
    }
  }

  probe
}

fn Planner.plan_probe(self, atom: Int, bound: Set<Int>) -> Probe {
  Atom { table, terms } = @atoms[atom]
  var fixed = List<Int>(), binds = List<Bool>()
  for column, term in terms {
    is_free = term is :variable(variable) and not bound.has(variable)
    if not is_free { fixed.push(column) }
    binds.push(is_free and not terms[..column].has(term))
  }

  // A key already has an index, and no other could do better.
  key = @mapping.tables[table].keys.first_where(key => key.all(column => fixed.has(column)))
  is_unique = key is not none or fixed.size == terms.size
  Probe { atom, table, terms, binds, fixed, columns: key else fixed, is_unique }
}

// Lower is better. Constants don't count, since they tend to be in many rows.
fn Probe.rank(self) -> (Bool, Int) {
  (not @is_unique, -@columns.count(column => @terms[column] is :variable(_)))
}

// Describes the joins for each rule, a line at a time.
pub fn describe(mapping: Mapping) -> List<Text> {
  var lines = List<Text>()
  for rule in mapping.rules {
    plan = plan_rule(mapping, rule)
    lines.push("rule {rule.name}")
    for join in plan.body { lines.push("  {join.describe(mapping, rule)}") }

    ways = plan.head
      .group_by(probe => probe.atom)
      .map((_, probes) => probes.map(probe => probe.describe(mapping)).join(" or "))
    if plan.head.size == rule.head.size {
      lines.push("  look for {ways.join(", then ")}")
    } else {
      lines.push("  look for these, taking whichever has the fewest rows next:")
      for way in ways { lines.push("    {way}") }
    }
  }

  lines
}

fn Join.describe(self, mapping: Mapping, rule: Rule) -> Text {
  var text = "for each new row of {mapping.tables[@probes[0].table].name}"
  for at, probe in @probes {
    if at > 0 { text.add(", then {probe.describe(mapping)}") }
    text.add(probe.describe_tests(mapping))

    kept = @stages.get(at) else continue
    names = kept.map(variable => rule.variables[variable]).join(" and ")
    text.add(if kept.is_empty() { ", once" } else { ", once for each {names}" })
  }

  text
}

fn Probe.describe_tests(self, mapping: Mapping) -> Text {
  @tests.map(test => " [test {test.describe(mapping)}{test.describe_tests(mapping)}]").join("")
}

fn Probe.describe(self, mapping: Mapping) -> Text {
  table = mapping.tables[@table]
  if @columns.is_empty() { return "any row of {table.name}" }
  "{table.name} by ({@columns.map(column => table.columns[column]).join(", ")})"
}
