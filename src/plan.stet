// Plans a rule's joins: an order for its body's atoms, and the indexes to look up each atom by.
import ./mapping { Atom, Mapping, Rule, Term, mentions }

// One step of a join, which finds the rows for one atom.
pub data Probe {
  atom: Int,
  table: Int,
  terms: List<Term>,
  binds: List<Bool>,  // For each column, whether it sets its variable. If not, it has to match.
  columns: List<Int>,  // The columns to look the rows up by.
  is_unique: Bool,  // Whether those pin down the row.
  outputs: List<Int> = [],  // The columns that set a variable that's needed afterward.
  ignored: List<Int> = [],  // Rows that differ only in these columns would multiply the join.
}

// How many ways a search can go on from a probe that has this many candidates.
pub fn Probe.cost(self, row_count: Int) -> Int {
  if @outputs.is_empty() { min(row_count, 1) } else { row_count }
}

pub data Join { probes: List<Probe> }

pub data RulePlan {
  body: List<Join>,   // A join that starts at each atom, for when its table has new rows.
  head: List<Probe>,  // The ways to look up its atoms. Each step of a search takes the cheapest.
  shared: List<Int>,  // The variables that the head takes from the body.
}

pub fn plan_rule(mapping: Mapping, rule: Rule) -> RulePlan {
  shared = List
    .filled_by(rule.variables.size, variable => variable)
    .filter(variable => mentions(rule.body, variable) and mentions(rule.head, variable))
  body = Planner { mapping, atoms: rule.body, shared: Set.of(shared) }
  head = Planner { mapping, atoms: rule.head, shared: Set.of(shared) }
  RulePlan {
    body: body.positions().map(start => body.plan_join(start)),
    head: head.plan_head(),
    shared,
  }
}

// Plans one side of a rule. Its atoms are referred to by their positions.
data Planner { mapping: read Mapping, atoms: [Atom], shared: Set<Int> }

fn Planner.positions(self) -> List<Int> { List.filled_by(@atoms.size, atom => atom) }

fn Planner.variables(self, atoms: [Int]) -> Set<Int> {
  var variables = Set<Int>()
  for atom in atoms {
    for term in @atoms[atom].terms {
      if term is :variable(variable) { variables.add(variable) }
    }
  }

  variables
}

// After `start`, takes whichever atom is best pinned down by those before it, or on a tie, the one
// that's written first.
fn Planner.plan_join(self, start: Int) -> Join {
  var probes = List<Probe>(), bound = Set<Int>(), next = @plan_probe(start, bound)
  var waiting = @positions()
  loop {
    bound.add_all(@variables([next.atom]))
    waiting.retain(atom => atom != next.atom)
    probes.push(@with_outputs(next, @variables(waiting).union(@shared)))

    choices = waiting.map(atom => @plan_probe(atom, bound))
    next = choices.min_by(probe => (not probe.is_unique, -probe.joined_column_count()))
      else return Join { probes }
  }
}

// An atom that's pinned down needs just one probe. Any other can be looked up after all the rest,
// after any one of them, or first.
fn Planner.plan_head(self) -> List<Probe> {
  var probes = List<Probe>(), bound = copy @shared, waiting = @positions()
  while waiting.find_where(atom => @plan_probe(atom, bound).is_unique) is some(at) {
    atom = waiting.remove(at)
    probes.push(@plan_probe(atom, bound))
    bound.add_all(@variables([atom]))
  }

  for atom in waiting {
    others = waiting.filter(other => other != atom)
    var choices = others.map(other => @variables([other]))
    choices.insert(0, @variables(others))
    choices.push(Set())
    for earlier in take choices {
      probe = @with_outputs(@plan_probe(atom, earlier.union(bound)), @variables(others))
      if not probes.any(each => each.atom == atom and each.columns == probe.columns) {
        probes.push(probe)
      }
    }
  }

  probes
}

// `needed` has the variables that are used after the probe.
fn Planner.with_outputs(self, take probe: Probe, needed: Set<Int>) -> Probe {
  for column, term in probe.terms {
    :variable(variable) = term else continue
    if not probe.binds[column] { continue }
    if needed.has(variable) {
      probe.outputs.push(column)
    } else if @atoms.size > 1 and not probe.is_unique and not probe.terms[column + 1..].has(term) {
      probe.ignored.push(column)
    }
  }

  probe
}

fn Planner.plan_probe(self, atom: Int, bound: Set<Int>) -> Probe {
  Atom { table, terms } = @atoms[atom]
  var fixed = List<Int>(), binds = List<Bool>()
  for column, term in terms {
    is_free = term is :variable(variable) and not bound.has(variable)
    if not is_free { fixed.push(column) }
    binds.push(is_free and not terms[..column].has(term))
  }

  // A key already has an index, and no other could do better.
  key = @mapping.tables[table].keys.first_where(key => key.all(column => fixed.has(column)))
  is_unique = key is not none or fixed.size == terms.size
  Probe { atom, table, terms, binds, columns: key else fixed, is_unique }
}

// Constants are left out, since they tend to be in many rows.
fn Probe.joined_column_count(self) -> Int {
  @columns.count(column => @terms[column] is :variable(_))
}

// Describes the joins for each rule, a line at a time.
pub fn describe(mapping: Mapping) -> List<Text> {
  var lines = List<Text>()
  for rule in mapping.rules {
    plan = plan_rule(mapping, rule)
    lines.push("rule {rule.name}")
    for join in plan.body {
      first = "each new row of {mapping.tables[join.probes[0].table].name}"
      rest = join.probes[1..].map(probe => ", then {probe.describe(mapping)}")
      lines.push("  for {first}{rest.join("")}")
    }

    ways = plan.head
      .group_by(probe => probe.atom)
      .map((_, probes) => probes.map(probe => probe.describe(mapping)).join(" or "))
    if plan.head.size == rule.head.size {
      lines.push("  look for {ways.join(", then ")}")
    } else {
      lines.push("  look for these, taking whichever has the fewest rows next:")
      for way in ways { lines.push("    {way}") }
    }
  }

  lines
}

fn Probe.describe(self, mapping: Mapping) -> Text {
  table = mapping.tables[@table]
  if @columns.is_empty() { return "any row of {table.name}" }
  "{table.name} by ({@columns.map(column => table.columns[column]).join(", ")})"
}
