// Plans a rule's body and its head as joins: an order for the atoms, and an index for each.
import ./mapping { Atom, Mapping, Rule, Term, mentions }

// One step of a join, which finds the rows for one atom.
pub data Probe {
  atom: Int,
  table: Int,
  terms: List<Term>,
  binds: List<Bool>,  // For each column, whether it sets its variable. If not, it has to match.
  columns: List<Int>,  // The columns to look the rows up by.
  is_unique: Bool,  // Whether those pin down the row.
  outputs: List<Int> = [],  // The columns that set a variable that's needed afterward.
  ignored: List<Int> = [],  // Rows that differ only in these columns would multiply the join.
}

pub data Join { probes: List<Probe> }

pub data RulePlan {
  body: List<Join>,   // A join that starts at each atom, for when its table has new rows.
  head: List<Join>,   // Joins that look for the head. Any one will do, so the cheapest is run.
  shared: List<Int>,  // The variables that the head takes from the body.
}

pub fn plan_rule(mapping: Mapping, rule: Rule) -> RulePlan {
  shared = List
    .filled_by(rule.variables.size, variable => variable)
    .filter(variable => mentions(rule.body, variable) and mentions(rule.head, variable))
  body =
    List.filled_by(rule.body.size, start => plan_join(mapping, rule.body, Set(), start, rule.head))

  var head = List.filled_by(
    rule.head.size,
    start => plan_join(mapping, rule.head, Set.of(shared), start, []),
  )
  if head.first_where(join => join.probes[0].is_unique) is some(best) { head = [copy best] }

  RulePlan { body, head, shared }
}

// After `start`, takes whichever atom is best pinned down by those before it, or on a tie, the one
// that's written first. `afterward` are the atoms that use the join's variables.
fn plan_join(
  mapping: Mapping,
  atoms: [Atom],
  take known: Set<Int>,
  start: Int,
  afterward: [Atom],
) -> Join {
  var probes = List<Probe>(), bound = known, next = plan_probe(mapping, atoms, start, bound)
  var waiting = List.filled_by(atoms.size, atom => atom)
  loop {
    for term in next.terms {
      if term is :variable(variable) { bound.add(variable) }
    }

    waiting.retain(atom => atom != next.atom)
    later = waiting.map(atom => copy atoms[atom]) + afterward
    for column, term in next.terms {
      :variable(variable) = term else continue
      if not next.binds[column] { continue }
      if mentions(later, variable) {
        next.outputs.push(column)
      } else if atoms.size > 1 and not next.is_unique and not next.terms[column + 1..].has(term) {
        next.ignored.push(column)
      }
    }

    probes.push(next)

    choices = waiting.map(atom => plan_probe(mapping, atoms, atom, bound))
    next = choices.min_by(probe => (not probe.is_unique, -probe.joined_column_count()))
      else return Join { probes }
  }
}

fn plan_probe(mapping: Mapping, atoms: [Atom], atom: Int, bound: Set<Int>) -> Probe {
  Atom { table, terms } = atoms[atom]
  var fixed = List<Int>(), binds = List<Bool>()
  for column, term in terms {
    is_free = term is :variable(variable) and not bound.has(variable)
    if not is_free { fixed.push(column) }
    binds.push(is_free and not terms[..column].has(term))
  }

  // A key already has an index, and no other could do better.
  key = mapping.tables[table].keys.first_where(key => key.all(column => fixed.has(column)))
  is_unique = key is not none or fixed.size == terms.size
  Probe { atom, table, terms, binds, columns: key else fixed, is_unique }
}

// Constants are left out, since they tend to be in many rows.
fn Probe.joined_column_count(self) -> Int {
  @columns.count(column => @terms[column] is :variable(_))
}

// Describes the joins for each rule, a line at a time.
pub fn describe(mapping: Mapping) -> List<Text> {
  var lines = List<Text>()
  for rule in mapping.rules {
    plan = plan_rule(mapping, rule)
    lines.push("rule {rule.name}")
    for join in plan.body {
      first = "each new row of {mapping.tables[join.probes[0].table].name}"
      rest = join.probes[1..].map(probe => ", then {probe.describe(mapping)}")
      lines.push("  for {first}{rest.join("")}")
    }

    for join in plan.head {
      lines.push("  look for {join.probes.map(probe => probe.describe(mapping)).join(", then ")}")
    }
  }

  lines
}

fn Probe.describe(self, mapping: Mapping) -> Text {
  table = mapping.tables[@table]
  if @columns.is_empty() { return "any row of {table.name}" }
  "{table.name} by ({@columns.map(column => table.columns[column]).join(", ")})"
}
