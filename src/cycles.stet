// Finds the cycles that could make the chase invent placeholders forever. A mapping that has none
// is called weakly acyclic, and its chase always ends.
import graph
import ./mapping { Atom, Mapping, Rule, Term, mentions }
import ./meaning { has_term }

part proofs/cycles

// A rule copies a value from one column to another, or invents a placeholder in the second for each
// value in the first. The columns of all the tables are numbered together.
data Flow { from: Int, to: Int, rule: Int, invents: Bool }

// The same, as the rules have it: a column of an atom in a rule's body, and one in its head.
data Dependency { rule: Rule, source: Atom, from: Int, target: Atom, to: Int }

// The head uses the body's variable, and the head's column has either that or a placeholder.
spec fn Dependency.is_in_rule(self) -> Bool {
  @rule.body.has(@source)
    and @rule.head.has(@target)
    and 0 <= @from < @source.terms.size
    and 0 <= @to < @target.terms.size
    and @source.terms[@from] is :variable(_)
    and has_term(@rule.head, @source.terms[@from])
    and (@target.terms[@to] == @source.terms[@from] or @invents())
}

spec fn Dependency.invents(self) -> Bool {
  @target.terms.get(@to) is some(term) and term is :variable(_) and not has_term(@rule.body, term)
}

spec fn Dependency.feeds(self, next: Dependency) -> Bool {
  @target.table == next.source.table and @to == next.from
}

spec fn is_endless(mapping: Mapping, cycle: [Dependency]) -> Bool {
  (every step in cycle { mapping.rules.has(step.rule) and step.is_in_rule() })
    and (any step in cycle { step.invents() })
    and (every at in 1..cycle.size { cycle[at - 1].feeds(cycle[at]) })
    and cycle[cycle.size - 1].feeds(cycle[0])
}

// Describes a cycle that creates placeholders, with a line for each step, if there is one.
pub fn find_cycle(mapping: Mapping) -> List<Text>? {
  claim if result is none {
    every steps: List<Dependency> { not is_endless(mapping, steps) }
  }

  names = mapping.tables.flat_map(table => table.columns.map(column => "{table.name}.{column}"))
  flows = flows_of(mapping)
  cycle = inventing_cycle(names.size, flows) else {
    prove every steps: List<Dependency> { not is_endless(mapping, steps) } by {
      flows_show_cycle(mapping, flows, steps)
    }

    return none
  }

  cycle.map(flow => {
    (rule, from, to) = (mapping.rules[flow.rule].name, names[flow.from], names[flow.to])
    if flow.invents {
      "rule {rule} invents {to} for each {from}"
    } else {
      "rule {rule} copies {from} to {to}"
    }
  })
}

fn flows_of(mapping: Mapping) -> List<Flow> {
  claim every rule in mapping.rules { has_flows_of(mapping, rule, result) }

  var flows = List<Flow>()
  for number, rule in mapping.rules { flows.append(rule_flows(mapping, number, rule)) }

  flows
}

fn rule_flows(mapping: Mapping, number: Int, rule: Rule) -> List<Flow> {
  claim has_flows_of(mapping, rule, result)

  var flows = List<Flow>()
  (body, head) = (terms_by_column(mapping, rule.body), terms_by_column(mapping, rule.head))
  for at, (from, term) in body {
    invariant every source in body[..at] {
      every target in head { links(rule, source, target, flows) }
    }

    // A value that the head doesn't use can't make the rule fire again.
    if not (term is :variable(variable) and mentions(rule.head, variable)) { continue }

    for position, (to, written) in head {
      invariant every source in body[..at] {
        every target in head { links(rule, source, target, flows) }
      }

      invariant every target in head[..position] { links(rule, body[at], target, flows) }

      invents = rule.invents(written)
      if invents or written == term { flows.push(Flow { from, to, rule: number, invents }) }
    }
  }

  flows
}

fn terms_by_column(mapping: Mapping, atoms: [Atom]) -> List<(Int, Term)> {
  claim every atom in atoms {
    every column in 0..atom.terms.size { lists_term(mapping, atom, column, result) }
  }

  var terms = List<(Int, Term)>()
  for atom in atoms {
    first = mapping.tables[..atom.table].sum(table => table.columns.size)
    terms.append(List.filled_by(atom.terms.size, column => (first + column, atom.terms[column])))
  }

  terms
}

// Returns a cycle whose first flow invents a placeholder, if there is one.
fn inventing_cycle(column_count: Size, flows: [Flow]) -> List<Flow>? {
  claim if result is none {
    every walk: List<Flow> { not is_inventing_cycle(walk, flows) }
  }

  columns = graph.Graph.from_edges(column_count, flows.map(flow => (flow.from, flow.to)))
    else panic("a flow joins two of the columns")

  // A component's number is above those that it leads to, so only a flow on a cycle stays level.
  heights = columns.strongly_connected_components().labels
  first = flows.first_where(flow => not descends(flow, heights)) else {
    prove every walk: List<Flow> { not is_inventing_cycle(walk, flows) } by {
      if is_inventing_cycle(walk, flows) { walks_descend(flows, heights, walk) }
    }

    return none
  }

  var cycle: List<Flow> = [first]
  if first.to == first.from { return cycle }

  way_back = columns.shortest_path(first.to, column => column == first.from)
    else panic("the columns of a component reach each other")
  for step in 1..way_back.size {
    cycle.push(
      flows.first_where(flow => flow.from == way_back[step - 1] and flow.to == way_back[step])
        else panic("each edge is a flow")
    )
  }

  cycle
}

// Whether the flow doesn't go up, and goes down if it invents a placeholder.
fn descends(flow: Flow, heights: [u32]) -> Bool {
  from = heights.get(flow.from) else return false
  to = heights.get(flow.to) else return false
  if flow.invents { from > to } else { from >= to }
}
