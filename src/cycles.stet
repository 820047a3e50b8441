// Finds the cycles that could make the chase invent placeholders forever. A mapping that has none
// is called weakly acyclic, and its chase always ends.
import graph
import ./mapping { Atom, Mapping, Term, mentions }

// A rule copies a value from one column to another, or invents a placeholder in the second for each
// value in the first. The columns of all the tables are numbered together.
data Flow { from: Int, to: Int, rule: Int, invents: Bool }

// Describes a cycle that creates placeholders, with a line for each step, if there is one.
pub fn find_cycle(mapping: Mapping) -> List<Text>? {
  names = mapping.tables.flat_map(table => table.columns.map(column => "{table.name}.{column}"))
  cycle = try inventing_cycle(names.size, flows_of(mapping))
  cycle.map(flow => {
    (rule, from, to) = (mapping.rules[flow.rule].name, names[flow.from], names[flow.to])
    if flow.invents {
      "rule {rule} invents {to} for each {from}"
    } else {
      "rule {rule} copies {from} to {to}"
    }
  })
}

fn flows_of(mapping: Mapping) -> List<Flow> {
  var flows = List<Flow>()
  for number, rule in mapping.rules {
    head = terms_by_column(mapping, rule.head)
    for (from, term) in terms_by_column(mapping, rule.body) {
      // A value that the head doesn't use can't make the rule fire again.
      if not (term is :variable(variable) and mentions(rule.head, variable)) { continue }

      for (to, written) in head {
        invents = rule.invents(written)
        if invents or written == term { flows.push(Flow { from, to, rule: number, invents }) }
      }
    }
  }

  flows
}

fn terms_by_column(mapping: Mapping, atoms: [Atom]) -> List<(Int, Term)> {
  var terms = List<(Int, Term)>()
  for atom in atoms {
    first = mapping.tables[..atom.table].sum(table => table.columns.size)
    for column, term in atom.terms { terms.push((first + column, term)) }
  }

  terms
}

// Returns a cycle whose first flow invents a placeholder, if there is one.
fn inventing_cycle(column_count: Size, flows: [Flow]) -> List<Flow>? {
  claim if result is none {
    every walk: List<Flow> { not is_inventing_cycle(walk, flows) }
  }

  columns = graph.Graph.from_edges(column_count, flows.map(flow => (flow.from, flow.to)))
    else panic("a flow joins two of the columns")

  // A component's number is above those that it leads to, so only a flow on a cycle stays level.
  heights = columns.strongly_connected_components().labels
  first = flows.first_where(flow => not descends(flow, heights)) else {
    prove every walk: List<Flow> { not is_inventing_cycle(walk, flows) } by {
      if is_inventing_cycle(walk, flows) { walks_descend(flows, heights, walk) }
    }

    return none
  }

  var cycle: List<Flow> = [first]
  if first.to == first.from { return cycle }

  way_back = columns.shortest_path(first.to, column => column == first.from)
    else panic("the columns of a component reach each other")
  for step in 1..way_back.size {
    cycle.push(
      flows.first_where(flow => flow.from == way_back[step - 1] and flow.to == way_back[step])
        else panic("each edge is a flow")
    )
  }

  cycle
}

// Whether the flow doesn't go up, and goes down if it invents a placeholder.
fn descends(flow: Flow, heights: [u32]) -> Bool {
  from = heights.get(flow.from) else return false
  to = heights.get(flow.to) else return false
  if flow.invents { from > to } else { from >= to }
}

// Each flow is one of `flows`, and starts where the one before it ends.
spec fn is_walk(walk: [Flow], flows: [Flow]) -> Bool {
  (every flow in walk { flows.has(flow) })
    and every step in 1..walk.size { walk[step - 1].to == walk[step].from }
}

spec fn is_inventing_cycle(walk: [Flow], flows: [Flow]) -> Bool {
  is_walk(walk, flows) and walk.any(flow => flow.invents) and walk[0].from == walk[walk.size - 1].to
}

proof fn walks_descend(flows: [Flow], heights: [u32], walk: [Flow]) {
  require walk.size > 0, is_walk(walk, flows), flows.all(flow => descends(flow, heights))
  claim heights[walk[0].from] >= heights[walk[walk.size - 1].to]
  claim if walk.any(flow => flow.invents) {
    heights[walk[0].from] > heights[walk[walk.size - 1].to]
  }

  if walk.size > 1 { walks_descend(flows, heights, walk[1..]) }
}
