// Why the cycle check misses nothing: each dependency has a flow, and flows only lead downhill.
part of cycles

// Each flow is one of `flows`, and starts where the one before it ends.
spec fn is_walk(walk: [Flow], flows: [Flow]) -> Bool {
  (every flow in walk { flows.has(flow) })
    and every step in 1..walk.size { walk[step - 1].to == walk[step].from }
}

spec fn is_inventing_cycle(walk: [Flow], flows: [Flow]) -> Bool {
  is_walk(walk, flows) and walk.any(flow => flow.invents) and walk[0].from == walk[walk.size - 1].to
}

proof fn walks_descend(flows: [Flow], heights: [u32], walk: [Flow]) {
  require walk.size > 0, is_walk(walk, flows), flows.all(flow => descends(flow, heights))
  claim heights[walk[0].from] >= heights[walk[walk.size - 1].to]
  claim if walk.any(flow => flow.invents) {
    heights[walk[0].from] > heights[walk[walk.size - 1].to]
  }

  if walk.size > 1 { walks_descend(flows, heights, walk[1..]) }
}

spec fn column_number(mapping: Mapping, atom: Atom, column: Int) -> Int {
  earlier = mapping.tables[..min(max(atom.table, 0), mapping.tables.size)]
  earlier.sum(table => table.columns.size) + column
}

spec fn lists_term(mapping: Mapping, atom: Atom, column: Int, terms: [(Int, Term)]) -> Bool {
  0 <= column < atom.terms.size and any entry in terms {
    entry.0 == column_number(mapping, atom, column) and entry.1 == atom.terms[column]
  }
}

// If these two entries of `terms_by_column` call for a flow, it's there.
spec fn links(rule: Rule, source: (Int, Term), target: (Int, Term), flows: [Flow]) -> Bool {
  invents = target.1 is :variable(_) and not has_term(rule.body, target.1)
  if source.1 is not :variable(_) or not has_term(rule.head, source.1) { return true }
  if not invents and target.1 != source.1 { return true }
  any flow in flows {
    flow.from == source.0 and flow.to == target.0 and flow.invents == invents
  }
}

spec fn stands_for(mapping: Mapping, flow: Flow, step: Dependency) -> Bool {
  flow.from == column_number(mapping, step.source, step.from)
    and flow.to == column_number(mapping, step.target, step.to)
    and flow.invents == step.invents()
}

spec fn has_flows_of(mapping: Mapping, rule: Rule, flows: [Flow]) -> Bool {
  every step: Dependency {
    if step.rule == rule and step.is_in_rule() {
      any flow in flows { stands_for(mapping, flow, step) }
    }
  }
}

proof fn flows_show_cycle(mapping: Mapping, flows: [Flow], steps: List<Dependency>) {
  require every rule in mapping.rules { has_flows_of(mapping, rule, flows) }
  require every walk: List<Flow> { not is_inventing_cycle(walk, flows) }
  require steps.size <= Size.max_items()
  claim not is_endless(mapping, steps)

  if is_endless(mapping, steps) {
    walk = steps.map(step => flow_for(mapping, flows, step))
    prove every at, step in steps { flows.has(walk[at]) and stands_for(mapping, walk[at], step) }
    prove is_inventing_cycle(walk, flows)
  }
}

spec fn flow_for(mapping: Mapping, flows: [Flow], step: Dependency) -> Flow {
  claim if any flow in flows { stands_for(mapping, flow, step) } {
    flows.has(result) and stands_for(mapping, result, step)
  }

  flows.first_where(flow => stands_for(mapping, flow, step))
    else Flow { from: 0, to: 0, rule: 0, invents: false }
}

// The claims aren't empty: `staff(_, boss) -> staff(boss, _)` is one of the cycles they rule out.
pub proof fn every_boss_has_a_boss(mapping: Mapping, rule: Rule) {
  require mapping.rules.has(rule)
  require rule.body == [Atom { table: 0, terms: [:variable(0), :variable(1)] }]
  require rule.head == [Atom { table: 0, terms: [:variable(1), :variable(2)] }]
  claim if find_cycle(mapping) returns found { found is not none }

  step = Dependency { rule, source: rule.body[0], from: 1, target: rule.head[0], to: 1 }
  prove is_endless(mapping, [step])
}
