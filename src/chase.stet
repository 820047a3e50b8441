// The chase, a round at a time. A round finds the matches whose heads are missing, fires their
// rules, and enforces the keys after each firing.
//
// What a round does depends only on the instance, and not on the order of any index or on how many
// rows count as changed. That's why a resumed chase gives exactly the same tables.
import ./head { HeadSearch }
import ./instance { Firing, Instance, Merge, Step }
import ./join { Earliest, Match, ensure_indexes, for_each_match }
import ./live { Live }
import ./plan { RulePlan, plan_rule }

pub type Chase {
  pub readonly live: Live,
  plans: List<RulePlan>,
  order: List<Int>,  // The order in which the rules fire.
  reported: Int,     // How many of the instance's steps earlier rounds have returned.
}

pub type Round =
  | finished  // Every rule and key is satisfied.
  | progress(List<Step>)
  | clashed(List<Merge>)  // No tables can satisfy the mapping, so the chase can't go on.

pub fn Chase.new(take instance: Instance) -> Chase {
  rules = instance.mapping.rules
  plans = rules.map(rule => plan_rule(instance.mapping, rule))

  // Rules that invent nothing go first, as their rows may make a placeholder unnecessary.
  order = List.filled_by(rules.size, rule => rule).sorted_by(number => {
    rules[number].head.any(atom => atom.terms.any(term => rules[number].invents(term)))
  })

  reported = instance.steps.size
  Chase { live: Live.new(instance), plans, order, reported }
}

// Frees the indexes.
pub fn Chase.into_instance(take self) -> Instance { (take @live).into_instance() }

pub fn Chase.run_round(edit self) -> Round {
  changed =
    List.filled_by(@live.instance.mapping.tables.size, table => rows_to_join(edit @live, table))
  triggers = @order.map(rule => find_triggers(edit @live, rule, @plans[rule], changed))
  for position, matches in take triggers {
    rule = @order[position]
    var head = HeadSearch.new(@live.instance.mapping.rules[rule])
    for rows in take matches {
      fire_if_missing(edit @live, edit head, @plans[rule], Firing { rule, rows })
    }
  }

  clashes = @live.clashes()
  if not clashes.is_empty() { return :clashed(clashes) }
  if @live.instance.steps.size == @reported { return :finished }

  steps = copy @live.instance.steps[@reported..]
  @reported = @live.instance.steps.size
  :progress(steps)
}

// Returns the clashes that stop the chase, or none if it finishes.
pub fn Chase.run_to_end(edit self) -> List<Merge> {
  loop {
    match @run_round() {
      :progress(_) => {}
      :finished => return []
      :clashed(clashes) => return clashes
    }
  }
}

// Takes the table's changed rows. A source's repeats among them are retired, since they would
// multiply a join, and only the earliest of them can be in an earliest match.
fn rows_to_join(edit live: Live, table: Int) -> List<Int> {
  var rows = live.take_changed(table)
  if live.instance.mapping.tables[table].side is :source { live.retire_repeats(table, edit rows) }
  rows
}

// For each head that's missing, finds the earliest rows that call for it. A match of rows that
// haven't changed was dealt with in an earlier round, so each join starts from the changed ones.
fn find_triggers(
  edit live: Live,
  number: Int,
  plan: RulePlan,
  changed: [List<Int>],
) -> List<List<Int>> {
  rule = live.instance.mapping.rules[number]
  if rule.body.any(atom => live.live_count(atom.table) == 0) { return [] }

  // If all of one atom's rows have changed, then its join alone finds every match.
  whole = rule.body.find_where(atom => changed[atom.table].size == live.live_count(atom.table))

  var earliest = Earliest(), body = Match.new(rule), head = HeadSearch.new(rule)
  for start, join in plan.body {
    rows = changed[rule.body[start].table]
    if rows.is_empty() or (whole is some(only) and only != start) { continue }

    ensure_indexes(edit live, join.probes[0].tests)
    ensure_indexes(edit live, join.probes[1..])
    ensure_indexes(edit live, plan.head)
    for_each_match(live, join, rows, edit body, found => {
      for variable in plan.shared { head.set(variable, found.values[variable]) }
      if not head.has_match(live, plan.head) { found.keep_if_earliest(plan.shared, edit earliest) }
    })
  }

  var triggers = earliest.rows.values()
  triggers.sort()
  triggers
}

// An earlier firing in this round may have supplied the head.
fn fire_if_missing(edit live: Live, edit head: HeadSearch, plan: RulePlan, take firing: Firing) {
  for variable, binding in live.instance.bindings(firing) {
    if binding is some(value) { head.set(variable, live.instance.equalities.resolve(value)) }
  }

  if not head.has_match(live, plan.head) { live.fire(firing) }
}
