import ./conflict
import ./cycles
import ./equalities { Value }
import ./mapping { Atom, Rule, mentions }
import ./model { Fact, Problem, says_no_more }
import ./samples { instance_of }
import ./solution { Solution }

// Returns how many steps each round took, and then how many live rows the last table has.
fn outline(mapping: Str, files: [Text]) -> (List<Int>, Int) {
  var chase = Chase.new(instance_of(mapping, files)), sizes = List<Int>()
  while chase.run_round() is :progress(steps) { sizes.push(steps.size) }
  expect chase.run_round() is :finished
  (sizes, chase.live.live_count(chase.live.instance.mapping.tables.size - 1))
}

test "a recursive rule runs until it has nothing to add" {
  mapping = """
    source part(of, whole) target inside(of, whole)
    rule direct: part(x, y) -> inside(x, y)
    rule deeper: inside(x, y), part(y, z) -> inside(x, z)
    """
  expect outline(mapping, ["of,whole\na,b\nb,c\nc,d"]) == ([3, 2, 1], 6)
  expect outline(mapping, ["of,whole\na,b\nb,a"]) == ([2, 2], 4)
  expect outline(mapping, ["of,whole"]) == ([], 0)
}

test "new rows are joined wherever their atom is in the body" {
  body = each("inside(x, y), part(y, z)", "part(y, z), inside(x, y)")
  mapping = """
    source part(of, whole) target inside(of, whole)
    rule direct: part(x, y) -> inside(x, y)
    rule deeper: {body} -> inside(x, z)
    """
  expect outline(mapping, ["of,whole\na,b\nb,c\nc,d\nd,e"]) == ([4, 3, 2, 1], 10)
}

test "no placeholder is invented for a row that's there, or that a complete rule adds" {
  mapping = """
    source s(a, b) target t(a, b)
    rule vague: s(x, _) -> t(x, _)
    rule exact: s(x, "known") -> t(x, "known")
    """
  expect outline(mapping, ["a,b\n1,known\n2,other\n2,another"]) == ([2], 2)
}

test "a vaguer row stays beside a fuller one that came later, unless a key merges them" {
  key = each("", "key(serial)")
  is_vague_first = each(false, true)
  var rules: List<Text> = ["rule full: s(i, o) -> t(i, o, _)", "rule vague: s(i, _) -> t(i, _, _)"]
  if is_vague_first { rules.reverse() }
  mapping = "source s(serial, owner) target t(serial, owner, room) {key} {rules.join(" ")}"
  expect outline(mapping, ["serial,owner\nSN1,Ada"]).1
    == if is_vague_first and key == "" { 2 } else { 1 }
}

test "a value that a key fills in lets an old row join" {
  mapping = """
    source s(id, room) source late(id, room) source hot(room)
    target at(id, room) key(id) target staged(id, room) target alert(id)
    rule first: s(i, _) -> at(i, _)
    rule stage: late(i, r) -> staged(i, r)
    rule second: staged(i, r) -> at(i, r)
    rule warn: at(i, r), hot(r) -> alert(i)
    """
  expect outline(mapping, ["id,room\n1,x\n2,x", "id,room\n1,kiln", "room\nkiln"]) == ([3, 2, 1], 1)
}

test "empty cells don't join with each other" {
  mapping = "source s(a) source r(a) target t(a) rule both: s(x), r(x) -> t(x)"
  expect outline(mapping, ["a,b\n,1", "a,b\n,1"]) == ([], 0)
}

test "a round reports all of its clashes" {
  mapping = "source s(a, b) target t(a, b) key(a) rule copy: s(x, y) -> t(x, y)"
  var chase = Chase.new(instance_of(mapping, ["a,b\n1,x\n2,x\n1,y\n2,y"]))
  expect chase.run_round() is :clashed(clashes)
    and clashes.map(clash => (clash.first, clash.second)) == [(0, 2), (1, 3)]
}

// The target tables as they're written out, and the sources, which never are, with the same labels.
fn facts_of(instance: Instance) -> List<Fact> {
  tables = Solution.of(instance)
  var facts = model.read_targets(model.targets.map(table => tables.table_csv(table)))
  model.expect_unknowns(facts, tables.unknowns_csv())

  // Labels are given in the order that placeholders appear in the targets.
  var labeled = Set<Value>()
  for table in model.targets + [0, 1] {
    for row in 0..instance.row_count(table) {
      cells = List.filled_by(model.widths[table], column => {
        value = instance.value(table, row, column)
        if instance.equalities.is_known(value) { return Text(instance.text_of(value)) }
        labeled.add(value)
        "?{(labeled.position(value) else panic("it was just added")) + 1}"
      })

      if not model.targets.has(table) { facts.push_unique(Fact { table, cells }) }
    }
  }

  facts
}

// Chases to the end. Before each round, a second chase resumes from the checkpoints so far, and has
// to do exactly the same. Returns the instance and its clashes.
fn chase_with_resumes(mapping: Str, files: [Text]) -> (Instance, List<Merge>) {
  var replayed = instance_of(mapping, files)
  var chase = Chase.new(replayed)
  loop {
    var resumed = Chase.new(replayed)
    round = chase.run_round()
    expect resumed.run_round() == round

    match round {
      :progress(steps) => for step in steps { _ = replayed.apply(step) }
      :clashed(clashes) => return (copy chase.live.instance, copy clashes)
      :finished => return (replayed, [])
    }
  }
}

// The unbroken chase's index gets the second pair last, and a resumed one's has them in order.
test "a resumed chase cites the same row, when the earliest one in an index doesn't fit" {
  mapping = """
    source site(name) source pair(site, a, b)
    target only(id, site) key(id) target found(site)
    rule named: site(s), pair(s, _, _) -> only("one", s)
    rule filled: pair(s, _, _) -> only("one", s)
    rule wanted: only(_, s), pair(s, v, v) -> found(s)
    """
  (instance, _) = chase_with_resumes(mapping, ["name\nlab", "site,a,b\nlab,x,y\n,x,x\nlab,y,y"])
  expect instance.steps.last() == :fired(Firing { rule: 2, rows: [0, 1] })
}

fn expect_sources_conflict(problem: Problem, instance: Instance, clashes: [Merge]) {
  for found in conflict.explain(instance, clashes) {
    facts = found.sources.map(id => problem.facts.filter(fact => fact.table == id.table)[id.row])
    expect Problem { ..problem, facts }.solve() is none
  }
}

fn expect_satisfied(problem: Problem, facts: [Fact]) {
  expect model.missing_head(problem.laws, facts, 0) is none
  expect model.broken_key(problem.keys, facts) is none
}

type Ending = refused | conflicted | solved

fn compare_with_model(problem: Problem) -> Ending {
  mapping = instance_of(problem.mapping_text(), problem.source_files()).mapping
  expect (cycles.find_cycle(mapping) is none) == problem.is_weakly_acyclic()
  if not problem.is_weakly_acyclic() { return :refused }

  (instance, clashes) = chase_with_resumes(problem.mapping_text(), problem.source_files())
  if not clashes.is_empty() {
    expect problem.solve() is none
    expect_sources_conflict(problem, instance, clashes)
    return :conflicted
  }

  facts = facts_of(instance)
  expect_satisfied(problem, facts)
  expect problem.solve() is some(wanted)
    and says_no_more(facts, wanted)
    and says_no_more(wanted, facts)
  :solved
}

test "the chase agrees with the model" (seed: Int) {
  _ = compare_with_model(model.random_problem(seed))
}

test "a run of problems agrees with the model, and ends in each way" {
  set_time_limit(120s)
  endings = List.filled_by(5000, seed => compare_with_model(model.random_problem(seed)))
  expect Ending.all.all(ending => endings.count(each => each == ending) >= 300)
}

// These are too large for the model to solve whole.
test "busier problems resume exactly, and end satisfied or in conflicts that name enough rows" {
  set_time_limit(120s)
  for seed in 0..1000 {
    problem = model.busy_problem(seed)
    (instance, clashes) = chase_with_resumes(problem.mapping_text(), problem.source_files())
    expect_sources_conflict(problem, instance, clashes.first_items(3))
    if clashes.is_empty() { expect_satisfied(problem, facts_of(instance)) }
  }
}

// Each way to match the atoms to live rows, earliest first, as its rows and its values.
fn plain_matches(
  live: Live,
  atoms: [Atom],
  start: Map<Int, Value>,
) -> List<(List<Int>, Map<Int, Value>)> {
  atom = atoms.first() else return [([], copy start)]
  var found = List<(List<Int>, Map<Int, Value>)>()
  for row in live.rows(atom.table, [], 0).sorted() {
    var values = start
    fits = every column, cell in live.instance.resolved(atom.table, row) {
      cell == match atom.terms[column] {
        :constant(constant) => constant
        :variable(variable) => values.get_or_insert(variable, cell)
      }
    }

    if not fits { continue }
    for (rows, all) in plain_matches(live, atoms[1..], values) { found.push(([row] + rows, all)) }
  }

  found
}

// The values that these rows give the head, or none if that head is there.
fn lacking_head(live: Live, firing: Firing) -> List<Value>? {
  head = live.instance.mapping.rules[firing.rule].head
  var values = Map<Int, Value>()
  for variable, binding in live.instance.bindings(firing) {
    if binding is some(value) and mentions(head, variable) {
      values[variable] = live.instance.equalities.resolve(value)
    }
  }

  if plain_matches(live, head, values).is_empty() { values.values() } else { none }
}

// A round with no plans. Each missing head is called for by its earliest match.
fn plain_round(edit live: Live, order: [Int]) {
  for table in 0..live.instance.mapping.tables.size { live.ensure_index(table, []) }
  var firings = Map<(Int, List<Value>), Firing>()
  for rule in order {
    for (rows, _) in plain_matches(live, live.instance.mapping.rules[rule].body, Map()) {
      firing = Firing { rule, rows }
      if lacking_head(live, firing) is some(values) {
        _ = firings.get_or_insert((rule, values), firing)
      }
    }
  }

  for _, firing in firings {
    if lacking_head(live, firing) is not none { live.fire(firing) }
  }
}

// The steps decide the tables, their labels, the checkpoints and the rows that a conflict names.
test "however long rules are planned, each round takes just the steps that a plain one does" {
  set_time_limit(120s)
  var long_firings = 0
  for seed in 0..2500 {
    problem = model.long_problem(seed)
    instance = instance_of(problem.mapping_text(), problem.source_files())
    var chase = Chase.new(instance), plain = Live.new(instance)
    while plain.instance.steps.size < 30 {
      round = chase.run_round()
      plain_round(edit plain, chase.order)
      expect chase.live.instance.steps == plain.instance.steps
      if round is not :progress(_) { break }
    }

    long_firings += plain.instance.steps.count(
      step => step is :fired(firing) and firing.rows.size > 3
    )
  }

  expect long_firings >= 1000
}
