import random
import ./meaning { Row }
import ./model { Fact, Problem }
import ./parser

fn violation(mapping_text: Str, tables: Tables) -> Violation? {
  find_violation(parser.parse(mapping_text), tables)
}

test "each key is checked, on all of its columns" {
  keyed = "target t(a, b, c) key(a) key(b, c)"
  expect violation(keyed, [[]]) is none
  expect violation(keyed, [[[1, 2, 3], [2, 2, 4], [3, 3, 3], [1, 2, 3]]]) is none
  expect violation(keyed, [[[1, 2, 3], [2, 5, 5], [1, 2, 4]]]) == :key("t")
  expect violation(keyed, [[[1, 2, 3], [2, 5, 5], [4, 2, 3]]]) == :key("t")
}

test "a head needs one value for a placeholder, in all of its atoms" {
  tied = "source s(a) target t(a, b) target u(b) rule r: s(x) -> exists p: t(x, p), u(p)"
  expect violation(tied, [[[1]], [[1, 7], [1, 8]], [[8]]]) is none
  expect violation(tied, [[[1]], [[1, 7], [2, 8]], [[8]]]) == :rule("r")
  expect violation(tied, [[[1]], [], []]) == :rule("r")
  expect violation(tied, [[], [], []]) is none
}

// Expects the audit and the model to give the same verdict, and returns it.
fn is_satisfied(problem: Problem, facts: [Fact]) -> Bool {
  parsed = parser.parse(problem.mapping_text())
  var cells = copy parsed.constants, tables: Tables = [[], [], [], [], []]
  for fact in facts {
    for cell in fact.cells { cells.push_unique(cell) }
    tables[fact.table].push(fact.cells.map(cell => cells.find(cell) else panic("it was added")))
  }

  wanted = model.missing_head(problem.laws, facts, 0) is none
    and model.broken_key(problem.keys, facts) is none
  expect (find_violation(parsed, tables) is none) == wanted
  wanted
}

test "the audit agrees with the model on solutions, and on those with a row lost or changed" {
  set_time_limit(120s)
  var verdicts = List<Bool>()
  for seed in 0..3000 {
    problem = model.random_problem(seed)
    if not problem.is_weakly_acyclic() { continue }
    solved = problem.solve() else continue
    expect is_satisfied(problem, solved)

    var rng = random.new(seed), lost = copy solved, changed = copy solved
    _ = lost.remove(rng.below(solved.size))
    changed[rng.below(solved.size)].cells[rng.below(2)] = "B"
    for facts in [lost, changed] { verdicts.push(is_satisfied(problem, facts)) }
  }

  expect [true, false].all(verdict => verdicts.count(each => each == verdict) >= 1000)
}

test "the audit agrees with the model on long rules, as their missing heads are added" {
  set_time_limit(120s)
  var mended = 0
  for seed in 0..1000 {
    var rng = random.new(seed), problem = model.long_problem(seed)
    problem.keys = problem.keys.map(_ => List<List<Int>>())
    for _ in 0..15 {
      problem.facts.push(model.random_fact(edit rng, rng.between(2, 4), "ABCD"))
    }

    for law in problem.laws {
      var facts = copy problem.facts
      for added in 0..5 {
        if is_satisfied(Problem { ..problem, laws: [law] }, facts) and added > 0 { mended += 1 }
        facts.append(model.missing_head([law], facts, added) else break)
      }
    }
  }

  expect mended >= 1000
}

test "a join that would be quadratic from one start, or without stopping early, isn't" {
  body = each("a(x, s), b(_, s)", "b(_, s), a(x, s)", "a(x, s), b(y, s), c(y)")
  text = "source a(x, s) source b(y, s) target c(y) target t(x) rule r: {body} -> t(x)"
  rows = List<Row>.filled_by(20_000, id => [id, 0])
  heads = List<Row>.filled_by(20_000, id => [id])
  expect violation(text, [rows, rows, [[7]], heads]) is none
  expect violation(text, [rows, rows, [[7]], heads[..19_999]]) == :rule("r")
}

test "a join that's long from every start is still checked to its end" {
  closure = "target t(a, b) rule r: t(x, y), t(y, z) -> t(x, z)"
  pairs = List<Row>.filled_by(400, at => [at / 20, at % 20])
  expect violation(closure, [pairs]) is none
  expect violation(closure, [pairs[..399]]) == :rule("r")

  // Only one of the first atom's rows leads to a missing head, wherever that row is.
  var with_stray = copy pairs
  with_stray.insert(each(0..20), [20, 0])
  expect violation(closure, [with_stray]) == :rule("r")
}

// The tables are large enough for searches to leave bookmarks, and the same sites keep coming up.
test "the audit agrees with the model on heads that take a long search" {
  set_time_limit(120s)
  var verdicts = List<Bool>()
  for seed in 0..300 {
    var rng = random.new(seed), facts = List<Fact>()
    for number in 0..100 {
      (site, person) = ("S{rng.below(3)}", "P{rng.below(400)}")
      if number < 10 { facts.push(Fact { table: 0, cells: ["I{number}", site] }) }
      facts.push(Fact { table: 2, cells: [person, site] })
      facts.push(Fact { table: 3, cells: ["P{rng.below(400)}", "T{rng.below(4)}"] })
      facts.push(Fact { table: 4, cells: ["T{rng.below(4)}", "A", "B{number}"] })
    }

    facts.push(Fact { table: 4, cells: ["T0", "A", "A"] })
    rng.shuffle(edit facts)
    var head: List<Fact> = [
      Fact { table: 2, cells: ["p", "s"] },
      Fact { table: 3, cells: ["p", "t"] },
      Fact { table: 4, cells: ["t", "v", "v"] },
    ]
    rng.shuffle(edit head)
    law = model.Law { body: [Fact { table: 0, cells: ["i", "s"] }], head }
    problem = Problem { keys: [[], [], [], [], []], laws: [law], facts }
    verdicts.push(is_satisfied(problem, facts))
  }

  expect [true, false].all(verdict => verdicts.count(each => each == verdict) >= 50)
}
