import random
import ./instance { Firing }
import ./join { ensure_indexes }
import ./model
import ./plan { plan_rule }
import ./samples { instance_of }

// Rules fire on any rows that they fit, whether or not their heads are there, and past any clashes.
test "bookmarks change no answer, whatever happens to the rows between searches" {
  set_time_limit(120s)
  var bookmark_count = 0
  for seed in 0..600 {
    var rng = random.new(seed), problem = model.long_problem(seed)
    var live = Live.new(instance_of(problem.mapping_text(), problem.source_files()))
    rules = copy live.instance.mapping.rules
    plans = rules.map(rule => plan_rule(live.instance.mapping, rule))
    for plan in plans { ensure_indexes(edit live, plan.head) }

    var searches = rules.map(rule => HeadSearch { ..HeadSearch.new(rule), bookmark_threshold: 0 })
    for _ in 0..200 {
      rule = rng.below(rules.size)
      rows = rules[rule].body.map(atom => rng.below(max(live.instance.row_count(atom.table), 1)))
      firing = Firing { rule, rows }
      if live.instance.is_justified(:fired(firing)) and rng.below(3) == 0 { live.fire(firing) }

      var plain = HeadSearch { ..HeadSearch.new(rules[rule]), bookmark_threshold: Int.max_value() }
      for variable in plans[rule].shared {
        value =
          live.instance.equalities.resolve(rng.below(min(live.instance.equalities.leaders.size, 6)))
        plain.set(variable, value)
        searches[rule].set(variable, value)
      }

      expect searches[rule].has_match(live, plans[rule].head)
        == plain.has_match(live, plans[rule].head)
    }

    bookmark_count += searches.sum(search => search.bookmarks.size)
  }

  expect bookmark_count >= 1000
}

fn positions(row_count: Int, start: Int, wraps: Bool) -> List<Int> {
  var cursor = Cursor { row_count, start, wraps }, visited = List<Int>()
  while cursor.position() is some(at) {
    visited.push(at)
    cursor.passed_over += 1
  }

  visited
}

test positions {
  3, 0, false => [0, 1, 2]
  3, 0, true  => [0, 1, 2]
  3, 2, false => [2]
  3, 2, true  => [2, 0, 1]
  3, 3, false => []
  3, 3, true  => [0, 1, 2]
  0, 0, true  => []
}
