import random
import ./instance { Firing }
import ./plan { plan_rule }
import ./samples { instance_of }

// `pair` only has to exist, but its index can't tell which rows have two equal values.
const sample = """
  source site(name) source pair(site, a, b)
  target only(id, site) key(id) target found(site)
  rule named: site(s) -> only("one", s)
  rule filled: pair(s, _, _) -> only("one", s)
  rule wanted: site(s), pair(s, v, v) -> found(s)
  """

test "a join visits the earliest row that fits, whatever order the rows were indexed in" {
  for seed in 0..300 {
    var rng = random.new(seed), order = List.filled_by(7, row => row)
    rng.shuffle(edit order)
    fits = order.map(_ => rng.below(2) == 0)
    pairs = fits.map(is_equal => if is_equal { ",x,x" } else { ",x,y" })

    // Each firing fills in one pair's site, which moves it to that site's bucket.
    var live = Live.new(instance_of(sample, ["name\nlab", "site,a,b\n{pairs.join("\n")}"]))
    rule = copy live.instance.mapping.rules[2]
    join = plan_rule(live.instance.mapping, rule).body[0]
    ensure_indexes(edit live, join.probes)
    live.fire(Firing { rule: 0, rows: [0] })
    for row in order { live.fire(Firing { rule: 1, rows: [row] }) }

    var found = Match.new(rule), visited = List<Int>()
    for_each_match(live, join, [0], edit found, each => visited.push(each.rows[1]))
    expect visited.min() == fits.find(true)
  }
}
