import ./parser

fn plan_of(rule: Str) -> List<Text> {
  tables = "source a(x, y) source b(x, y) target k(x, y) key(x) target t(x, y) target u(x, y)"
  describe(parser.parse("{tables} rule r: {rule}"))[1..].map(line => Text(line.trim()))
}

test "a join follows shared variables, wherever it starts" {
  expect plan_of("a(p, q), b(r, s), t(q, r) -> u(p, s)") == [
    "for each new row of a, then t by (x), then b by (x)",
    "for each new row of b, then t by (y), then a by (y)",
    "for each new row of t, then a by (y), then b by (x)",
    "look for u by (x, y)",
  ]
}

test "a key comes first, and a constant after a variable" {
  expect plan_of(`a(p, q), b("c", v), t(p, w), k(q, r) -> exists z: u(v, z), u(w, z), u(r, z)`)[0]
    == "for each new row of a, then k by (x), then t by (x), then b by (x)"
  expect plan_of(`a(p, q), b("c", _), t(p, _), k(q, "c") -> u(_, _)`)[0]
    == "for each new row of a [test k by (x)] [test t by (x)] [test b by (x)]"
}

test "a chain that gives the head nothing is a test, or leads to each value once" {
  expect plan_of("a(i, s), b(p, s), t(p, _) -> u(i, i)")[..3] == [
    "for each new row of a [test b by (y) [test t by (x)]]",
    "for each new row of b [test t by (x)], once for each s, then a by (y)",
    "for each new row of t, once for each p, then b by (x), once for each s, then a by (y)",
  ]
}

test "a ring isn't a test, though one can hang on it" {
  expect plan_of("a(p, q), b(q, r), t(r, p), k(r, _) -> u(p, p)")[0]
    == "for each new row of a, then b by (x) [test k by (x)], then t by (x, y)"
}

test "a head is looked for from either end, unless a key pins one down" {
  expect plan_of("a(p, q) -> exists z: t(z, p), u(z, q)")[1..] == [
    "look for these, taking whichever has the fewest rows next:",
    "t by (x, y) or t by (y)",
    "u by (x, y) or u by (y)",
  ]
  expect plan_of("a(p, q) -> exists z: t(z, p), k(q, z)")[1..]
    == ["look for k by (x), then t by (x, y)"]
}

test "a key at one end of a chain doesn't rule out coming from the other" {
  expect plan_of("a(p, q) -> exists v, w: k(q, w), t(v, w), u(p, v)")[2..]
    == ["k by (x)", "t by (x, y) or t by (y)", "u by (x, y) or u by (x)"]
}

test "a variable that's repeated in an atom is set once, and then has to match" {
  mapping = parser.parse("source a(x, y) target t(x) rule r: a(v, v) -> t(v)")
  probe = plan_rule(mapping, mapping.rules[0]).body[0].probes[0]
  expect probe.binds == [true, false] and probe.columns.is_empty()
}

test "a column is only ignored if nothing else has its variable" {
  mapping = parser.parse("""
    source a(x) source b(x, y, z, v, w) target t(x)
    rule r: a(p), b(p, _, q, twice, twice) -> t(q)
    """)
  probe = plan_rule(mapping, mapping.rules[0]).body[0].probes[1]
  expect probe.columns == [0] and probe.ignored == [1] and probe.outputs == [2]
}
