import ./parser

fn cycle_in(rules: Str) -> Text {
  mapping = parser.parse("source s(a) target t(a, b) target u(a, b) {rules}")
  (find_cycle(mapping) else []).join("; ")
}

test "a rule that feeds on its own placeholders is refused" {
  expect cycle_in("rule boss: t(_, y) -> t(y, _)") == "rule boss invents t.b for each t.b"
}

test "a cycle through several rules is given in order" {
  expect cycle_in("rule p: t(x, _) -> u(x, _) rule q: u(_, y) -> t(y, y)")
    == "rule p invents u.b for each t.a; rule q copies u.b to t.a"
}

test "a cycle counts even if a source has to join in" {
  expect cycle_in("rule r: s(y), t(_, y) -> t(y, _)") == "rule r invents t.b for each t.b"
}

test "cycles that can't go on inventing are accepted" {
  rules = each(
    "rule closure: t(x, y), t(y, z) -> t(x, z)",
    "rule p: t(x, _) -> u(x, _) rule q: u(x, _) -> t(x, _)",
    "rule p: s(x) -> t(x, _) rule q: t(x, y) -> t(y, x)",
    "rule once: t(_, _) -> t(_, _)",
  )
  expect cycle_in(rules) == ""
}
