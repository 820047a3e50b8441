test "tables, keys, variables and constants are numbered in order" {
  mapping = parse("""
    # A comment.
    source north(serial, "Room no.")
    target item(serial, room, owner) key(serial) key(owner, room)
    rule copy: north(s, "5"" bay"), north(_, _) -> exists o: item(s, "5"" bay", o)
    """)
  expect mapping.tables == [
    Table { name: "north", side: :source, columns: ["serial", "Room no."] },
    Table {
      name: "item",
      side: :target,
      columns: ["serial", "room", "owner"],
      keys: [[0], [1, 2]],
    },
  ]
  expect mapping.constants == [`5" bay`]
  expect mapping.rules == [
    Rule {
      name: "copy",
      variables: ["s", "_", "_", "o"],
      body: [
        Atom { table: 0, terms: [:variable(0), :constant(0)] },
        Atom { table: 0, terms: [:variable(1), :variable(2)] },
      ],
      head: [Atom { table: 1, terms: [:variable(0), :constant(0), :variable(3)] }],
    },
  ]
}

// Returns the column and message of the mistake in a line that follows two tables.
fn mistake(line: Str) -> Text {
  _ = parse("source s(a) target t(a, b)\n{line}") catch e { return "{e.column}: {e.message}" }
  "none"
}

test mistake {
  "rule r: s(x) -> t(x, _)"           => "none"
  "table u(a)"                        => "1: expected source, target or rule"
  "source t(a)"                       => "8: there's already a table called t"
  "target exists(a)"                  => "8: a table can't be called exists"
  "source u()"                        => "10: expected a name"
  "source u(a, a)"                    => "13: the column a is listed twice"
  "source u(a) key(a)"                => "13: only a target can have a key"
  "target u(a) key(b)"                => "13: u has no column called b"
  "rule r: u(x) -> t(x, x)"           => "9: no table called u has been declared"
  "rule r: t(x, y) -> s(x)"           => "20: a rule can't add rows to the source s"
  "rule r: s(x) -> t(x)"              => "17: t has 2 columns, not 1"
  "rule r: s(x) -> t(x, y)"           => "22: y is neither before the arrow nor listed after exists"
  "rule r: s(x) -> exists x: t(x, x)" => "24: x is already a variable"
  "rule r: s(x) -> exists y: t(x, x)" => "6: y is listed after exists, but isn't used"
  "rule r: s(42) -> t(_, _)"          => "11: a name can't start with a digit"
  `rule r: s("") -> t(_, _)`          => "11: a quoted text can't be empty"
  `rule r: s("a) -> t(_, _)`          => "11: a quote isn't closed"
  "rule r: s(x) -> t(x, x) rule r:"   => "30: there's already a rule called r"
}

test "a head is split where no placeholder ties it together" {
  mapping = parse("""
    source s(a) target t(a, b) target u(a, b) target v(a, b) target w(a, b)
    rule r: s(x) -> exists y, z: t(x, y), u(x, _), v(z, x), w(y, z)
    """)
  expect mapping.rules.map(rule => rule.head.map(atom => atom.table)) == [[1, 3, 4], [2]]
}

fn pattern_of(text: Str) -> Pattern { parse_pattern(text, parse("target t(a) source s(a, b)")) }

test "a pattern has a text or nothing for each column" {
  expect pattern_of(` s ( _ , "" ) `) == Pattern { table: 1, texts: [none, ""] }
  expect pattern_of(`s("_", " # 5"" bay")`) == Pattern { table: 1, texts: ["_", ` # 5" bay`] }
}

test "any text can be quoted in a pattern" (text: Text) {
  expect pattern_of("s(\"{text.replace("\"", "\"\"")}\", _)").texts == [text, none]
}

fn pattern_mistake(text: Str) -> Text {
  _ = pattern_of(text) catch e { return e.message }
  "none"
}

test pattern_mistake {
  "s(_, _)"          => "none"
  ""                 => "expected a name"
  "u(_)"             => "the mapping has no source called u"
  "t(_)"             => "the mapping has no source called t"
  "s(_)"             => "s has 2 columns, not 1"
  "s(_, _, _)"       => "s has 2 columns, not 3"
  "s(SN1, _)"        => "expected a quoted text or _"
  "s(_x, _)"         => "expected a quoted text or _"
  "s()"              => "expected a quoted text or _"
  `s("a, _)`         => "a quote isn't closed"
  "s(_, _"           => "expected `)`"
  "s(_, _), s(_, _)" => "expected the end"
}
