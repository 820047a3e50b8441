// Reads the text of a mapping, or of a pattern. README.md describes the language.
import scan { Scanner }
import ./mapping { Atom, Mapping, Pattern, Rule, Side, Table, Term, mentions }

const name_bytes = ascii_set_where(c => c is 'a'..='z' | 'A'..='Z' | '0'..='9' | '_')
const comments = scan.Comments { line: "#" }

pub fn parse(text: Str) -> Mapping {
  var input = scan.new(text.trim_prefix("\u{feff}"), comments)
  var mapping = Mapping {}
  while input.skip_to_token() is not none {
    if input.eat_keyword("source", name_bytes) {
      mapping.tables.push(parse_table(edit input, mapping, :source))
    } else if input.eat_keyword("target", name_bytes) {
      mapping.tables.push(parse_table(edit input, mapping, :target))
    } else if input.eat_keyword("rule", name_bytes) {
      rule = parse_rule(edit input, edit mapping)
      mapping.rules.append(rule.split())
    } else {
      fail input.error("expected source, target or rule")
    }
  }

  mapping
}

// Reads a pattern for the rows of one of the mapping's sources.
pub fn parse_pattern(text: Str, mapping: Mapping) -> Pattern {
  var input = scan.new(text, comments)
  name = parse_name(edit input)
  table = mapping.tables.find_where(table => table.name == name and table.side is :source)
    else fail input.error("the mapping has no source called {name}")

  var texts = List<Text?>()
  input.expect_token("(")
  loop {
    if input.skip_to_token() == '"' {
      texts.push(parse_quoted_or_empty(edit input))
    } else if input.eat_keyword("_", name_bytes) {
      texts.push(none)
    } else {
      fail input.error("expected a quoted text or _")
    }

    if not input.eat_token(",") { break }
  }

  input.expect_token(")")
  input.expect_end()
  check_width(input, 0, mapping.tables[table], texts.size)
  Pattern { table, texts }
}

fn parse_table(edit input: Scanner, mapping: Mapping, side: Side) -> Table {
  start = next_offset(edit input)
  name = parse_name(edit input)
  if name == "exists" { fail input.error_at(start, "a table can't be called exists") }
  if mapping.find_table(name) is not none {
    fail input.error_at(start, "there's already a table called {name}")
  }

  var table = Table { name, side, columns: parse_columns(edit input) }
  loop {
    key_start = next_offset(edit input)
    if not input.eat_keyword("key", name_bytes) { return table }
    if side is :source {
      fail input.error_at(key_start, "only a target can have a key")
    }

    var key = List<Int>()
    for column in parse_columns(edit input) {
      position = table.columns.find(column)
        else fail input.error_at(key_start, "{name} has no column called {column}")
      key.push(position)
    }

    table.keys.push_unique(key.sorted())
  }
}

fn parse_columns(edit input: Scanner) -> List<Text> {
  var columns = List<Text>()
  input.expect_token("(")
  loop {
    start = next_offset(edit input)
    column = if input.peek_byte() == '"' {
      parse_quoted(edit input)
    } else {
      parse_name(edit input)
    }

    if columns.has(column) {
      fail input.error_at(start, "the column {column} is listed twice")
    }

    columns.push(column)
    if not input.eat_token(",") { break }
  }

  input.expect_token(")")
  columns
}

fn parse_rule(edit input: Scanner, edit mapping: Mapping) -> Rule {
  start = next_offset(edit input)
  name = parse_name(edit input)
  if mapping.rules.any(rule => rule.name == name) {
    fail input.error_at(start, "there's already a rule called {name}")
  }

  var variables = List<Text>()
  input.expect_token(":")
  body = parse_atoms(edit input, edit mapping, edit variables, :body)
  input.expect_token("->")

  first_unknown = variables.size
  if input.eat_keyword("exists", name_bytes) { parse_unknowns(edit input, edit variables) }
  head = parse_atoms(edit input, edit mapping, edit variables, :head)
  for unknown in first_unknown..variables.size {
    if not mentions(head, unknown) {
      fail input.error_at(start, "{variables[unknown]} is listed after exists, but isn't used")
    }
  }

  Rule { name, variables, body, head }
}

// Reads the `owner, room:` that follows `exists`.
fn parse_unknowns(edit input: Scanner, edit variables: List<Text>) {
  loop {
    start = next_offset(edit input)
    name = parse_name(edit input)
    if variables.has(name) { fail input.error_at(start, "{name} is already a variable") }
    variables.push(name)
    if not input.eat_token(",") { break }
  }

  input.expect_token(":")
}

type Half = body | head

fn parse_atoms(
  edit input: Scanner,
  edit mapping: Mapping,
  edit variables: List<Text>,
  half: Half,
) -> List<Atom> {
  var atoms = List<Atom>()
  loop {
    start = next_offset(edit input)
    name = parse_name(edit input)
    table = mapping.find_table(name)
      else fail input.error_at(start, "no table called {name} has been declared")
    if half is :head and mapping.tables[table].side is :source {
      fail input.error_at(start, "a rule can't add rows to the source {name}")
    }

    var terms = List<Term>()
    input.expect_token("(")
    loop {
      terms.push(parse_term(edit input, edit mapping.constants, edit variables, half))
      if not input.eat_token(",") { break }
    }

    input.expect_token(")")
    check_width(input, start, mapping.tables[table], terms.size)
    atoms.push(Atom { table, terms })
    if not input.eat_token(",") { return atoms }
  }
}

fn check_width(input: Scanner, start: Size, table: Table, term_count: Int) {
  if term_count == table.columns.size { return }
  columns = table.columns.size.with_noun("column", "columns")
  fail input.error_at(start, "{table.name} has {columns}, not {term_count}")
}

fn parse_term(
  edit input: Scanner,
  edit constants: List<Text>,
  edit variables: List<Text>,
  half: Half,
) -> Term {
  start = next_offset(edit input)
  if input.peek_byte() == '"' {
    text = parse_quoted(edit input)
    if constants.find(text) is some(constant) { return :constant(constant) }
    constants.push(text)
    return :constant(constants.size - 1)
  }

  name = parse_name(edit input)
  if name != "_" {
    if variables.find(name) is some(variable) { return :variable(variable) }

    // Otherwise a misspelled variable would quietly turn known values into placeholders.
    if half is :head {
      fail input.error_at(start, "{name} is neither before the arrow nor listed after exists")
    }
  }

  variables.push(name)
  :variable(variables.size - 1)
}

fn parse_name(edit input: Scanner) -> Text {
  start = next_offset(edit input)
  name = input.eat_word(name_bytes)
  if name.is_empty() { fail input.error_at(start, "expected a name") }
  if name[0].is_digit() {
    fail input.error_at(start, "a name can't start with a digit")
  }

  name
}

fn parse_quoted(edit input: Scanner) -> Text {
  start = input.offset()
  text = parse_quoted_or_empty(edit input)
  if text.is_empty() { fail input.error_at(start, "a quoted text can't be empty") }
  text
}

// Reads a text in double quotes. As in CSV, a quote inside it is doubled.
fn parse_quoted_or_empty(edit input: Scanner) -> Text {
  start = input.offset()
  input.expect_token("\"")
  var text = ""
  loop {
    text.add(input.eat_until('"'))
    if not input.eat("\"") { fail input.error_at(start, "a quote isn't closed") }
    if not input.eat("\"") { break }
    text.push('"')
  }

  text
}

fn next_offset(edit input: Scanner) -> Size {
  _ = input.skip_to_token()
  input.offset()
}
