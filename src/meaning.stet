// What it means for tables to satisfy a mapping. The claims about rules and keys are stated in
// these terms, so this file uses none of the code that they judge.
import ./equalities { Value }
import ./mapping { Atom, Mapping, Rule, Term }

pub type Row = List<Value>

// The rows of each of a mapping's tables, sources included.
pub type Tables = List<List<Row>>

// Values for some of a rule's variables.
pub spec data Choice { values: List<Value?> }

pub spec fn value_of(term: Term, values: [Value?]) -> Value? {
  match term {
    :constant(constant) => constant
    :variable(variable) => if 0 <= variable < values.size { values[variable] } else { none }
  }
}

// Putting these values into the atom gives this row.
pub spec fn spells(atom: Atom, values: [Value?], row: [Value]) -> Bool {
  row.size == atom.terms.size
    and every column, term in atom.terms { value_of(term, values) == row[column] }
}

// Putting these values into each atom gives a row of its table.
pub spec fn is_match(atoms: [Atom], values: [Value?], tables: Tables) -> Bool {
  every atom in atoms {
    0 <= atom.table < tables.size and any row in tables[atom.table] { spells(atom, values, row) }
  }
}

pub spec fn has_term(atoms: [Atom], term: Term) -> Bool {
  any atom in atoms { atom.terms.has(term) }
}

// `filled` matches the head, and agrees with `values` on all that the head takes from the body.
pub spec fn fills_head(rule: Rule, values: [Value?], filled: [Value?], tables: Tables) -> Bool {
  is_match(rule.head, filled, tables) and every atom in rule.head {
    every term in atom.terms {
      if has_term(rule.body, term) { value_of(term, filled) == value_of(term, values) }
    }
  }
}

pub spec fn has_head(rule: Rule, values: [Value?], tables: Tables) -> Bool {
  any filled: Choice { fills_head(rule, values, filled.values, tables) }
}

// Wherever the body matches, the head is there too.
pub spec fn satisfies_rule(tables: Tables, rule: Rule) -> Bool {
  every choice: Choice {
    if is_match(rule.body, choice.values, tables) { has_head(rule, choice.values, tables) }
  }
}

// Rows that agree on the key are the same row.
spec fn obey_key(first: [Value], second: [Value], key: [Int]) -> Bool {
  first == second or any column in key { first.get(column) != second.get(column) }
}

pub spec fn satisfies_key(rows: [Row], key: [Int]) -> Bool {
  every first in rows {
    every second in rows { obey_key(first, second, key) }
  }
}

pub spec fn satisfies(tables: Tables, mapping: Mapping) -> Bool {
  tables.size == mapping.tables.size
    and (every rule in mapping.rules { satisfies_rule(tables, rule) })
    and every number, table in mapping.tables {
      every key in table.keys { satisfies_key(tables[number], key) }
    }
}

// A check on these definitions: under a rule that copies one table to another, no row is lost.
pub proof fn a_copy_loses_nothing(tables: Tables, rule: Rule, id: Value, value: Value) {
  require tables.size == 2, satisfies_rule(tables, rule), tables[0].has([id, value])
  require rule.body == [Atom { table: 0, terms: [:variable(0), :variable(1)] }]
  require rule.head == [Atom { table: 1, terms: [:variable(0), :variable(1)] }]
  claim tables[1].has([id, value])

  choice = Choice { values: [id, value] }
  prove spells(rule.body[0], choice.values, [id, value])
  prove is_match(rule.body, choice.values, tables)
  prove has_term(rule.body, rule.body[0].terms[0]) and has_term(rule.body, rule.body[0].terms[1])
  prove every filled: Choice {
    every row in tables[1] {
      if fills_head(rule, choice.values, filled.values, tables)
          and spells(rule.head[0], filled.values, row) {
        row == [id, value]
      }
    }
  }
}
