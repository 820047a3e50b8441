// Checks that tables satisfy a mapping, from scratch, and without the chase's joins or indexes. It
// takes hints from the plans, but is proved to pass no bad tables whatever those say.
import ./lookup { Lookup }
import ./mapping { Mapping }
import ./meaning { Tables, satisfies, satisfies_key, satisfies_rule }
import ./rule_audit { check_rule }

pub type Violation = key(table: Text) | rule(name: Text)

pub fn find_violation(mapping: Mapping, tables: Tables) -> Violation? {
  require tables.size == mapping.tables.size
  claim if result is none { satisfies(tables, mapping) }

  var lookup = Lookup.new(tables)
  for number, table in mapping.tables {
    for at, key in table.keys {
      invariant every done in table.keys[..at] { satisfies_key(tables[number], done) }

      lookup.ensure_index(number, key, [])
      if not check_key(lookup, number, key) { return :key(table.name) }
    }
  }

  for rule in mapping.rules {
    if not check_rule(edit lookup, mapping, rule) { return :rule(rule.name) }
  }

  none
}

fn check_key(lookup: Lookup, table: Int, key: [Int]) -> Bool {
  claim result == satisfies_key(lookup.tables[table], key)

  rows = lookup.tables[table]
  for row in rows {
    rivals = lookup.candidates(table, key, [], column => row.get(column))
    for rival in rivals {
      agrees = key.all(column => rows[rival].get(column) == row.get(column))
      if agrees and rows[rival] != row { return false }
    }
  }

  true
}
