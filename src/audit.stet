// Checks that tables satisfy a mapping, from scratch, and without the chase's joins or indexes. It
// takes hints from the plans, but is proved to pass no bad tables whatever those say.
import ./lookup { Lookup }
import ./mapping { Mapping }
import ./meaning { Tables, obey_key, satisfies_key }

pub type Violation = key(table: Text)

pub fn find_violation(mapping: Mapping, tables: Tables) -> Violation? {
  require tables.size == mapping.tables.size
  claim if result is none {
    every number, table in mapping.tables {
      every key in table.keys { satisfies_key(tables[number], key) }
    }
  }

  var lookup = Lookup.new(tables)
  for number, table in mapping.tables {
    invariant identical(lookup.tables, tables)
    invariant every done in 0..number {
      every key in mapping.tables[done].keys { satisfies_key(tables[done], key) }
    }

    for at, key in table.keys {
      invariant identical(lookup.tables, tables)
      invariant every done in table.keys[..at] { satisfies_key(tables[number], done) }

      lookup.ensure_index(number, key)
      if not check_key(lookup, number, key) { return :key(table.name) }
    }
  }

  none
}

fn check_key(lookup: Lookup, table: Int, key: [Int]) -> Bool {
  claim result == satisfies_key(lookup.tables[table], key)

  rows = lookup.tables[table]
  for at, row in rows {
    invariant every first in rows[..at] {
      every second in rows { obey_key(first, second, key) }
    }

    rivals = lookup.candidates(table, key, column => row.get(column))
    if rivals.any(
      rival => rows[rival] != row and key.all(column => rows[rival].get(column) == row.get(column))
    ) {
      return false
    }

    prove every rival, other in rows { obey_key(row, other, key) }
  }

  true
}
