// Hash indexes of tables that no longer change. Unlike the chase's, they're proved to miss no row.
import ./equalities { Value }
import ./meaning { Row, Tables }

// The rows are listed under their whole hash, so a common value's don't get in another's way.
data Buckets { table: Int, columns: List<Int>, rows: Map<Int, List<Int>> }

const no_rows: List<Int> = []

pub type Lookup { pub readonly tables: read Tables, indexes: List<Buckets> = [] }
  claim every index in @indexes {
    0 <= index.table < @tables.size
      and has_each_row(index.rows, index.columns, @tables[index.table])
  }

spec fn has_each_row(buckets: Map<Int, List<Int>>, columns: [Int], rows: [Row]) -> Bool {
  every at, row in rows {
    buckets.get(hash(columns, row)) is some(bucket) and bucket.has(at)
  }
}

const multiplier = 1_103_515_245
const modulus = (1 << 31) - 1

spec fn hash(columns: [Int], row: [Value]) -> Int {
  claim 0 <= result < modulus

  last = columns.last() else return 0
  (hash(columns[..columns.size - 1], row) * multiplier + (row.get(last) else 0)).floor_mod(modulus)
}

fn stir(so_far: Int, value: Value) -> Int { (so_far * multiplier + value).floor_mod(modulus) }

pub fn Lookup.new(tables: Tables) -> Lookup { Lookup { tables } }

pub fn Lookup.ensure_index(edit self, table: Int, columns: [Int]) {
  claim identical(@tables, old @tables)

  if @indexes.any(index => index.table == table and index.columns == columns) { return }
  @indexes.push(Buckets { table, columns, rows: fill_buckets(columns, @tables[table]) })
}

fn fill_buckets(columns: [Int], rows: [Row]) -> Map<Int, List<Int>> {
  claim has_each_row(result, columns, rows)

  var buckets = Map<Int, List<Int>>()
  for at, row in rows {
    var code = 0
    for done, column in columns {
      invariant code == hash(columns[..done], row)

      code = stir(code, row[column])
    }

    buckets.get_or_insert(code, []).push(at)
  }

  buckets
}

// Returns the position of every row that has the wanted values in these columns, and maybe of
// others.
pub fn Lookup.candidates(self, table: Int, columns: [Int], wanted: fn(Int) -> Value?) -> [Int] {
  from self
  claim 0 <= table < @tables.size and every at, row in @tables[table] {
    if every column in columns { row.get(column) == wanted(column) } { result.has(at) }
  }

  index = @indexes.first_where(each => each.table == table and each.columns == columns)
    else panic("an index is made before it's used")
  var code = 0
  for done, column in columns {
    invariant every row in @tables[table] {
      if every each in columns { row.get(each) == wanted(each) } {
        code == hash(columns[..done], row)
      }
    }

    code = stir(code, wanted(column) else panic("rows are looked up by values that are set"))
  }

  index.rows.get(code) else no_rows
}
