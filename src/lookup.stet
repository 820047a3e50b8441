// Hash indexes of tables that no longer change. Unlike the chase's, they're proved to miss no row,
// unless they have another that differs from it only in columns that they were told to ignore.
import ./equalities { Value }
import ./meaning { Row, Tables }

// The rows are listed under their whole hash, so a common value's don't get in another's way.
data Buckets { table: Int, columns: List<Int>, ignored: List<Int>, rows: Map<Int, List<Int>> }

const no_rows: List<Int> = []

pub type Lookup { pub readonly tables: read Tables, indexes: List<Buckets> = [] }
  claim every index in @indexes {
    0 <= index.table < @tables.size
      and has_each_row(index.rows, index.columns, index.ignored, @tables[index.table])
  }

spec fn has_each_row(
  buckets: Map<Int, List<Int>>,
  columns: [Int],
  ignored: [Int],
  rows: [Row],
) -> Bool {
  every row in rows {
    buckets.get(hash(columns, row)) is some(bucket) and lists_row(bucket, rows, row, ignored)
  }
}

// One of the positions has this row, but for the ignored columns.
pub spec fn lists_row(positions: [Int], rows: [Row], row: [Value], ignored: [Int]) -> Bool {
  any at in positions { 0 <= at < rows.size and is_like(rows[at], row, ignored) }
}

pub spec fn is_like(first: [Value], second: [Value], ignored: [Int]) -> Bool {
  first.size == second.size
    and every column, value in first { ignored.has(column) or value == second[column] }
}

const multiplier = 1_103_515_245
const modulus = (1 << 31) - 1

spec fn hash(columns: [Int], row: [Value]) -> Int {
  claim 0 <= result < modulus

  last = columns.last() else return 0
  (hash(columns[..columns.size - 1], row) * multiplier + (row.get(last) else 0)).floor_mod(modulus)
}

fn stir(so_far: Int, value: Value) -> Int { (so_far * multiplier + value).floor_mod(modulus) }

pub fn Lookup.new(tables: Tables) -> Lookup { Lookup { tables } }

pub fn Lookup.ensure_index(edit self, table: Int, columns: [Int], ignored: [Int]) {
  claim identical(@tables, old @tables)

  if @indexes.any(index => index.is_for(table, columns, ignored)) { return }
  rows = fill_buckets(columns, ignored, @tables[table])
  @indexes.push(Buckets { table, columns, ignored, rows })
}

fn Buckets.is_for(self, table: Int, columns: [Int], ignored: [Int]) -> Bool {
  @table == table and @columns == columns and @ignored == ignored
}

fn fill_buckets(columns: [Int], ignored: [Int], rows: [Row]) -> Map<Int, List<Int>> {
  claim has_each_row(result, columns, ignored, rows)

  var buckets = Map<Int, List<Int>>(), seen = Set<(Int, Row)>()
  for at, row in rows {
    invariant every done in rows[..at] {
      buckets.get(hash(columns, done)) is some(bucket) and lists_row(bucket, rows, done, ignored)
    }

    invariant every each: (Int, Row) {
      if seen.has(each) {
        buckets.get(each.0) is some(bucket) and lists_row(bucket, rows, each.1, ignored)
      }
    }

    var code = 0
    for done, column in columns {
      invariant code == hash(columns[..done], row)

      code = stir(code, row[column])
    }

    if ignored.is_empty() or seen.put((code, blanked(row, ignored))) {
      buckets.get_or_insert(code, []).push(at)
    }
  }

  buckets
}

fn blanked(row: [Value], ignored: [Int]) -> Row {
  claim is_like(result, row, ignored)

  List.filled_by(row.size, column => if ignored.has(column) { 0 } else { row[column] })
}

// Returns a position for every row that has the wanted values in these columns, and maybe others.
pub fn Lookup.candidates(
  self,
  table: Int,
  columns: [Int],
  ignored: [Int],
  wanted: fn(Int) -> Value?,
) -> [Int] {
  from self
  claim 0 <= table < @tables.size and every row in @tables[table] {
    if every column in columns { row.get(column) == wanted(column) } {
      lists_row(result, @tables[table], row, ignored)
    }
  }

  index = @indexes.first_where(each => each.is_for(table, columns, ignored))
    else panic("an index is made before it's used")
  var code = 0
  for done, column in columns {
    invariant every row in @tables[table] {
      if every each in columns { row.get(each) == wanted(each) } {
        code == hash(columns[..done], row)
      }
    }

    code = stir(code, wanted(column) else panic("rows are looked up by values that are set"))
  }

  index.rows.get(code) else no_rows
}
