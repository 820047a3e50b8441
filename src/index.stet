// A hash index of a table's rows. Rows with different values can share a hash, so whoever looks one
// up has to compare the values too.
import splitmix
import ./equalities { Value }

data Slot { hash: u64, position: Int }

pub type Index {
  pub readonly columns: List<Int>,
  buckets: Map<u64, List<Int>> = Map(),
  slots: List<Slot> = [],  // Where each row was put, so that removing it needs no search.
}

const no_rows: List<Int> = []

pub fn Index.new(columns: [Int]) -> Index { Index { columns } }

pub fn hash_of(columns: [Int], value_in: fn(Int) -> Value) -> u64 {
  var hash: u64 = 0
  for column in columns {
    hash = splitmix.mix(hash +% splitmix.increment +% u64(value_in(column)))
  }

  hash
}

pub fn Index.rows(self, hash: u64) -> [Int] { @buckets.get(hash) else no_rows }

// The row mustn't be in the index already.
pub fn Index.add(edit self, row: Int, hash: u64) {
  edit bucket = @buckets.get_or_insert(hash, [])
  slot = Slot { hash, position: bucket.size }
  bucket.push(row)
  if row >= @slots.size { @slots.grow_to(row + 1, slot) }
  @slots[row] = slot
}

pub fn Index.remove(edit self, row: Int) {
  Slot { hash, position } = @slots[row]
  edit bucket = @buckets[hash]
  if bucket.swap_remove(position) != row { panic("only a row that was added is removed") }
  if bucket.get(position) is some(moved) { @slots[moved].position = position }
  if bucket.is_empty() { @buckets.swap_remove(hash) }
}
