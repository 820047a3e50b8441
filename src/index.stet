// A hash index of a table's rows. Rows with different values can share a hash, so whoever looks one
// up has to compare the values too.
import splitmix
import ./equalities { Value }

data Slot { hash: u64, position: Int }

pub type Index {
  pub readonly columns: List<Int>,
  buckets: Map<u64, List<Int>> = Map(),  // Each is a binary heap.
  slots: List<Slot> = [],  // Where each row was put, so that removing it needs no search.
}

const no_rows: List<Int> = []

pub fn Index.new(columns: [Int]) -> Index { Index { columns } }

pub fn hash_of(columns: [Int], value_in: fn(Int) -> Value) -> u64 {
  var hash: u64 = 0
  for column in columns {
    hash = splitmix.mix(hash +% splitmix.increment +% u64(value_in(column)))
  }

  hash
}

// The earliest row comes first, and the others are in no useful order.
pub fn Index.rows(self, hash: u64) -> [Int] { @buckets.get(hash) else no_rows }

// The row mustn't be in the index already.
pub fn Index.add(edit self, row: Int, hash: u64) {
  edit bucket = @buckets.get_or_insert(hash, [])
  slot = Slot { hash, position: bucket.size }
  bucket.push(row)
  if row >= @slots.size { @slots.grow_to(row + 1, slot) }
  @slots[row] = slot
  restore_heap(edit bucket, edit @slots, slot.position)
}

pub fn Index.remove(edit self, row: Int) {
  Slot { hash, position } = @slots[row]
  edit bucket = @buckets[hash]
  if bucket.swap_remove(position) != row { panic("only a row that was added is removed") }
  if position < bucket.size { restore_heap(edit bucket, edit @slots, position) }
  if bucket.is_empty() { @buckets.swap_remove(hash) }
}

// Moves the row at `start` up or down to where it belongs.
fn restore_heap(edit heap: [Int], edit slots: [Slot], start: Int) {
  row = heap[start]
  var at = start
  loop {
    parent = (at - 1) / 2
    left = 2 * at + 1
    child = if left + 1 < heap.size and heap[left + 1] < heap[left] { left + 1 } else { left }
    next = if at > 0 and heap[parent] > row {
      parent
    } else if child < heap.size and heap[child] < row {
      child
    } else {
      break
    }

    heap[at] = heap[next]
    slots[heap[at]].position = at
    at = next
  }

  heap[at] = row
  slots[row].position = at
}
