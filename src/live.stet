// The rows that joins can see, with their indexes. Between calls they obey every key, and of any
// target rows that have become the same, only the earliest is live. A source has no keys, so its
// repeated rows stay live until they're passed to `retire_repeats`.
import ./equalities { Value }
import ./index { Index, hash_of }
import ./instance { Firing, Instance, Merge, RowId }
import ./repeats

// A row waits, out of the indexes, from when it's added or changed until its keys are checked.
// If an earlier row has its key, it's retired as a repeat of that one, or has clashed with it. A
// source's row is only retired by `retire_repeats`.
type State = waiting | live | retired | clashed

data LiveTable {
  indexes: List<Index>,
  unique_count: Int,  // No two live rows agree on the columns of the first this many indexes.
  states: List<State> = [],
  live_count: Int = 0,
  changed: List<Int> = [],
  has_clash: Bool = false,
}

pub type Live {
  pub readonly instance: Instance,
  tables: List<LiveTable>,
  waiting: Deque<RowId> = Deque(),
}

// At first, every row counts as changed.
pub fn Live.new(take instance: Instance) -> Live {
  tables = instance.mapping.tables.map(table => {
    var indexes = table.keys.map(key => Index.new(key))
    if table.side is :target and table.keys.is_empty() {
      indexes.push(Index.new(List.filled_by(table.columns.size, column => column)))
    }

    LiveTable { unique_count: indexes.size, indexes }
  })

  var live = Live { instance, tables }
  for table in 0..live.tables.size {
    for row in 0..live.instance.row_count(table) { live.admit([RowId { table, row }]) }
  }

  live
}

pub fn Live.into_instance(take self) -> Instance { take @instance }

pub fn Live.fire(edit self, take firing: Firing) {
  // allow(slow-guard): Checking each step only reads the few rows that it names.
  added = @instance.apply(:fired(firing))
  @admit(added)
}

pub fn Live.live_count(self, table: Int) -> Int { @tables[table].live_count }

// Returns the live rows that have been added or changed since the last call, in order.
pub fn Live.take_changed(edit self, table: Int) -> List<Int> {
  var rows = replace(edit @tables[table].changed, [])
  rows.retain(row => @tables[table].states[row] is :live)
  rows.sort()
  rows.dedup()
  rows
}

// Of any of these live rows that are the same, retires all but the earliest, and removes them from
// the list, which has to be in order. A unique index would do it too, but would slow down a source
// that has no repeats.
pub fn Live.retire_repeats(edit self, table: Int, edit rows: List<Int>) {
  columns = List.filled_by(@instance.mapping.tables[table].columns.size, column => column)
  hashes = rows.map(row => hash_row(@instance, RowId { table, row }, columns))
  var seen = Set<List<Value>>()
  for at, is_suspect in repeats.suspects(hashes) {
    if is_suspect and not seen.put(@instance.resolved(table, rows[at])) {
      @unlink(RowId { table, row: rows[at] }, :retired)
    }
  }

  rows.retain(row => @tables[table].states[row] is :live)
}

pub fn Live.ensure_index(edit self, table: Int, columns: [Int]) {
  if @tables[table].indexes.any(index => index.columns == columns) { return }

  var index = Index.new(columns)
  for row, state in @tables[table].states {
    if state is :live {
      index.add(row, hash_row(@instance, RowId { table, row }, columns))
    }
  }

  @tables[table].indexes.push(index)
}

// The live rows whose values in these columns have this hash.
pub fn Live.rows(self, table: Int, columns: [Int], hash: u64) -> [Int] {
  index = @tables[table].indexes.first_where(index => index.columns == columns)
    else panic("an index is made before it's used")
  index.rows(hash)
}

// The merges that keys ask for, of two different known values. A row that has clashed is out of
// the indexes, so this goes through the rows themselves.
pub fn Live.clashes(self) -> List<Merge> {
  var clashes = List<Merge>()
  for table, each in @tables {
    if not each.has_clash { continue }

    rows = List.filled_by(each.states.size, row => row).filter(row => each.states[row] != :retired)
    for key, columns in @instance.mapping.tables[table].keys {
      groups = rows.group_by(row => columns.map(column => @instance.value(table, row, column)))
      for _, group in groups { clashes.append(clashes_among(@instance, table, key, group)) }
    }
  }

  clashes.sorted_by(clash => (clash.table, clash.second))
}

// The rows agree on the key. In each column, they're compared with the first whose value is known.
fn clashes_among(instance: Instance, table: Int, key: Int, rows: [Int]) -> List<Merge> {
  var clashes = List<Merge>()
  for column in 0..instance.mapping.tables[table].columns.size {
    first = rows.first_where(
      row => instance.equalities.is_known(instance.value(table, row, column))
    ) else continue
    for second in rows {
      merge = Merge { table, key, first, second, column }
      (a, b) = instance.values_of(merge)
      if instance.equalities.clash(a, b) { clashes.push(merge) }
    }
  }

  clashes
}

// Takes in new rows, and enforces the keys on them and on every row that changes as a result.
fn Live.admit(edit self, added: [RowId]) {
  for id in added {
    @tables[id.table].states.push(:waiting)
    @waiting.push_back(id)
  }

  while @waiting.pop_front() is some(id) {
    if @tables[id.table].states[id.row] is :retired | :clashed { continue }
    if @find_rival(id) is some((key, rival)) { @unite(id, key, rival) } else { @link(id) }
  }
}

// Finds a live row that agrees with this one on a unique index, and says which index.
fn Live.find_rival(self, id: RowId) -> (Int, Int)? {
  table = @tables[id.table]
  for key, index in table.indexes[..table.unique_count] {
    for rival in index.rows(hash_row(@instance, id, index.columns)) {
      agrees = index.columns.all(column => {
        @instance.value(id.table, rival, column) == @instance.value(id.table, id.row, column)
      })

      if agrees { return (key, rival) }
    }
  }

  none
}

fn Live.unite(edit self, id: RowId, key: Int, rival: Int) {
  (first, second) = (min(id.row, rival), max(id.row, rival))
  var fate = State.retired
  for column in 0..@instance.mapping.tables[id.table].columns.size {
    merge = Merge { table: id.table, key, first, second, column }
    (a, b) = @instance.values_of(merge)
    if @instance.equalities.clash(a, b) {
      fate = :clashed
      @tables[id.table].has_clash = true
    } else if @instance.equalities.resolve(a) != @instance.equalities.resolve(b) {
      // allow(slow-guard): As in `fire`.
      for changed in @instance.apply(:merged(merge)) { @recheck(changed) }
    }
  }

  // Keeping the earlier row, whichever came to be checked first, lets a resumed chase work out the
  // same live rows from the checkpoints alone.
  @unlink(RowId { table: id.table, row: second }, fate)
  if first == id.row { @waiting.push_back(id) }
}

fn Live.recheck(edit self, id: RowId) {
  if @tables[id.table].states.get(id.row) != :live { return }
  @unlink(id, :waiting)
  @waiting.push_back(id)
}

fn Live.link(edit self, id: RowId) {
  edit table = @tables[id.table]
  for edit index in table.indexes { index.add(id.row, hash_row(@instance, id, index.columns)) }
  table.states[id.row] = :live
  table.live_count += 1
  table.changed.push(id.row)
}

fn Live.unlink(edit self, id: RowId, state: State) {
  edit table = @tables[id.table]
  if table.states[id.row] is :live {
    for edit index in table.indexes { index.remove(id.row) }
    table.live_count -= 1
  }

  table.states[id.row] = state
}

fn hash_row(instance: Instance, id: RowId, columns: [Int]) -> u64 {
  hash_of(columns, column => instance.value(id.table, id.row, column))
}
