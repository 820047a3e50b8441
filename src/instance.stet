// The rows of every table, with the steps that made them. Rows are only ever added, and a cell
// keeps the value that it was written with, so any row or equality can be traced back to the
// sources.
import bytes { Bytes }
import ./equalities { Equalities, Value }
import ./mapping { Mapping }
import ./source { Source }

pub data RowId { table: Int, row: Int }
pub type Origin = line(Int) | step(Int)

// A rule's body matched these rows, one for each of its atoms, so its head is added.
pub data Firing { rule: Int, rows: List<Int> }

// Two rows agree on one of their table's keys, so their values in this column are equated.
pub data Merge { table: Int, key: Int, first: Int, second: Int, column: Int }

// Checkpoints are lists of these, so the numbering of rules and rows is part of the saved format.
pub type Step = fired(Firing) | merged(Merge)
pub Step is Bytes { is_saved = true }

// What a step relies on: some rows, and pairs of their values that have to be equal.
pub data Premises { rows: List<RowId>, pairs: List<(Value, Value)> = [] }

data Rows { width: Int, file: Text = "", cells: List<Value> = [], origins: List<Origin> = [] }

pub type Instance {
  pub readonly mapping: Mapping,
  pub readonly equalities: Equalities,
  pub readonly steps: List<Step> = [],
  // The known values. The mapping's constants come first, and keep their numbers.
  texts: Set<Text>,
  tables: List<Rows>,
  uses: List<List<RowId>> = [],  // The rows that each placeholder was written to, oldest first.
}

// `sources` has the rows of each source table, by its name.
pub fn Instance.new(mapping: Mapping, sources: Map<Text, Source>) -> Instance {
  var texts = Set.of(mapping.constants)
  for _, source in sources {
    for cell in source.cells {
      if not cell.is_empty() { texts.add(cell) }
    }
  }

  equalities = Equalities.new(texts.size)
  tables = mapping.tables.map(table => Rows { width: table.columns.size })
  var instance = Instance { mapping, equalities, texts, tables }
  for number, table in mapping.tables {
    if table.side is :source { instance.add_source(number, sources[table.name]) }
  }

  instance
}

fn Instance.add_source(edit self, table: Int, source: Source) {
  width = @tables[table].width
  @tables[table].file = source.file
  for row, line in source.lines {
    values = source.cells[row * width..(row + 1) * width].map(cell => {
      if cell.is_empty() {
        @invent()
      } else {
        @texts.position(cell) else panic("new adds them all")
      }
    })

    _ = @add_row(table, values, :line(line))
  }
}

fn Instance.invent(edit self) -> Value {
  @uses.push([])
  @equalities.invent()
}

fn Instance.add_row(edit self, table: Int, values: [Value], origin: Origin) -> RowId {
  id = RowId { table, row: @row_count(table) }
  @tables[table].cells.extend(values)
  @tables[table].origins.push(origin)
  for value in values {
    if not @equalities.is_known(value) { @uses[value - @equalities.known_count].push(id) }
  }

  id
}

pub fn Instance.row_count(self, table: Int) -> Int { @tables[table].origins.size }
pub fn Instance.file_of(self, table: Int) -> Str { @tables[table].file }
pub fn Instance.origin(self, id: RowId) -> Origin { @tables[id.table].origins[id.row] }
pub fn Instance.text_of(self, known: Value) -> Str { @texts.key_at(known) }

pub fn Instance.uses_of(self, placeholder: Value) -> [RowId] {
  @uses[placeholder - @equalities.known_count]
}

// The values that the row was written with.
pub fn Instance.written(self, table: Int, row: Int) -> [Value] {
  width = @tables[table].width
  @tables[table].cells[row * width..(row + 1) * width]
}

// What a cell stands for now.
pub fn Instance.value(self, table: Int, row: Int, column: Int) -> Value {
  @equalities.resolve(@tables[table].cells[row * @tables[table].width + column])
}

// The two values that a merge equates, as they were written.
pub fn Instance.values_of(self, merge: Merge) -> (Value, Value) {
  (
    @written(merge.table, merge.first)[merge.column],
    @written(merge.table, merge.second)[merge.column],
  )
}

// For each of the rule's variables, the value that's written where the body first has it.
pub fn Instance.bindings(self, firing: Firing) -> List<Value?> {
  rule = @mapping.rules[firing.rule]
  var bindings = List<Value?>.filled(rule.variables.size, none)
  for position, atom in rule.body {
    for column, value in @written(atom.table, firing.rows[position]) {
      if atom.terms[column] is :variable(variable) and bindings[variable] is none {
        bindings[variable] = value
      }
    }
  }

  bindings
}

pub fn Instance.premises(self, step: Step) -> Premises {
  match step {
    :fired(firing) => @firing_premises(firing)
    :merged(merge) => @merge_premises(merge)
  }
}

fn Instance.firing_premises(self, firing: Firing) -> Premises {
  bindings = @bindings(firing)
  var premises = Premises { rows: [] }
  for position, atom in @mapping.rules[firing.rule].body {
    premises.rows.push(RowId { table: atom.table, row: firing.rows[position] })
    for column, value in @written(atom.table, firing.rows[position]) {
      wanted = match atom.terms[column] {
        :constant(constant) => constant
        :variable(variable) => bindings[variable] else panic("the body binds its variables")
      }

      if value != wanted { premises.pairs.push((value, wanted)) }
    }
  }

  premises
}

fn Instance.merge_premises(self, merge: Merge) -> Premises {
  Merge { table, key, first, second, .. } = merge
  Premises {
    rows: [RowId { table, row: first }, RowId { table, row: second }],
    pairs: @mapping.tables[table].keys[key].map(column => @values_of(Merge { ..merge, column })),
  }
}

// Whether a rule or a key calls for this step. It may have come from a file, so it can hold
// anything.
pub fn Instance.is_justified(self, step: Step) -> Bool {
  is_possible = match step {
    :fired(firing) => @can_fire(firing)
    :merged(merge) => @can_merge(merge)
  }

  is_possible
    and @premises(step).pairs.all(((a, b)) => @equalities.resolve(a) == @equalities.resolve(b))
}

fn Instance.can_fire(self, firing: Firing) -> Bool {
  rule = @mapping.rules.get(firing.rule) else return false
  firing.rows.size == rule.body.size
    and every at, atom in rule.body { 0 <= firing.rows[at] < @row_count(atom.table) }
}

fn Instance.can_merge(self, merge: Merge) -> Bool {
  table = @mapping.tables.get(merge.table) else return false
  if not (0 <= merge.key < table.keys.size and 0 <= merge.column < table.columns.size) {
    return false
  }

  if not [merge.first, merge.second].all(row => 0 <= row < @row_count(merge.table)) { return false }
  (a, b) = @values_of(merge)
  @equalities.resolve(a) != @equalities.resolve(b) and not @equalities.clash(a, b)
}

// Takes a step, which is the only way that an instance changes. Returns the rows that it added, or
// that now stand for something else.
pub fn Instance.apply(edit self, take step: Step) -> List<RowId> {
  require @is_justified(step)

  touched = match step {
    :fired(firing) => @fire(firing)
    :merged(merge) => @merge(merge)
  }

  @steps.push(step)
  touched
}

fn Instance.fire(edit self, firing: Firing) -> List<RowId> {
  var bindings = @bindings(firing), added = List<RowId>()
  for position in 0..@mapping.rules[firing.rule].head.size {
    atom = @mapping.rules[firing.rule].head[position]
    values = atom.terms.map(term => match term {
      :constant(constant) => constant
      :variable(variable) => {
        value = bindings[variable] else @invent()
        bindings[variable] = value
        value
      }
    })

    added.push(@add_row(atom.table, values, :step(@steps.size)))
  }

  added
}

fn Instance.merge(edit self, merge: Merge) -> List<RowId> {
  (a, b) = @values_of(merge)
  var changed = List<RowId>()
  for placeholder in @equalities.equate(a, b) { changed.extend(@uses_of(placeholder)) }
  changed
}
