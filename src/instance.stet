// The rows of every table, with the steps that made them. Rows are only ever added, and a cell
// keeps the value that it was written with, so any row or equality can be traced back to the
// sources.
import bytes { Bytes }
import ./equalities { Equalities, Value }
import ./mapping { Mapping }
import ./source { FileStart, Source, place }
import ./texts { Texts }

pub data RowId { table: Int, row: Int }
pub type Origin = running_line(Int) | step(Int)

// A rule's body matched these rows, one for each of its atoms, so its head is added.
pub data Firing { rule: Int, rows: List<Int> }

// Two rows agree on one of their table's keys, so their values in this column are equated.
pub data Merge { table: Int, key: Int, first: Int, second: Int, column: Int }

// Checkpoints are lists of these, so the numbering of rules and rows is part of the saved format.
pub type Step = fired(Firing) | merged(Merge)
pub Step is Bytes { is_saved = true }

// What a step relies on: some rows, and pairs of their values that have to be equal.
pub data Premises { rows: List<RowId>, pairs: List<(Value, Value)> = [] }

data Rows {
  width: Int,
  files: List<FileStart> = [],
  cells: List<Value> = [],
  origins: List<Origin> = [],
}

pub type Instance {
  pub readonly mapping: Mapping,
  pub readonly equalities: Equalities,
  pub readonly steps: List<Step> = [],
  // The known values. The mapping's constants come first, and keep their numbers.
  pub readonly texts: Texts,
  tables: List<Rows>,
  uses: List<List<RowId>> = [],  // The rows that each placeholder was written to, oldest first.
}
  claim @tables.size == @mapping.tables.size
    and every at, rows in @tables { rows.width == @mapping.tables[at].columns.size }

  // So Equalities, which never joins two known numbers, never joins two different texts.
  claim @equalities.known_count == @texts.count()
  claim every number, constant in @mapping.constants { @texts.names(number, constant) }

// The table was written with just the source's rows: each text's own number, and a placeholder for
// each empty cell.
pub spec fn Instance.holds_source(self, table: Int, source: Source) -> Bool {
  0 <= table < @tables.size
    and @tables[table].origins.size == source.running_lines.size
    and @tables[table].cells.size == source.running_lines.size * @tables[table].width
    and spell_cells(@texts, @tables[table].cells, source.cells)
}

// The values stand for as many of the cells.
spec fn spell_cells(texts: Texts, values: [Value], cells: [Text]) -> Bool {
  values.size <= cells.size and every at, value in values {
    if cells[at] == "" { value >= texts.count() } else { texts.names(value, cells[at]) }
  }
}

// `sources` has the rows of each source table, by its name.
pub fn Instance.new(mapping: Mapping, sources: Map<Text, Source>) -> Instance {
  claim result.mapping == mapping
  claim every number, table in mapping.tables {
    if table.side is :source {
      sources.get(table.name) is some(source) and result.holds_source(number, source)
    } else {
      result.row_count(number) == 0
    }
  }

  var texts = Texts.new()
  for number, constant in mapping.constants {
    invariant every done in 0..number { texts.names(done, mapping.constants[done]) }

    if texts.number(constant) != number { panic("the parser lists each constant once") }
  }

  // The placeholders' numbers come after those of all the texts.
  var numbered = List<List<Value?>>()
  for number, table in mapping.tables {
    invariant every done, constant in mapping.constants { texts.names(done, constant) }
    invariant numbered.size == number and names_sources(texts, numbered, mapping, sources)

    numbered.push(
      if table.side is :source { texts.number_cells(sources[table.name].cells) } else { [] }
    )
  }

  equalities = Equalities.new(texts.count())
  tables = mapping.tables.map(table => Rows { width: table.columns.size })
  var instance = Instance { mapping, equalities, texts, tables }
  for number, table in mapping.tables {
    invariant instance.mapping == mapping
      and names_sources(instance.texts, numbered, mapping, sources)
    invariant instance.tables.size == mapping.tables.size
    invariant every at, rows in instance.tables {
      if at >= number { rows.cells.is_empty() and rows.origins.is_empty() }
    }

    invariant every at, done in mapping.tables[..number] {
      if done.side is :source {
        sources.get(done.name) is some(source) and instance.holds_source(at, source)
      } else {
        instance.row_count(at) == 0
      }
    }

    if table.side is :source {
      instance.add_source(number, sources[table.name], numbered[number])
    }
  }

  instance
}

spec fn names_sources(
  texts: Texts,
  numbered: [List<Value?>],
  mapping: Mapping,
  sources: Map<Text, Source>,
) -> Bool {
  numbered.size <= mapping.tables.size and every at, values in numbered {
    if mapping.tables[at].side is :source {
      sources.get(mapping.tables[at].name) is some(source)
        and texts.names_cells(values, source.cells)
    }
  }
}

fn Instance.add_source(edit self, table: Int, source: Source, numbered: [Value?]) {
  proved require @texts.names_cells(numbered, source.cells)
  proved require 0 <= table < @tables.size
    and @tables[table].cells.is_empty()
    and @tables[table].origins.is_empty()
  claim @holds_source(table, source) and @only_adds_to(table, old self)

  width = @tables[table].width
  @tables[table].files = source.files
  for row, running_line in source.running_lines {
    values = @fill_in(numbered[row * width..(row + 1) * width])
    _ = @add_row(table, values, :running_line(running_line))
  }
}

spec fn Instance.only_adds_to(self, table: Int, earlier: Instance) -> Bool {
  identical(@texts, earlier.texts)
    and @mapping == earlier.mapping
    and @tables.size == earlier.tables.size
    and every at, rows in earlier.tables {
      @tables[at].width == rows.width and (at == table or @tables[at] == rows)
    }
}

// Invents a placeholder for each value that's missing.
fn Instance.fill_in(edit self, known: [Value?]) -> List<Value> {
  claim identical(@texts, old @texts) and @mapping == old @mapping and @tables == old @tables
  claim result.size == known.size and every at, value in result {
    if known[at] is some(number) { value == number } else { value >= @texts.count() }
  }

  known.map(value => value else @invent())
}

fn Instance.invent(edit self) -> Value {
  @uses.push([])
  @equalities.invent()
}

fn Instance.add_row(edit self, table: Int, values: [Value], origin: Origin) -> RowId {
  id = RowId { table, row: @row_count(table) }
  @tables[table].cells.extend(values)
  @tables[table].origins.push(origin)
  for value in values {
    if not @equalities.is_known(value) { @uses[value - @equalities.known_count].push(id) }
  }

  id
}

pub fn Instance.row_count(self, table: Int) -> Int { @tables[table].origins.size }

pub fn Instance.place(self, table: Int, running_line: Int) -> Text {
  place(@tables[table].files, running_line)
}

pub fn Instance.origin(self, id: RowId) -> Origin { @tables[id.table].origins[id.row] }
pub fn Instance.text_of(self, known: Value) -> Str { @texts.text_of(known) }

pub fn Instance.uses_of(self, placeholder: Value) -> [RowId] {
  @uses[placeholder - @equalities.known_count]
}

// The values that the row was written with.
pub fn Instance.written(self, table: Int, row: Int) -> [Value] {
  width = @tables[table].width
  @tables[table].cells[row * width..(row + 1) * width]
}

// What a cell stands for now.
pub fn Instance.value(self, table: Int, row: Int, column: Int) -> Value {
  @equalities.resolve(@tables[table].cells[row * @tables[table].width + column])
}

// What a whole row stands for now.
pub fn Instance.resolved(self, table: Int, row: Int) -> List<Value> {
  claim @row_is(table, row, result)

  @written(table, row).map(value => @equalities.resolve(value))
}

pub spec fn Instance.row_is(self, table: Int, row: Int, values: [Value]) -> Bool {
  rows = @tables.get(table) else return false
  values.size == rows.width and every column, value in values {
    rows.cells.get(row * rows.width + column) is some(cell)
      and @equalities.leaders.get(cell) == value
  }
}

// These are the table's rows as they now stand, with none left out and none added.
pub spec fn Instance.table_is(self, table: Int, rows: [List<Value>]) -> Bool {
  count = @tables.get(table)?.origins.size else return false
  (every row in 0..count {
    any values in rows { @row_is(table, row, values) }
  })
    and every values in rows {
      any row in 0..count { @row_is(table, row, values) }
    }
}

// The two values that a merge equates, as they were written.
pub fn Instance.values_of(self, merge: Merge) -> (Value, Value) {
  (
    @written(merge.table, merge.first)[merge.column],
    @written(merge.table, merge.second)[merge.column],
  )
}

// For each of the rule's variables, the value that's written where the body first has it.
pub fn Instance.bindings(self, firing: Firing) -> List<Value?> {
  rule = @mapping.rules[firing.rule]
  var bindings = List<Value?>.filled(rule.variables.size, none)
  for position, atom in rule.body {
    for column, value in @written(atom.table, firing.rows[position]) {
      if atom.terms[column] is :variable(variable) and bindings[variable] is none {
        bindings[variable] = value
      }
    }
  }

  bindings
}

pub fn Instance.premises(self, step: Step) -> Premises {
  match step {
    :fired(firing) => @firing_premises(firing)
    :merged(merge) => @merge_premises(merge)
  }
}

fn Instance.firing_premises(self, firing: Firing) -> Premises {
  bindings = @bindings(firing)
  var premises = Premises { rows: [] }
  for position, atom in @mapping.rules[firing.rule].body {
    premises.rows.push(RowId { table: atom.table, row: firing.rows[position] })
    for column, value in @written(atom.table, firing.rows[position]) {
      wanted = match atom.terms[column] {
        :constant(constant) => constant
        :variable(variable) => bindings[variable] else panic("the body binds its variables")
      }

      if value != wanted { premises.pairs.push((value, wanted)) }
    }
  }

  premises
}

fn Instance.merge_premises(self, merge: Merge) -> Premises {
  Merge { table, key, first, second, .. } = merge
  Premises {
    rows: [RowId { table, row: first }, RowId { table, row: second }],
    pairs: @mapping.tables[table].keys[key].map(column => @values_of(Merge { ..merge, column })),
  }
}

// Whether a rule or a key calls for this step. It may have come from a file, so it can hold
// anything.
pub fn Instance.is_justified(self, step: Step) -> Bool {
  is_possible = match step {
    :fired(firing) => @can_fire(firing)
    :merged(merge) => @can_merge(merge)
  }

  is_possible
    and @premises(step).pairs.all(((a, b)) => @equalities.resolve(a) == @equalities.resolve(b))
}

fn Instance.can_fire(self, firing: Firing) -> Bool {
  rule = @mapping.rules.get(firing.rule) else return false
  firing.rows.size == rule.body.size
    and every at, atom in rule.body { 0 <= firing.rows[at] < @row_count(atom.table) }
}

fn Instance.can_merge(self, merge: Merge) -> Bool {
  table = @mapping.tables.get(merge.table) else return false
  if not (0 <= merge.key < table.keys.size and 0 <= merge.column < table.columns.size) {
    return false
  }

  if not [merge.first, merge.second].all(row => 0 <= row < @row_count(merge.table)) { return false }
  (a, b) = @values_of(merge)
  @equalities.resolve(a) != @equalities.resolve(b) and not @equalities.clash(a, b)
}

// No text or written cell has changed since `earlier`, and nor has any value that was known.
pub spec fn Instance.keeps(self, earlier: Instance) -> Bool {
  (was, now) = (earlier.equalities, @equalities)
  identical(@texts, earlier.texts)
    and @mapping == earlier.mapping
    and @tables.size == earlier.tables.size
    and (every at, rows in earlier.tables {
      @tables[at].width == rows.width
        and rows.cells.is_prefix_of(@tables[at].cells)
        and rows.origins.is_prefix_of(@tables[at].origins)
    })
    and was.leaders.size <= now.leaders.size
    and every value, leader in was.leaders {
      if leader < was.known_count { now.leaders[value] == leader }
    }
}

// Takes a step, which is the only way that an instance changes. Returns the rows that it added, or
// that now stand for something else.
pub fn Instance.apply(edit self, take step: Step) -> List<RowId> {
  require @is_justified(step)
  claim @keeps(old self)

  touched = match step {
    :fired(firing) => @fire(firing)
    :merged(merge) => @merge(merge)
  }

  @steps.push(step)
  touched
}

fn Instance.fire(edit self, firing: Firing) -> List<RowId> {
  claim @keeps(old self)

  var bindings = @bindings(firing), added = List<RowId>()
  for position in 0..@mapping.rules[firing.rule].head.size {
    atom = @mapping.rules[firing.rule].head[position]
    values = atom.terms.map(term => match term {
      :constant(constant) => constant
      :variable(variable) => {
        value = bindings[variable] else @invent()
        bindings[variable] = value
        value
      }
    })

    added.push(@add_row(atom.table, values, :step(@steps.size)))
  }

  added
}

fn Instance.merge(edit self, merge: Merge) -> List<RowId> {
  (a, b) = @values_of(merge)
  var changed = List<RowId>()
  for placeholder in @equalities.equate(a, b) { changed.extend(@uses_of(placeholder)) }
  changed
}
