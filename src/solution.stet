// The target tables and their remaining unknowns, as CSV.
import csv
import ./audit
import ./equalities { Value }
import ./index { hash_of }
import ./instance { Instance }
import ./meaning { Row, Tables, satisfies }
import ./repeats

pub type Solution {
  instance: read Instance,
  tables: Tables,        // Each row is here once, or a source's repeats would multiply the audit.
  unknowns: Set<Value>,  // In the order that they appear in the targets, which gives their labels.
}
  claim @tables.size == @instance.mapping.tables.size
  claim every number, rows in @tables { @instance.table_is(number, rows) }

  // Only tables that satisfy every rule and key can be written out.
  claim satisfies(@tables, @instance.mapping)

// Fails with a Violation if the chase has left something undone.
pub fn Solution.of(instance: Instance) -> Solution {
  claim if succeeds { identical(result.instance, instance) }

  tables = List.filled_by(instance.mapping.tables.size, table => rows_of(instance, table))
  if audit.find_violation(instance.mapping, tables) is some(violation) { fail violation }
  Solution { instance, unknowns: unknowns_in(instance, tables), tables }
}

fn rows_of(instance: Instance, table: Int) -> List<Row> {
  claim instance.table_is(table, result)

  rows = List.filled_by(instance.row_count(table), row => instance.resolved(table, row))
  without_repeats(rows, instance.mapping.tables[table].columns.size)
}

fn without_repeats(take rows: List<Row>, width: Size) -> List<Row> {
  claim every row: Row { result.has(row) == (old rows).has(row) }

  columns = List.filled_by(width, column => column)
  is_suspect = repeats.suspects(rows.map(row => hash_of(columns, column => row[column])))
  var seen = Set<Row>(), kept = List<Row>()
  for at, row in take rows {
    if not is_suspect[at] or seen.add(row) { kept.push(row) }
  }

  kept
}

fn unknowns_in(instance: Instance, tables: Tables) -> Set<Value> {
  var unknowns = Set<Value>()
  for number, rows in tables {
    if instance.mapping.tables[number].side is :source { continue }
    for row in rows {
      for value in row {
        if not instance.equalities.is_known(value) { unknowns.add(value) }
      }
    }
  }

  unknowns
}

pub fn Solution.row_count(self, table: Int) -> Int { @tables[table].size }
pub fn Solution.unknown_count(self) -> Int { @unknowns.size }

// What a CSV reader has to find: the header, and then each row, with a cell for each of its values.
spec fn Solution.is_table(self, table: Int, lines: [List<List<u8>>]) -> Bool {
  require 0 <= table < @tables.size

  (header, rows) = (@instance.mapping.tables[table].columns, @tables[table])
  lines.size == rows.size + 1
    and (every line in lines { line.size == header.size })
    and (every column, name in header { lines[0][column] == name })
    and every at, row in rows {
      row.size == header.size
        and every column, value in row { @is_cell(value, lines[at + 1][column]) }
    }
}

pub fn Solution.table_csv(self, table: Int) -> Text {
  claim if not @instance.mapping.tables[table].columns.is_empty() {
    @is_table(table, csv.table_of(result, ','))
  }

  (header, rows) = (@instance.mapping.tables[table].columns, @tables[table])
  var out = csv.Writer.for_programs(',', line_ending: :lf)
  spec var written: List<List<Text>> = [header]
  out.write_row(header)
  proof if header.size > 0 {
    csv.written_table_grows(out.pending_text(), "", written, 0, out)
  }

  for at, row in rows {
    invariant not out.escapes_formulas() and out.separator_byte() == ','
    invariant written.size == at + 1
      and written[0] == header
      and every line in written { line.size == header.size }
    invariant if header.size > 0 {
      csv.is_written_table(out.pending_text(), written, ',', false)
    }

    invariant every done in 0..at {
      every column, value in rows[done] { @is_cell(value, written[done + 1][column]) }
    }

    cells = row.map(value => @cell(value))
    spec before = out.pending_text()
    spec written = written + [cells]
    out.write_row(cells)
    proof if header.size > 0 {
      csv.written_table_grows(out.pending_text(), before, written, at + 1, out)
    }
  }

  proof if header.size > 0 {
    csv.written_table_reads_back(out.pending_text(), written, ',', false)
  }

  out.take_text()
}

// A line for each cell that holds a placeholder. Rows are numbered as a spreadsheet would, from 2.
pub fn Solution.unknowns_csv(self) -> Text {
  var places = List.filled(@unknowns.size, List<(Int, Int, Int)>())
  for table, rows in @tables {
    if @instance.mapping.tables[table].side is :source { continue }
    for row, values in rows {
      for column, value in values {
        if @unknowns.position(value) is some(unknown) { places[unknown].push((table, row, column)) }
      }
    }
  }

  var out = csv.Writer.for_programs(',', line_ending: :lf)
  out.write_row(["placeholder", "table", "row", "column", "origin"])
  for unknown, cells in places {
    placeholder = @unknowns.key_at(unknown)
    (name, origin) = (@cell(placeholder), @origin(placeholder))
    for (number, row, column) in cells {
      table = @instance.mapping.tables[number]
      out.write_row([name, table.name, "{row + 2}", table.columns[column], origin])
    }
  }

  out.take_text()
}

// The text that a written cell stands for, by NOTES.md, or none if it's a placeholder's label.
spec fn known_text(cell: [u8]) -> [u8]? {
  if not is_marked_number(cell) { return cell }
  if cell[1] == '?' { cell[1..] } else { none }
}

// One or more question marks, and then one or more digits.
spec fn is_marked_number(cell: [u8]) -> Bool {
  any marks in 1..cell.size {
    every at, byte in cell {
      if at < marks { byte == '?' } else { '0' <= byte <= '9' }
    }
  }
}

spec fn Solution.is_cell(self, value: Value, cell: [u8]) -> Bool {
  match known_text(cell) {
    some(text) => @instance.texts.names(value, text)
    none => value >= @instance.texts.count()
      and @unknowns.position(value) is some(at)
      and cell == "?" + signed_decimal(at + 1)
  }
}

// So a rule or a key that holds of the values also holds of the written cells.
pub proof fn cells_are_equal_when_values_are(
  solution: Solution,
  a: Value,
  first: Str,
  b: Value,
  second: Str,
) {
  require solution.is_cell(a, first), solution.is_cell(b, second)
  claim (a == b) == (first == second)
}

fn Solution.cell(self, value: Value) -> Text {
  claim @is_cell(value, result)

  if @instance.equalities.is_known(value) { return escape(@instance.text_of(value)) }
  label(@unknowns.position(value) else panic("each placeholder in a target is listed"))
}

fn label(position: Size) -> Text {
  claim known_text(result) is none and result == "?" + signed_decimal(position + 1)

  "?{position + 1}"
}

// Adds a ? to a known value that could pass for a label, or for a value that has had one added.
fn escape(known: Str) -> Text {
  claim known_text(result) is some(text) and text == known

  digits = known.bytes[known.skip(0, "?")..]
  is_like_label = known.starts_with("?") and not digits.is_empty() and digits.all(c => c.is_digit())
  if is_like_label { "?{known}" } else { known }
}

fn Solution.origin(self, placeholder: Value) -> Text {
  first = @instance.uses_of(placeholder)[0]
  match @instance.origin(first) {
    :running_line(running_line) => "empty cell at {@instance.place(first.table, running_line)}"
    :step(step) => {
      :fired(firing) = @instance.steps[step] else panic("only a firing adds a row")
      "rule {@instance.mapping.rules[firing.rule].name}"
    }
  }
}
