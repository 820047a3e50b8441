// The target tables and their remaining unknowns, as CSV.
import csv
import ./equalities { Value }
import ./instance { Instance }

pub type Solution {
  instance: read Instance,
  tables: List<Set<List<Value>>>,  // The different rows of each table, or none for a source.
  unknowns: Set<Value>,            // In the order that they appear, which gives their labels.
}

pub fn Solution.of(instance: Instance) -> Solution {
  var tables = List<Set<List<Value>>>(), unknowns = Set<Value>()
  for number, table in instance.mapping.tables {
    var rows = Set<List<Value>>()
    if table.side is :target {
      for row in 0..instance.row_count(number) {
        values = instance.written(number, row).map(value => instance.equalities.resolve(value))
        for value in values {
          if not instance.equalities.is_known(value) { unknowns.add(value) }
        }

        rows.put(values)
      }
    }

    tables.push(rows)
  }

  Solution { instance, tables, unknowns }
}

pub fn Solution.row_count(self, table: Int) -> Int { @tables[table].size }
pub fn Solution.unknown_count(self) -> Int { @unknowns.size }

pub fn Solution.table_csv(self, table: Int) -> Text {
  var out = csv.Writer.for_programs(',', line_ending: :lf)
  out.write_row(@instance.mapping.tables[table].columns)
  for row in @tables[table] { out.write_row(row.map(value => @cell(value))) }
  out.take_text()
}

// A line for each cell that holds a placeholder. Rows are numbered as a spreadsheet would, from 2.
pub fn Solution.unknowns_csv(self) -> Text {
  var places = List.filled(@unknowns.size, List<(Int, Int, Int)>())
  for table, rows in @tables {
    for row in 0..rows.size {
      for column, value in rows.key_at(row) {
        if @unknowns.position(value) is some(unknown) { places[unknown].push((table, row, column)) }
      }
    }
  }

  var out = csv.Writer.for_programs(',', line_ending: :lf)
  out.write_row(["placeholder", "table", "row", "column", "origin"])
  for unknown, cells in places {
    placeholder = @unknowns.key_at(unknown)
    (label, origin) = (@cell(placeholder), @origin(placeholder))
    for (number, row, column) in cells {
      table = @instance.mapping.tables[number]
      out.write_row([label, table.name, "{row + 2}", table.columns[column], origin])
    }
  }

  out.take_text()
}

fn Solution.cell(self, value: Value) -> Text {
  if @unknowns.position(value) is some(unknown) { return "?{unknown + 1}" }
  escape(@instance.text_of(value))
}

// Adds a ? to a known value that could pass for a label, or for a value that has had one added.
fn escape(known: Str) -> Text {
  digits = known.bytes[known.skip(0, "?")..]
  is_like_label = known.starts_with("?") and not digits.is_empty() and digits.all(c => c.is_digit())
  if is_like_label { "?{known}" } else { known }
}

fn Solution.origin(self, placeholder: Value) -> Text {
  first = @instance.uses_of(placeholder)[0]
  match @instance.origin(first) {
    :line(line) => "empty cell at {@instance.file_of(first.table)}:{line}"
    :step(step) => {
      :fired(firing) = @instance.steps[step] else panic("only a firing adds a row")
      "rule {@instance.mapping.rules[firing.rule].name}"
    }
  }
}
