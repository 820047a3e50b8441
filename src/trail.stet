// The trail says which corrections match which loaded rows. Only the trail corrects a row.
import csv
import ./correction { Correction, Corrections }
import ./mapping { Mapping }
import ./matcher
import ./source { Source }

// A source as it was loaded, with the numbers of the corrections that match each row.
data Marked { source: Source, matches: List<List<Int>> }

pub type Trail {
  mapping: Mapping,
  pub readonly corrections: Corrections,
  marked: Map<Int, Marked> = Map(),  // By table. A source that no correction names isn't kept.
}

// Two sets give one cell different values.
pub data Contradiction { message: Text }

pub fn Trail.new(mapping: Mapping, take corrections: Corrections) -> Trail {
  Trail { mapping, corrections }
}

fn Trail.names(self, table: Int) -> Bool {
  @corrections.all.any(each => each.pattern.table == table)
}

fn Trail.width(self, table: Int) -> Int { @mapping.tables[table].columns.size }

fn Trail.place(self, number: Int) -> Text { "{@corrections.file}:{@corrections.all[number].line}" }

// Adds a source's rows to the trail.
pub fn Trail.add(edit self, table: Int, take source: Source) {
  if not @names(table) { return }
  matches = matcher.match_rows(@corrections.all, table, @width(table), source)
  @marked[table] = Marked { source, matches }
}

// Adds a source's rows to the trail, and returns them as corrected, each with its line as loaded.
pub fn Trail.correct(edit self, table: Int, take source: Source) -> Source {
  if not @names(table) { return source }
  @add(table, source)

  marked = @marked[table]
  var corrected = Source { file: marked.source.file }
  for row, numbers in marked.matches {
    if numbers.any(number => @corrections.all[number].action is :drop) { continue }

    line = marked.source.lines[row]
    cells = set_cells(marked.source.row(row, @width(table)), @corrections.all, numbers) catch e {
      sets = "{@place(e.first)} and {@place(e.second)}"
      column = @mapping.tables[table].columns[e.column]
      fail Contradiction {
        message: "{corrected.file}:{line}: {sets} set {column} to different values",
      }
    }

    corrected.lines.push(line)
    corrected.cells.append(cells)
  }

  corrected
}

data SetsDiffer { first: Int, second: Int, column: Int }

fn set_cells(loaded: [Text], all: [Correction], numbers: [Int]) -> List<Text> {
  var cells = copy loaded, setters = List<Int?>.filled(loaded.size, none)
  for number in numbers {
    :set(column, value) = all[number].action else continue
    if setters[column] is some(first) {
      if cells[column] != value { fail SetsDiffer { first, second: number, column } }
    } else {
      cells[column] = value
      setters[column] = number
    }
  }

  cells
}

// The cells that were loaded from this line, or none if no correction names the table.
pub fn Trail.loaded_cells(self, table: Int, line: Int) -> [Text]? {
  marked = try @marked.get(table)
  marked.source.row(marked.row_at(line), @width(table))
}

// The FILE:LINE of each correction that matches the row on this line.
pub fn Trail.corrected_by(self, table: Int, line: Int) -> List<Text> {
  marked = @marked.get(table) else return []
  marked.matches[marked.row_at(line)].map(number => @place(number))
}

fn Marked.row_at(self, line: Int) -> Int { @source.lines.partition_point(each => each < line) }

// For each correction, the loaded rows that it matches, in order.
fn Trail.rows_by_correction(self) -> List<List<Int>> {
  var rows = List.filled(@corrections.all.size, List<Int>())
  for _, marked in @marked {
    for row, numbers in marked.matches {
      for number in numbers { rows[number].push(row) }
    }
  }

  rows
}

pub fn Trail.unused_count(self) -> Int { @rows_by_correction().count(rows => rows.is_empty()) }

// A line for each correction and each row that it matches, or just one if it matches none.
pub fn Trail.to_csv(self) -> Text {
  var out = csv.Writer.for_programs(',', line_ending: :lf)
  out.write_row(["correction", "place", "action", "column", "old", "new", "reason"])
  for number, rows in @rows_by_correction() {
    if rows.is_empty() { out.write_row(@line(number, "unused", none)) }

    table = @corrections.all[number].pattern.table
    for row in rows {
      source = @marked[table].source
      place = "{source.file}:{source.lines[row]}"
      out.write_row(@line(number, place, source.row(row, @width(table))))
    }
  }

  out.take_text()
}

fn Trail.line(self, number: Int, place: Str, loaded: [Text]?) -> List<Text> {
  each = @corrections.all[number]
  match each.action {
    :drop => [@place(number), place, "drop", "", "", "", each.reason]
    :set(column, value) => {
      name = @mapping.tables[each.pattern.table].columns[column]
      was = if loaded is some(cells) { cells[column] } else { "" }
      [@place(number), place, "set", name, was, value, each.reason]
    }
  }
}
