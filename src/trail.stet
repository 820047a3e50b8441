// The trail says which corrections match which loaded rows. Only the trail corrects a row.
import csv
import ./correction { Correction, Corrections }
import ./editing {
  has_edited_rows, is_dropped, is_edited, is_edited_row, kept_rows, lists_matches, matches_row,
  row_of, sets_differ,
}
import ./mapping { Mapping }
import ./matcher
import ./source { Source, place }

// A source as it was loaded, with the numbers of the corrections that match each row.
data Marked { source: Source, matches: List<List<Int>> }

pub type Trail {
  mapping: Mapping,
  pub readonly corrections: Corrections,
  marked: Map<Int, Marked> = Map(),  // By table. A source that no correction names isn't kept.
}
  claim every table, marked in @marked {
    0 <= table < @mapping.tables.size
      and marked.is_for(@corrections.all, table, @mapping.tables[table].columns.size)
  }

spec fn Marked.is_for(self, all: [Correction], table: Int, width: Int) -> Bool {
  @matches.size == @source.running_lines.size and every row, numbers in @matches {
    lists_matches(numbers, all, table, row_of(@source, row, width))
  }
}

// Two sets give one cell different values.
pub data Contradiction { message: Text }

pub fn Trail.new(mapping: Mapping, take corrections: Corrections) -> Trail {
  Trail { mapping, corrections }
}

fn Trail.names(self, table: Int) -> Bool {
  @corrections.all.any(each => each.pattern.table == table)
}

fn Trail.width(self, table: Int) -> Size { @mapping.tables[table].columns.size }

fn Trail.place(self, number: Int) -> Text { "{@corrections.file}:{@corrections.all[number].line}" }

// This is `earlier` with these rows for the table, unless no correction names it.
spec fn Trail.follows(self, earlier: Trail, table: Int, loaded: Source) -> Bool {
  @mapping == earlier.mapping
    and @corrections == earlier.corrections
    and (every other: Int {
      other == table or @marked.get(other) == earlier.marked.get(other)
    })
    and if any each in @corrections.all { each.pattern.table == table } {
      @marked.get(table) is some(marked) and marked.source == loaded
    }
}

// Adds a source's rows to the trail.
pub fn Trail.add(edit self, table: Int, take source: Source) {
  claim @follows(old self, table, old source)

  if not @names(table) { return }
  matches = matcher.match_rows(@corrections.all, table, @width(table), source)
  @marked[table] = Marked { source, matches }
}

// Adds a source's rows to the trail, and returns them as corrected, each with its line as loaded.
pub fn Trail.correct(edit self, table: Int, take source: Source) -> Source {
  claim @follows(old self, table, old source)
  claim if succeeds and 0 <= table < @mapping.tables.size {
    is_edited(result, @corrections.all, table, @width(table), old source)
  }

  claim if fails {
    any row in 0..(old source).running_lines.size {
      sets_differ(@corrections.all, table, row_of(old source, row, @width(table)))
    }
  }

  if not @names(table) {
    proof if 0 <= table < @mapping.tables.size {
      editing.all_are_kept(
        @corrections.all,
        table,
        @width(table),
        source,
        source.running_lines.size,
      )
    }

    return source
  }

  @add(table, source)
  edit_rows(@corrections.all, table, @width(table), @marked[table]) catch SetsDiffer(e) {
    row_place = place(@marked[table].source.files, e.running_line)
    sets = "{@place(e.first)} and {@place(e.second)}"
    column = @mapping.tables[table].columns[e.column]
    fail Contradiction { message: "{row_place}: {sets} set {column} to different values" }
  }
}

data SetsDiffer { running_line: Int, column: Int, first: Int, second: Int }

fn edit_rows(all: [Correction], table: Int, width: Size, marked: Marked) -> Source {
  proved require marked.is_for(all, table, width)
  claim if succeeds {
    is_edited(result, all, table, width, marked.source)
  } else {
    any row in 0..marked.source.running_lines.size {
      sets_differ(all, table, row_of(marked.source, row, width))
    }
  }

  loaded = marked.source
  var edited = Source { files: loaded.files }
  for row, numbers in marked.matches {
    invariant edited.cells.size == edited.running_lines.size * width

    // So far, it's what editing the earlier rows by hand gives.
    invariant has_edited_rows(
      edited,
      kept_rows(all, table, width, loaded, row),
      all,
      table,
      width,
      loaded,
    )

    if numbers.any(number => all[number].action is :drop) { continue }

    running_line = loaded.running_lines[row]
    add_row(
      edit edited,
      running_line,
      set_cells(all, table, numbers, running_line, loaded.row(row, width)),
    )
  }

  edited
}

fn add_row(edit source: Source, running_line: Int, take cells: List<Text>) {
  proved require source.cells.size == source.running_lines.size * cells.size
  claim source.files == old source.files
    and source.running_lines == old source.running_lines + [running_line]
    and source.cells.size == source.running_lines.size * (old cells).size
  claim row_of(source, (old source.running_lines).size, (old cells).size) == old cells
  claim every row in 0..(old source.running_lines).size {
    row_of(source, row, (old cells).size) == row_of(old source, row, (old cells).size)
  }

  source.running_lines.push(running_line)
  source.cells.append(cells)
}

fn set_cells(
  all: [Correction],
  table: Int,
  numbers: [Int],
  running_line: Int,
  loaded: [Text],
) -> List<Text> {
  proved require lists_matches(numbers, all, table, loaded) and not is_dropped(all, table, loaded)
  claim if succeeds {
    is_edited_row(result, all, table, loaded)
  } else {
    sets_differ(all, table, loaded)
  }

  var cells = copy loaded, setters = List<Int?>.filled(loaded.size, none)
  for at, number in numbers {
    invariant every done in numbers[..at] {
      if all[done].action is :set(column, value) {
        0 <= column < cells.size and cells[column] == value and setters[column] is not none
      }
    }

    invariant every column, setter in setters {
      if setter is some(first) {
        numbers.has(first)
          and all[first].action is :set(place, value)
          and place == column
          and value == cells[column]
      } else {
        cells[column] == loaded[column]
      }
    }

    :set(column, value) = all[number].action else continue
    if setters[column] is some(first) {
      if cells[column] != value {
        fail SetsDiffer { running_line, column, first, second: number }
      }
    } else {
      cells[column] = value
      setters[column] = number
    }
  }

  cells
}

// The cells that were loaded from this line, or none if no correction names the table.
pub fn Trail.loaded_cells(self, table: Int, running_line: Int) -> [Text]? {
  marked = try @marked.get(table)
  marked.source.row(marked.row_at(running_line), @width(table))
}

// The FILE:LINE of each correction that matches the row on this line.
pub fn Trail.corrected_by(self, table: Int, running_line: Int) -> List<Text> {
  marked = @marked.get(table) else return []
  marked.matches[marked.row_at(running_line)].map(number => @place(number))
}

fn Marked.row_at(self, running_line: Int) -> Int {
  @source.running_lines.partition_point(each => each < running_line)
}

// For each correction, the loaded rows that it matches, in order.
fn Trail.rows_by_correction(self) -> List<List<Int>> {
  claim result.size == @corrections.all.size and every table, marked in @marked {
    every row in 0..marked.source.running_lines.size {
      every number, rows in result {
        if matches_row(@corrections.all, number, table, row_of(marked.source, row, @width(table))) {
          rows.has(row)
        }
      }
    }
  }

  var rows = List.filled(@corrections.all.size, List<Int>())
  for _, marked in @marked { add_matches(edit rows, marked.matches) }
  rows
}

spec fn has_matches(rows: [List<Int>], matches: [List<Int>]) -> Bool {
  every row, numbers in matches {
    every number in numbers { 0 <= number < rows.size and rows[number].has(row) }
  }
}

spec fn keeps(rows: [List<Int>], earlier: [List<Int>]) -> Bool {
  rows.size == earlier.size and every number, listed in earlier {
    every row in listed { rows[number].has(row) }
  }
}

fn add_matches(edit rows: List<List<Int>>, matches: [List<Int>]) {
  claim has_matches(rows, matches) and keeps(rows, old rows)

  for row, numbers in matches {
    for number in numbers { rows[number].push(row) }
  }
}

pub fn Trail.unused_count(self) -> Int { @rows_by_correction().count(rows => rows.is_empty()) }

// A CSV row for each correction and each loaded row that it matches, or just one if it matches
// none.
pub fn Trail.to_csv(self) -> Text {
  var out = csv.Writer.for_programs(',', line_ending: :lf)
  out.write_row(["correction", "place", "action", "column", "old", "new", "reason"])
  for number, rows in @rows_by_correction() {
    if rows.is_empty() { out.write_row(@csv_row(number, "unused", none)) }

    table = @corrections.all[number].pattern.table
    for row in rows {
      source = @marked[table].source
      row_place = place(source.files, source.running_lines[row])
      out.write_row(@csv_row(number, row_place, source.row(row, @width(table))))
    }
  }

  out.take_text()
}

fn Trail.csv_row(self, number: Int, row_place: Str, loaded: [Text]?) -> List<Text> {
  each = @corrections.all[number]
  match each.action {
    :drop => [@place(number), row_place, "drop", "", "", "", each.reason]
    :set(column, value) => {
      name = @mapping.tables[each.pattern.table].columns[column]
      was = if loaded is some(cells) { cells[column] } else { "" }
      [@place(number), row_place, "set", name, was, value, each.reason]
    }
  }
}
