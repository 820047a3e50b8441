// The rows of a source table, as they're read from a CSV file.
import bytes { Bytes }
import csv

pub data Source {
  file: Text,              // The name that messages use.
  lines: List<Int> = [],   // The line that each row starts on.
  cells: List<Text> = [],  // Row after row. An empty cell is an unknown value.
}

pub Source is Bytes { is_saved = true }

// `width` is the number of the table's columns.
pub fn Source.row(self, row: Int, width: Int) -> [Text] { @cells[row * width..(row + 1) * width] }

pub data BadFile { line: Int, message: Text }

// Takes these columns from the file, by the names in its first row, and ignores any others.
pub fn read_csv(file: Str, text: Str, columns: [Text]) -> Source {
  read_rows(file, text, columns) catch csv.ParseError(e) {
    fail BadFile { line: e.line, message: "{e.kind.message()}" }
  }
}

fn read_rows(file: Str, text: Str, columns: [Text]) -> Source {
  // A named reader would refuse any repeated name, even of a column that's ignored.
  var reader = csv.reader(text, ',')
  header: List<Text> = if reader.next() { copy reader.row } else { [] }
  positions = columns.map(column => {
    if header.count(name => name == column) > 1 {
      fail BadFile { line: reader.line, message: "there's more than one column called {column}" }
    }

    header.find(column)
      else fail BadFile { line: reader.line, message: "there's no column called {column}" }
  })

  var source = Source { file }
  while reader.next() {
    if reader.row.size != header.size {
      fail csv.ParseError { line: reader.line, kind: :wrong_cell_count }
    }

    source.lines.push(reader.line)
    for position in positions { source.cells.push(reader.row[position]) }
  }

  source
}
