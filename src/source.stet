// The rows of a source table, as they're read from its CSV files.
import bytes { Bytes }
import csv

pub data SourceFile {
  file: Text,              // The name that messages use.
  lines: List<Int> = [],   // The line of this file that each row starts on.
  cells: List<Text> = [],  // Row after row. An empty cell is an unknown value.
}

pub SourceFile is Bytes { is_saved = true }

// The rows of all of a source's files, in order. A running line is counted on from one file to the
// next, so it's enough to tell which row is meant. Only show one by `place`.
pub data Source { files: List<FileStart>, running_lines: List<Int> = [], cells: List<Text> = [] }

pub data FileStart { name: Text, lines_before: Int = 0 }

pub fn Source.of(take first: SourceFile) -> Source {
  claim result.cells == (old first).cells and result.running_lines == (old first).lines

  SourceFile { file, lines, cells } = take first
  Source { files: [FileStart { name: file }], running_lines: lines, cells }
}

// Puts the file's rows after those that the source has.
pub fn Source.add(edit self, take next: SourceFile) {
  claim @cells == old @cells + (old next).cells
  claim @running_lines.size == (old @running_lines).size + (old next).lines.size

  SourceFile { file, lines, cells } = take next
  lines_before = @running_lines.last() else 0
  @files.push(FileStart { name: file, lines_before })
  for line in lines { @running_lines.push(lines_before + line) }
  @cells.append(cells)
}

// The FILE:LINE of one of a source's running lines.
pub fn place(files: [FileStart], running_line: Int) -> Text {
  file = files[files.partition_point(each => each.lines_before < running_line) - 1]
  "{file.name}:{running_line - file.lines_before}"
}

// `width` is the number of the table's columns.
pub fn Source.row(self, row: Int, width: Int) -> [Text] { @cells[row * width..(row + 1) * width] }

pub data BadFile { line: Int, message: Text }

// Takes these columns from the file, by the names in its first row, and ignores any others.
pub fn read_csv(file: Str, text: Str, columns: [Text]) -> SourceFile {
  read_rows(file, text, columns) catch csv.ParseError(e) {
    fail BadFile { line: e.line, message: "{e.kind.message()}" }
  }
}

fn read_rows(file: Str, text: Str, columns: [Text]) -> SourceFile {
  // A named reader would refuse any repeated name, even of a column that's ignored.
  var reader = csv.reader(text, ',')
  header: List<Text> = if reader.next() { copy reader.row } else { [] }
  positions = columns.map(column => {
    if header.count(name => name == column) > 1 {
      fail BadFile { line: reader.line, message: "there's more than one column called {column}" }
    }

    header.find(column)
      else fail BadFile { line: reader.line, message: "there's no column called {column}" }
  })

  var source = SourceFile { file }
  while reader.next() {
    if reader.row.size != header.size {
      fail csv.ParseError { line: reader.line, kind: :wrong_cell_count }
    }

    // A spreadsheet writes an empty line as commas.
    if reader.row.all(cell => cell == "") { continue }

    source.lines.push(reader.line)
    for position in positions { source.cells.push(reader.row[position]) }
  }

  source
}
