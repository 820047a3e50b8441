// Decisions about source rows, as they're read from a CSV file.
import bytes { Bytes }
import scan
import ./mapping { Mapping, Pattern, Table }
import ./parser
import ./source { BadFile, Source }

pub type Action = set(column: Int, value: Text) | drop

pub data Correction { line: Int, pattern: Pattern, action: Action, reason: Text }

// A correction's number is its position in `all`.
pub data Corrections {
  file: Text = "",  // The name that messages use.
  all: List<Correction> = [],
}

pub Corrections is Bytes { is_saved = true }

const columns: List<Text> = ["row", "action", "column", "value", "reason"]

// Fails with the first line that's wrong.
pub fn read_csv(file: Str, text: Str, mapping: Mapping) -> Corrections {
  // With just one file, the running lines are that file's own.
  rows = Source.of(source.read_csv(file, text, columns))
  var all = List<Correction>()
  for row, line in rows.running_lines {
    cells = rows.row(row, columns.size)
    if cells[1..].any(cell => cell != "") { all.push(read_line(line, cells, mapping)) }
  }

  // No message names a file without corrections, so all such files are alike.
  if all.is_empty() { Corrections {} } else { Corrections { file, all } }
}

fn read_line(line: Int, cells: [Text], mapping: Mapping) -> Correction {
  [row, verb, column, value, reason] = cells else panic("a line has a cell for each column")
  pattern = parser.parse_pattern(row, mapping) catch scan.ParseError(e) {
    fail BadFile { line, message: "bad pattern: {e.message}" }
  }

  action = read_action(line, verb, column, value, mapping.tables[pattern.table])
  if reason == "" {
    fail BadFile { line, message: "a correction needs a reason" }
  }

  Correction { line, pattern, action, reason }
}

fn read_action(line: Int, verb: Str, column: Text, value: Str, table: Table) -> Action {
  match verb {
    "set" if column == "" => fail BadFile { line, message: "a set needs a column" }
    "set" => {
      position = table.columns.find(column)
        else fail BadFile { line, message: "{table.name} has no column called {column}" }
      :set(position, value)
    }
    "drop" if column == "" and value == "" => :drop
    "drop" => fail BadFile { line, message: "a drop takes no column or value" }
    else => fail BadFile { line, message: "the action has to be set or drop" }
  }
}
