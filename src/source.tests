test "columns are found by name, and each row keeps its line" {
  text = "\u{feff}b,extra,a\r\n1,x,2\r\n\r\n\"3\n4\",y,\r\n\"5,\"\"\",z, 6\r\n"
  expect read_csv("f", text, ["a", "b"])
    == SourceFile { file: "f", lines: [2, 4, 6], cells: ["2", "1", "", "3\n4", " 6", "5,\""] }
}

fn mistake(text: Str) -> Text {
  _ = read_csv("f", text, ["a", "b"]) catch e { return "{e.line}: {e.message}" }
  "none"
}

test mistake {
  "a,b"        => "none"
  ""           => "1: there's no column called a"
  "a,c\n1,2"   => "1: there's no column called b"
  "a,b\n1,\"2" => "2: a quote isn't closed"
  "a,b,b"      => "1: there's more than one column called b"
  "a,b\n1,2,3" => "2: a row has a different number of cells than the header"
}

test "a short row and a repeated column are refused" {
  expect read_csv("f", "a,b\n1,2\n3", ["a"]) fails BadFile { line: 3, .. }
  expect read_csv("f", "a,a\n1,2", ["a"]) fails BadFile { line: 1, .. }
}

test "a column that isn't declared may be repeated" {
  expect mistake("a,Notes,b,Notes\n1,x,2,y") == "none"
}

type Extra = blank | notes | capital

test "columns that aren't declared make no difference" (extras: List<(Extra, u8)>) {
  var rows: List<List<Text>> = [["b", "a"], ["1", "2"], ["", "3"]]
  for (extra, place) in extras {
    at = place % (rows[0].size + 1)
    for edit row in rows { row.insert(at, ["", "Notes", "A"][Int(extra)]) }
  }

  expect read_csv("f", rows.map(row => row.join(",")).join("\n"), ["a", "b"])
    == SourceFile { file: "f", lines: [2, 3], cells: ["2", "1", "3", ""] }
}

test "each row of a source keeps its own file and line" (gaps_by_file: List<List<u8>>) {
  var files: List<SourceFile> = [], places = List<Text>()
  for number, gaps in gaps_by_file {
    var file = SourceFile { file: "f{number}" }, line = 1
    for gap in gaps {
      line += 1 + gap % 3
      file.lines.push(line)
      file.cells.push("f{number}:{line}")
      places.push("f{number}:{line}")
    }

    files.push(file)
  }

  var source = Source.of(files.first() else return)
  for file in files[1..] { source.add(file) }
  expect source.cells == places
    and source.running_lines.map(line => place(source.files, line)) == places
  expect source.files.map(file => file.name) == files.map(file => file.file)
}

table Cell | written: Str | text: Str {
  empty    | ""           | ""
  quoted   | `""`         | ""
  space    | " "          | " "
  quote    | `""""`       | `"`
  word     | "x"          | "x"
}

test "a line is a row just when something is in one of its cells, declared or not" {
  width = each(1..=3)
  cells = List.filled_by(width, _ => each(Cell.all))
  header = ["a", "b", "c"][..width].join(",")
  filled = List.filled(width, "x").join(",")
  lines: List<Text> = [header, cells.map(cell => cell.written).join(","), filled]
  expect read_csv("f", lines.join(each("\n", "\r\n")), ["a"])
    == if cells.all(cell => cell.text == "") {
      SourceFile { file: "f", lines: [3], cells: ["x"] }
    } else {
      SourceFile { file: "f", lines: [2, 3], cells: [cells[0].text, "x"] }
    }
}

test "empty cells still have to be as many as the header's, and can't come before it" {
  expect mistake("a,b\n{each(",,", `""`)}")
    == "2: a row has a different number of cells than the header"
  expect mistake(",\na,b") == "1: there's no column called a"
}
