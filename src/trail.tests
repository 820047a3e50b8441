import ./parser
import ./source { FileStart, SourceFile }

const files: List<FileStart> = [FileStart { name: "s.csv" }]
const rows = Source { files, running_lines: [2, 3, 5], cells: ["1", "x", "2", "x", "3", ""] }

// `lines` has a row, an action, a column and a value for each correction. They start on line 2.
fn trail_of(lines: [(Str, Str)]) -> Trail {
  mapping = parser.parse("source s(a, b) source other(a, b)")
  text = lines.map(((row, rest)) => "\"{row.replace("\"", "\"\"")}\",{rest},why\n").join("")
  Trail.new(mapping, correction.read_csv("f", "row,action,column,value,reason\n{text}", mapping))
}

fn corrected(lines: [(Str, Str)]) -> Source {
  var trail = trail_of(lines)
  trail.correct(0, rows)
}

test "a set changes each row that matches, and a drop leaves the others on their lines" {
  expect corrected([(`s(_, "x")`, "set,b,"), (`s(_, "")`, "set,b,y"), (`s("2", _)`, "drop,,")])
    == Source { files, running_lines: [2, 5], cells: ["1", "", "3", "y"] }
}

test "patterns match rows as loaded, and only those of their own source" {
  expect corrected([
    (`s("1", _)`, "set,a,9"),
    (`s("9", _)`, "drop,,"),
    (`s("1", _)`, "set,b,y"),
    (`other(_, _)`, "drop,,"),
  ]).cells == ["9", "y", "2", "x", "3", ""]
  expect corrected([(`other(_, _)`, "drop,,")]) == rows
}

test "two sets may agree on a cell, but can't differ, even if one changes nothing" {
  expect corrected([(`s(_, "x")`, "set,b,y"), (`s("2", _)`, "set,b,y")]).cells
    == ["1", "y", "2", "y", "3", ""]
  expect corrected([
    (`s(_, "x")`, "set,b,{each("x", "z", "")}"),
    (`s("2", _)`, "set,b,y"),
  ]) fails Contradiction { message: "s.csv:3: f:2 and f:3 set b to different values" }
}

test "sets can't differ on a row that's dropped" {
  expect corrected([(`s(_, "x")`, "set,b,z"), (`s("2", _)`, "set,b,y"), (`s("2", _)`, "drop,,")])
    == Source { files, running_lines: [2, 5], cells: ["1", "z", "3", ""] }
}

test "the trail has each correction's rows in turn, and a set on dropped rows alone is unused" {
  var trail = trail_of([
    (`other(_, _)`, "drop,,"),
    (`s(_, _)`, "set,b,x"),
    (`s("2", _)`, "set,a,9"),
    (`s("2", _)`, "drop,,"),
    (`s("2", "x")`, "drop,,"),
    (`s("3", _)`, "set,b,?1"),
  ])

  expect trail.unused_count() == 6
  trail.add(0, rows)
  expect trail.unused_count() == 2
  expect trail.to_csv() == """
    correction,place,action,column,old,new,reason
    f:2,unused,drop,,,,why
    f:3,s.csv:2,set,b,x,x,why
    f:3,s.csv:5,set,b,,x,why
    f:4,unused,set,a,,9,why
    f:5,s.csv:3,drop,,,,why
    f:6,s.csv:3,drop,,,,why
    f:7,s.csv:5,set,b,,?1,why

    """
}

test "a row is named by its own file, even after a file whose rows are all dropped" {
  var both = rows
  both.add(SourceFile { file: "t.csv", lines: [2, 3], cells: ["4", "y", "5", "z"] })

  var trail = trail_of([(`s(_, "x")`, "drop,,"), (`s(_, "")`, "drop,,"), (`s("5", _)`, "set,b,w")])
  edited = trail.correct(0, both)
  expect edited.running_lines.map(line => place(edited.files, line)) == ["t.csv:2", "t.csv:3"]
  expect edited.running_lines.map(line => trail.corrected_by(0, line)) == [[], ["f:4"]]
  expect trail.to_csv().ends_with("\nf:3,s.csv:5,drop,,,,why\nf:4,t.csv:3,set,b,z,w,why\n")

  var differing = trail_of([(`s("4", _)`, "set,b,v"), (`s(_, "y")`, "set,b,w")])
  expect differing.correct(0, both) fails Contradiction {
    message: "t.csv:2: f:2 and f:3 set b to different values",
  }
}
