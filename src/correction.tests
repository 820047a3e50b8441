const header = "row,action,column,value,reason\n"

fn read(text: Str) -> Corrections {
  read_csv("f", text, parser.parse(`source s(a, "Room no.") target t(a)`))
}

test "columns are found by name, and a line that only has a row is no correction" {
  text = """
    reason,conflict,value,column,action,row
    Moved,1,Lab,Room no.,set,"s(""x"", _)"
    ,1,,,,not even a pattern

    Scrapped,,,,drop,"s(_, \"\"\"\")"
    Unsure,,,a,set,"s(_, _)"
    """
  expect read(text) == Corrections {
    file: "f",
    all: [
      Correction {
        line: 2,
        pattern: Pattern { table: 0, texts: ["x", none] },
        action: :set(1, "Lab"),
        reason: "Moved",
      },
      Correction {
        line: 5,
        pattern: Pattern { table: 0, texts: [none, ""] },
        action: :drop,
        reason: "Scrapped",
      },
      Correction {
        line: 6,
        pattern: Pattern { table: 0, texts: [none, none] },
        action: :set(0, ""),
        reason: "Unsure",
      },
    ],
  }
}

test "a file without corrections still needs its header" {
  expect read(header) == Corrections {} and read("{header}s(x),,,,") == Corrections {}
  expect read(each("", "row,action,column,value")) fails BadFile { line: 1, .. }
}

// Returns the mistake in a line that follows a good one.
fn mistake(line: Str) -> Text {
  _ = read("{header}\"s(_, _)\",drop,,,why\n{line}") catch BadFile(e) {
    return "{e.line}: {e.message}"
  }

  "none"
}

test mistake {
  `"s(_, _)",set,a,x,why` => "none"
  `,set,a,x,why`          => "3: bad pattern: expected a name"
  `t(_),drop,,,why`       => "3: bad pattern: the mapping has no source called t"
  `"s(_, _)",set,b,x,why` => "3: s has no column called b"
  `"s(_, _)",set,,x,why`  => "3: a set needs a column"
  `"s(_, _)",Set,a,x,why` => "3: the action has to be set or drop"
  `"s(_, _)",,a,,`        => "3: the action has to be set or drop"
  `"s(_, _)",,,x,`        => "3: the action has to be set or drop"
  `"s(_, _)",,,,why`      => "3: the action has to be set or drop"
  `"s(_, _)",drop,a,,why` => "3: a drop takes no column or value"
  `"s(_, _)",drop,,x,why` => "3: a drop takes no column or value"
  `"s(_, _)",drop,,,`     => "3: a correction needs a reason"
  `"s(_, _)",set,a,x,`    => "3: a correction needs a reason"
  `s(_, _),drop,,,why`    => "3: a row has a different number of cells than the header"
}
