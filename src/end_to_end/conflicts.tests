// The conflicts that `chase` reports, and the worksheet that `conflicts` prints.
import csv
import server/scenarios { CommandResult, read_file_bytes, run_command, write_file }
import ../model
import ./stores { items_map, load_example, load_january, load_problem, worksheet_header }
import ./tool { csv_output, output, with_tool }

test "a conflict names its source rows, and mending one of them ends it" with scenarios {
  with_tool(() => {
    load_example()
    _ = output("chase db")
    write_file("new.csv", "serial,kind,room\nSN2,printer,Lobby\nSN1,tablet,Lab 2")
    expect output("load db north new.csv") == "north: 2 rows, so the chase will start again\n"
    stderr = """
      exchange: 1 conflict:
        equipment with serial "SN1" has two values for kind: "tablet" and "laptop"
          new.csv:3: north("SN1", "tablet", "Lab 2")
          south.csv:2: south("SN1", "T14", "Ada")
          models.csv:2: models("T14", "laptop")

      """
    for _ in 0..2 {
      expect run_command("chase db") == CommandResult { exit_code: 1, stderr }
    }

    expect output("status db").ends_with("\nnot finished after 0 rounds\n")

    _ = output("load db north north.csv")
    expect output("chase db").ends_with("\nfinished after 2 rounds\n")
  })
}

test "a conflict that breaks two keys is counted once" with scenarios {
  with_tool(() => {
    tables = "source s(id, tag, room) target t(id, tag, room) key(id) key(tag)"
    write_file("two.map", "{tables} rule copy: s(i, g, r) -> t(i, g, r)")
    write_file("s.csv", "id,tag,room\n1,x,lab\n1,x,hall")
    for command in ["init db two.map", "load db s s.csv"] { _ = output(command) }
    expect run_command("chase db").stderr.starts_with("exchange: 1 conflict:\n")
  })
}

test "the worksheet has a pattern for each row of a conflict" with scenarios {
  with_tool(() => {
    load_january()
    problem = `"equipment with serial ""SN1"" has two values for kind: ""tablet"" and ""laptop"""`
    expect output("conflicts db")
      == worksheet_header
        + "1,{problem},jan.csv:2,"
        + `"north(""SN1"", ""tablet"", ""Lab 2"")",,,,`
        + "\n"
        + "1,{problem},jan.csv:3,"
        + `"north(""SN1"", ""laptop"", """")",,,,`
        + "\n"
  })
}

test "without conflicts the worksheet is only a header, and nothing is saved" with scenarios {
  with_tool(() => {
    load_example()
    _ = output(each("status db", "chase db --rounds 1", "chase db"))
    before = ["manifest", "data-4"].map(name => read_file_bytes("db/{name}"))
    expect output("conflicts db") == worksheet_header
    expect ["manifest", "data-4"].map(name => read_file_bytes("db/{name}")) == before
  })
}

// Expects the worksheet to have the conflicts and rows that a chase then reports, in their order.
fn expect_worksheet_like_report() {
  lines = csv_output("conflicts db")[1..]
  var wanted = List<Text>(), count = 0
  for line in lines {
    if line[0] != "{count}" {
      count += 1
      wanted.push("  {line[1]}")
    }

    expect line[0] == "{count}"
    wanted.push("    {line[2]}")
  }

  chased = run_command("chase db")
  expect chased.exit_code == if count == 0 { 0 } else { 1 }
  reported = chased.stderr.lines().filter(line => line.starts_with("  "))
  expect reported.size == wanted.size
  for at, line in reported {
    expect line == wanted[at] or line.starts_with("{wanted[at]}: ")
  }
}

test "the worksheet has what a chase reports, in whichever round that is" with scenarios {
  set_time_limit(120s)
  problem = model.random_problem(each(0..100))
  if not problem.is_weakly_acyclic() { return }
  with_tool(() => {
    load_problem(problem)
    for _ in 0..2 { expect_worksheet_like_report() }  // The second time, there are checkpoints.
  })
}

test "a conflict that's several rounds away is found, and those rounds aren't saved"
    with scenarios {
  with_tool(() => {
    write_file(
      "far.map",
      "source s(a, b) target t(a, b) target u(a, b) key(a)\n"
        + "rule near: s(x, y) -> t(x, y) rule far: t(x, y) -> u(x, y)",
    )
    write_file("s.csv", "a,b\n1,x\n2,x\n2,y\n1,z")
    for command in ["init db far.map", "load db s s.csv"] { _ = output(command) }
    expect csv_output("conflicts db").size == 5
    expect output("status db").ends_with("\nnot finished after 0 rounds\n")
    for _ in 0..2 { expect_worksheet_like_report() }
  })
}

fn write_csv(name: Str, lines: [List<Text>]) {
  var out = csv.Writer.for_programs(',')
  for line in lines { out.write_row(line) }
  write_file(name, out.take_text())
}

// Fills in the worksheet for two rows that disagree, so as to drop the one that has this text.
fn expect_worksheet_settles(text: Str) {
  with_tool(() => {
    write_file("items.map", items_map)
    write_csv("n.csv", [["serial", "kind", "room"], ["1", "a", text], ["1", "b", "{text}."]])
    for command in ["init db items.map", "load db north n.csv"] { _ = output(command) }

    var sheet = csv_output("conflicts db")
    at = sheet.find_where(line => line[2] == "n.csv:2") else panic("the first row is named")
    (sheet[at][4], sheet[at][7]) = ("drop", "Stale")
    write_csv("sheet.csv", sheet)
    expect output("correct db sheet.csv") == "1 correction\n"
    expect csv_output("corrections db")[1..].map(line => line[1]) == ["n.csv:2"]
    expect output("conflicts db") == worksheet_header
  })
}

test "a filled-in worksheet matches its row, whatever text is in it" (text: Text) with scenarios {
  expect_worksheet_settles(text)
}

test "a filled-in worksheet matches a row that has a pattern's or a CSV file's own marks"
    with scenarios {
  expect_worksheet_settles(
    each("", "_", "\"", "\"\"", " # a", "a, b)", "?1", "\r", "a\r\nb", "\u{feff}", "\\", "\u{0}")
  )
}
