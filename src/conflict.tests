import random
import ./chase { Chase }
import ./correction { Corrections }
import ./samples { instance_of }

fn report(mapping: Str, files: [Text]) -> Text {
  var chase = Chase.new(instance_of(mapping, files))
  clashes = chase.run_to_end()
  if clashes.is_empty() { return "none" }

  trail = Trail.new(chase.live.instance.mapping, Corrections {})
  Report.of(chase.live.instance, trail, clashes).lines().join("\n")
}

test "a conflict names the rows that gave the values, and not others with that key" {
  mapping = "source s(id, room) target t(id, room) key(id) rule copy: s(i, r) -> t(i, r)"
  expect report(mapping, ["id,room\n1,lab\n2,yard\n1,\n1,\"5\"\" bay\""]) == """
    t with id "1" has two values for room: "lab" and "5"" bay"
      s.csv:2: s("1", "lab")
      s.csv:5: s("1", "5"" bay")
    """
}

test "a conflict that comes by way of placeholders names each row on the way" {
  mapping = """
    source same(a, b) source room(id, name)
    target at(id, place) key(id) target place(id, name) key(id)
    rule together: same(a, b) -> exists p: at(a, p), at(b, p)
    rule named: room(i, n) -> exists p: at(i, p), place(p, n)
    """
  expect report(mapping, ["a,b\n1,2\n2,9\n7,8\n2,3", "id,name\n1,lab\n7,yard\n3,hall"]) == """
    place with id _ has two values for name: "lab" and "hall"
      same.csv:2: same("1", "2")
      same.csv:5: same("2", "3")
      room.csv:2: room("1", "lab")
      room.csv:4: room("3", "hall")
    """
}

test "a conflict names the row that let a join match" {
  mapping = """
    source s(id, room) source zone(room, name)
    target at(id, room) key(id) target zoned(id, name) key(id)
    rule copy: s(i, r) -> at(i, r)
    rule locate: at(i, r), zone(r, z) -> zoned(i, z)
    """
  expect report(mapping, ["id,room\n1,\n1,lab", "room,name\nyard,east\nlab,east\nlab,west"]) == """
    zoned with id "1" has two values for name: "east" and "west"
      s.csv:2: s("1", _)
      s.csv:3: s("1", "lab")
      zone.csv:3: zone("lab", "east")
      zone.csv:4: zone("lab", "west")
    """
}

test "a row that conflicts on one key is still checked on the others" {
  mapping = "source s(id, tag) target t(id, tag) key(id) key(tag) rule copy: s(i, g) -> t(i, g)"
  expect report(mapping, ["id,tag\n1,x\n1,y\n2,y"]) == """
    t with id "1" has two values for tag: "x" and "y"
      s.csv:2: s("1", "x")
      s.csv:3: s("1", "y")
    t with tag "y" has two values for id: "1" and "2"
      s.csv:3: s("1", "y")
      s.csv:4: s("2", "y")
    """
}

test "a conflict that two rules run into is reported once" {
  mapping = """
    source s(id, room) target t(id, room, site) key(id)
    rule copy: s(i, r) -> t(i, r, _)
    rule sited: s(i, r) -> t(i, r, "North")
    """
  expect report(mapping, ["id,room\n1,lab\n1,hall"]) == """
    t with id "1" has two values for room: "lab" and "hall"
      s.csv:2: s("1", "lab")
      s.csv:3: s("1", "hall")
    """
}

// By the spec, and without a chase: the rows differ, though they agree on a key.
fn disagree(first: [Int], second: [Int], keys: [List<Int>]) -> Bool {
  first != second and keys.any(key => key.all(column => first[column] == second[column]))
}

test "just the rows that disagree with another are named, and no conflict is repeated" (seed: Int) {
  var rng = random.new(seed)
  choices: List<List<Int>> = [[0], [1], [2], [0, 1], [1, 2]]
  keys = choices.filter(_ => rng.below(2) == 0)
  rows = Set.of(List.filled_by(rng.below(7), _ => List.filled_by(3, _ => rng.below(4)))).keys()

  declared = keys.map(key => "key({key.map(column => "c{column}").join(", ")})").join(" ")
  mapping = """
    source s(c0, c1, c2) target t(c0, c1, c2, other) {declared}
    rule vague: s(x, y, z) -> t(x, y, z, _)
    rule exact: s(x, y, z) -> t(x, y, z, "known")
    """
  lines = rows.map(row => row.map(cell => "{cell}").join(","))
  text = report(mapping, ["c0,c1,c2\n{lines.join("\n")}"])
  for at, row in rows {
    expect text.contains("s.csv:{at + 2}:") == rows.any(other => disagree(row, other, keys))
  }

  conflicts = "{text}\n".split_text("t with ").map(each => Text(each))
  expect Set.of(conflicts).size == conflicts.size
}
