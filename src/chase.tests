import ./samples { instance_of }

// Returns how many steps each round took, and then how many live rows the last table has.
fn outline(mapping: Str, files: [Text]) -> (List<Int>, Int) {
  var chase = Chase.new(instance_of(mapping, files)), sizes = List<Int>()
  while chase.run_round() is :progress(steps) { sizes.push(steps.size) }
  expect chase.run_round() is :finished
  (sizes, chase.live.live_count(chase.live.instance.mapping.tables.size - 1))
}

test "a recursive rule runs until it has nothing to add" {
  mapping = """
    source part(of, whole) target inside(of, whole)
    rule direct: part(x, y) -> inside(x, y)
    rule deeper: inside(x, y), part(y, z) -> inside(x, z)
    """
  expect outline(mapping, ["of,whole\na,b\nb,c\nc,d"]) == ([3, 2, 1], 6)
  expect outline(mapping, ["of,whole\na,b\nb,a"]) == ([2, 2], 4)
  expect outline(mapping, ["of,whole"]) == ([], 0)
}

test "no placeholder is invented for a row that's there, or that a complete rule adds" {
  mapping = """
    source s(a, b) target t(a, b)
    rule vague: s(x, _) -> t(x, _)
    rule exact: s(x, "known") -> t(x, "known")
    """
  expect outline(mapping, ["a,b\n1,known\n2,other\n2,another"]) == ([2], 2)
}

test "a value that a key fills in lets an old row join" {
  mapping = """
    source s(id, room) source late(id, room) source hot(room)
    target at(id, room) key(id) target staged(id, room) target alert(id)
    rule first: s(i, _) -> at(i, _)
    rule stage: late(i, r) -> staged(i, r)
    rule second: staged(i, r) -> at(i, r)
    rule warn: at(i, r), hot(r) -> alert(i)
    """
  expect outline(mapping, ["id,room\n1,x\n2,x", "id,room\n1,kiln", "room\nkiln"]) == ([3, 2, 1], 1)
}

test "empty cells don't join with each other" {
  mapping = "source s(a) source r(a) target t(a) rule both: s(x), r(x) -> t(x)"
  expect outline(mapping, ["a,b\n,1", "a,b\n,1"]) == ([], 0)
}

test "a round reports all of its clashes" {
  mapping = "source s(a, b) target t(a, b) key(a) rule copy: s(x, y) -> t(x, y)"
  var chase = Chase.new(instance_of(mapping, ["a,b\n1,x\n2,x\n1,y\n2,y"]))
  expect chase.run_round() is :clashed(clashes)
    and clashes.map(clash => (clash.first, clash.second)) == [(0, 2), (1, 3)]
}
