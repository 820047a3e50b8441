import ./samples { instance_of }

const mapping = """
  source s(item, room, floor)
  target item(id, place) key(id)
  target place(id, room, floor) key(id)
  target seen(place)
  rule r: s(i, r, f) -> exists p: item(i, p), place(p, r, f), seen(p)
  """

// Fires the rule for each of these source rows.
fn fired(rows: [Text]) -> Live {
  var live = Live.new(instance_of(mapping, ["item,room,floor\n{rows.join("\n")}"]))
  for row in 0..rows.size { live.fire(Firing { rule: 0, rows: [row] }) }
  live
}

test "one key's merge sets off another's, and the earliest rows stay" {
  var live = fired(["a,,2", "a,lab,", "b,,"])
  for table in 1..=3 {
    expect live.take_changed(table) == [0, 2] and live.live_count(table) == 2
  }

  expect [1, 2].map(column => live.instance.text_of(live.instance.value(2, 0, column)))
    == ["lab", "2"]
  expect live.clashes().is_empty() and live.take_changed(1).is_empty()
}

test "known values that a key would equate are reported, and stay apart" {
  live = fired(["a,lab,2", "a,hall,2"])
  expect live.clashes() == [Merge { table: 2, key: 0, first: 0, second: 1, column: 1 }]
  expect live.instance.value(2, 0, 1) != live.instance.value(2, 1, 1)
}

test "an index finds a row by the value that its placeholder has taken" {
  var live = Live.new(instance_of(mapping, ["item,room,floor\na,,2\na,lab,2"]))
  live.ensure_index(0, [1])
  lab = hash_row(live.instance, RowId { table: 0, row: 1 }, [1])
  expect live.rows(0, [1], lab) == [1]
  for row in 0..2 { live.fire(Firing { rule: 0, rows: [row] }) }
  expect live.rows(0, [1], lab).sorted() == [0, 1]
}

test "a source's repeats stay live until they're retired, and then only the earliest does" {
  var live = Live.new(instance_of(mapping, ["item,room,floor\na,lab,2\nb,lab,2\na,lab,2"]))
  var rows = live.take_changed(0)
  expect rows == [0, 1, 2] and live.live_count(0) == 3
  live.retire_repeats(0, edit rows)
  expect rows == [0, 1] and live.live_count(0) == 2
}
