import ./samples { instance_of }

// The known values are yes = 0, k = 1, x = 2, y = 3, j = 4 and no = 5. The empty cell is 6.
fn sample() -> Instance {
  instance_of(
    """
      source s(id, value, ok) target t(id, value, other) key(id)
      rule r: s(i, v, "yes") -> t(i, v, _)
      """,
    ["id,value,ok\nk,x,yes\nk,,yes\nk,y,yes\nj,x,yes\nj,x,no"],
  )
}

fn firing(row: Int) -> Step { :fired(Firing { rule: 0, rows: [row] }) }

fn merge(first: Int, second: Int, column: Int) -> Step {
  :merged(Merge { table: 1, key: 0, first, second, column })
}

test "a firing copies the body's values, and invents the rest" {
  var instance = sample()
  expect instance.apply(firing(1)) == [RowId { table: 1, row: 0 }]
  expect instance.written(1, 0) == [1, 6, 7]
  expect instance.origin(RowId { table: 1, row: 0 }) == :step(0)
  expect instance.origin(RowId { table: 0, row: 1 }) == :running_line(3)
}

test "a merge changes every row that holds the placeholder, but not what was written" {
  var instance = sample()
  for row in 0..2 { _ = instance.apply(firing(row)) }
  expect instance.apply(merge(0, 1, 1)) == [RowId { table: 0, row: 1 }, RowId { table: 1, row: 1 }]
  expect instance.text_of(instance.value(0, 1, 1)) == "x"
  expect instance.written(0, 1)[1] == 6
}

test "only the steps that a rule or a key calls for are justified" {
  var instance = sample()
  for row in 0..4 { _ = instance.apply(firing(row)) }
  expect not instance.is_justified(firing(4))  // The constant doesn't match.
  expect not instance.is_justified(firing(5))  // There's no such row.
  expect instance.is_justified(merge(0, 2, 2))
  expect not instance.is_justified(merge(0, 2, 1))  // Both values are known.
  expect not instance.is_justified(merge(0, 2, 0))  // They're equal already.
  expect not instance.is_justified(merge(0, 3, 2))  // The keys differ.
}

test "any list of steps can be judged, and leaves the known values as they were" (
  steps: List<Step>,
) {
  var instance = sample()
  for row in 0..4 { _ = instance.apply(firing(row)) }
  for step in steps {
    if instance.is_justified(step) { _ = instance.apply(step) }
  }

  expect instance.value(1, 0, 1) == 2 and instance.value(1, 2, 1) == 3
}
