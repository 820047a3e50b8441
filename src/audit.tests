import ./parser

fn violation(mapping_text: Str, tables: Tables) -> Violation? {
  find_violation(parser.parse(mapping_text), tables)
}

test "each key is checked, on all of its columns" {
  keyed = "target t(a, b, c) key(a) key(b, c)"
  expect violation(keyed, [[]]) is none
  expect violation(keyed, [[[1, 2, 3], [2, 2, 4], [3, 3, 3], [1, 2, 3]]]) is none
  expect violation(keyed, [[[1, 2, 3], [2, 5, 5], [1, 2, 4]]]) == :key("t")
  expect violation(keyed, [[[1, 2, 3], [2, 5, 5], [4, 2, 3]]]) == :key("t")
}
