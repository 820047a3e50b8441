test "placeholders take a known value, and then clash with any other" {
  var equalities = Equalities.new(2)
  (a, b, c) = (equalities.invent(), equalities.invent(), equalities.invent())
  expect equalities.equate(a, b) == [b]
  expect equalities.equate(c, b) == [c]  // The smaller class moves.
  expect not equalities.clash(a, 0) and not equalities.clash(a, 1)

  expect equalities.equate(c, 1).sorted() == [a, b, c]
  expect equalities.resolve(b) == 1
  expect equalities.clash(a, 0) and not equalities.clash(a, 1)
}
