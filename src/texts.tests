test "texts that only look alike get their own numbers, and come back as they were" {
  cells: List<Text> = ["7", "07", " 7", "", "a", "A", "\u{e9}", "e\u{301}", "7"]
  var texts = Texts.new()
  values = texts.number_cells(cells)
  expect values == [0, 1, 2, none, 3, 4, 5, 6, 0]
  for at, value in values {
    if value is some(known) { expect texts.text_of(known) == cells[at] }
  }
}
