// Values are numbered as they're loaded, so a regular file spaces them evenly.
test "a search isn't given the rows of other values, however those are spaced" {
  columns: List<Int> = if each(false, true) { [0] } else { [0, 1] }
  for count in 1..30 {
    for gap in 1..100 {
      tables: Tables = [List<Row>.filled_by(count, row => [row % 3 * gap, row % 2 * gap])]
      var lookup = Lookup.new(tables)
      lookup.ensure_index(0, columns, [])
      for row in tables[0] {
        found = lookup.candidates(0, columns, [], column => row.get(column))
        expect found.size == tables[0].count(other => columns.all(at => other[at] == row[at]))
      }
    }
  }
}
