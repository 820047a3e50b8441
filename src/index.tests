type Row = Int where 0 <= it < 6
type Hash = u64 where it < 3

test "an index agrees with a plain map" (changes: List<(Row, Hash)>) {
  var index = Index.new([]), model = Map<Int, u64>()
  for (row, hash) in changes {
    if model.swap_remove(row) is not none {
      index.remove(row)
    } else {
      index.add(row, hash)
      model[row] = hash
    }

    for wanted in [u64(0), 1, 2] {
      expect index.rows(wanted).sorted() == model.filter((_, has) => has == wanted).keys().sorted()
    }
  }
}
