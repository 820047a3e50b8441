import random

type Row = Int where 0 <= it < 6
type Hash = u64 where it < 3

test "an index agrees with a plain map" (changes: List<(Row, Hash)>) {
  var index = Index.new([]), model = Map<Int, u64>()
  for (row, hash) in changes {
    if model.swap_remove(row) is not none {
      index.remove(row)
    } else {
      index.add(row, hash)
      model[row] = hash
    }

    for wanted in [u64(0), 1, 2] {
      expect index.rows(wanted).sorted() == model.filter((_, has) => has == wanted).keys().sorted()
      expect index.rows(wanted).first() == index.rows(wanted).min()
    }
  }
}

test "a large bucket keeps its earliest row first" (seed: Int) {
  var rng = random.new(seed), rows = List.filled_by(40, row => row), index = Index.new([])
  rng.shuffle(edit rows)
  for row in rows { index.add(row, 0) }

  rng.shuffle(edit rows)
  while rows.pop() is some(row) {
    index.remove(row)
    expect index.rows(0).first() == rows.min()
  }
}
