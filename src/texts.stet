// Numbers the known values, so that the chase can compare numbers in place of texts.
import ./equalities { Value }

pub type Texts { known: Set<Text> }

pub fn Texts.new() -> Texts {
  claim result.count() == 0

  Texts { known: Set() }
}

pub fn Texts.count(self) -> Size { @known.size }

pub spec fn Texts.names(self, value: Value, text: [u8]) -> Bool {
  0 <= value < @known.size and @known.key_at(value) == text
}

// Each number that `earlier` had still names the same text.
pub spec fn Texts.keeps(self, earlier: Texts) -> Bool {
  earlier.known.size <= @known.size
    and every value in 0..earlier.known.size { @known.key_at(value) == earlier.known.key_at(value) }
}

// Two numbers are equal just when their texts are.
pub proof fn one_number_each(texts: Texts, a: Value, first: Str, b: Value, second: Str) {
  require texts.names(a, first), texts.names(b, second)
  claim (a == b) == (first == second)
}

pub fn Texts.text_of(self, value: Value) -> Str {
  claim @names(value, result)

  @known.key_at(value)
}

// A text that's new gets the next number.
pub fn Texts.number(edit self, text: Str) -> Value {
  claim @names(result, text) and @keeps(old self)
  claim @count() == max((old self).count(), result + 1) and result <= (old self).count()

  if @known.position(text) is some(value) { return value }
  @known.add(text)
  @known.size - 1
}

// An empty cell gets no number, and any other gets its text's.
pub spec fn Texts.names_cells(self, values: [Value?], cells: [Text]) -> Bool {
  values.size == cells.size and every at, cell in cells {
    if values[at] is some(value) { cell != "" and @names(value, cell) } else { cell == "" }
  }
}

pub fn Texts.number_cells(edit self, cells: [Text]) -> List<Value?> {
  claim @names_cells(result, cells) and @keeps(old self)

  var values = List<Value?>()
  values.reserve(cells.size)
  for cell in cells {
    values.push(if cell.is_empty() { none } else { @number(cell) })
  }

  values
}
