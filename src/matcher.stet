// Finds the corrections that match each row of a source, without trying every pair.
import ./correction { Correction }
import ./mapping { Pattern }
import ./source { Source }

// Each of a table's corrections is listed under one of its pattern's texts, so a row only has to be
// tried against those that are listed under its own cells.
data Candidates {
  by_text: List<Map<Text, List<Int>>>,  // There's a Map for each column.
  without_text: List<Int> = [],
}

// For each row, returns the numbers of the corrections that match it, in order.
pub fn match_rows(all: [Correction], table: Int, width: Int, source: Source) -> List<List<Int>> {
  candidates = list_candidates(all, table, count_texts(all, table, width, source))
  List.filled_by(source.lines.size, row => candidates.matching(all, source.row(row, width)))
}

// For each column, counts the rows that have each text that a pattern asks for.
fn count_texts(all: [Correction], table: Int, width: Int, source: Source) -> List<Map<Text, Int>> {
  var counts = List.filled(width, Map<Text, Int>())
  for each in all {
    if each.pattern.table != table { continue }
    for column, wanted in each.pattern.texts {
      if wanted is some(text) { counts[column][text] = 0 }
    }
  }

  for at, cell in source.cells {
    if edit counts[at % width].get(cell) is some(count) { count += 1 }
  }

  counts
}

// A correction goes under its rarest text, such as a serial, whatever else its pattern names.
fn list_candidates(all: [Correction], table: Int, counts: [Map<Text, Int>]) -> Candidates {
  var candidates = Candidates { by_text: List.filled(counts.size, Map<Text, List<Int>>()) }
  for number, each in all {
    if each.pattern.table != table { continue }
    if rarest_column(each.pattern, counts) is some(column)
        and each.pattern.texts[column] is some(text) {
      candidates.by_text[column].get_or_insert(text, []).push(number)
    } else {
      candidates.without_text.push(number)
    }
  }

  candidates
}

fn rarest_column(pattern: Pattern, counts: [Map<Text, Int>]) -> Int? {
  List
    .filled_by(counts.size, column => {
      if pattern.texts[column] is some(text) { counts[column][text] } else { Int.max_value() }
    })
    .find_min_by(count => count)
}

fn Candidates.matching(self, all: [Correction], cells: [Text]) -> List<Int> {
  var numbers = copy @without_text
  for column, cell in cells {
    listed = @by_text[column].get(cell) else continue
    for number in listed {
      if has_texts(cells, all[number].pattern) { numbers.push(number) }
    }
  }

  // No set matches a dropped row.
  if numbers.any(number => all[number].action is :drop) {
    numbers.retain(number => all[number].action is :drop)
  }

  numbers.sort()
  numbers
}

fn has_texts(cells: [Text], pattern: Pattern) -> Bool {
  every column, wanted in pattern.texts { wanted is not some(text) or cells[column] == text }
}
