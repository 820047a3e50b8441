// Finds the corrections that match each row of a source, without trying every pair.
import ./correction { Correction }
import ./editing { fits, lists_matches, row_of }
import ./mapping { Pattern }
import ./source { Source }

// Each of a table's corrections is listed under one of its pattern's texts, so a row only has to be
// tried against those that are listed under its own cells.
data Candidates {
  by_text: List<Map<Text, List<Int>>>,  // There's a Map for each column.
  without_text: List<Int> = [],
}

// Every correction of the table is listed where a row that it fits will look, and no others are.
spec fn Candidates.covers(self, all: [Correction], table: Int) -> Bool {
  (every number, each in all {
    if each.pattern.table == table { @lists(number, each.pattern) }
  })
    and (every number in @without_text {
      0 <= number < all.size
        and all[number].pattern.table == table
        and every wanted in all[number].pattern.texts { wanted is none }
    })
    and every by_text in @by_text {
      every _, listed in by_text {
        every number in listed {
          0 <= number < all.size and all[number].pattern.table == table
        }
      }
    }
}

spec fn Candidates.lists(self, number: Int, pattern: Pattern) -> Bool {
  @without_text.has(number) or any column, wanted in pattern.texts {
    column < @by_text.size
      and wanted is some(text)
      and @by_text[column].get(text) is some(listed)
      and listed.has(number)
  }
}

// For each row, returns the numbers of the corrections that match it, in order.
pub fn match_rows(all: [Correction], table: Int, width: Int, source: Source) -> List<List<Int>> {
  claim result.size == source.running_lines.size and every row, numbers in result {
    lists_matches(numbers, all, table, row_of(source, row, width))
  }

  candidates = list_candidates(all, table, count_texts(all, table, width, source))
  List.filled_by(
    source.running_lines.size,
    row => candidates.matching(all, table, source.row(row, width)),
  )
}

// For each column, counts the rows that have each text that a pattern asks for.
fn count_texts(all: [Correction], table: Int, width: Int, source: Source) -> List<Map<Text, Int>> {
  var counts = List.filled(width, Map<Text, Int>())
  for each in all {
    if each.pattern.table != table { continue }
    for column, wanted in each.pattern.texts {
      if wanted is some(text) { counts[column][text] = 0 }
    }
  }

  for at, cell in source.cells {
    if edit counts[at % width].get(cell) is some(count) { count += 1 }
  }

  counts
}

// A correction goes under its rarest text, such as a serial, whatever else its pattern names.
fn list_candidates(all: [Correction], table: Int, counts: [Map<Text, Int>]) -> Candidates {
  claim result.covers(all, table)

  var candidates = Candidates { by_text: List.filled(counts.size, Map<Text, List<Int>>()) }
  for number, each in all {
    invariant candidates.covers(all[..number], table)

    if each.pattern.table != table { continue }
    if rarest_text(each.pattern, counts) is some((column, text)) {
      candidates.by_text[column].get_or_insert(text, []).push(number)
    } else {
      candidates.without_text.push(number)
    }
  }

  candidates
}

// Returns it with its column.
fn rarest_text(pattern: Pattern, counts: [Map<Text, Int>]) -> (Int, Text)? {
  claim match result {
    some((column, text)) => 0 <= column < pattern.texts.size and pattern.texts[column] == text
    none => every wanted in pattern.texts { wanted is none }
  }

  var rarest: (Int, Text)? = none, fewest = 0
  for column, wanted in pattern.texts {
    text = wanted else continue
    if rarest is none or counts[column][text] < fewest {
      (rarest, fewest) = ((column, text), counts[column][text])
    }
  }

  rarest
}

fn Candidates.matching(self, all: [Correction], table: Int, cells: [Text]) -> List<Int> {
  proved require @covers(all, table)
  claim lists_matches(result, all, table, cells)

  var numbers = copy @without_text
  for column, cell in cells {
    invariant every done in 0..column {
      if done < @by_text.size and @by_text[done].get(cells[done]) is some(listed) {
        every number in listed {
          if fits(all[number], table, cells) { numbers.has(number) }
        }
      }
    }

    listed = @by_text[column].get(cell) else continue
    spec before = numbers
    for at, number in listed {
      invariant every each in numbers { 0 <= each < all.size and fits(all[each], table, cells) }
      invariant every each in before { numbers.has(each) }
      invariant every each in listed[..at] {
        if fits(all[each], table, cells) { numbers.has(each) }
      }

      if has_texts(cells, all[number].pattern) { numbers.push(number) }
    }
  }

  prove every number: Int {
    numbers.has(number) == (0 <= number < all.size and fits(all[number], table, cells))
  }

  // No set matches a dropped row.
  if numbers.any(number => all[number].action is :drop) {
    numbers.retain(number => all[number].action is :drop)
  }

  numbers.sort()
  numbers
}

fn has_texts(cells: [Text], pattern: Pattern) -> Bool {
  every column, wanted in pattern.texts { wanted is not some(text) or cells[column] == text }
}
