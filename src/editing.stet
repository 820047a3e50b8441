// What it is to edit a source by hand as its corrections say. Only claims use this.
import ./correction { Correction }
import ./source { Source }

pub spec fn row_of(source: Source, row: Int, width: Int) -> [Text] {
  (start, end) = (row * width, (row + 1) * width)
  if 0 <= start <= end <= source.cells.size { source.cells[start..end] } else { [] }
}

pub spec fn fits(each: Correction, table: Int, loaded: [Text]) -> Bool {
  each.pattern.table == table and every column, wanted in each.pattern.texts {
    if wanted is some(text) { column < loaded.size and loaded[column] == text }
  }
}

pub spec fn is_dropped(all: [Correction], table: Int, loaded: [Text]) -> Bool {
  any each in all { each.action is :drop and fits(each, table, loaded) }
}

// No set matches a dropped row.
pub spec fn matches_row(all: [Correction], number: Int, table: Int, loaded: [Text]) -> Bool {
  0 <= number < all.size
    and fits(all[number], table, loaded)
    and (all[number].action is :drop or not is_dropped(all, table, loaded))
}

pub spec fn lists_matches(numbers: [Int], all: [Correction], table: Int, loaded: [Text]) -> Bool {
  every number: Int {
    numbers.has(number) == matches_row(all, number, table, loaded)
  }
}

// Each cell has the value of every set for it, and is as it was loaded if there's none.
pub spec fn is_edited_row(cells: [Text], all: [Correction], table: Int, loaded: [Text]) -> Bool {
  cells.size == loaded.size
    and (every each in all {
      if fits(each, table, loaded) and each.action is :set(column, value) {
        0 <= column < cells.size and cells[column] == value
      }
    })
    and every at, cell in cells {
      cell == loaded[at] or any each in all {
        fits(each, table, loaded) and each.action is :set(column, _) and column == at
      }
    }
}

// Which of the first `count` rows aren't dropped, in order.
pub spec fn kept_rows(
  all: [Correction],
  table: Int,
  width: Int,
  loaded: Source,
  count: Int,
) -> [Int] {
  claim every row in result { 0 <= row < count }

  if count <= 0 { return [] }
  earlier = kept_rows(all, table, width, loaded, count - 1)
  if is_dropped(all, table, row_of(loaded, count - 1, width)) {
    earlier
  } else {
    earlier + [count - 1]
  }
}

// `edited` has just these of the loaded rows, each edited, and on the line that it was loaded from.
pub spec fn has_edited_rows(
  edited: Source,
  rows: [Int],
  all: [Correction],
  table: Int,
  width: Int,
  loaded: Source,
) -> Bool {
  edited.files == loaded.files
    and edited.running_lines.size == rows.size
    and every at, row in rows {
      loaded.running_lines.get(row) == edited.running_lines[at]
        and is_edited_row(row_of(edited, at, width), all, table, row_of(loaded, row, width))
    }
}

pub spec fn is_edited(
  edited: Source,
  all: [Correction],
  table: Int,
  width: Int,
  loaded: Source,
) -> Bool {
  rows = kept_rows(all, table, width, loaded, loaded.running_lines.size)
  has_edited_rows(edited, rows, all, table, width, loaded)
}

pub spec fn sets_differ(all: [Correction], table: Int, loaded: [Text]) -> Bool {
  not is_dropped(all, table, loaded) and any first in all {
    any second in all {
      fits(first, table, loaded)
        and fits(second, table, loaded)
        and first.action is :set(column, value)
        and second.action is :set(other_column, other_value)
        and column == other_column
        and value != other_value
    }
  }
}

pub proof fn all_are_kept(all: [Correction], table: Int, width: Int, loaded: Source, count: Size) {
  require every each in all { each.pattern.table != table }
  claim kept_rows(all, table, width, loaded, count).size == count
  claim every at, row in kept_rows(all, table, width, loaded, count) { row == at }

  if count > 0 { all_are_kept(all, table, width, loaded, count - 1) }
}
