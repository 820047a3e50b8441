import ./correction { Action }
import ./source { FileStart }

type Cell = empty | a | b
data Sample { is_for_other_table: Bool, terms: [Cell?; 3], drops: Bool }

fn Cell.text(self) -> Text {
  if self is :empty { "" } else { @name }
}

fn correction_of(table: Int, take texts: List<Text?>, action: Action) -> Correction {
  Correction { line: 2, pattern: Pattern { table, texts }, action, reason: "why" }
}

fn source_of(rows: [List<Text>]) -> Source {
  lines = List.filled_by(rows.size, row => row + 2)
  Source { files: [FileStart { name: "f" }], running_lines: lines, cells: rows.join([]) }
}

test "a row gets the corrections that fit it, or just the drops if there are any" (
  samples: List<Sample>,
  rows: List<[Cell; 3]>,
) {
  all = samples.map(
    sample => correction_of(
      if sample.is_for_other_table { 1 } else { 0 },
      sample.terms.map(term => term.map(cell => cell.text())),
      if sample.drops { :drop } else { :set(0, "x") },
    )
  )

  found = match_rows(all, 0, 3, source_of(rows.map(row => row.map(cell => cell.text()))))
  expect found == rows.map(row => {
    fitting = List.filled_by(all.size, number => number).filter(number => {
      not samples[number].is_for_other_table
        and every column, term in samples[number].terms { term is none or term == row[column] }
    })

    drops = fitting.filter(number => samples[number].drops)
    if drops.is_empty() { fitting } else { drops }
  })
}

test "a correction is listed under its serial, wherever that is among common texts" {
  place = each(0..3)
  rows = List.filled_by(4, row => {
    List.filled_by(3, column => if column == place { "SN{row}" } else { "common" })
  })

  all = rows.map(row => correction_of(0, row.map(cell => some(copy cell)), :drop))
  candidates = list_candidates(all, 0, count_texts(all, 0, 3, source_of(rows)))
  expect candidates.by_text[place].values() == [[0], [1], [2], [3]]
}
