// Traces a clash of two known values back to the source rows that cause it.
import csv
import ./equalities { Value }
import ./instance { Instance, Merge, Premises, RowId }
import ./trail { Trail }

// No tables could satisfy the mapping even if `sources` were the only rows loaded.
pub data Conflict { clash: Merge, sources: List<RowId> }

// Several rules or keys can run into the same disagreement, which is still one conflict.
data Disagreement { table: Int, column: Int, values: List<Value>, sources: List<RowId> }

pub fn explain(instance: Instance, clashes: [Merge]) -> List<Conflict> {
  forest = merge_forest(instance)
  var conflicts = List<Conflict>(), seen = Set<Disagreement>()
  for clash in clashes {
    var needed = instance.premises(:merged(clash))
    (a, b) = instance.values_of(clash)
    for value in [a, b] {
      needed.pairs.push((value, instance.equalities.resolve(value)))
    }

    sources = trace_sources(instance, forest, needed)
    values = [a, b].map(value => instance.equalities.resolve(value)).sorted()
    if seen.put(Disagreement { table: clash.table, column: clash.column, values, sources }) {
      conflicts.push(Conflict { clash, sources })
    }
  }

  conflicts
}

// Each merge joined two classes, so the merges form a tree on each class. The path between two
// values is the reason that they're equal. A root has no Link.
data Link { parent: Value, depth: Int, step: Int }

fn merge_forest(instance: Instance) -> Map<Value, Link> {
  var neighbors = Map<Value, List<(Value, Int)>>()
  for number, step in instance.steps {
    :merged(merge) = step else continue
    (a, b) = instance.values_of(merge)
    neighbors.get_or_insert(a, []).push((b, number))
    neighbors.get_or_insert(b, []).push((a, number))
  }

  var forest = Map<Value, Link>()
  for root, _ in neighbors {
    if instance.equalities.resolve(root) != root { continue }

    var stack: List<(Value, Int)> = [(root, 0)]
    while stack.pop() is some((parent, depth)) {
      for (child, step) in neighbors[parent] {
        if child == root or forest.has(child) { continue }
        forest[child] = Link { parent, depth: depth + 1, step }
        stack.push((child, depth + 1))
      }
    }
  }

  forest
}

// Replaces each premise with those of the step behind it, until only source rows are left.
fn trace_sources(
  instance: Instance,
  forest: Map<Value, Link>,
  take start: Premises,
) -> List<RowId> {
  var needed = start, sources = List<RowId>(), seen = Set<RowId>(), traced = Map<Value, Value>()
  loop {
    var reasons = List<Int>()
    if needed.rows.pop() is some(id) {
      if not seen.add(id) { continue }
      match instance.origin(id) {
        :running_line(_) => sources.push(id)
        :step(step) => reasons.push(step)
      }
    } else if needed.pairs.pop() is some((a, b)) {
      reasons = untraced_steps(forest, edit traced, a, b)
    } else {
      return sources.sorted_by(id => (id.table, id.row))
    }

    for step in reasons {
      premises = instance.premises(instance.steps[step])
      needed.rows.extend(premises.rows)
      needed.pairs.extend(premises.pairs)
    }
  }
}

// Returns the merges on the path between two equal values, less those that have been returned
// before. `traced` leads from a value to an ancestor, over such merges, so that no path is walked
// twice.
fn untraced_steps(
  forest: Map<Value, Link>,
  edit traced: Map<Value, Value>,
  a: Value,
  b: Value,
) -> List<Int> {
  var steps = List<Int>(), low = a, high = b
  loop {
    (low, high) = (highest_traced(edit traced, low), highest_traced(edit traced, high))
    if low == high { return steps }
    if depth_of(forest, low) < depth_of(forest, high) { swap(edit low, edit high) }

    link = forest.get(low) else panic("equal values are in one tree")
    steps.push(link.step)
    traced[low] = link.parent
  }
}

fn depth_of(forest: Map<Value, Link>, value: Value) -> Int { forest.get(value)?.depth else 0 }

fn highest_traced(edit traced: Map<Value, Value>, value: Value) -> Value {
  var top = value
  while traced.get(top) is some(above) { top = above }

  var at = value
  while at != top { at = replace(edit traced[at], top) }
  top
}

// The conflicts that stopped a chase, ready to be shown to the user.
pub type Report { instance: read Instance, trail: read Trail, conflicts: List<Conflict> }

pub fn Report.of(instance: Instance, trail: Trail, clashes: [Merge]) -> Report {
  Report { instance, trail, conflicts: explain(instance, clashes) }
}

pub fn Report.count(self) -> Int { @conflicts.size }

// For each conflict, a line that says what clashed, and an indented one for each source row.
pub fn Report.lines(self) -> List<Text> {
  var lines = List<Text>()
  for conflict in @conflicts {
    lines.push(conflict.problem(@instance))
    for id in conflict.sources { lines.push(@describe_row(id)) }
  }

  lines
}

// The row is shown as corrected.
fn Report.describe_row(self, id: RowId) -> Text {
  cells = @instance.written(id.table, id.row).map(value => quote(@instance, value))
  places = @trail.corrected_by(id.table, running_line_of(@instance, id))
  note = if places.is_empty() { "" } else { " corrected by {places.join(", ")}" }
  "  {place_of(@instance, id)}: {atom_text(@instance, id.table, cells)}{note}"
}

// A line for each source row of each conflict, with empty cells in which to correct it.
pub fn Report.worksheet_csv(self) -> Text {
  var out = csv.Writer.for_programs(',', line_ending: :lf)
  out.write_row(["conflict", "problem", "place", "row", "action", "column", "value", "reason"])
  for at, conflict in @conflicts {
    problem = conflict.problem(@instance)
    for id in conflict.sources {
      terms = loaded_cells(@instance, @trail, id).map(cell => quote_text(cell))
      pattern = atom_text(@instance, id.table, terms)
      out.write_row(["{at + 1}", problem, place_of(@instance, id), pattern, "", "", "", ""])
    }
  }

  out.take_text()
}

fn Conflict.problem(self, instance: Instance) -> Text {
  Merge { table: number, key, first, second, column } = @clash
  table = instance.mapping.tables[number]
  key_text = table.keys[key]
    .map(each => "{table.columns[each]} {quote(instance, instance.value(number, first, each))}")
    .join(" and ")
  values = [first, second].map(row => quote(instance, instance.value(number, row, column)))
  "{table.name} with {key_text} has two values for {table.columns[column]}: {values.join(" and ")}"
}

fn running_line_of(instance: Instance, id: RowId) -> Int {
  :running_line(running_line) = instance.origin(id) else panic("a source row comes from a file")
  running_line
}

fn place_of(instance: Instance, id: RowId) -> Text {
  instance.place(id.table, running_line_of(instance, id))
}

// A source row's cells, before any correction changed them or any key filled them in.
fn loaded_cells(instance: Instance, trail: Trail, id: RowId) -> List<Text> {
  if trail.loaded_cells(id.table, running_line_of(instance, id)) is some(cells) { return cells }
  instance.written(id.table, id.row).map(value => {
    if instance.equalities.is_known(value) { Text(instance.text_of(value)) } else { "" }
  })
}

fn atom_text(instance: Instance, table: Int, terms: [Text]) -> Text {
  "{instance.mapping.tables[table].name}({terms.join(", ")})"
}

// Writes a value as a rule would.
fn quote(instance: Instance, value: Value) -> Text {
  if instance.equalities.is_known(value) { quote_text(instance.text_of(value)) } else { "_" }
}

fn quote_text(text: Str) -> Text { "\"{text.replace("\"", "\"\"")}\"" }
