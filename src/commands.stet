// What each command does. README.md describes them.
import file_trees
import io
import scan
import system
import ./chase { Chase }
import ./conflict { Report }
import ./correction
import ./cycles
import ./instance { Instance, Merge, Step }
import ./mapping { Mapping, Side }
import ./parser
import ./plan
import ./solution { Solution }
import ./source { BadFile, Source }
import ./store { Outcome, Store }
import ./trail { Trail }

// The user asked for something that can't be done, and nothing has changed.
pub data Refused { message: Text, details: List<Text> = [] }

// The sources disagree. `lines` describes each conflict.
pub data Conflicts { count: Int, lines: List<Text> }

// A file that the user named. `name` is for messages.
pub data Input { name: Text, text: Text }

// Parses a mapping, and refuses it unless its chase is sure to end.
fn accept_mapping(name: Str, text: Str) -> Mapping {
  claim if succeeds { cycles.find_cycle(result) is none }

  mapping = parser.parse(text) catch scan.ParseError(e) {
    fail Refused { message: "{name}:{e.line}:{e.column}: {e.message}" }
  }

  if cycles.find_cycle(mapping) is some(steps) {
    fail Refused {
      message: "{name}: these rules could invent placeholders forever:",
      details: steps,
    }
  }

  mapping
}

fn mapping_of(saved: Store) -> Mapping { accept_mapping("the store's mapping", saved.mapping()) }

fn find_table(mapping: Mapping, side: Side, name: Str) -> Int {
  if mapping.find_table(name) is some(table) and mapping.tables[table].side == side { return table }
  fail Refused { message: "the mapping has no {side.name} called {name}" }
}

// Fails if the line can't be written.
fn print(line: Str) { io.with_stdout(add => add("{line}\n")) }

fn count_rows(count: Int) -> Text { count.with_noun("row", "rows") }
fn count_corrections(count: Int) -> Text { count.with_noun("correction", "corrections") }
fn count_rounds(saved: Store) -> Text { saved.round_count().with_noun("round", "rounds") }

// Reads each of the mapping's sources in turn, and passes on its table's number, its name, and its
// rows if it's loaded.
fn for_each_source<E>(saved: Store, mapping: Mapping, visit: fn(Int, Str, take Source?) fails E) {
  for number, table in mapping.tables {
    if table.side is :source { visit(number, table.name, saved.source(table.name)) }
  }
}

// Rebuilds the tables as they were at the last checkpoint, and the trail that corrected their rows.
fn restore(saved: Store) -> (Instance, Trail) {
  mapping = mapping_of(saved)
  var sources = Map<Text, Source>(), trail = Trail.new(mapping, saved.corrections())
  for_each_source(saved, mapping, (table, name, loaded) => {
    rows = take loaded else fail Refused { message: "the source {name} hasn't been loaded" }
    sources[name] = trail.correct(table, rows)
  })

  var instance = Instance.new(mapping, sources)
  saved.replay(step => {
    if not instance.is_justified(step) { return false }
    _ = instance.apply(step)
    true
  })

  (instance, trail)
}

// Unlike `restore`, this works before every source is loaded, and while two sets differ.
fn trail_of(saved: Store) -> Trail {
  mapping = mapping_of(saved)
  var trail = Trail.new(mapping, saved.corrections())
  for_each_source(saved, mapping, (table, _, loaded) => {
    if take loaded is some(rows) { trail.add(table, rows) }
  })

  trail
}

pub fn check(file: Input) {
  for line in plan.describe(accept_mapping(file.name, file.text)) { print(line) }
}

pub fn init(folder: Path, file: Input) {
  claim before store.create(_, text) { accept_mapping(_, text) returned _ }

  _ = accept_mapping(file.name, file.text)
  store.create(folder, file.text)
}

pub fn load(folder: Path, table: Str, file: Input, adds: Bool) {
  claim before Store.put_source(_, _, _) { accept_mapping returned _ }
  claim before Store.add_source(_, _, _) { accept_mapping returned _ }

  var saved = store.open(folder, :writing)
  mapping = mapping_of(saved)
  columns = mapping.tables[find_table(mapping, :source, table)].columns
  rows = source.read_csv(file.name, file.text, columns) catch BadFile(e) {
    fail Refused { message: "{file.name}:{e.line}: {e.message}" }
  }

  had_rounds = saved.round_count() > 0
  outcome = if adds { saved.add_source(table, rows) } else { saved.put_source(table, rows) }

  var message = "{table}: {count_rows(rows.lines.size)}"
  if adds {
    message.add(" from {file.name}")
    if outcome is :saved_in_place_of(count) { message.add(" in place of {count.with_commas()}") }
    message.add(", {saved.row_count(table).with_commas()} in all")
  }

  print("{message}{ending(outcome, had_rounds)}")
}

pub fn correct(folder: Path, file: Input) {
  var saved = store.open(folder, :writing)
  fixes = correction.read_csv(file.name, file.text, mapping_of(saved)) catch BadFile(e) {
    fail Refused { message: "{file.name}:{e.line}: {e.message}" }
  }

  had_rounds = saved.round_count() > 0
  outcome = saved.put_corrections(fixes)
  print("{count_corrections(fixes.all.size)}{ending(outcome, had_rounds)}")
}

fn ending(outcome: Outcome, had_rounds: Bool) -> Str {
  if outcome is :as_before { return ", as before" }
  if had_rounds { ", so the chase will start again" } else { "" }
}

pub fn corrections(folder: Path) {
  trail = trail_of(store.open(folder, :reading))
  io.with_stdout(add => add(trail.to_csv()))
}

pub fn status(folder: Path) {
  // It says nothing about a store until all of that store's files have been checked.
  claim before io.with_stdout(_) { Store.verify returned _ }

  saved = store.open(folder, :reading)
  saved.verify()
  for_each_source(saved, mapping_of(saved), (_, name, loaded) => {
    print("{name}: {describe_source(loaded)}")
  })

  if saved.has_corrections() {
    trail = trail_of(saved)
    count = count_corrections(trail.corrections.all.size)
    print("{count} from {trail.corrections.file}, {trail.unused_count().with_commas()} unused")
  }

  print(progress(saved))
}

fn describe_source(loaded: Source?) -> Text {
  rows = loaded else return "not loaded"
  "{count_rows(rows.running_lines.size)} from {rows.files.map(file => file.name).join(", ")}"
}

fn progress(saved: Store) -> Text {
  if saved.is_finished() { return "finished after {count_rounds(saved)}" }
  "not finished after {count_rounds(saved)}"
}

// A finished store is chased like any other, so running this again checks it from scratch.
pub fn run_chase(folder: Path, max_rounds: Int?, restarts: Bool) {
  // Tables only count as finished once a round has found nothing to do.
  claim before Store.finish(_) { last Chase.run_round returned :finished }

  var saved = store.open(folder, :writing)
  if restarts { saved.drop_rounds() }

  (restored, trail) = restore(saved)
  var chase = Chase.new(restored)
  match run_rounds(edit saved, edit chase, max_rounds) {
    :paused => {}
    :finished => audit_and_finish(edit saved, chase.into_instance())
    :clashed(clashes) => {
      report = Report.of(chase.live.instance, trail, clashes)
      fail Conflicts { count: report.count(), lines: report.lines() }
    }
  }

  print(progress(saved))
}

type Stop = paused | finished | clashed(List<Merge>)

// Checkpoints and announces each round that makes progress, and returns why it stopped.
fn run_rounds(edit saved: Store, edit chase: Chase, max_rounds: Int?) -> Stop {
  var rounds_run = 0
  while rounds_run != max_rounds {
    match chase.run_round() {
      :progress(steps) => {
        saved.add_round(steps)
        rounds_run += 1
        print("round {saved.round_count()}: {summary(steps)}")
      }
      :finished => return :finished
      :clashed(clashes) => return :clashed(clashes)
    }
  }

  :paused
}

fn audit_and_finish(edit saved: Store, instance: Instance) {
  _ = Solution.of(instance)  // This audits the tables, in case a round missed a step.
  saved.finish()
}

fn summary(steps: [Step]) -> Text {
  firings = steps.count(step => step is :fired(_))
  merges = steps.size - firings
  "{firings.with_noun("firing", "firings")}, {merges.with_noun("merge", "merges")}"
}

// Chases in memory, from the last checkpoint, with the store already let go.
pub fn conflicts(folder: Path) {
  (restored, trail) = restore(store.open(folder, :reading))
  var chase = Chase.new(restored)
  clashes = chase.run_to_end()
  report = Report.of(chase.live.instance, trail, clashes)
  io.with_stdout(add => add(report.worksheet_csv()))
}

// This lets go of the store before anything is printed, so a slow reader holds nobody up.
fn restore_finished(folder: Path) -> (Instance, Trail) {
  saved = store.open(folder, :reading)
  if not saved.is_finished() { fail Refused { message: "the chase hasn't finished" } }
  restore(saved)
}

pub fn show(folder: Path, name: Str) {
  (instance, _) = restore_finished(folder)
  table = find_table(instance.mapping, :target, name)
  io.with_stdout(add => add(Solution.of(instance).table_csv(table)))
}

pub fn unknowns(folder: Path) {
  (instance, _) = restore_finished(folder)
  io.with_stdout(add => add(Solution.of(instance).unknowns_csv()))
}

// The folder appears whole or not at all, and never replaces anything.
pub fn export(folder: Path, to: Path) {
  (instance, trail) = restore_finished(folder)
  if io.exists(to) {
    fail Refused { message: "the folder to export to already exists" }
  }

  solution = Solution.of(instance)
  var lines = List<Text>()
  options = system.TreeOptions { max_total_bytes: Size.largest(), mode: 0o666 }
  file_trees.save_tree_with(to, options, (edit tree) => {
    tree.add_file("unknowns.csv", add => add(solution.unknowns_csv()))
    if not trail.corrections.all.is_empty() {
      tree.add_file("corrections.csv", add => add(trail.to_csv()))
    }

    tree.add_folder("tables")
    for number, table in instance.mapping.tables {
      if table.side is :source { continue }
      tree.add_file("tables/{table.name}.csv", add => add(solution.table_csv(number)))
      lines.push("{table.name}: {count_rows(solution.row_count(number))}")
    }
  })

  for line in lines { print(line) }
  print(solution.unknown_count().with_noun("unknown", "unknowns"))
}
