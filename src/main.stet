// The command line, and the exit code for each kind of failure.
import cli
import error
import io
import system
import ./audit { Violation }
import ./chase
import ./commands { Conflicts, Input, Refused }
import ./solution
import ./store { Contents, StoreError }
import ./trail { Contradiction }

// Maps rows from one schema into another.
type Command =
  | check(mapping: cli.File)                  // check a mapping, and print its joins
  | init(store: cli.File, mapping: cli.File)  // make a store for a mapping
  // load a source from a CSV file
  | load(store: cli.File, table: Text, file: cli.File, LoadOptions)
  | chase(store: cli.File, ChaseOptions)      // run the rules, from the last checkpoint
  | conflicts(store: cli.File)                // print the conflicts as a worksheet for corrections
  | correct(store: cli.File, file: cli.File)  // set all of the corrections from a CSV file
  | corrections(store: cli.File)              // print which rows each correction matches
  | status(store: cli.File)                   // say what's loaded, and how far the chase is
  | show(store: cli.File, table: Text)        // print a finished target table
  | unknowns(store: cli.File)                 // list the remaining unknowns
  | export(store: cli.File, ExportOptions)    // write those tables and that list to a new folder

data LoadOptions {
  add: Bool,  // keep the rows from the source's other files
}

data ChaseOptions {
  rounds: RoundCount?,  // stop after N more rounds
  restart: Bool,        // drop the checkpoints first
}

data ExportOptions { to: cli.File }

type RoundCount = Int where it >= 1

Command is cli.Cli
LoadOptions is cli.Cli
ChaseOptions is cli.Cli { rounds as "--rounds N" }
ExportOptions is cli.Cli { to as "--to FOLDER" }

const exit_conflict: u8 = 1
const exit_refused: u8 = 2
const exit_file_problem: u8 = 3

// No command, however it's reached, marks a store finished unless its tables have passed the audit.
claim before store.Store.finish(_) { solution.Solution.of returned _ }

// Nor is there another way to save it as finished, or one that skips a round with nothing to do.
claim before store.save_manifest(_, manifest) {
  if manifest.is_finished {
    (last chase.Chase.run_round returned :finished) and solution.Solution.of returned _
  }
}

fn read_input(file: cli.File) -> Input {
  contents = io.read(file.path())
  if contents.find_invalid_utf8() is some(at) {
    line = contents[..at].count(byte => byte == '\n') + 1
    fail Refused { message: "{file.text()}:{line}: this line isn't UTF-8" }
  }

  Input { name: file.text(), text: contents.into_text() else panic("it has no invalid byte") }
}

fn run(command: Command) {
  // A plain print would carry on as if lost output had been written.
  claim never uses Console except [io.with_stdout]

  match command {
    :check(file) => commands.check(read_input(file))
    :init(folder, file) => commands.init(folder.path(), read_input(file))
    :load(folder, table, file, options) =>
      commands.load(folder.path(), table, read_input(file), options.add)
    :chase(folder, options) => commands.run_chase(folder.path(), options.rounds, options.restart)
    :conflicts(folder) => commands.conflicts(folder.path())
    :correct(folder, file) => commands.correct(folder.path(), read_input(file))
    :corrections(folder) => commands.corrections(folder.path())
    :status(folder) => commands.status(folder.path())
    :show(folder, table) => commands.show(folder.path(), table)
    :unknowns(folder) => commands.unknowns(folder.path())
    :export(folder, options) => commands.export(folder.path(), options.to.path())
  }
}

fn report(exit_code: u8, message: Str, details: [Text] = []) -> u8 {
  Log.line("exchange: {system.unquoted_line(message)}")
  for detail in details { Log.line("  {system.unquoted_line(detail)}") }
  exit_code
}

fn report_store_error(problem: StoreError) -> u8 {
  match problem {
    :not_a_store => report(exit_refused, "there's no store there, so run init first")
    :not_empty => report(exit_refused, "that folder has other files in it")
    :other_mapping => report(exit_refused, "that store already has a different mapping")
    :replaced =>
      report(exit_file_problem, "the store was removed or replaced while this command ran")
    :damaged(file, contents) =>
      report(exit_file_problem, "the store's file {file} is damaged, so {remedy(contents)}")
  }
}

fn remedy(damaged: Contents) -> Text {
  match damaged {
    :source(table) => "load the source {table} again"
    :source_file(table, name) => "load {name} into the source {table} again, with --add"
    :corrections => "run correct again"
    :checkpoints => "run chase --restart"
    :manifest => "make a new store"
  }
}

fn report_violation(violation: Violation) -> u8 {
  broken = match violation {
    :key(table) => "a key of {table}"
    :rule(name) => "the rule {name}"
  }

  report(exit_file_problem, "the store's tables don't satisfy {broken}, so try chase --restart")
}

fn main() -> u8 {
  command = cli.read<Command>("exchange") catch e { return cli.report(e) }
  run(command) catch failure {
    return match failure {
      Conflicts(conflicts) => report(
        exit_conflict,
        "{conflicts.count.with_noun("conflict", "conflicts")}:",
        conflicts.lines,
      )
      Refused(refused) => report(exit_refused, refused.message, refused.details)
      Contradiction(sets) => report(exit_refused, sets.message)
      StoreError(problem) => report_store_error(problem)
      Violation(violation) => report_violation(violation)
      io.Error(e) => report(exit_file_problem, e.unquoted())
      error.Error(e) => io.report(exit_file_problem, "exchange: {e}")
    }
  }

  0
}
