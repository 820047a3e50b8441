// The command line. README.md describes each command.
import cli
import io
import scan
import system
import ./cycles
import ./mapping { Mapping }
import ./parser
import ./plan

// Maps rows from one schema into another.
type Command =
  | check(mapping: cli.File)  // check a mapping, and print each rule's joins

Command is cli.Cli

// Why a command stopped, in words for the user.
data Refused { message: Text, details: List<Text> = [] }

// Parses a mapping, and refuses it unless its chase is sure to end. `name` is for messages.
fn accept_mapping(name: Str, text: Str) -> Mapping {
  claim if succeeds { cycles.find_cycle(result) is none }

  mapping = parser.parse(text) catch scan.ParseError(e) {
    fail Refused { message: "{name}:{e.line}:{e.column}: {e.message}" }
  }

  if cycles.find_cycle(mapping) is some(steps) {
    fail Refused {
      message: "{name}: these rules could invent placeholders forever:",
      details: steps,
    }
  }

  mapping
}

fn check(file: cli.File) {
  mapping = accept_mapping(file.text(), io.read_text(file.path()))
  for line in plan.describe(mapping) { Console.print(line) }
}

fn run(command: Command) {
  match command {
    :check(file) => check(file)
  }
}

fn report(exit_code: u8, message: Str, details: [Text] = []) -> u8 {
  Log.line("exchange: {system.unquoted_line(message)}")
  for detail in details { Log.line("  {system.unquoted_line(detail)}") }
  exit_code
}

fn main() -> u8 {
  command = cli.read<Command>("exchange") catch e { return cli.report(e) }
  run(command) catch failure {
    return match failure {
      Refused(refused) => report(2, refused.message, refused.details)
      io.Error(e) => report(3, e.unquoted())
    }
  }

  0
}
