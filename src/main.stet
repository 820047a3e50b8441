// The command line. README.md describes each command.
import cli
import io
import scan
import system
import ./parser

// Maps rows from one schema into another.
type Command =
  | check(mapping: cli.File)  // check a mapping

Command is cli.Cli

// Why a command stopped, in words for the user.
data Refused { message: Text }

fn check(file: cli.File) {
  mapping = parser.parse(io.read_text(file.path())) catch scan.ParseError(e) {
    fail Refused { message: "{file.text()}:{e.line}:{e.column}: {e.message}" }
  }

  for rule in mapping.rules { Console.print("rule {rule.name}") }
}

fn run(command: Command) {
  match command {
    :check(mapping) => check(mapping)
  }
}

fn report(exit_code: u8, message: Str) -> u8 {
  io.report(exit_code, "exchange: {system.unquoted_line(message)}")
}

fn main() -> u8 {
  command = cli.read<Command>("exchange") catch e { return cli.report(e) }
  run(command) catch failure {
    return match failure {
      Refused(refused) => report(2, refused.message)
      io.Error(e) => report(3, e.unquoted())
    }
  }

  0
}
