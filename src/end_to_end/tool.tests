// Runs the real main on a simulated machine, for the tests in this folder.
import csv
import server/scenarios { CommandResult, read_file_bytes, run_command, write_file }
import ../main

const example = embed "../../example/"

// The machine starts with the files of example/ in its working folder.
pub fn with_tool(scene: fn()) {
  scenarios.run(main.main, autostart: false, () => {
    for (name, contents) in example { write_file(name, contents) }
    scene()
  })
}

// Returns what a command prints, which has to succeed.
pub fn output(command: Str) -> Text {
  ran = run_command(command)
  expect ran.stderr == "" and ran.exit_code == 0
  ran.stdout
}

pub fn csv_output(command: Str) -> List<List<Text>> {
  csv.rows(output(command), ',') catch e { panic("{command} writes CSV: {e}") }
}

pub fn refusal(message: Str) -> CommandResult {
  CommandResult { exit_code: 2, stderr: "exchange: {message}\n" }
}

pub fn damage_report(file: Str, remedy: Str) -> CommandResult {
  stderr = "exchange: the store's file {file} is damaged, so {remedy}\n"
  CommandResult { exit_code: 3, stderr }
}

pub type Damage = changed | cut_short | lost

pub fn damage(path: Str, kind: Damage) {
  var contents = read_file_bytes(path) else panic("the store has this file")
  match kind {
    :changed => {
      contents[contents.size - 1] ^= 1
      write_file(path, contents)
    }
    :cut_short => write_file(path, contents[..contents.size - 1])
    :lost => scenarios.main_host().edit_disk(disk => { _ = disk.files.swap_remove(path) })
  }
}
