// A command keeps to the store that it opened, whatever happens to that store's name, and leaves
// other files alone.
import file_details
import io
import sim
import server/scenarios { CommandResult, read_file, run_command, write_file }
import ./stores { example_equipment, fixes_header, load_example }
import ./tool { output, with_tool }

test "an input or an export that's kept in the store's folder is left alone" with scenarios {
  with_tool(() => {
    load_example()
    write_file("db/data-2026", "model,kind")
    _ = output("load db models db/data-2026")
    expect read_file("db/data-2026") == "model,kind"

    _ = output("chase db")
    _ = output("export db --to db/data-2027")
    expect output("chase db") == "finished after 1 round\n"
  })
}

fn move(from: Path, to: Path) {
  scenarios.main_host().edit_disk(disk => {
    with Fs, Disk, FileInfo, FileControl = edit disk {
      expect Fs.rename(:path(from), :path(to)) is :done
    }
  })
}

fn point_current_at(name: Path) {
  scenarios.main_host().edit_disk(disk => {
    with Fs, Disk, FileInfo, FileControl = edit disk {
      file_details.make_symlink(name, "next") catch e { panic("the fake disk works: {e}") }
    }
  })

  move("next", "current")
}

test "a chase leaves alone the store that its link is then pointed at" with scenarios {
  with_tool(() => {
    for name in ["jan", "feb"] { load_example(name) }
    for command in ["load feb north north-feb.csv", "correct feb fixes.csv", "chase feb"] {
      _ = output(command)
    }

    before = ["status feb", "corrections feb"].map(command => output(command))
    point_current_at("jan")
    (chased, _) = sim.pause_at_file_operation(
      25,
      1m,
      () => run_command("chase current"),
      _ => point_current_at("feb"),
    )

    expect ["status feb", "corrections feb"].map(command => output(command)) == before
    expect chased.exit_code == 0 and output("show jan equipment") == example_equipment
  })
}

// The contents of a folder's files, by their paths below it.
type Snapshot = Map<Text, List<u8>>

fn snapshot(folder: Str) -> Snapshot {
  scenarios.main_host().edit_disk(disk => {
    var files = Snapshot()
    for path, contents in disk.files {
      if path.strip_prefix("{folder}/") is some(name) { files[name] = contents }
    }

    files
  })
}

// Removes the folders, as `rm -rf` would.
fn remove_all(folders: [Text]) {
  scenarios.main_host().edit_disk(disk => {
    with Fs, Disk, FileInfo, FileControl = edit disk {
      {
        here = io.Folder.open_to_edit(".")
        for folder in folders { here.remove_tree(folder, durable: false) }
      } catch e {
        panic("the fake disk works: {e}")
      }
    }
  })
}

fn write_folder(folder: Str, files: Snapshot) {
  for name, contents in files { write_file("{folder}/{name}", contents) }
}

// What a command printed, the store's files after it, and what it exported.
data Effect { ran: CommandResult, store: Snapshot, exported: Snapshot }

fn undisturbed(command: Str, store: Snapshot) -> Effect {
  write_folder("current", store)
  ran = run_command(command)
  effect = Effect { ran, store: snapshot("current"), exported: snapshot("out") }
  remove_all(["current", "out"])
  effect
}

// How the name `current` comes to stand for the store `second`.
type Takeover = relinked | moved | removed

// Returns false if the command ended before that file operation.
fn expect_one_store(
  command: Str,
  takeover: Takeover,
  operation: Int,
  stores: [Snapshot],
  effects: [Effect],
) -> Bool {
  write_folder(if takeover is :relinked { "first" } else { "current" }, stores[0])
  write_folder("second", stores[1])
  if takeover is :relinked { point_current_at("first") }
  (ran, paused) = sim.pause_at_file_operation(
    operation,
    1m,
    () => run_command(command),
    _ => {
      match takeover {
        :relinked => return point_current_at("second")
        :moved => move("current", "first")
        :removed => remove_all(["current"])
      }

      move("second", "current")
    },
  )

  if paused is none { return false }
  first = snapshot("first")
  second = snapshot(if takeover is :relinked { "second" } else { "current" })
  exported = snapshot("out")
  remove_all(["current", "first", "second", "out"])

  // It may not have opened its store yet.
  if Effect { ran, store: second, exported } == effects[1]
      and (takeover is :removed or first == stores[0]) {
    return true
  }

  expect second == stores[1]
  if takeover is not :removed {
    expect Effect { ran, store: first, exported } == effects[0]
  } else if ran.exit_code == 3 {
    expect ran.stderr == "exchange: the store was removed or replaced while this command ran\n"
      or (command.starts_with("init")
        and ran.stderr == "exchange: current: no such file or folder\n")
    expect effects[0].ran.stdout.starts_with(ran.stdout) and exported.is_empty()
  } else {
    expect ran == effects[0].ran and exported == effects[0].exported
  }

  true
}

test "whenever another store takes its name, a command keeps to one store or says why it stopped"
    with scenarios {
  set_time_limit(120s)
  command = each(
    "init current inventory.map",
    "load current north annex.csv",
    "load current north annex.csv --add",
    "correct current yard.csv",
    "chase current",
    "chase current --restart",
    "conflicts current",
    "corrections current",
    "status current",
    "show current location",
    "unknowns current",
    "export current --to out",
  )
  takeover = each(Takeover.all)
  with_tool(() => {
    write_file("yard.csv", fixes_header + `"north(_, _, _)",set,room,Yard,Moved`)
    mapping = read_file("inventory.map") else panic("the example has this file")
    write_file("leeds.map", mapping.replace(`"North"`, `"Leeds"`))
    load_example()
    load_example("new", mapping: "leeds.map", north: "north-feb.csv")
    for step in ["chase db", "correct new fixes.csv", "chase new"] { _ = output(step) }

    stores = [snapshot("db"), snapshot("new")]
    effects = stores.map(files => undisturbed(command, files))
    var operation = 1
    while expect_one_store(command, takeover, operation, stores, effects) { operation += 1 }
    expect operation > 2
  })
}
