import file_details
import system { FakeDisk }
import ./instance { Firing }

with Fs, Disk, FileInfo, FileControl = FakeDisk.new()

fn rows(cell: Str) -> SourceFile { SourceFile { file: "f", lines: [2], cells: [cell] } }
fn step(row: Int) -> Step { :fired(Firing { rule: 0, rows: [row] }) }

// Makes a store with a source in data-1, and two rounds in data-2.
fn fill() {
  create("db", "mapping")
  var store = open("db", :writing)
  _ = store.put_source("s", rows("a"))
  store.add_round([step(1), step(2)])
  store.add_round([step(3)])
  store.finish()
}

fn steps_of(store: Store) -> List<Step> {
  var steps = List<Step>()
  store.replay(each => {
    steps.push(each)
    true
  })

  steps
}

fn contents() -> (Source?, List<Step>) {
  store = open("db", :reading)
  steps = steps_of(store)
  (store.source("s"), steps)
}

fn put(source: SourceFile) -> Outcome {
  var store = open("db", :writing)
  store.put_source("s", source)
}

test "the same rows keep the checkpoints, and other rows drop them" {
  fill()
  expect put(rows("a")) is :as_before
  expect contents() == (Source.of(rows("a")), [step(1), step(2), step(3)])
  expect put(rows("b")) is :saved
  expect contents() == (Source.of(rows("b")), []) and not open("db", :reading).is_finished()
  expect io.list_names("db") == ["data-3", "manifest"]
}

test "what a crash left after the last checkpoint is ignored, and then replaced" {
  fill()
  Fs.files["db/data-2"] = Fs.files["db/data-2"] + bytes.encode(step(9)) + [1, 2, 3]
  expect contents().1 == [step(1), step(2), step(3)]

  var store = open("db", :writing)
  store.add_round([step(4)])
  _ = take store
  expect contents().1 == [step(1), step(2), step(3), step(4)]
}

test "any changed or lost byte is reported" {
  fill()
  for (name, held) in [
    ("manifest", Contents.manifest),
    ("data-1", :source("s")),
    ("data-2", :checkpoints),
  ] {
    whole = copy Fs.files["db/{name}"]
    for at in 0..whole.size {
      var changed = whole
      changed[at] ^= 1
      for damaged in [changed, copy whole[..at]] {
        Fs.files["db/{name}"] = damaged
        expect contents() fails StoreError.damaged(file, kind) and file == name and kind == held
      }
    }

    Fs.files["db/{name}"] = whole
  }
}

test "a lost source is reported, and loading it again mends it" {
  fill()
  io.remove("db/data-1")
  expect contents() fails StoreError.damaged("data-1", :source("s"))
  expect put(rows("a")) is :saved and contents() == (Source.of(rows("a")), [])
}

test "a store is only made in an empty folder, and keeps its mapping" {
  expect open("db", :reading) fails StoreError.not_a_store
  fill()
  create("db", "mapping")
  expect contents().0 == Source.of(rows("a"))
  expect create("db", "other") fails StoreError.other_mapping

  io.remove("db/manifest")
  expect create("db", "mapping") fails StoreError.not_empty
  expect open("db", :writing) fails StoreError.damaged("manifest", :manifest)

  io.make_folders("other")
  io.save("other/data.csv", "")
  expect open("other", :writing) fails StoreError.not_a_store
}

test "whatever it's asked to do, a store only touches the names that it has given out" {
  name = each("", "data", "data-", "data-0", "data-+", "data--", "manifest.")
    + each("0", "1", "2", "4", "6", "2026", "99999999999999999999")
    + each("", ".csv")
  if [1, 2, 3, 4, 5].any(file => name == "data-{file}") { return }

  create("db", "mapping")
  io.save("db/{name}", "the user's")
  fill()
  expect put(rows("b")) is :saved

  var store = open("db", :writing)
  store.add_round([step(1)])
  store.drop_rounds()
  expect io.list_names("db") == [name, "data-3", "manifest"].sorted()
  expect io.read_text("db/{name}") == "the user's"
}

test "a data file that a crash left behind is removed" {
  fill()
  expect put(rows("b")) is :saved
  io.save("db/{each("data-1", "data-4")}", "replaced, or never committed")
  _ = open("db", :writing)
  expect io.list_names("db") == ["data-3", "manifest"]
}

// A copy or a restore from a backup pays no heed to the lock.
test "a store whose files are replaced by another's neither reads nor changes those" {
  fill()
  create("other", "other mapping")
  var other = open("other", :writing)
  for cell in ["x", "y"] { _ = other.put_source("s", rows(cell)) }
  other.add_round([step(7)])

  var store = open("db", :writing)
  for name in io.list_names("db") { io.remove("db/{name}") }
  for name in io.list_names("other") { io.copy_file("other/{name}", "db/{name}") }
  before = copy Fs.files
  action = each(0..6)
  problem = {
    match action {
      0 => store.verify()
      1 => _ = store.source("s")
      2 => _ = store.put_source("s", rows("b"))
      3 => _ = store.add_source("s", rows("b"))
      4 => store.add_round([step(4)])
      else => store.drop_rounds()
    }

    "nothing"
  } catch e {
    "{e}"
  }

  expect Fs.files == before and problem == "replaced"
}

// As `cp -al` makes, and some backups.
test "a store and a copy that's made of hard links to its files never change each other" (
  turns: List<(Bool, Bool)>,
) {
  fill()
  io.make_folders("copy")
  for name in io.list_names("db") { file_details.make_hard_link("db/{name}", "copy/{name}") }

  for number, (is_copy, adds_round) in turns.first_items(6) {
    (own, other): (Path, Path) = if is_copy { ("copy", "db") } else { ("db", "copy") }
    before = io.list_names(other).map(name => io.read("{other}/{name}"))
    var store = open(own, :writing)
    if adds_round {
      steps = steps_of(store) + [step(10 + number)]
      store.add_round([step(10 + number)])
      expect steps_of(store) == steps
    } else {
      _ = store.put_source("s", rows("{number}"))
    }

    expect io.list_names(other).map(name => io.read("{other}/{name}")) == before
    expect io.list_names(own).size == if store.round_count() > 0 { 3 } else { 2 }
  }
}
