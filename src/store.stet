// Keeps a mapping, its source tables, their corrections and the chase's checkpoints in a folder.
//
// Data files are only added to. The manifest says which of them count, and how much of each, with a
// checksum. A change writes and syncs its data, and then takes effect all at once when the manifest
// is replaced. So whatever a crash leaves past those sizes is ignored, and damage within them can't
// be mistaken for a crash.
part store/disk, store/manifest

import bytes { Bytes }
import crc
import file_details
import file_trees
import io
import ./correction { Corrections }
import ./instance { Step }
import ./source { Source, SourceFile }

// What one of the store's files holds, which decides how it can be mended.
pub type Contents =
  | manifest
  | source(table: Text)
  | source_file(table: Text, name: Text)  // One of several, so a plain load would lose the others.
  | corrections
  | checkpoints

pub type StoreError =
  | not_a_store
  | not_empty
  | other_mapping
  | replaced  // It was removed, or its files were replaced, after the command had opened it.
  | damaged(file: Text, Contents)

pub type Access = reading | writing

// Other commands wait while one has the store open for writing. It holds the folder itself and not
// a path, which could come to lead to another store.
pub type Store { folder: io.Folder, manifest: Manifest, _lock: io.Lock }

// Does nothing if the folder already is a store for this mapping.
pub fn create(path: Path, mapping: Str) {
  claim before save_manifest(_, manifest) { manifest.mapping == mapping }

  folder = io.Folder.open_or_create(path)
  _lock = folder.lock()
  if read_manifest(folder) is some(manifest) {
    if manifest.mapping != mapping { fail StoreError.other_mapping }
    return folder.sync()
  }

  if not folder.list_names().all(name => file_trees.is_unfinished(name)) {
    fail StoreError.not_empty
  }

  save_manifest(folder, Manifest { mapping })
}

pub fn open(path: Path, access: Access) -> Store {
  folder = match access {
    :reading => io.Folder.open_to_read(path)
    :writing => io.Folder.open_to_edit(path)
  } catch io.Error { reason: :missing, .. } {
    fail StoreError.not_a_store
  }

  lock = folder.lock(shared: access is :reading)
  manifest = read_manifest(folder) else {
    // It may have been removed while this waited for the lock.
    if not leads_to(path, folder) { fail StoreError.replaced }
    has_data = folder.list_names().any(name => file_number(name) is not none)
    fail if has_data { StoreError.damaged("manifest", :manifest) } else { StoreError.not_a_store }
  }

  store = Store { folder, manifest, _lock: lock }
  if access is :writing {
    // The last writer may have been killed before its manifest was durable, or before it tidied up.
    store.change(() => store.folder.sync())
    store.remove_unused()
  }

  store
}

fn leads_to(path: Path, folder: io.Folder) -> Bool {
  io.stat(path) is some(named) and folder.stat() is some(held) and named.is_same_file(held)
}

pub fn Store.mapping(self) -> Str { @manifest.mapping }
pub fn Store.round_count(self) -> Int { @manifest.round_count }
pub fn Store.is_finished(self) -> Bool { @manifest.is_finished }
pub fn Store.has_corrections(self) -> Bool { @manifest.corrections is not none }

// Fails if any of the data files is damaged.
pub fn Store.verify(self) {
  claim if succeeds {
    (every _, parts in @manifest.sources {
      every part in parts { Store.read(_, part.extent, _) returned _ }
    })
      and (if @manifest.corrections is some(extent) { Store.read(_, extent, _) returned _ })
      and if @manifest.rounds is some(extent) { Store.read(_, extent, _) returned _ }
  }

  for table, parts in @manifest.sources { @verify_parts(table, parts) }
  if @manifest.corrections is some(extent) { _ = @read(extent, :corrections) }
  if @manifest.rounds is some(extent) { _ = @read(extent, :checkpoints) }
}

fn Store.verify_parts(self, table: Str, parts: [Part]) {
  claim if succeeds {
    every part in parts { Store.read(_, part.extent, _) returned _ }
  }

  for part in parts { _ = @read(part.extent, @contents_of(table, part)) }
}

fn Store.contents_of(self, table: Str, part: Part) -> Contents {
  if @manifest.sources[table].size == 1 { return :source(table) }
  :source_file(table, part.label?.name else panic("adding a file labels the one that was there"))
}

// Returns none if the table hasn't been loaded.
pub fn Store.source(self, table: Str) -> Source? {
  parts = try @manifest.sources.get(table)
  var source = Source.of(@read_part(table, parts[0]))
  for part in parts[1..] { source.add(@read_part(table, part)) }
  source
}

// Replaces all of a table's files with this one, and drops the checkpoints, which came from the old
// rows. Returns false, and changes nothing, if it has just this file already.
pub fn Store.put_source(edit self, table: Str, file: SourceFile) -> Bool {
  claim before save_manifest(_, _) { Store.append returned _ }
  claim before save_manifest(_, manifest) { manifest.rounds is none and not manifest.is_finished }

  if @manifest.sources.get(table) is some([only]) {
    // Loading a table again is how to mend it.
    saved = @read_part(table, only) catch StoreError(_) { none }
    if saved == file { return false }
  }

  @save_part(table, [], file, [])
  true
}

pub type Added = as_before | last | in_place_of(row_count: Int)

// Like put_source, but keeps the table's other files. This one goes in the place of the one that
// has its name, or else last.
pub fn Store.add_source(edit self, table: Str, file: SourceFile) -> Added {
  claim before save_manifest(_, _) { Store.append returned _ }
  claim before save_manifest(_, manifest) { manifest.rounds is none and not manifest.is_finished }

  claim if succeeds and result is :as_before {
    @manifest == old @manifest and any Store.read_part(_, _, _) returned saved { saved == file }
  }

  claim if succeeds and result is not :as_before {
    @manifest.sources.get(table) is some(now) and match old @manifest.sources.get(table) {
      some(was) => adds_file(now, was, file)
      none => adds_file(now, [], file)
    }
  }

  claim every other: Text {
    other == table or @manifest.sources.get(other) == old @manifest.sources.get(other)
  }

  parts = @labeled_parts(table)
  at = parts.find_where(part => part.label?.name == file.file) else {
    @verify_parts(table, parts)
    @save_part(table, parts, file, [])
    prove adds_file_at(parts.size, @manifest.sources[table], parts, file)
    return :last
  }

  // A damaged file is replaced whatever state the others are in, so each can be mended in turn.
  (earlier, later) = (parts[..at], parts[at + 1..])
  saved = @read_part(table, parts[at]) catch StoreError(_) { none }
  if saved is not none { @verify_parts(table, earlier + later) }

  if saved == file { return :as_before }
  @save_part(table, earlier, file, later)
  prove adds_file_at(at, @manifest.sources[table], parts, file)
  :in_place_of(@label_of(table, parts[at]).row_count)
}

// `now` has the file, and each file of another name that `was` has, with its data and in its place.
spec fn adds_file(now: [Part], was: [Part], file: SourceFile) -> Bool {
  any at in 0..now.size { adds_file_at(at, now, was, file) }
}

spec fn adds_file_at(at: Int, now: [Part], was: [Part], file: SourceFile) -> Bool {
  now.get(at)?.label is some(label)
    and label.name == file.file
    and label.row_count == file.lines.size
    and now.size == max(was.size, at + 1)
    and at <= was.size
    and every place, part in was {
      if place == at {
        part.label is not some(replaced) or replaced.name == file.file
      } else {
        now[place].extent == part.extent
          and (part.label is none or now[place].label == part.label)
          and (place > at or now[place].label?.name != file.file)
      }
    }
}

// Counts the rows of a table that's loaded.
pub fn Store.row_count(self, table: Str) -> Int {
  @manifest.sources[table].sum(part => @label_of(table, part).row_count)
}

fn Store.labeled_parts(self, table: Str) -> List<Part> {
  claim if succeeds {
    match @manifest.sources.get(table) {
      none => result.is_empty()
      some(parts) => result.size == parts.size and every at, part in parts {
        result[at].extent == part.extent
          and result[at].label is not none
          and (part.label is none or result[at].label == part.label)
      }
    }
  }

  parts = @manifest.sources.get(table) else return []
  parts.map(part => Part { ..part, label: @label_of(table, part) })
}

fn Store.label_of(self, table: Str, part: Part) -> Label {
  part.label else Label.of(@read_part(table, part))
}

// Saves the file, and gives the table just `earlier`, that file and `later`.
fn Store.save_part(edit self, table: Str, earlier: [Part], file: SourceFile, later: [Part]) {
  claim if succeeds {
    @manifest.sources.get(table) is some(now)
      and now.size == earlier.size + 1 + later.size
      and now[..earlier.size] == earlier
      and now[earlier.size].label == Label.of(file)
      and now[earlier.size + 1..] == later
  }

  var manifest = @manifest.without_rounds()
  extent = @append(manifest.new_extent(), bytes.encode(file))
  manifest.sources[table] = earlier + [Part { extent, label: Label.of(file) }] + later
  @commit(manifest)
  @remove_unused()
}

fn Store.read_part(self, table: Str, part: Part) -> SourceFile {
  contents = @contents_of(table, part)
  bytes.try_decode<SourceFile>(@read(part.extent, contents)) else fail part.extent.damaged(contents)
}

pub fn Store.corrections(self) -> Corrections {
  extent = @manifest.corrections else return Corrections {}
  bytes.try_decode<Corrections>(@read(extent, :corrections)) else fail extent.damaged(:corrections)
}

// Does for the corrections what put_source does for a table's rows.
pub fn Store.put_corrections(edit self, corrections: Corrections) -> Bool {
  claim before save_manifest(_, manifest) {
    manifest.corrections is none or Store.append returned _
  }

  claim before save_manifest(_, manifest) { manifest.rounds is none and not manifest.is_finished }

  saved = @corrections() catch StoreError(_) { none }
  if saved == corrections { return false }

  var manifest = @manifest.without_rounds()
  manifest.corrections = if corrections.all.is_empty() {
    none
  } else {
    @append(manifest.new_extent(), bytes.encode(corrections))
  }

  @commit(manifest)
  @remove_unused()
  true
}

// Passes `apply` each step of each checkpoint. It returns false for one that makes no sense.
pub fn Store.replay(self, apply: fn(Step) -> Bool) {
  extent = @manifest.rounds else return
  saved = @read(extent, :checkpoints)
  var at = 0
  while at < saved.size {
    step = bytes.try_decode_at<Step>(saved, edit at) else fail extent.damaged(:checkpoints)
    if not apply(step) { fail extent.damaged(:checkpoints) }
  }
}

pub fn Store.add_round(edit self, steps: [Step]) {
  claim before save_manifest(_, _) { Store.append returned _ }

  // Checkpoints that a hard link shares with another store are moved to a file of this one's own.
  var manifest = @manifest, encoded = List<u8>(), is_moved = false
  if @manifest.rounds is some(earlier) and @has_other_names(earlier) {
    (encoded, manifest.rounds, is_moved) = (@read(earlier, :checkpoints), none, true)
  }

  for step in steps { bytes.encode_to(step, edit encoded) }
  extent = manifest.rounds else manifest.new_extent()
  manifest.rounds = @append(extent, encoded)
  manifest.round_count += 1
  manifest.is_finished = false
  @commit(manifest)
  if is_moved { @remove_unused() }
}

pub fn Store.finish(edit self) {
  if not @is_finished() { @commit(Manifest { ..@manifest, is_finished: true }) }
}

pub fn Store.drop_rounds(edit self) {
  @commit(@manifest.without_rounds())
  @remove_unused()
}
