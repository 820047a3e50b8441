// Keeps a mapping, its source tables, their corrections and the chase's checkpoints in a folder.
//
// Data files are only added to. The manifest says which of them count, and how much of each, with a
// checksum. A change writes and syncs its data, and then takes effect all at once when the manifest
// is replaced. So whatever a crash leaves past those sizes is ignored, and damage within them can't
// be mistaken for a crash.
part store/disk, store/manifest, store/sources

import bytes { Bytes }
import crc
import file_details
import file_trees
import io
import ./correction { Corrections }
import ./instance { Step }
import ./source { Source, SourceFile }

// What one of the store's files holds, which decides how it can be mended.
pub type Contents =
  | manifest
  | source(table: Text)
  | source_file(table: Text, name: Text)  // One of several, so a plain load would lose the others.
  | corrections
  | checkpoints

pub type StoreError =
  | not_a_store
  | not_empty
  | other_mapping
  | replaced  // It was removed, or its files were replaced, after the command had opened it.
  | damaged(file: Text, Contents)

// What became of the rows or corrections that a store was given.
pub type Outcome =
  | as_before  // It had just these already, so nothing has changed.
  | saved
  | saved_in_place_of(row_count: Int)  // An added file took the place of one with this many rows.

pub type Access = reading | writing

// Other commands wait while one has the store open for writing. It holds the folder itself and not
// a path, which could come to lead to another store.
pub type Store { folder: io.Folder, manifest: Manifest, _lock: io.Lock }

// Does nothing if the folder already is a store for this mapping.
pub fn create(path: Path, mapping: Str) {
  claim before save_manifest(_, manifest) { manifest.mapping == mapping }

  folder = io.Folder.open_or_create(path)
  _lock = folder.lock()
  if read_manifest(folder) is some(manifest) {
    if manifest.mapping != mapping { fail StoreError.other_mapping }
    return folder.sync()
  }

  if not folder.list_names().all(name => file_trees.is_unfinished(name)) {
    fail StoreError.not_empty
  }

  save_manifest(folder, Manifest { mapping })
}

pub fn open(path: Path, access: Access) -> Store {
  folder = match access {
    :reading => io.Folder.open_to_read(path)
    :writing => io.Folder.open_to_edit(path)
  } catch io.Error { reason: :missing, .. } {
    fail StoreError.not_a_store
  }

  lock = folder.lock(shared: access is :reading)
  manifest = read_manifest(folder) else {
    // It may have been removed while this waited for the lock.
    if not leads_to(path, folder) { fail StoreError.replaced }
    has_data = folder.list_names().any(name => file_number(name) is not none)
    fail if has_data { StoreError.damaged("manifest", :manifest) } else { StoreError.not_a_store }
  }

  store = Store { folder, manifest, _lock: lock }
  if access is :writing {
    // The last writer may have been killed before its manifest was durable, or before it tidied up.
    store.change(() => store.folder.sync())
    store.remove_unused()
  }

  store
}

fn leads_to(path: Path, folder: io.Folder) -> Bool {
  io.stat(path) is some(named) and folder.stat() is some(held) and named.is_same_file(held)
}

pub fn Store.mapping(self) -> Str { @manifest.mapping }
pub fn Store.round_count(self) -> Int { @manifest.round_count }
pub fn Store.is_finished(self) -> Bool { @manifest.is_finished }
pub fn Store.has_corrections(self) -> Bool { @manifest.corrections is not none }

// Fails if any of the data files is damaged.
pub fn Store.verify(self) {
  claim if succeeds {
    (every _, parts in @manifest.sources {
      every part in parts { Store.read(_, part.extent, _) returned _ }
    })
      and (if @manifest.corrections is some(extent) { Store.read(_, extent, _) returned _ })
      and if @manifest.rounds is some(extent) { Store.read(_, extent, _) returned _ }
  }

  for table, _ in @manifest.sources { @verify_source(table) }
  if @manifest.corrections is some(extent) { _ = @read(extent, :corrections) }
  if @manifest.rounds is some(extent) { _ = @read(extent, :checkpoints) }
}

pub fn Store.corrections(self) -> Corrections {
  extent = @manifest.corrections else return Corrections {}
  bytes.try_decode<Corrections>(@read(extent, :corrections)) else fail extent.damaged(:corrections)
}

// Does for the corrections what put_source does for a table's rows.
pub fn Store.put_corrections(edit self, corrections: Corrections) -> Outcome {
  claim before save_manifest(_, manifest) {
    manifest.corrections is none or Store.append returned _
  }

  claim before save_manifest(_, manifest) { manifest.rounds is none and not manifest.is_finished }

  saved = @corrections() catch StoreError(_) { none }
  if saved == corrections { return :as_before }

  var manifest = @manifest.without_rounds()
  manifest.corrections = if corrections.all.is_empty() {
    none
  } else {
    @append(manifest.new_extent(), bytes.encode(corrections))
  }

  @commit(manifest)
  :saved
}

// Passes `apply` each step of each checkpoint. It returns false for one that makes no sense.
pub fn Store.replay(self, apply: fn(Step) -> Bool) {
  extent = @manifest.rounds else return
  saved = @read(extent, :checkpoints)
  var at = 0
  while at < saved.size {
    step = bytes.try_decode_at<Step>(saved, edit at) else fail extent.damaged(:checkpoints)
    if not apply(step) { fail extent.damaged(:checkpoints) }
  }
}

pub fn Store.add_round(edit self, steps: [Step]) {
  claim before save_manifest(_, _) { Store.append returned _ }

  var manifest = @manifest, encoded = List<u8>()
  for step in steps { bytes.encode_to(step, edit encoded) }
  manifest.rounds = match @manifest.rounds {
    none => @append(manifest.new_extent(), encoded)
    some(earlier) if not @has_other_names(earlier) => @append(earlier, encoded)

    // A hard link shares the file with another store, so this one moves to a file of its own.
    some(shared) => @append(manifest.new_extent(), @read(shared, :checkpoints) + encoded)
  }

  manifest.round_count += 1
  manifest.is_finished = false
  @commit(manifest)
}

pub fn Store.finish(edit self) {
  if not @is_finished() { @commit(Manifest { ..@manifest, is_finished: true }) }
}

pub fn Store.drop_rounds(edit self) { @commit(@manifest.without_rounds()) }
