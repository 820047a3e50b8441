// Each source's list of files.
part of store

// Returns none if the table hasn't been loaded.
pub fn Store.source(self, table: Str) -> Source? {
  parts = try @manifest.sources.get(table)
  var source = Source.of(@read_part(table, parts[0]))
  for part in parts[1..] { source.add(@read_part(table, part)) }
  source
}

// Counts the rows of a table that's loaded.
pub fn Store.row_count(self, table: Str) -> Int {
  @manifest.sources[table].sum(part => @label_of(table, part).row_count)
}

// Replaces all of a table's files with this one, and drops the checkpoints, which came from the old
// rows.
pub fn Store.put_source(edit self, table: Str, file: SourceFile) -> Outcome {
  claim before save_manifest(_, _) { Store.append returned _ }
  claim before save_manifest(_, manifest) { manifest.rounds is none and not manifest.is_finished }

  if @manifest.sources.get(table) is some([only]) {
    // Loading a table again is how to mend it.
    saved = @read_part(table, only) catch StoreError(_) { none }
    if saved == file { return :as_before }
  }

  @save_file(table, [], file, [])
  :saved
}

// Like put_source, but keeps the table's other files. This one goes in the place of the one that
// has its name, or else last.
pub fn Store.add_source(edit self, table: Str, file: SourceFile) -> Outcome {
  claim before save_manifest(_, _) { Store.append returned _ }
  claim before save_manifest(_, manifest) { manifest.rounds is none and not manifest.is_finished }

  claim if succeeds and result is :as_before {
    @manifest == old @manifest and any Store.read_part(_, _, _) returned saved { saved == file }
  }

  claim if succeeds and result is not :as_before {
    @manifest.sources.get(table) is some(now) and match old @manifest.sources.get(table) {
      some(was) => adds_file(now, was, file)
      none => adds_file(now, [], file)
    }
  }

  claim every other: Text {
    other == table or @manifest.sources.get(other) == old @manifest.sources.get(other)
  }

  listed = @listed_files(table)
  at = listed.find_where(each => each.label.name == file.file) else {
    @verify_source(table)
    @save_file(table, listed, file, [])
    return :saved
  }

  // A damaged file is replaced whatever state the others are in, so each can be mended in turn.
  saved = @read_part(table, @manifest.sources[table][at]) catch StoreError(_) { none }
  if saved is not none { @verify_source(table, except: at) }

  if saved == file { return :as_before }
  @save_file(table, listed[..at], file, listed[at + 1..])
  :saved_in_place_of(listed[at].label.row_count)
}

// `now` has the file, and each file of another name that `was` has, with its data and in its place.
spec fn adds_file(now: [Part], was: [Part], file: SourceFile) -> Bool {
  any at in 0..now.size { adds_file_at(at, now, was, file) }
}

spec fn adds_file_at(at: Int, now: [Part], was: [Part], file: SourceFile) -> Bool {
  now.get(at)?.label is some(label)
    and label.name == file.file
    and label.row_count == file.lines.size
    and now.size == max(was.size, at + 1)
    and at <= was.size
    and every place, part in was {
      if place == at {
        part.label is not some(replaced) or replaced.name == file.file
      } else {
        now[place].extent == part.extent
          and (part.label is none or now[place].label == part.label)
          and (place > at or now[place].label?.name != file.file)
      }
    }
}

// A Part whose label is known.
data ListedFile { extent: Extent, label: Label }

fn ListedFile.to_part(self) -> Part { Part { extent: @extent, label: @label } }

// It's empty if the table hasn't been loaded.
fn Store.listed_files(self, table: Str) -> List<ListedFile> {
  claim if succeeds {
    match @manifest.sources.get(table) {
      none => result.is_empty()
      some(parts) => result.size == parts.size and every at, part in parts {
        result[at].extent == part.extent and (part.label is none or part.label == result[at].label)
      }
    }
  }

  parts = @manifest.sources.get(table) else return []
  parts.map(part => ListedFile { extent: part.extent, label: @label_of(table, part) })
}

// Only this function deals with a missing label. A file that was loaded before there were labels is
// its source's only one, and has to be read to learn its name and count its rows.
fn Store.label_of(self, table: Str, part: Part) -> Label {
  part.label else Label.of(@read_rows(part.extent, :source(table)))
}

// Saves the file, and gives the table just `earlier`, that file and `later`.
fn Store.save_file(
  edit self,
  table: Str,
  earlier: [ListedFile],
  file: SourceFile,
  later: [ListedFile],
) {
  claim if succeeds {
    @manifest.sources.get(table) is some(now)
      and now.size == earlier.size + 1 + later.size
      and (every at, each in earlier { now[at] == each.to_part() })
      and now[earlier.size].label == Label.of(file)
      and every at, each in later { now[earlier.size + 1 + at] == each.to_part() }
  }

  var manifest = @manifest.without_rounds()
  extent = @append(manifest.new_extent(), bytes.encode(file))
  listed = earlier + [ListedFile { extent, label: Label.of(file) }] + later
  manifest.sources[table] = listed.map(each => each.to_part())
  @commit(manifest)
}

// Fails if one of the table's files is damaged, other than the one at the position `except`.
fn Store.verify_source(self, table: Str, except: Int? = none) {
  claim if succeeds and @manifest.sources.get(table) is some(parts) {
    every at, part in parts { at == except or Store.read(_, part.extent, _) returned _ }
  }

  parts = @manifest.sources.get(table) else return
  for at, part in parts {
    if at != except { _ = @read(part.extent, @contents_of(table, part)) }
  }
}

fn Store.read_part(self, table: Str, part: Part) -> SourceFile {
  @read_rows(part.extent, @contents_of(table, part))
}

fn Store.read_rows(self, extent: Extent, contents: Contents) -> SourceFile {
  bytes.try_decode<SourceFile>(@read(extent, contents)) else fail extent.damaged(contents)
}

fn Store.contents_of(self, table: Str, part: Part) -> Contents {
  if @manifest.sources[table].size == 1 { return :source(table) }
  :source_file(table, @label_of(table, part).name)
}
