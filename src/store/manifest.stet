// The manifest's format, and the names of the data files that it lists.
part of store

const magic = "exchange store 1\n"

const data_prefix = "data-"

// The part of a data file that has been committed.
data Extent { file: Int, size: Size = 0, checksum: u32 = 0 }

// One of a source's files. Only a source's sole file, from a ManifestV1, has no label, so get
// one by `Store.label_of`.
data Part { extent: Extent, label: Label? }

// What has to be known of a file even when its data is damaged.
data Label { name: Text, row_count: Int }

data Manifest {
  mapping: Text,
  sources: Map<Text, List<Part>> = Map(),  // A source that's loaded has at least one file.
  rounds: Extent? = none,                  // The steps of each round in turn.
  round_count: Int = 0,
  is_finished: Bool = false,
  next_file: Int = 1,
  corrections: Extent? = none,
}

Manifest is Bytes {
  is_saved = true
  version = 2

  fn upgrade(take old: ManifestV1) -> Manifest {
    var sources = Map<Text, List<Part>>()
    for table, extent in old.sources { sources[table] = [Part { extent, label: none }] }
    Manifest {
      mapping: old.mapping,
      sources,
      rounds: old.rounds,
      round_count: old.round_count,
      is_finished: old.is_finished,
      next_file: old.next_file,
      corrections: old.corrections,
    }
  }
}

// The manifest from when a source had just one file.
data ManifestV1 {
  mapping: Text,
  sources: Map<Text, Extent> = Map(),
  rounds: Extent? = none,
  round_count: Int = 0,
  is_finished: Bool = false,
  next_file: Int = 1,
  corrections: Extent? = none,
}

ManifestV1 is Bytes

fn Label.of(file: SourceFile) -> Label { Label { name: file.file, row_count: file.lines.size } }

fn Manifest.without_rounds(self) -> Manifest {
  Manifest { ..self, rounds: none, round_count: 0, is_finished: false }
}

fn Manifest.new_extent(edit self) -> Extent {
  @next_file += 1
  Extent { file: @next_file - 1 }
}

// The numbers of the data files that it lists.
fn Manifest.data_files(self) -> Set<Int> {
  var files = Set<Int>()
  for _, parts in @sources { files.extend(parts.map(part => part.extent.file)) }
  if @corrections is some(extent) { files.put(extent.file) }
  if @rounds is some(extent) { files.put(extent.file) }
  files
}

fn Extent.name(self) -> Text { "{data_prefix}{@file}" }

// Returns none unless a data file could have just this name.
fn file_number(name: Str) -> Int? {
  file = try name.trim_prefix(data_prefix).to_int()
  if file >= 1 and name == Extent { file }.name() { file } else { none }
}

fn encode_manifest(manifest: Manifest) -> List<u8> {
  body = bytes.encode(manifest)
  concat([magic, crc.crc32c(0, body).le_bytes(), body])
}

fn decode_manifest(saved: [u8]) -> Manifest? {
  rest = try saved.strip_prefix(magic)
  checksum = try rest.le32(0)
  if crc.crc32c(0, rest[4..]) != checksum { return none }
  bytes.try_decode<Manifest>(rest[4..])
}
