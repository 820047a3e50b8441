// Checked reads and durable writes of a store's files.
part of store

fn read_manifest(folder: io.Folder) -> Manifest? {
  saved = folder.read("manifest") catch io.Error { reason: :missing, .. } { return none }
  decode_manifest(saved) else fail StoreError.damaged("manifest", :manifest)
}

fn save_manifest(folder: io.Folder, manifest: Manifest) {
  folder.save("manifest", encode_manifest(manifest))
}

// The lock only keeps out other commands, and not `rm` or a restore from a backup.
fn Store.fail_if_replaced(self) {
  if read_manifest(@folder) != @manifest { fail StoreError.replaced }
}

// Each change to an open store's files goes through this.
fn Store.change(self, write: fn() fails io.Error) {
  @fail_if_replaced()
  write() catch e {
    if not @folder.exists("manifest") { fail StoreError.replaced }
    fail e
  }
}

fn Store.read(self, extent: Extent, contents: Contents) -> List<u8> {
  claim if succeeds {
    result.size == extent.size and crc.crc32c(0, result) == extent.checksum
  }

  file = @folder.open(extent.name()) catch io.Error { reason: :missing, .. } { none }
  saved = file?.read_exact(0, extent.size)
  if take saved is some(whole) and crc.crc32c(0, whole) == extent.checksum { return whole }

  @fail_if_replaced()
  fail extent.damaged(contents)
}

fn Extent.damaged(self, contents: Contents) -> StoreError { :damaged(@name(), contents) }

// Writes durably after the extent's end, over anything that a crash left there.
fn Store.append(self, extent: Extent, data: [u8]) -> Extent {
  claim if succeeds {
    after io.File.write_at(file, _, _) returned _ { io.File.sync(file) returned _ }
  }

  claim if succeeds { io.File.write_at(_, extent.size, data) returned _ }

  @change(() => {
    file = @folder.open_to_write(extent.name(), create: extent.size == 0)
    file.resize(extent.size)
    file.write_at(extent.size, data)
    file.sync()
  })

  Extent { ..extent, size: extent.size + data.size, checksum: crc.crc32c(extent.checksum, data) }
}

fn Store.has_other_names(self, extent: Extent) -> Bool {
  file_details.metadata_in(@folder, extent.name()) is some(file) and file.links > 1
}

// Makes a change take effect, and then removes the data files that are no longer used.
fn Store.commit(edit self, take manifest: Manifest) {
  // A chase may have thousands of rounds, so one that keeps every file doesn't list the folder.
  is_tidy = manifest.round_count > 0 and manifest.data_files().has_all(@manifest.data_files())
  @change(() => save_manifest(@folder, manifest))
  @manifest = manifest
  if not is_tidy { @remove_unused() }
}

// A crash can leave the next file behind, but any with a later number is someone else's.
fn Store.remove_unused(self) {
  used = @manifest.data_files()
  @change(() => {
    for name in @folder.list_names() {
      file = file_number(name) else continue
      if file <= @manifest.next_file and not used.has(file) { @folder.remove(name) }
    }
  })
}
