import system { FakeDisk }

with Fs, Disk, FileInfo, FileControl = FakeDisk.new()

const size = 1 << 16

// In these tests, a catalog is one byte: the sector of the data that's current.
fn save_word(sector: u8, word: Str) {
  (file, _) = open("h", :read_write)
  file.write_data(Int(sector) * sector_size, word)
  file.save_catalog([sector])
}

fn saved_word() -> Text {
  (file, catalog) = open("h", :read_only)
  file.read_data(Int(catalog[0]) * sector_size, 3).utf8_lossy()
}

test "a new file has its whole size, and never replaces another" {
  create("h", size + 1, "catalog")
  expect Fs.files["h"].size == size + 1
  expect create("h", size, "other") fails io.Error { reason: :exists, .. }
  expect open("h", :read_only).1 == "catalog".bytes
}

test "a file that doesn't fit on the disk isn't left behind" {
  Fs.free_bytes = size / 2
  expect create("h", size, "catalog") fails io.Error { reason: :full, .. }
  expect not Fs.files.has("h")
}

test "either copy of the catalog is enough, and a writer mends the other" {
  create("h", size, "catalog")
  whole = copy Fs.files["h"]
  damaged = each(0, slot_size(size)) + each(0, 8, 12, 20, 27, 30)
  Fs.files["h"][damaged] ^= 1
  expect open("h", :read_only).1 == "catalog".bytes
  _ = open("h", :read_write)
  expect Fs.files["h"] == whole
}

test "a file of another kind or size is refused" {
  Fs.files["other"] = List.filled(each(0, size), u8(7))
  expect open("other", :read_write) fails Damage.no_catalog
  create("h", size, "catalog")
  Fs.files["h"].push(0)
  expect open("h", :read_write) fails Damage.resized
}

test "a power cut leaves the old data or the new" {
  create("h", size, [0])
  save_word(1, "old")
  Disk.garbles_torn_writes = true
  Disk.power_loss_after = each(0..8)
  var was_saved = true
  save_word(2, "new") catch _ { was_saved = false }
  Disk.power_loss_after = -1
  Disk.restart(each(0..10))
  expect saved_word() == "new" or not was_saved and saved_word() == "old"
}

test "a copy whose sync failed is written again before it's relied on" {
  create("h", size, [0])
  save_word(1, "one")
  Disk.syncs_before_failure = 3
  expect save_word(2, "two") fails io.Error { .. }
  Disk.syncs_before_failure = none

  _ = open("h", :read_write)
  Disk.restart(each(0..10))
  Fs.files["h"][0] ^= 1
  expect saved_word() == "two"
}

test "a power cut loses nothing after a writer was killed as it mended a copy" {
  create("h", size, [0])
  save_word(1, "old")
  var damaged = copy Fs.files["h"]
  damaged[each(0, slot_size(size))] ^= 1
  io.save("h", damaged)
  Disk.snapshot_at = each(0..4)
  _ = open("h", :read_write)

  with Fs, Disk, FileInfo, FileControl = Disk.at_snapshot() {
    Disk.garbles_torn_writes = true
    Disk.power_loss_after = each(0..3)
    save_word(2, "new") catch _ {}
    Disk.power_loss_after = -1
    Disk.restart(each(0..40))
    expect saved_word() == "old"
  }
}
