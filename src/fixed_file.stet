// A file of a fixed size, which holds two copies of a catalog and then the data that it describes.
//
// Data is only ever written where the saved catalog doesn't point, and saving a new catalog makes
// the change happen. The copies are written one after the other, so a crash can tear only one, and
// between crashes either can stand in for the other. Each copy is:
//
//   8 bytes  "fade/v1\n"
//   4 bytes  the CRC-32C of the rest
//   8 bytes  the size of the file
//   8 bytes  the size of the catalog
//            the catalog
import crc
import io
import unix

const magic = "fade/v1\n"
const header_size = 28

// Whatever is written separately starts at a multiple of this, so that a torn write can't harm its
// neighbor.
pub const sector_size = 4096

// The sectors of the largest file can be numbered in 32 bits.
pub type FileSize = Int where 1 << 16 <= it <= 1 << 44

pub table Damage | message: Str {
  no_catalog     | "it isn't a traffic history, or both copies of its catalog are damaged"
  resized        | "it isn't the size that it was created with"
  bad_catalog    | "its catalog can't be read"
}

// It has no message, since whoever reads a page or a copy of the catalog takes it for damage there.
pub data UnreadableSector {}

pub type Access = read_only | read_write

pub fn catalog_capacity(size: FileSize) -> Int { slot_size(size) - header_size }
pub fn data_capacity(size: FileSize) -> Int { size - 2 * slot_size(size) }
fn slot_size(size: FileSize) -> Int { (size / 128).round_up(sector_size) + sector_size }

pub type FixedFile { file: io.File, pub readonly size: FileSize }

pub fn create(path: Path, size: FileSize, catalog: [u8]) {
  created = FixedFile { file: io.create_new(path, replacing: none), size }
  created.format(catalog) catch e {
    io.remove(path)
    fail e
  }

  io.sync_parent(path)
}

// Writing every byte now means that the disk can't run out of room later.
fn FixedFile.format(self, catalog: [u8]) {
  @file.lock()
  zeros = List.filled(min(@size, 1 << 20), u8(0))
  for offset in 0..@size by 1 << 20 { @write(offset, zeros.first_items(@size - offset)) }
  @save_catalog(catalog)
}

// Returns the file and its catalog. A writer has the file to itself until it's dropped.
pub fn open(path: Path, access: Access) -> (FixedFile, List<u8>) {
  file = if access is :read_only { io.open(path) } else { io.open_to_write(path, create: false) }
  file.lock(shared: access is :read_only)
  size = FileSize.of(file.size()) else fail Damage.no_catalog
  opened = FixedFile { file, size }
  first = opened.read_copy(0) catch UnreadableSector(_) { none }
  second = opened.read_copy(1) catch UnreadableSector(_) { none }
  catalog = first else second else fail Damage.no_catalog

  // After a crash or a failed sync, the second copy on the disk may point to data that's about to
  // be overwritten, even if it reads back as new. So a writer always saves it again, after the
  // first if they differ. The only good copy is never written to.
  if access is :read_write {
    opened.file.sync()  // A writer that was killed may have left a copy that's only in the cache.
    if second is not none and first != second { opened.write_copy(0, catalog) }
    if first is not none { opened.write_copy(1, catalog) }
  }

  (opened, catalog)
}

pub fn FixedFile.read_data(self, offset: Size, size: Size) -> List<u8> {
  @read(2 * slot_size(@size) + offset, size) else fail Damage.resized
}

pub fn FixedFile.write_data(self, offset: Size, data: [u8]) {
  @write(2 * slot_size(@size) + offset, whole_sectors(data))
}

pub fn FixedFile.save_catalog(self, catalog: [u8]) {
  // The data has to reach the disk before anything that points to it.
  claim before FixedFile.write_copy(_, _, _) { io.File.sync returned _ }
  claim if succeeds {
    FixedFile.write_copy(slot: 0) returned _ and FixedFile.write_copy(slot: 1) returned _
  }

  @file.sync()
  @write_copy(0, catalog)
  @write_copy(1, catalog)
}

fn FixedFile.read_copy(self, slot: u8) -> List<u8>? {
  offset = slot * slot_size(@size)
  header = try @read(offset, header_size)
  catalog_size = header.load_le64(20)
  if not header.starts_with(magic) or catalog_size > catalog_capacity(@size) { return none }

  catalog = try @read(offset + header_size, Int(catalog_size))
  if header.load_le32(8) != crc.crc32c(crc.crc32c(0, header[12..]), catalog) { return none }
  if header.load_le64(12) != @size { fail Damage.resized }
  catalog
}

fn FixedFile.write_copy(self, slot: u8, catalog: [u8]) {
  require catalog.size <= catalog_capacity(@size)
  claim if succeeds {
    after FixedFile.write(_, _, _) returned _ { io.File.sync returned _ }
  }

  checked = concat([u64(@size).le_bytes(), u64(catalog.size).le_bytes(), catalog])
  contents = concat([magic, crc.crc32c(0, checked).le_bytes(), checked])
  @write(slot * slot_size(@size), whole_sectors(contents))
  @file.sync()
}

// To write only part of a sector, the system would read it first, and fail if it's unreadable.
fn whole_sectors(data: [u8]) -> List<u8> {
  var padded = copy data
  padded.grow_to(data.size.round_up(sector_size), 0)
  padded
}

// Returns none if the file ends first. An input/output error has the same reason as others that say
// nothing about the data, such as a lack of memory, so only the system's own error tells them
// apart.
fn FixedFile.read(self, offset: Size, size: Size) -> List<u8>? {
  FileInfo.forget_causes()
  @file.read_exact(offset, size) catch error {
    if FileInfo.take_cause(error.reason)?.name() == "EIO" { fail UnreadableSector {} }
    fail error
  }
}

fn FixedFile.write(self, offset: Size, data: [u8]) {
  require offset + data.size <= @size  // The file never grows.

  @file.write_at(offset, data)
}
