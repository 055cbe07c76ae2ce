import system { FakeDisk }
import ./block { Draft }

with Fs, Disk, FileInfo, FileControl = FakeDisk.new()

fn small_file(leaves: [Leaf] = []) -> Pages {
  fixed_file.create("h", 1 << 16, [])
  (file, _) = fixed_file.open("h", :read_write)
  Pages(file, 3, leaves.map(leaf => leaf.page))
}

fn some_blocks(count: Size) -> List<Block> {
  List.filled_by(count, number => Block(Draft { number, amounts: [5, 1 << 40, none] }))
}

test "blocks fill their pages, and read back in order" {
  var pages = small_file()
  blocks = some_blocks(200)
  var leaves = List<Leaf>()
  for packed in pages.layout.pack(blocks) { leaves.push(pages.write(packed)) }
  expect leaves.flat_map(leaf => pages.read(leaf)) == blocks
  expect leaves.size == 4 and leaves[..3].all(leaf => leaf.size > 4000)
  expect pages.room() == 6
}

test "a released page isn't written to before the next commit" {
  var pages = small_file()
  packed = pages.layout.pack(some_blocks(1))
  for _ in 0..12 {
    leaf = pages.write(packed[0])
    pages.release(leaf)
  }

  expect not pages.can_write(1)
  pages.commit([])
  expect pages.can_write(12)
}

test "a flipped bit is noticed" {
  var pages = small_file()
  packed = pages.layout.pack(some_blocks(1))
  leaf = pages.write(packed[0])
  Fs.files["h"][4 * 4096 + 30] ^= 1
  expect pages.read(leaf) fails BadPage { is_unreadable: false, .. }
}

test "a catalog can't use a page twice, or one that isn't there" {
  leaf = Leaf { first_block: 0, page: 3, size: 0, checksum: 0 }
  expect small_file([leaf, Leaf { ..leaf, page: each(3, 12) }]) fails Damage.bad_catalog
}
