// The file's data is divided into pages, each of which holds some blocks of one link.
//
// A page that's in use is never written to. Its replacement goes in a free page, and it only
// becomes free itself at the next commit. Some pages are kept spare, so that this works in a full
// file too.
import crc
import ./block { Block, StepCount, encoding }
import ./fixed_file { Damage, FileSize, FixedFile, UnreadableSector }
import ./planes
import ./scale

// A page that's in use, as the catalog lists it.
pub data Leaf { first_block: Int, page: u32, size: u32, checksum: u32 }

// A page that holds the wrong bytes, or can't be read.
pub data BadPage { leaf: Leaf, is_unreadable: Bool = false }

pub const bad_page_message = "a page is damaged, and the verify command can say which"

// What's to be written to one page.
pub type Packed {
  first_block: Int,
  pub readonly bytes: List<u8> = [],
  pub readonly blocks: ProofOnly<List<Block>> = proof_only([]),
}
  claim @bytes == @blocks.flat_map(encoding)

fn Packed.add(edit self, block: Block) {
  claim @blocks == old @blocks + [block] and @first_block == old @first_block

  block.write(edit @bytes)
  @blocks = proof_only(@blocks + [block])
}

pub spec fn Leaf.lists(self, packed: Packed) -> Bool {
  @first_block == packed.first_block
    and @size == packed.bytes.size
    and @checksum == crc.crc32c(0, packed.bytes)
}

pub spec fn blocks_in(packed: [Packed]) -> [Block] { packed.flat_map(page => page.blocks) }

pub data Layout { steps: StepCount, page_size: Size, page_count: Size }

// A page has room for at least four of the largest blocks, so that little is wasted at its end.
pub fn Layout.new(file_size: FileSize, steps: StepCount) -> Layout {
  largest_block = 64 + (scale.max_bits + 1) * planes.plane_size(steps)
  page_size = (4 * largest_block).round_up(fixed_file.sector_size)
  Layout { steps, page_size, page_count: fixed_file.data_capacity(file_size) / page_size }
}

pub fn Layout.spare_pages(self) -> Int { max(2, @page_count / 32) }
pub fn Layout.usable_pages(self) -> Int { @page_count - @spare_pages() }

// Fills as few pages as it can, keeping the blocks in order.
pub fn Layout.pack(self, blocks: [Block]) -> List<Packed> {
  claim blocks_in(result) == blocks
  claim every page in result {
    page.blocks.size > 0 and page.first_block == page.blocks[0].summary.number
  }

  var packed = List<Packed>()
  for at, block in blocks {
    invariant blocks_in(packed) == blocks[..at]
    invariant every page in packed {
      page.blocks.size > 0 and page.first_block == page.blocks[0].summary.number
    }

    fits = packed.last() is some(page) and page.bytes.size + block.size() <= @page_size
    if not fits { packed.push(Packed { first_block: block.summary.number }) }

    packed[packed.size - 1].add(block)
  }

  packed
}

pub type Pages {
  pub readonly layout: Layout,
  file: FixedFile,
  free: List<u32>,
  released: List<u32>,
}
  // Only a commit makes a page free.
  claim every method except [commit] { @free.is_prefix_of(old @free) }

// `taken` has all the pages that the saved catalog lists, in a leaf or as retired.
pub fn Pages.new(take file: FixedFile, steps: StepCount, taken: [u32]) -> Pages {
  claim if succeeds {
    every page in taken { not result.free.has(page) }
  }

  layout = Layout(file.size, steps)
  var is_used = List.filled(layout.page_count, false)
  for page in taken {
    if is_used.get(page) != false { fail Damage.bad_catalog }
    is_used[page] = true
  }

  var free = List<u32>()
  for page in reverse 0..layout.page_count {
    if not is_used[page] { free.push(u32(page)) }
  }

  Pages { layout, file, free, released: [] }
}

// How many more pages may be put to use.
pub fn Pages.room(self) -> Int { @free.size + @released.size - @layout.spare_pages() }

// Whether that many pages can be written without a commit first.
pub fn Pages.can_write(self, count: Size) -> Bool { count <= @free.size }

pub fn Pages.read(self, leaf: Leaf) -> List<Block> {
  bytes = @file.read_data(leaf.page * @layout.page_size, leaf.size) catch UnreadableSector(_) {
    fail BadPage { leaf, is_unreadable: true }
  }

  if crc.crc32c(0, bytes) != leaf.checksum { fail BadPage { leaf } }
  block.read_blocks(bytes, @layout.steps) else fail BadPage { leaf }
}

pub fn Pages.write(edit self, packed: Packed) -> Leaf {
  require packed.bytes.size <= @layout.page_size
  claim if succeeds { result.lists(packed) and old @free == @free + [result.page] }
  claim before FixedFile.write_data(_, offset, data) {
    (old @free).last() is some(next)
      and offset == next * old @layout.page_size
      and data == packed.bytes
  }

  page = @free.pop() else panic("the caller has checked can_write")
  @file.write_data(page * @layout.page_size, packed.bytes)
  checksum = crc.crc32c(0, packed.bytes)
  Leaf { first_block: packed.first_block, page, size: u32(packed.bytes.size), checksum }
}

pub fn Pages.release(edit self, leaf: Leaf) { @released.push(leaf.page) }

// Keeps a page that has been released from becoming free.
pub fn Pages.retire(edit self, page: u32) { @released.retain(other => other != page) }

pub fn Pages.commit(edit self, catalog: [u8]) {
  claim @free == old @free or FixedFile.save_catalog returned _

  @file.save_catalog(catalog)
  @free.extend(@released)
  @released.clear()
}
