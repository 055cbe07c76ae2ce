// An open history file, and every change that can be made to it.
//
// The catalog in memory is complete and consistent between changes, so it can be committed then.
import bytes
import ./block { Block }
import ./catalog { Catalog, Grid, Link, Name, Period }
import ./counter { Counter }
import ./fixed_file { Access, Damage, FileSize }
import ./meter { Meter }
import ./pages { Layout, Packed, Pages }

// Links don't share pages, so with fewer than this each, shaving couldn't free any.
const pages_per_link = 2

pub table Refusal  | message: Str {
  too_small        | "that size is too small for blocks of so many steps"
  no_room_for_link | "a file of this size has no room for another link"
  unknown_link     | "there's no such link"
}

pub data Full {}

pub type History { pub readonly catalog: Catalog, pub readonly size: FileSize, pages: Pages }

pub fn create(path: Path, size: FileSize, grid: Grid) {
  if Layout(size, grid.block_steps).usable_pages() < pages_per_link { fail Refusal.too_small }
  fixed_file.create(path, size, bytes.encode(Catalog { grid }))
}

pub fn open(path: Path, access: Access) -> History {
  (file, saved) = fixed_file.open(path, access)
  catalog = bytes.try_decode<Catalog>(saved) else fail Damage.bad_catalog
  size = file.size
  pages = Pages(file, catalog.grid.block_steps, catalog.links.flat_map(link => copy link.leaves))
  History { catalog, size, pages }
}

pub fn History.commit(edit self) { @pages.commit(bytes.encode(@catalog)) }

pub fn History.layout(self) -> Layout { @pages.layout }

pub fn History.link_named(self, name: Str) -> Size {
  @catalog.find_link(name) else fail Refusal.unknown_link
}

fn History.can_hold(self, catalog: Catalog) -> Bool {
  catalog.largest_size(@layout()) <= fixed_file.catalog_capacity(@size)
    and catalog.links.size * pages_per_link <= @layout().usable_pages()
}

// Adds a link, or changes the counter of one that's there.
pub fn History.set_link(edit self, name: Name, counter: Counter) {
  if @catalog.find_link(name) is some(link) {
    @catalog.links[link].counter = counter
    return
  }

  var larger = copy @catalog
  larger.links.push(Link { name, counter })
  if not @can_hold(larger) { fail Refusal.no_room_for_link }
  @catalog = larger
}

// Returns the link's last block, if it's still being filled.
pub fn History.open_block(self, link: Size) -> Block? {
  var blocks = @pages.read(try @catalog.links[link].leaves.last())
  last = try blocks.pop()
  if last.summary.number == @catalog.open_block(link) { last } else { none }
}

// Returns the link's blocks that overlap the period, in order.
pub fn History.blocks(self, link: Size, period: Period) -> List<Block> {
  grid = @catalog.grid
  leaves = @catalog.links[link].leaves
  start = leaves.partition_point(leaf => grid.block_period(leaf.first_block).from <= period.from)
  end = leaves.partition_point(leaf => grid.block_period(leaf.first_block).from < period.to)
  var blocks = @read(link, max(start - 1, 0), end)
  blocks.retain(block => grid.block_period(block.summary.number).overlaps(period))
  blocks
}

// Adds blocks to the end of a link, where the first may replace the open one. `meter` is the state
// after them. The two change together, so that no reading is lost or counted twice after a crash.
pub fn History.append(edit self, link: Size, take blocks: List<Block>, meter: Meter) {
  if not blocks.is_empty() {
    end = @catalog.links[link].leaves.size
    start = max(end - 1, 0)
    var tail = @read(link, start, end)
    tail.retain(block => block.summary.number < blocks[0].summary.number)
    tail.append(blocks)
    packed = @layout().pack(tail)
    if packed.size - (end - start) > @pages.room() { fail Full {} }
    @replace(link, start, end, packed)
  }

  @catalog.links[link].meter = meter
}

fn History.read(self, link: Size, start: Size, end: Size) -> List<Block> {
  @catalog.links[link].leaves[start..end].flat_map(leaf => @pages.read(leaf))
}

// Replaces some of a link's leaves. If the free pages have run out, it first commits the earlier
// changes, which frees the pages that they replaced.
fn History.replace(edit self, link: Size, start: Size, end: Size, packed: [Packed]) {
  if not @pages.can_write(packed.size) { @commit() }
  written = packed.map(page => @pages.write(page))
  edit leaves = @catalog.links[link].leaves
  for leaf in leaves[start..end] { @pages.release(leaf) }
  later = leaves.split_off(end)
  leaves.truncate(start)
  leaves.append(written + later)
}
