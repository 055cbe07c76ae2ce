// An open history file, and every change that can be made to it.
//
// The catalog in memory is complete and consistent between changes, so it can be committed then.
import bytes
import ./block { Block }
import ./catalog { Catalog, Grid, Link, Name, Period, Pin }
import ./counter { Counter }
import ./fading { Policy, Survey }
import ./fixed_file { Access, Damage, FileSize }
import ./meter { Meter }
import ./pages { BadPage, Layout, Leaf, Packed, Pages, blocks_in }
import ./refusal { Refusal }

// Links don't share pages, so with fewer than this each, shaving couldn't free any.
const pages_per_link = 2

// The most pages that compaction holds in memory.
const max_batch_pages = 64

pub data Full {}

pub type History {
  pub readonly catalog: Catalog,
  pub readonly size: FileSize,
  pub readonly passed_over: Set<Leaf> = Set(),  // the damaged pages that recording has done without
  pages: Pages,
}
  // Only `unpin` ever removes a pin. `rename_link` has its own claim that it keeps them all.
  claim every method except [unpin, rename_link] { (old @catalog).pins.is_prefix_of(@catalog.pins) }

pub fn create(path: Path, size: FileSize, grid: Grid) {
  if Layout(size, grid.block_steps).usable_pages() < pages_per_link { fail Refusal.too_small }
  fixed_file.create(path, size, bytes.encode(Catalog { grid }))
}

pub fn open(path: Path, access: Access) -> History {
  (file, saved) = fixed_file.open(path, access)
  catalog = bytes.try_decode<Catalog>(saved) else fail Damage.bad_catalog
  size = file.size
  in_use = catalog.links.flat_map(link => link.leaves.map(leaf => leaf.page))
  pages = Pages(file, catalog.grid.block_steps, in_use + catalog.retired_pages)
  History { catalog, size, pages }
}

pub fn History.commit(edit self) { @pages.commit(bytes.encode(@catalog)) }

pub fn History.layout(self) -> Layout { @pages.layout }

pub fn History.usable_pages(self) -> Int { @layout().usable_pages() - @catalog.retired_pages.size }

pub fn History.link_named(self, name: Str) -> Size {
  @catalog.find_link(name) else fail Refusal.unknown_link(none)
}

fn History.can_hold(self, catalog: Catalog) -> Bool {
  catalog.largest_size(@layout()) <= fixed_file.catalog_capacity(@size)
    and catalog.links.size * pages_per_link <= @layout().usable_pages()
}

// Adds a link, or changes the counter of one that's there.
pub fn History.set_link(edit self, name: Name, counter: Counter) {
  if @catalog.find_link(name) is some(link) {
    @catalog.links[link].counter = counter
    return
  }

  var larger = copy @catalog
  larger.links.push(Link { name, counter })
  if not @can_hold(larger) { fail Refusal.no_room_for_link }
  @catalog = larger
}

// The link's pins follow it. There's always room, since `largest_size` allows for the longest
// names.
pub fn History.rename_link(edit self, old_name: Str, new_name: Name) {
  spec was = old @catalog
  spec is_known = any link in was.links { link.name == old_name }
  spec is_free = every link in was.links { link.name != new_name }
  claim succeeds == (is_known and (is_free or new_name == old_name))
  claim if fails or new_name == old_name { @catalog == was }

  // Only the name changes, in the link and in its pins.
  claim @catalog == Catalog { ..was, links: @catalog.links, pins: @catalog.pins }
  claim @catalog.links.size == was.links.size and every i, link in was.links {
    @catalog.links[i]
      == if succeeds and link.name == old_name { Link { ..link, name: new_name } } else { link }
  }

  claim @catalog.pins.size == was.pins.size and every i, pin in was.pins {
    @catalog.pins[i]
      == if succeeds and pin.link == old_name { Pin { ..pin, link: new_name } } else { pin }
  }

  // The new name finds the link that the old one did, and no block loses its protection.
  claim if succeeds { @catalog.find_link(new_name) == was.find_link(old_name) }
  claim every link in 0..was.links.size {
    every number: Int {
      if was.must_keep(link, number) { @catalog.must_keep(link, number) }
    }
  }

  claim never uses files

  if @catalog.find_link(old_name) is none { fail Refusal.unknown_link(old_name) }
  if new_name != old_name and @catalog.find_link(new_name) is not none {
    fail Refusal.link_name_taken(new_name)
  }

  for edit link in @catalog.links {
    if link.name == old_name { link.name = new_name }
  }

  for edit pin in @catalog.pins {
    if pin.link == old_name { pin.link = new_name }
  }
}

// A pin is never replaced, since that would quietly expose its period.
pub fn History.pin(edit self, pin: Pin) {
  claim if succeeds { @catalog.pins.has(pin) }

  if pin.link is some(name) { _ = @link_named(name) }
  if @catalog.pins.has(pin) { return }
  if @catalog.pins.any(other => other.name == pin.name) { fail Refusal.pin_name_taken }

  var larger = copy @catalog
  larger.pins.push(pin)
  if not @can_hold(larger) { fail Refusal.no_room_for_pin }
  @catalog = larger
}

pub fn History.unpin(edit self, name: Str) {
  position = @catalog.pins.find_where(pin => pin.name == name) else fail Refusal.unknown_pin
  _ = @catalog.pins.remove(position)
}

// Returns the link's last block, if it's still being filled.
pub fn History.open_block(self, link: Size) -> Block? {
  var blocks = @pages.read(try @catalog.links[link].leaves.last())
  last = try blocks.pop()
  if last.summary.number == @catalog.open_block(link) { last } else { none }
}

// Whether a block has any of the link's bytes since it last started afresh. That takes a silence of
// several blocks, so it's where their numbers skip. A damaged page ends the search too.
pub fn History.has_bytes_since_start(edit self, link: Size) -> Bool {
  var next = @catalog.open_block(link) else return false
  for leaf in reverse 0..@catalog.links[link].leaves.size {
    blocks = @read_or_pass_over(link, leaf) else return false
    for block in reverse blocks {
      if block.summary.number < next - 1 { return false }
      if block.summary.total > 0 { return true }
      next = block.summary.number
    }
  }

  false
}

// Returns the link's blocks that overlap the period, in order.
pub fn History.blocks(self, link: Size, period: Period) -> List<Block> {
  @blocks_where(link, period, _ => true)
}

// The same, but it only reads a page if `is_needed` says so of the page's own period.
pub fn History.blocks_where(
  self,
  link: Size,
  period: Period,
  is_needed: fn(Period) -> Bool,
) -> List<Block> {
  grid = @catalog.grid
  leaves = @catalog.links[link].leaves
  start = leaves.partition_point(leaf => grid.block_period(leaf.first_block).from <= period.from)
  end = leaves.partition_point(leaf => grid.block_period(leaf.first_block).from < period.to)
  var blocks = List<Block>()
  for leaf in max(start - 1, 0)..end {
    if is_needed(@catalog.leaf_period(link, leaf)) { blocks.append(@pages.read(leaves[leaf])) }
  }

  blocks.retain(block => grid.block_period(block.summary.number).overlaps(period))
  blocks
}

// Adds blocks to the end of a link, where the first may replace the open one. `meter` is the state
// after them. The two change together, so that no reading is lost or counted twice after a crash.
// The only damaged page that it fails for is the link's own last.
pub fn History.append(edit self, link: Size, blocks: [Block], meter: Meter) {
  claim if succeeds {
    @catalog.links[link].meter == meter and (blocks.is_empty() or History.try_append returned true)
  } else {
    @catalog.has_settings_of(old @catalog)
  }

  while not blocks.is_empty() and not @try_append(link, blocks) {
    // If a page goes bad during the shaving, that starts again without it.
    @make_room(link, blocks) catch BadPage(bad) {
      if not @passed_over.add(bad.leaf) { fail bad }
    }
  }

  @catalog.links[link].meter = meter
}

// Returns false if there's no room.
fn History.try_append(edit self, link: Size, blocks: [Block]) -> Bool {
  require not blocks.is_empty()

  // The new blocks are stored as they are, and so are all those before the first of them.
  claim before History.replace(_, owner, from, to, pages) {
    owner == link
      and last History.read(_, source, first, limit) returned was
      and (source, first, limit) == (owner, from, to)
      and blocks_in(pages)
        == was.filter(block => block.summary.number < blocks[0].summary.number) + blocks
  }

  claim if succeeds and result { History.replace returned _ }

  tail = @tail_with(link, blocks)
  if tail.missing_pages > 0 { return false }
  @replace(link, tail.start, tail.end, tail.packed)
  true
}

// The pages that would replace a link's leaves from `start` to `end`, and how many don't fit.
data Tail { start: Size, end: Size, packed: List<Packed>, missing_pages: Int }

// Packs the link's last page again, with new blocks at its end.
fn History.tail_with(self, link: Size, blocks: [Block]) -> Tail {
  end = @catalog.links[link].leaves.size
  start = max(end - 1, 0)
  var joined = @read(link, start, end)
  joined.retain(block => block.summary.number < blocks[0].summary.number)
  joined.extend(blocks)
  packed = @layout().pack(joined)
  Tail { start, end, missing_pages: packed.size - (end - start) - @pages.room(), packed }
}

spec fn is_fair_shave(was: [Block], now: [Block], catalog: Catalog, link: Size) -> Bool {
  now.size == was.size and every i, block in was {
    now[i].is_faded_from(block)
      and (now[i] == block or not catalog.must_keep(link, block.summary.number))
  }
}

// Shaves until a link's new blocks fit. If no shaving would be enough, it fails without any.
fn History.make_room(edit self, owner: Size, added: [Block]) {
  // No block is lost, each keeps its total, its peak and true ranges, and one that's pinned or
  // unfinished doesn't change at all.
  claim before History.replace(_, link, start, end, packed) {
    last History.read(_, source, first, limit) returned was
      and (source, first, limit) == (link, start, end)
      and is_fair_shave(was, blocks_in(packed), old @catalog, link)
  }

  policies = fading.policies(@catalog)
  survey = @survey(policies, owner, added)

  // This comes first, so that a last page that has just gone bad isn't taken for a full file.
  missing_pages = @tail_with(owner, added).missing_pages
  usable = @usable_pages()
  surplus = usable - survey.fewest_pages
  if surplus < 0 {
    @commit()  // What did fit is kept.
    fail Full {}
  }

  // A pass reads the whole file, so it frees a good many pages. But it leaves most of the bits for
  // later passes, however few there are.
  var to_free = missing_pages + min(usable / 16, surplus / 4)
  loop {
    level = survey.level_freeing(to_free * @layout().page_size)
    for link, policy in policies {
      @compact(link, (edit blocks) => policy.shave_all(edit blocks, level))
    }

    if @tail_with(owner, added).missing_pages <= 0 { return }
    if level == 0 { panic("the survey found that shaving everything makes room") }

    // The bytes were freed at the ends of many links' pages, and didn't add up to whole ones.
    to_free += 1 + to_free / 4
  }
}

// Removes the blocks that ended by that time, unless they're pinned or open. Returns how many.
pub fn History.forget(edit self, before: Int) -> Int {
  // What's written back is just the blocks that are pinned, unfinished or too new, unchanged.
  spec catalog = old @catalog
  claim before History.replace(_, link, start, end, packed) {
    last History.read(_, source, first, limit) returned was
      and (source, first, limit) == (link, start, end)
      and blocks_in(packed) == was.filter(
        block => catalog.must_keep(link, block.summary.number)
          or (block.summary.number + 1) * (catalog.grid.step * catalog.grid.block_steps) > before
      )
  }

  grid = @catalog.grid
  var forgotten = 0
  for link, policy in fading.policies(@catalog) {
    @compact(link, (edit blocks) => {
      count = blocks.size
      blocks.retain(
        block => policy.protects(block) or grid.block_period(block.summary.number).to > before
      )
      forgotten += count - blocks.size
    })
  }

  forgotten
}

// A damaged page.
pub data Loss { link: Size, leaf: Size, period: Period, is_unreadable: Bool }

pub fn History.find_losses(self) -> List<Loss> {
  var losses = List<Loss>()
  for link in 0..@catalog.links.size {
    for leaf in 0..@catalog.links[link].leaves.size {
      _ = @read(link, leaf, leaf + 1) catch BadPage(bad) {
        period = @catalog.leaf_period(link, leaf)
        losses.push(Loss { link, leaf, period, is_unreadable: bad.is_unreadable })
      }
    }
  }

  losses
}

// Gives up the damaged pages. A sector may stay unreadable after it's written again, so its page is
// retired, or it could lose more blocks.
pub fn History.drop_losses(edit self) -> List<Loss> {
  losses = @find_losses()
  for loss in reverse losses {
    page = @catalog.links[loss.link].leaves[loss.leaf].page
    @replace(loss.link, loss.leaf, loss.leaf + 1, [])
    if loss.is_unreadable {
      @pages.retire(page)
      @catalog.retired_pages.push(page)
    }
  }

  losses
}

fn History.survey(edit self, policies: [Policy], owner: Size, added: [Block]) -> Survey {
  var survey = Survey(@layout().page_size)
  for link, policy in policies {
    survey.start_link()
    for leaf in 0..@catalog.links[link].leaves.size {
      if @read_or_pass_over(link, leaf) is some(blocks) {
        for block in blocks { survey.add(block, policy) }
      } else {
        survey.add_damaged_page()
      }
    }

    if link == owner { survey.append(added) }
  }

  survey
}

// Passes a link's blocks to `shrink`, a few pages at a time, and packs what's left. Each batch
// begins with the last page of the one before, to fill it up, so `shrink` sees some blocks twice.
// A batch stops short of a page that has been passed over, and the next begins after that page.
fn History.compact(edit self, link: Size, shrink: fn(edit List<Block>)) {
  batch = min(@layout().spare_pages(), max_batch_pages)
  var start = 0
  loop {
    count = @catalog.links[link].leaves.size
    limit = min(start + batch, count)
    damaged = @catalog.links[link].leaves[start..limit].find_where(leaf => @passed_over.has(leaf))
    end = damaged.map(offset => start + offset) else limit
    var blocks = @read(link, start, end)
    shrink(edit blocks)
    packed = @layout().pack(blocks)
    sizes_before = @catalog.links[link].leaves[start..end].map(leaf => Int(leaf.size))
    if packed.map(page => Int(page.bytes.size)) != sizes_before {
      @replace(link, start, end, packed)
    }

    if end == count { return }
    start += if damaged is none { max(packed.size - 1, 0) } else { packed.size + 1 }
  }
}

fn History.read(self, link: Size, start: Size, end: Size) -> List<Block> {
  @catalog.links[link].leaves[start..end].flat_map(leaf => @pages.read(leaf))
}

// Returns none for a damaged page, which isn't tried again.
fn History.read_or_pass_over(edit self, link: Size, position: Size) -> List<Block>? {
  leaf = @catalog.links[link].leaves[position]
  if @passed_over.has(leaf) { return none }
  @pages.read(leaf) catch BadPage(_) {
    @passed_over.add(leaf)
    return none
  }
}

// Replaces some of a link's leaves. If the free pages have run out, it first commits the earlier
// changes, which frees the pages that they replaced.
fn History.replace(edit self, link: Size, start: Size, end: Size, packed: [Packed]) {
  require start <= end

  // Nothing else in the catalog changes.
  spec had = (old @catalog).links[link].leaves
  claim @catalog.has_settings_of(old @catalog)
  claim every other, entry in @catalog.links {
    other == link or entry == (old @catalog).links[other]
  }

  claim if succeeds {
    @catalog.links[link].leaves.size == had.size - (end - start) + packed.size
      and @catalog.links[link].leaves[..start] == had[..start]
      and @catalog.links[link].leaves[start + packed.size..] == had[end..]
      and every i, page in packed { @catalog.links[link].leaves[start + i].lists(page) }
  }

  if not @pages.can_write(packed.size) { @commit() }
  written = packed.map(page => @pages.write(page))
  edit leaves = @catalog.links[link].leaves
  for leaf in leaves[start..end] { @pages.release(leaf) }
  later = leaves.split_off(end)
  leaves.truncate(start)
  leaves.append(written + later)
}
