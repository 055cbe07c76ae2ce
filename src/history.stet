// An open history file. Here it's opened and committed, and its pages are read and replaced. Each
// job that's built on those has a part in history/.
//
// The catalog in memory is complete and consistent between changes, so it can be committed then.
part history/links_and_pins, history/finding, history/appending, history/compacting
part history/salvaging, history/first_version

import bytes
import ./block { Block }
import ./catalog { Catalog, Grid, Link, Name, Period, Pin }
import ./counter { Counter, Reading }
import ./fading { Policy, Survey }
import ./fixed_file { Access, Damage, FileSize }
import ./meter { Baseline, Meter }
import ./pages { BadPage, Layout, Leaf, Packed, Pages, blocks_in }
import ./refusal { Refusal }

// Links don't share pages, so with fewer than this each, shaving couldn't free any.
const pages_per_link = 2

pub type History { pub readonly catalog: Catalog, pub readonly size: FileSize, pages: Pages }
  // Only `unpin` ever removes a pin. `rename_link` has its own claim that it keeps them all.
  claim every method except [unpin, rename_link] { (old @catalog).pins.is_prefix_of(@catalog.pins) }

pub fn create(path: Path, size: FileSize, grid: Grid) {
  if Layout(size, grid.block_steps).usable_pages() < pages_per_link { fail Refusal.too_small }
  fixed_file.create(path, size, bytes.encode(Catalog { grid }))
}

pub fn open(path: Path, access: Access) -> History {
  (file, saved) = fixed_file.open(path, access)
  catalog = bytes.try_decode<Catalog>(saved) else fail Damage.bad_catalog
  size = file.size
  in_use = catalog.links.flat_map(link => link.leaves.map(leaf => leaf.page))
  pages = Pages(file, catalog.grid.block_steps, in_use + catalog.retired_pages)
  History { catalog, size, pages }
}

pub fn History.commit(edit self) { @pages.commit(bytes.encode(@catalog)) }

pub fn History.layout(self) -> Layout { @pages.layout }

pub fn History.usable_pages(self) -> Int { @layout().usable_pages() - @catalog.retired_pages.size }

fn History.read(self, link: Size, start: Size, end: Size) -> List<Block> {
  @catalog.links[link].leaves[start..end].flat_map(leaf => @pages.read(leaf))
}

// Returns none for a damaged page, and adds it to `passed_over`, so that it isn't tried again.
fn History.read_or_pass_over(self, leaf: Leaf, edit passed_over: Set<Leaf>) -> List<Block>? {
  if passed_over.has(leaf) { return none }
  @pages.read(leaf) catch BadPage(_) {
    passed_over.add(leaf)
    return none
  }
}

// Replaces some of a link's leaves. If the free pages have run out, it first commits the earlier
// changes, which frees the pages that they replaced.
fn History.replace(edit self, link: Size, start: Size, end: Size, packed: [Packed]) {
  require start <= end

  // Nothing else in the catalog changes.
  spec had = (old @catalog).links[link].leaves
  claim @catalog.has_settings_of(old @catalog)
  claim every other, entry in @catalog.links {
    other == link or entry == (old @catalog).links[other]
  }

  claim if succeeds {
    @catalog.links[link].leaves.size == had.size - (end - start) + packed.size
      and @catalog.links[link].leaves[..start] == had[..start]
      and @catalog.links[link].leaves[start + packed.size..] == had[end..]
      and every i, page in packed { @catalog.links[link].leaves[start + i].lists(page) }
  }

  if not @pages.can_write(packed.size) { @commit() }
  written = packed.map(page => @pages.write(page))
  edit leaves = @catalog.links[link].leaves
  for leaf in leaves[start..end] { @pages.release(leaf) }
  later = leaves.split_off(end)
  leaves.truncate(start)
  leaves.append(written + later)
}
