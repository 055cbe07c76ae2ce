// An open history file, and every change that can be made to it.
//
// The catalog in memory is complete and consistent between changes, so it can be committed then.
import bytes
import ./catalog { Catalog, Grid, Link, Name }
import ./counter { Counter }
import ./fixed_file { Access, Damage, FileSize }
import ./pages { Layout, Pages }

// Links don't share pages, so with fewer than this each, shaving couldn't free any.
const pages_per_link = 2

pub table Refusal  | message: Str {
  too_small        | "that size is too small for blocks of so many steps"
  no_room_for_link | "a file of this size has no room for another link"
  unknown_link     | "there's no such link"
}

pub type History { pub readonly catalog: Catalog, pub readonly size: FileSize, pages: Pages }

pub fn create(path: Path, size: FileSize, grid: Grid) {
  if Layout(size, grid.block_steps).usable_pages() < pages_per_link { fail Refusal.too_small }
  fixed_file.create(path, size, bytes.encode(Catalog { grid }))
}

pub fn open(path: Path, access: Access) -> History {
  (file, saved) = fixed_file.open(path, access)
  catalog = bytes.try_decode<Catalog>(saved) else fail Damage.bad_catalog
  size = file.size
  pages = Pages(file, catalog.grid.block_steps, catalog.links.flat_map(link => copy link.leaves))
  History { catalog, size, pages }
}

pub fn History.commit(edit self) { @pages.commit(bytes.encode(@catalog)) }

pub fn History.layout(self) -> Layout { @pages.layout }

fn History.can_hold(self, catalog: Catalog) -> Bool {
  catalog.largest_size(@layout()) <= fixed_file.catalog_capacity(@size)
    and catalog.links.size * pages_per_link <= @layout().usable_pages()
}

// Adds a link, or changes the counter of one that's there.
pub fn History.set_link(edit self, name: Name, counter: Counter) {
  if @catalog.find_link(name) is some(link) {
    @catalog.links[link].counter = counter
    return
  }

  var larger = copy @catalog
  larger.links.push(Link { name, counter })
  if not @can_hold(larger) { fail Refusal.no_room_for_link }
  @catalog = larger
}
