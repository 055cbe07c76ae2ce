// Adds, changes and renames links, and adds and removes pins. None of this touches a page.
part of history

pub fn History.link_named(self, name: Str) -> Size {
  @catalog.find_link(name) else fail Refusal.unknown_link(none)
}

// Adds a link, or changes the counter of one that's there.
pub fn History.set_link(edit self, name: Name, counter: Counter) {
  if @catalog.find_link(name) is some(link) {
    @catalog.links[link].counter = counter
    return
  }

  var larger = copy @catalog
  larger.links.push(Link { name, counter })
  if not @can_hold(larger) { fail Refusal.no_room_for_link }
  @catalog = larger
}

// The link's pins follow it. There's always room, since `largest_size` allows for the longest
// names.
pub fn History.rename_link(edit self, old_name: Str, new_name: Name) {
  spec was = old @catalog
  spec is_known = any link in was.links { link.name == old_name }
  spec is_free = every link in was.links { link.name != new_name }
  claim succeeds == (is_known and (is_free or new_name == old_name))
  claim if fails or new_name == old_name { @catalog == was }

  // Only the name changes, in the link and in its pins.
  claim @catalog == Catalog { ..was, links: @catalog.links, pins: @catalog.pins }
  claim @catalog.links.size == was.links.size and every i, link in was.links {
    @catalog.links[i]
      == if succeeds and link.name == old_name { Link { ..link, name: new_name } } else { link }
  }

  claim @catalog.pins.size == was.pins.size and every i, pin in was.pins {
    @catalog.pins[i]
      == if succeeds and pin.link == old_name { Pin { ..pin, link: new_name } } else { pin }
  }

  // The new name finds the link that the old one did, and no block loses its protection.
  claim if succeeds { @catalog.find_link(new_name) == was.find_link(old_name) }
  claim every link in 0..was.links.size {
    every number: Int {
      if was.must_keep(link, number) { @catalog.must_keep(link, number) }
    }
  }

  claim never uses files

  if @catalog.find_link(old_name) is none { fail Refusal.unknown_link(old_name) }
  if new_name != old_name and @catalog.find_link(new_name) is not none {
    fail Refusal.link_name_taken(new_name)
  }

  for edit link in @catalog.links {
    if link.name == old_name { link.name = new_name }
  }

  for edit pin in @catalog.pins {
    if pin.link == old_name { pin.link = new_name }
  }
}

// A pin is never replaced, since that would quietly expose its period.
pub fn History.pin(edit self, pin: Pin) {
  claim if succeeds { @catalog.pins.has(pin) }

  if pin.link is some(name) { _ = @link_named(name) }
  if @catalog.pins.has(pin) { return }
  if @catalog.pins.any(other => other.name == pin.name) { fail Refusal.pin_name_taken }

  var larger = copy @catalog
  larger.pins.push(pin)
  if not @can_hold(larger) { fail Refusal.no_room_for_pin }
  @catalog = larger
}

pub fn History.unpin(edit self, name: Str) {
  position = @catalog.pins.find_where(pin => pin.name == name) else fail Refusal.unknown_pin
  _ = @catalog.pins.remove(position)
}

fn History.can_hold(self, catalog: Catalog) -> Bool {
  catalog.largest_size(@layout()) <= fixed_file.catalog_capacity(@size)
    and catalog.links.size * pages_per_link <= @layout().usable_pages()
}
