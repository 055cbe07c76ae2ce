// Everything that the file holds apart from the blocks themselves.
import bytes { Bytes }
import ./block { StepCount }
import ./counter { Counter }
import ./meter { Meter, StepSeconds }
import ./pages { Layout, Leaf }

pub type Name = Text
  where is_name(it), "has to be 1 to 64 ASCII letters, digits or signs, with no spaces"

fn is_name(text: Str) -> Bool { 1 <= text.size <= 64 and text.bytes.all(c => c is '!'..='~') }

// The meter is none until the first reading. The leaves are in order of time.
pub data Link { name: Name, counter: Counter, meter: Meter? = none, leaves: List<Leaf> = [] }

// In seconds since 1970. `to` isn't included.
pub data Period { from: Int, to: Int }

pub const all_time = Period { from: 0, to: Int.max_value() }

pub fn Period.overlaps(self, other: Period) -> Bool { @from < other.to and other.from < @to }

// How time is cut up. Steps and blocks are both counted from 1970, in UTC.
pub data Grid { step: StepSeconds, block_steps: StepCount }

pub fn Grid.block_seconds(self) -> Int { @step * @block_steps }

pub fn Grid.block_period(self, number: Int) -> Period {
  Period { from: number * @block_seconds(), to: (number + 1) * @block_seconds() }
}

// A pin with no link covers them all, including those that are added later.
pub data Pin { name: Name, period: Period, link: Name? }

pub fn Pin.covers_link(self, name: Str) -> Bool { @link is none or @link == name }

pub data Catalog {
  grid: Grid,
  links: List<Link> = [],
  pins: List<Pin> = [],
  retired_pages: List<u32> = [],  // those that couldn't be read, and are never used again
}

pub Catalog is Bytes { is_saved = true }

pub fn Catalog.find_link(self, name: Str) -> Size? { @links.find_where(link => link.name == name) }

// The number of the block that the link's next step goes in.
pub fn Catalog.open_block(self, link: Size) -> Int? {
  @links[link].meter.map(meter => meter.last.time / @grid.block_seconds())
}

// Whether a block has a pinned second in it, or the link's last reading.
pub spec fn Catalog.must_keep(self, link: Size, number: Int) -> Bool {
  // One pinned second is enough. This says so without the test of overlap that's below.
  claim every pin in @pins {
    every second in pin.period.from..pin.period.to {
      if @links.get(link) is some(pinned)
          and (pin.link is none or pin.link == pinned.name)
          and second >= 0
          and second / (@grid.step * @grid.block_steps) == number {
        result
      }
    }
  }

  owner = @links.get(link) else return false
  length = @grid.step * @grid.block_steps
  owner.meter is some(meter) and meter.last.time / length == number or any pin in @pins {
    (pin.link is none or pin.link == owner.name)
      and pin.period.from < (number + 1) * length
      and number * length < pin.period.to
  }
}

// Whether the two differ only in where their blocks are stored.
pub spec fn Catalog.has_settings_of(self, other: Catalog) -> Bool {
  @grid == other.grid
    and @pins == other.pins
    and @links.size == other.links.size
    and every i, link in @links {
      link.name == other.links[i].name
        and link.counter == other.links[i].counter
        and link.meter == other.links[i].meter
    }
}

// From a leaf's first block up to the next leaf's, or else the link's last reading.
pub fn Catalog.leaf_period(self, link: Size, leaf: Size) -> Period {
  leaves = @links[link].leaves
  meter = @links[link].meter else panic("a link with leaves has had readings")
  Period {
    from: @grid.block_period(leaves[leaf].first_block).from,
    to: leaves.get(leaf + 1).map(next => @grid.block_period(next.first_block).from)
      else meter.last.time,
  }
}

// The most bytes that each part of a saved catalog takes, as catalog.tests checks. Existing files
// were filled by these numbers, so they can't be raised.
const max_fixed_bytes = 64  // the grid, and the headers of the catalog and its lists
const max_link_bytes = 260  // the longest name, a counter and a meter, but no leaves
const max_pin_bytes = 160   // a period, and the longest names of a pin and a link
const max_page_bytes = 20   // the page's leaf, or its number once it's retired

// The most bytes that the catalog can come to take without a new link or pin.
pub fn Catalog.largest_size(self, layout: Layout) -> Int {
  max_fixed_bytes
    + max_link_bytes * @links.size
    + max_pin_bytes * @pins.size
    + max_page_bytes * layout.page_count
}
