// Decides which bits to shave.
//
// Each block has a handicap: one bit for each doubling of its age, and half a bit for each halving
// of its peak below the link's speed. The whole file is shaved down to one level, where a block
// keeps as many bits as the level is above its handicap. So precision falls off smoothly with age,
// and busy days outlast quiet ones. Levels and handicaps are in sixteenths of a bit.
import ./block { Block }
import ./catalog { Catalog, Grid, Period }
import ./planes
import ./scale

const one_bit = 16
const max_quiet_handicap = 4 * one_bit

// Above the last bit of any block: no age has more than 40 bits.
const level_count = (scale.max_bits + 40) * one_bit + max_quiet_handicap

// What the rule needs to know about one link.
pub data Policy {
  newest_block: Int,  // of any link
  open_block: Int?,
  grid: Grid,
  pinned: List<Period>,
  full_step: Int,  // the bytes in a step at the link's speed
}

// Returns one for each link.
pub fn policies(catalog: Catalog) -> List<Policy> {
  claim result.size == catalog.links.size

  // Each has the catalog's own grid and periods, which the next claim doesn't imply.
  claim every link, policy in result {
    policy.grid == catalog.grid and every pin in catalog.pins {
      if pin.link is none or pin.link == catalog.links[link].name { policy.pinned.has(pin.period) }
    }
  }

  claim every link, policy in result {
    every number: Int { policy.must_keep(number) == catalog.must_keep(link, number) }
  }

  open_blocks = List.filled_by(catalog.links.size, link => catalog.open_block(link))
  newest_block = open_blocks.filter_map(number => number).max() else 0
  List.filled_by(catalog.links.size, link => Policy {
    newest_block,
    open_block: open_blocks[link],
    grid: catalog.grid,
    pinned: catalog.pins
      .filter(pin => pin.covers_link(catalog.links[link].name))
      .map(pin => pin.period),
    full_step: catalog.links[link].counter.speed * catalog.grid.step / 8,
  })
}

fn sixteenths_of_log2(number: Int) -> Int { scale.logarithm(number) >> (scale.fraction_bits - 4) }

fn Policy.handicap(self, block: Block) -> Int {
  age = sixteenths_of_log2(1 + @newest_block - block.summary.number)
  quiet = (sixteenths_of_log2(1 + @full_step) - sixteenths_of_log2(1 + block.summary.peak)) / 2
  age + quiet.clamp(0, max_quiet_handicap)
}

pub spec fn Policy.must_keep(self, number: Int) -> Bool {
  length = @grid.step * @grid.block_steps
  @open_block is some(open) and open == number or any period in @pinned {
    period.from < (number + 1) * length and number * length < period.to
  }
}

// The open block has to stay exact, since it's coded afresh as steps are added.
pub fn Policy.protects(self, block: Block) -> Bool {
  claim result == @must_keep(block.summary.number)

  number = block.summary.number
  number == @open_block or @pinned.any(period => period.overlaps(@grid.block_period(number)))
}

pub fn Policy.shave(self, edit block: Block, level: Size) {
  claim block.is_faded_from(old block)
  claim if @must_keep(old block.summary.number) { block == old block }

  if @protects(block) { return }
  block.shave_to(((level - @handicap(block)) / one_bit).clamp(0, block.bits))
}

pub fn Policy.shave_all(self, edit blocks: List<Block>, level: Size) {
  claim blocks.size == old blocks.size and every i, was in old blocks {
    blocks[i].is_faded_from(was) and (blocks[i] == was or not @must_keep(was.summary.number))
  }

  for at in 0..blocks.size { @shave(edit blocks[at], level) }
}

// A block's number, and the fewest bytes that it may take.
data Placed { number: Int, size: Int }

// What shaving could free.
pub type Survey {
  bytes_at_level: List<Int>,
  pub readonly fewest_pages: Int = 0,  // in use, if all that may be shaved were
  page_size: Size,
  left_in_page: Int = 0,
  last: Placed? = none,  // of this link
}

pub fn Survey.new(page_size: Size) -> Survey {
  Survey { bytes_at_level: List.filled(level_count, 0), page_size }
}

pub fn Survey.start_link(edit self) {
  @left_in_page = 0
  @last = none
}

pub fn Survey.add(edit self, block: Block, policy: Policy) {
  var size = block.size()
  if not policy.protects(block) {
    size = block.smallest_size()
    handicap = policy.handicap(block)
    for bit in 1..=block.bits {
      @bytes_at_level[handicap + bit * one_bit] += planes.plane_size(block.steps)
    }
  }

  @place(Placed { number: block.summary.number, size })
}

// Such a page stays as it is, and no other block can join it.
pub fn Survey.add_damaged_page(edit self) {
  @fewest_pages += 1
  @start_link()
}

// Ends the link with new blocks, which are stored whole. The first may replace its last block.
pub fn Survey.append(edit self, blocks: [Block]) {
  if @last is some(last) and last.number == blocks[0].summary.number { @left_in_page += last.size }
  for block in blocks {
    @place(Placed { number: block.summary.number, size: block.size() })
  }
}

fn Survey.place(edit self, block: Placed) {
  if block.size > @left_in_page {
    @fewest_pages += 1
    @left_in_page = @page_size
  }

  @left_in_page -= block.size
  @last = block
}

// Returns the highest level that frees so many bytes, or 0 if none does.
pub fn Survey.level_freeing(self, bytes: Int) -> Size {
  var freed = 0
  for level in reverse 0..level_count {
    if freed >= bytes { return level }
    freed += @bytes_at_level[level]
  }

  0
}
