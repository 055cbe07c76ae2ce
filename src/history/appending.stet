// Adds new blocks to the end of a link.
part of history

pub data Full {}

pub const full_message = "it's full, and shaving can't free enough, so some readings weren't saved."
  + " Unpin or forget a period, and record them again"

// Adds blocks to the end of a link, where the first may replace the open one. `meter` is the state
// after them. The two change together, so that no reading is lost or counted twice after a crash.
// The only damaged page that it fails for is the link's own last. Others go in `passed_over`.
pub fn History.append(
  edit self,
  link: Size,
  blocks: [Block],
  meter: Meter,
  edit passed_over: Set<Leaf>,
) {
  claim if succeeds {
    @catalog.links[link].meter == meter and (blocks.is_empty() or History.try_append returned true)
  } else {
    @catalog.has_settings_of(old @catalog)
  }

  while not blocks.is_empty() and not @try_append(link, blocks) {
    @make_room(link, blocks, edit passed_over) catch BadPage(bad) {
      // If a page goes bad during the shaving, that starts again without it. The only page that's
      // read even after it's been passed over is the link's own last, which can't be done without.
      if passed_over.has(bad.leaf) { fail bad }
      passed_over.add(bad.leaf)
    }
  }

  @catalog.links[link].meter = meter
}

// Returns false if there's no room.
fn History.try_append(edit self, link: Size, blocks: [Block]) -> Bool {
  require not blocks.is_empty()

  // The new blocks are stored as they are, and so are all those before the first of them.
  claim before History.replace(_, owner, from, to, pages) {
    owner == link
      and last History.read(_, source, first, limit) returned was
      and (source, first, limit) == (owner, from, to)
      and blocks_in(pages)
        == was.filter(block => block.summary.number < blocks[0].summary.number) + blocks
  }

  claim if succeeds and result { History.replace returned _ }

  tail = @tail_with(link, blocks)
  if tail.missing_pages > 0 { return false }
  @replace(link, tail.start, tail.end, tail.packed)
  true
}

// The pages that would replace a link's leaves from `start` to `end`, and how many don't fit.
data Tail { start: Size, end: Size, packed: List<Packed>, missing_pages: Int }

// Packs the link's last page again, with new blocks at its end.
fn History.tail_with(self, link: Size, blocks: [Block]) -> Tail {
  end = @catalog.links[link].leaves.size
  start = max(end - 1, 0)
  var joined = @read(link, start, end)
  joined.retain(block => block.summary.number < blocks[0].summary.number)
  joined.extend(blocks)
  packed = @layout().pack(joined)
  Tail { start, end, missing_pages: packed.size - (end - start) - @pages.room(), packed }
}
