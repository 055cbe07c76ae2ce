// Frees pages, by shaving blocks or by forgetting them.
part of history

// The most pages that compaction holds in memory.
const max_batch_pages = 64

// Shaves until a link's new blocks fit. If no shaving would be enough, it fails without any.
fn History.make_room(edit self, owner: Size, added: [Block], edit passed_over: Set<Leaf>) {
  // No block is lost, each keeps its total, its peak and true ranges, and one that's pinned or
  // unfinished doesn't change at all.
  claim before History.replace(_, link, start, end, packed) {
    last History.read(_, source, first, limit) returned was
      and (source, first, limit) == (link, start, end)
      and is_fair_shave(was, blocks_in(packed), old @catalog, link)
  }

  policies = fading.policies(@catalog)
  survey = @survey(policies, owner, added, edit passed_over)

  // This comes first, so that a last page that has just gone bad isn't taken for a full file.
  missing_pages = @tail_with(owner, added).missing_pages
  usable = @usable_pages()
  surplus = usable - survey.fewest_pages
  if surplus < 0 {
    @commit()  // What did fit is kept.
    fail Full {}
  }

  // A pass reads the whole file, so it frees a good many pages. But it leaves most of the bits for
  // later passes, however few there are.
  var to_free = missing_pages + min(usable / 16, surplus / 4)
  loop {
    level = survey.level_freeing(to_free * @layout().page_size)
    for link, policy in policies {
      @compact(link, passed_over, (edit blocks) => policy.shave_all(edit blocks, level))
    }

    if @tail_with(owner, added).missing_pages <= 0 { return }
    if level == 0 { panic("the survey found that shaving everything makes room") }

    // The bytes were freed at the ends of many links' pages, and didn't add up to whole ones.
    to_free += 1 + to_free / 4
  }
}

spec fn is_fair_shave(was: [Block], now: [Block], catalog: Catalog, link: Size) -> Bool {
  now.size == was.size and every i, block in was {
    now[i].is_faded_from(block)
      and (now[i] == block or not catalog.must_keep(link, block.summary.number))
  }
}

// Reads every page, to see what shaving could free.
fn History.survey(
  self,
  policies: [Policy],
  owner: Size,
  added: [Block],
  edit passed_over: Set<Leaf>,
) -> Survey {
  var survey = Survey(@layout().page_size)
  for link, policy in policies {
    survey.start_link()
    for leaf in @catalog.links[link].leaves {
      if @read_or_pass_over(leaf, edit passed_over) is some(blocks) {
        for block in blocks { survey.add(block, policy) }
      } else {
        survey.add_damaged_page()
      }
    }

    if link == owner { survey.append(added) }
  }

  survey
}

// Removes the blocks that ended by that time, unless they're pinned or open. Returns how many.
// Unlike shaving, it passes over no page, so a damaged one stops it.
pub fn History.forget(edit self, before: Int) -> Int {
  // What's written back is just the blocks that are pinned, unfinished or too new, unchanged.
  spec catalog = old @catalog
  claim before History.replace(_, link, start, end, packed) {
    last History.read(_, source, first, limit) returned was
      and (source, first, limit) == (link, start, end)
      and blocks_in(packed) == was.filter(
        block => catalog.must_keep(link, block.summary.number)
          or (block.summary.number + 1) * (catalog.grid.step * catalog.grid.block_steps) > before
      )
  }

  grid = @catalog.grid
  var forgotten = 0
  for link, policy in fading.policies(@catalog) {
    @compact(link, passed_over: Set(), shrink: (edit blocks) => {
      count = blocks.size
      blocks.retain(
        block => policy.protects(block) or grid.block_period(block.summary.number).to > before
      )
      forgotten += count - blocks.size
    })
  }

  forgotten
}

// Passes a link's blocks to `shrink`, a few pages at a time, and packs what's left. It may pass a
// block twice. It goes around the pages in `passed_over`, and fails at any other that's damaged.
fn History.compact(edit self, link: Size, passed_over: Set<Leaf>, shrink: fn(edit List<Block>)) {
  batch = min(@layout().spare_pages(), max_batch_pages)
  var start = 0
  loop {
    count = @catalog.links[link].leaves.size
    limit = min(start + batch, count)
    damaged = @catalog.links[link].leaves[start..limit].find_where(leaf => passed_over.has(leaf))
    end = damaged.map(offset => start + offset) else limit
    var blocks = @read(link, start, end)
    shrink(edit blocks)
    packed = @layout().pack(blocks)
    sizes_before = @catalog.links[link].leaves[start..end].map(leaf => Int(leaf.size))
    if packed.map(page => Int(page.bytes.size)) != sizes_before {
      @replace(link, start, end, packed)
    }

    if end == count { return }

    // The batch now has `packed.size` leaves, so the one that was at `end` has moved to here.
    next = start + packed.size
    if damaged is not none {
      start = next + 1  // That's the damaged page, so skip it.
    } else if not packed.is_empty() {
      start = next - 1  // Take the batch's last page again, to fill it up.
    } else {
      start = next
    }
  }
}
