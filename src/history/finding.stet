// Finds a link's blocks.
part of history

// Returns the link's blocks that overlap the period, in order.
pub fn History.blocks(self, link: Size, period: Period) -> List<Block> {
  @blocks_where(link, period, _ => true)
}

// The same, but it only reads a page if `is_needed` says so of the page's own period.
pub fn History.blocks_where(
  self,
  link: Size,
  period: Period,
  is_needed: fn(Period) -> Bool,
) -> List<Block> {
  grid = @catalog.grid
  leaves = @catalog.links[link].leaves
  start = leaves.partition_point(leaf => grid.block_period(leaf.first_block).from <= period.from)
  end = leaves.partition_point(leaf => grid.block_period(leaf.first_block).from < period.to)
  var blocks = List<Block>()
  for leaf in max(start - 1, 0)..end {
    if is_needed(@catalog.leaf_period(link, leaf)) { blocks.append(@pages.read(leaves[leaf])) }
  }

  blocks.retain(block => grid.block_period(block.summary.number).overlaps(period))
  blocks
}

// Returns the link's last block, if it's still being filled.
pub fn History.open_block(self, link: Size) -> Block? {
  var blocks = @pages.read(try @catalog.links[link].leaves.last())
  last = try blocks.pop()
  if last.summary.number == @catalog.open_block(link) { last } else { none }
}

// Whether a block has any of the link's bytes since it last started afresh. That takes a silence of
// several blocks, so it's where their numbers skip. A damaged page ends the search too.
pub fn History.has_bytes_since_start(edit self, link: Size) -> Bool {
  var next = @catalog.open_block(link) else return false
  for leaf in reverse 0..@catalog.links[link].leaves.size {
    blocks = @read_or_pass_over(link, leaf) else return false
    for block in reverse blocks {
      if block.summary.number < next - 1 { return false }
      if block.summary.total > 0 { return true }
      next = block.summary.number
    }
  }

  false
}
