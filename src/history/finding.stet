// Finds a link's blocks.
part of history

// Returns the link's blocks that overlap the period, in order.
pub fn History.blocks(self, link: Size, period: Period) -> List<Block> {
  @blocks_where(link, period, _ => true)
}

// The same, but it only reads a page if `is_needed` says so of the page's own period.
pub fn History.blocks_where(
  self,
  link: Size,
  period: Period,
  is_needed: fn(Period) -> Bool,
) -> List<Block> {
  grid = @catalog.grid
  leaves = @catalog.links[link].leaves
  start = leaves.partition_point(leaf => grid.block_period(leaf.first_block).from <= period.from)
  end = leaves.partition_point(leaf => grid.block_period(leaf.first_block).from < period.to)
  var blocks = List<Block>()
  for leaf in max(start - 1, 0)..end {
    if is_needed(@catalog.leaf_period(link, leaf)) { blocks.append(@pages.read(leaves[leaf])) }
  }

  blocks.retain(block => grid.block_period(block.summary.number).overlaps(period))
  blocks
}

// Returns the link's last block, if it's still being filled.
pub fn History.open_block(self, link: Size) -> Block? {
  var blocks = @pages.read(try @catalog.links[link].leaves.last())
  last = try blocks.pop()
  if last.summary.number == @catalog.open_block(link) { last } else { none }
}
