// Why ranges still hold the truth when they're added up and narrowed.
part of chart

proof fn sums_are_bounded(ranges: [Bounds?], amounts: [Amount?]) {
  require ranges_hold(ranges, amounts)

  claim ranges.sum(range => range?.low else 0)
    <= sum_of(amounts)
    <= ranges.sum(range => range?.high else 0)

  if ranges.size > 0 {
    sums_are_bounded(ranges[..ranges.size - 1], amounts[..ranges.size - 1])
  }
}

proof fn the_rest_is_bounded(ranges: [Bounds?], amounts: [Amount?], start: Size, end: Size) {
  require ranges_hold(ranges, amounts), start <= end <= ranges.size

  spec inside = ranges[start..end]
  claim ranges.sum(range => range?.low else 0) - inside.sum(range => range?.low else 0)
    <= sum_of(amounts) - sum_of(amounts[start..end])
    <= ranges.sum(range => range?.high else 0) - inside.sum(range => range?.high else 0)

  sums_are_bounded(ranges[..start], amounts[..start])
  sums_are_bounded(ranges[end..], amounts[end..])
}

proof fn mean_is_at_most_peak(amounts: [Amount?]) {
  claim sum_of(amounts) <= count_of(amounts) * peak_of(amounts)

  if amounts.size > 0 { mean_is_at_most_peak(amounts[..amounts.size - 1]) }
}

// Counting from the start of a block gives the same in seconds as in steps.
proof fn seconds_are_steps(time: Int, number: Int, grid: Grid) {
  require time % grid.step == 0

  spec length = grid.step * grid.block_steps
  spec place = time / grid.step - number * grid.block_steps
  claim (time - number * length) / grid.step == place
  claim (time <= number * length) == (place <= 0)
  claim (time >= (number + 1) * length) == (place >= grid.block_steps)
  claim ((number + 1) * length - number * length) / grid.step == grid.block_steps
}

proof fn others_add_nothing(drafts: [Draft], grid: Grid, row: Period) {
  spec length = grid.step * grid.block_steps

  require is_whole_steps(row, grid),
    every draft in drafts {
      draft.amounts.size == grid.block_steps
        and ((draft.number + 1) * length <= row.from or row.to <= draft.number * length)
    }

  claim true_steps(drafts, grid, row).is_empty()

  if drafts.last() is some(last) { others_add_nothing(drafts[..drafts.size - 1], grid, row) }
}

proof fn later_ones_add_nothing(
  blocks: [Block],
  drafts: [Draft],
  at: Size,
  grid: Grid,
  row: Period,
) {
  spec length = grid.step * grid.block_steps

  require stand_for(blocks, drafts, grid), is_whole_steps(row, grid)
  require at < drafts.size, row.to < (drafts[at].number + 1) * length

  claim true_steps(drafts, grid, row) == true_steps(drafts[..at + 1], grid, row)

  others_add_nothing(drafts[at + 1..], grid, row)
}

proof fn one_more_block(drafts: [Draft], at: Size, grid: Grid, row: Period) {
  require at < drafts.size

  spec so_far = true_steps(drafts[..at], grid, row)
  spec added = steps_in(drafts[at], grid, row)
  spec all = true_steps(drafts[..at + 1], grid, row)
  claim count_of(all) == count_of(so_far) + count_of(added)
  claim sum_of(all) == sum_of(so_far) + sum_of(added)
  claim peak_of(all) == max(peak_of(so_far), peak_of(added))
}
