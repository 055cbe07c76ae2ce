// Why no figure falls when the steps' amounts rise.
part of usage

proof fn counts_rise(lows: [Int], highs: [Int], limit: Int) {
  require are_at_most(lows, highs)

  claim lows.count(amount => amount > limit) <= highs.count(amount => amount > limit)

  if lows.size > 0 {
    counts_rise(lows[..lows.size - 1], highs[..lows.size - 1], limit)
  }
}

// The amount at a rank is above a limit just when enough are to fill the ranks from it on.
proof fn rank_by_count(rising: [Int], rank: Int, limit: Int) {
  require rising.is_sorted(), 0 <= rank < rising.size

  claim (rising[rank] > limit) == (rising.count(amount => amount > limit) >= rising.size - rank)
}

proof fn ranks_rise(lows: [Int], highs: [Int], rank: Int) {
  require are_at_most(lows, highs), 0 <= rank < lows.size

  claim lows.sorted()[rank] <= highs.sorted()[rank]

  limit = highs.sorted()[rank]
  counts_rise(lows, highs, limit)
  rank_by_count(lows.sorted(), rank, limit)
  rank_by_count(highs.sorted(), rank, limit)
}

proof fn tops_rise(lows: [Int], highs: [Int], limit: Int) {
  require are_at_most(lows, highs)

  claim lows.is_empty() or p95_of(lows) <= p95_of(highs) and peak_of(lows) <= peak_of(highs)
  claim lows.count(amount => amount > limit) <= highs.count(amount => amount > limit)

  if lows.size > 0 {
    ranks_rise(lows, highs, (95 * lows.size + 99) / 100 - 1)
    ranks_rise(lows, highs, lows.size - 1)  // The peak is just the last rank.
  }
}
