// Why ranges still hold the truth when they're added up and narrowed.
part of chart

proof fn sums_are_bounded(ranges: [Bounds?], amounts: [Amount?]) {
  require ranges_hold(ranges, amounts)

  claim ranges.sum(range => range?.low else 0)
    <= sum_of(amounts)
    <= ranges.sum(range => range?.high else 0)

  if ranges.size > 0 {
    sums_are_bounded(ranges[..ranges.size - 1], amounts[..ranges.size - 1])
  }
}

proof fn the_rest_is_bounded(ranges: [Bounds?], amounts: [Amount?], start: Size, end: Size) {
  require ranges_hold(ranges, amounts), start <= end <= ranges.size

  spec inside = ranges[start..end]
  claim ranges.sum(range => range?.low else 0) - inside.sum(range => range?.low else 0)
    <= sum_of(amounts) - sum_of(amounts[start..end])
    <= ranges.sum(range => range?.high else 0) - inside.sum(range => range?.high else 0)

  sums_are_bounded(ranges[..start], amounts[..start])
  sums_are_bounded(ranges[end..], amounts[end..])
}

proof fn mean_is_at_most_peak(amounts: [Amount?]) {
  claim sum_of(amounts) <= count_of(amounts) * peak_of(amounts)

  if amounts.size > 0 { mean_is_at_most_peak(amounts[..amounts.size - 1]) }
}
