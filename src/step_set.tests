type Few = Int where 0 <= it <= 12

test "a set has just the steps that were added" (wanted: List<Bool>, start: Few, count: Few) {
  var set = StepSet(), steps = List<Int>()
  for i, is_wanted in wanted {
    if not is_wanted { continue }
    set.add(Run { from: i - 3, to: i - 2 })
    steps.push(i - 3)
  }

  first = start - 5
  flags = List.filled_by(count, i => steps.has(first + i))
  expect set.count() == steps.size
  expect set.flags(first, count) == flags
  expect set.has_any(Run { from: first, to: first + count }) == flags.has(true)
  if steps.last() is some(last) { expect set.span() == Run { from: steps[0], to: last + 1 } }
}
