import ./chart { Rows, Traffic }
import ./scale { Amount }
import ./step_set { Run }
import ./tiny_blocks { Few, grid, shaved_block }

fn steps_between(from: Int, to: Int) -> StepSet {
  var steps = StepSet()
  steps.add(Run { from, to })
  steps
}

fn exactly(value: Int) -> Range { Range { low: value, high: value } }

// In steps of 8 s, a rate in bits per second is the step's bytes.
fn exact_figures(amounts: [Amount?], threshold: Threshold) -> Figures {
  block = shaved_block(0, amounts, scale.max_bits)
  measure([block], steps_between(0, amounts.size), 8, threshold) else panic("nothing measured")
}

fn p95_of_first(count: Size) -> Range {
  exact_figures(List.filled_by(count, i => Amount.of(count - i)), Threshold {
    speed: 1,
    percent: 1,
  }).p95
}

test p95_of_first {
  1   => exactly(1)
  19  => exactly(19)
  20  => exactly(19)
  21  => exactly(20)
  100 => exactly(95)
  101 => exactly(96)
}

test "a step at the threshold isn't above it" {
  expect exact_figures([799, 800, 801], Threshold { speed: 1000, percent: 80 }).above == exactly(1)
  expect exact_figures([799, 800, 801], Threshold { speed: 999, percent: 80 }).above == exactly(2)
}

test "with no bits left, the total still shows that the steps around a burst were quiet" {
  block = shaved_block(0, [10, 9000, 20, 30], 0)
  expect measure([block], steps_between(2, 4), 8, Threshold { speed: 100, percent: 40 })
    == Figures {
      measured_steps: 2,
      mean: Range { low: 10, high: 25 },
      p95: Range { low: 10, high: 40 },
      peak: Range { low: 10, high: 40 },
      above: exactly(0),
      bits: 0,
    }
}

// Works out the figures from each step's bytes, as one would in a spreadsheet.
fn by_hand(steps: [Range], threshold: Threshold) -> Figures {
  lows = steps.map(range => range.low).sorted()
  highs = steps.map(range => range.high).sorted()
  var rank = 1
  while 100 * rank < 95 * steps.size { rank += 1 }

  limit = threshold.speed * threshold.percent * grid.step
  Figures {
    measured_steps: steps.size,
    mean: Range { low: lows.sum(), high: highs.sum() }.rate(steps.size * grid.step),
    p95: Range { low: lows[rank - 1], high: highs[rank - 1] }.rate(grid.step),
    peak: Range { low: lows[steps.size - 1], high: highs[steps.size - 1] }.rate(grid.step),
    above: Range {
      low: lows.count(low => 800 * low > limit),
      high: highs.count(high => 800 * high > limit),
    },
    bits: none,
  }
}

fn Range.is_within(self, other: Range) -> Bool { other.low <= @low and @high <= other.high }

fn expect_within(inner: Figures, outer: Figures) {
  expect inner.measured_steps == outer.measured_steps
  expect inner.mean.is_within(outer.mean) and inner.p95.is_within(outer.p95)
  expect inner.peak.is_within(outer.peak) and inner.above.is_within(outer.above)
}

data Day { amounts: [Amount?; 4], is_chosen: [Bool; 4], unplaced: u32, bits: Few }

test "the ranges hold the truth, and are no wider than a chart's steps give" (
  days: List<Day>,
  threshold: Threshold,
) {
  (is_shaved, is_whole) = each((true, false), (true, true), (false, false))
  var blocks = List<Block>(), chosen = StepSet(), truth = List<Range>(), rows = List<Traffic>()
  for number, day in days {
    bits = if is_shaved { day.bits } else { scale.max_bits }
    blocks.push(shaved_block(number, day.amounts, bits, day.unplaced))
    by_step = Rows { period: grid.block_period(number), seconds: grid.step }
    chart.each_row(blocks[number..], grid, by_step, (row, traffic) => {
      step = row.from / grid.step
      if not day.is_chosen[if is_whole { 0 } else { step % 4 }] { return }
      chosen.add(Run { from: step, to: step + 1 })
      truth.push(exactly(day.amounts[step % 4] else return))
      rows.push(traffic)
    })
  }

  measured = measure(blocks, chosen, grid.step, threshold)
  expect (measured is none) == truth.is_empty()
  figures = measured else return

  exact = by_hand(truth, threshold)
  expect_within(exact, figures)
  expect_within(figures, by_hand(rows.map(row => row.measured), threshold))
  expect figures.bits == rows.filter_map(row => row.bits).min()
  if figures.bits is none { expect figures == exact }
  if is_whole {
    expect figures.mean == exact.mean and figures.peak == exact.peak
  }
}
