// Works out what's still known about how full a link was in some chosen steps.
//
// No figure falls if a step's amount rises. So each lies between what the low ends of the steps'
// ranges give and what the high ends give. The sum is narrowed further by each block's total.
part proofs/usage

import ./block { Block, Draft, sum_of }
import ./chart
import ./counter { Speed }
import ./meter { StepSeconds }
import ./range { Range }
import ./scale { Amount, Bits }
import ./step_set { StepSet }

pub type Percent = Int where 1 <= it <= 100, "has to be a whole number from 1 to 100"

// A share of a link's speed.
pub data Threshold { speed: Speed, percent: Percent }

// The most bytes that a step can have without being above the threshold.
fn Threshold.bytes(self, step: StepSeconds) -> Int { @speed * @percent * step / 800 }

// These are of the measured steps. The rates are in bits per second.
pub data Figures {
  measured_steps: Int,
  mean: Range,
  p95: Range,
  peak: Range,
  above: Range,  // how many steps were above the threshold
  bits: Bits?,   // the fewest that any of their shaved blocks has left
}

spec fn p95_of(amounts: [Int]) -> Int {
  require not amounts.is_empty()

  amounts.sorted()[(95 * amounts.size + 99) / 100 - 1]
}

spec fn peak_of(amounts: [Int]) -> Int {
  require not amounts.is_empty()

  amounts.sorted()[amounts.size - 1]
}

spec fn holds_rate(rate: Range, bytes: Int, seconds: Int) -> Bool {
  rate.low * seconds <= 8 * bytes <= rate.high * seconds
}

// Whether the true figures of steps that carried these bytes lie in their ranges.
spec fn Figures.holds(self, amounts: [Int], step: StepSeconds, threshold: Threshold) -> Bool {
  above = amounts.count(amount => 100 * 8 * amount > threshold.speed * threshold.percent * step)
  not amounts.is_empty()
    and @measured_steps == amounts.size
    and holds_rate(@mean, amounts.sum(), amounts.size * step)
    and holds_rate(@p95, p95_of(amounts), step)
    and holds_rate(@peak, peak_of(amounts), step)
    and @above.low <= above <= @above.high
}

// The bytes of the steps that are chosen and measured, where `first` is the number of the first.
spec fn picked(amounts: [Amount?], first: Int, chosen: StepSet) -> [Int] {
  if amounts.is_empty() { return [] }
  last = amounts.size - 1
  earlier = picked(amounts[..last], first, chosen)
  if amounts[last] is some(amount) and chosen.has(first + last) {
    earlier + [Int(amount)]
  } else {
    earlier
  }
}

spec fn chosen_in(draft: Draft, chosen: StepSet) -> [Int] {
  picked(draft.amounts, draft.number * draft.amounts.size, chosen)
}

spec fn true_amounts(drafts: [Draft], chosen: StepSet) -> [Int] {
  drafts.flat_map(draft => chosen_in(draft, chosen))
}

spec fn stand_for(blocks: [Block], drafts: [Draft]) -> Bool {
  blocks.size == drafts.size and every i, draft in drafts { blocks[i].holds(draft) }
}

// The bytes of the measured steps among those that were chosen.
type Sample {
  lows: List<Int> = [],
  highs: List<Int> = [],
  sum: Range = Range {},
  bits: Bits? = none,
}

spec fn are_at_most(lows: [Int], highs: [Int]) -> Bool {
  lows.size == highs.size and every i, low in lows { low <= highs[i] }
}

spec fn Sample.holds_each(self, amounts: [Int]) -> Bool {
  are_at_most(@lows, amounts) and are_at_most(amounts, @highs)
}

spec fn Sample.holds(self, amounts: [Int]) -> Bool {
  @holds_each(amounts) and @sum.low <= amounts.sum() <= @sum.high
}

fn Sample.add(edit self, block: Block, chosen: StepSet) {
  claim every draft: Draft, earlier: List<Int> {
    if block.holds(draft) and (old self).holds(earlier) {
      @holds(earlier + chosen_in(draft, chosen))
    }
  }

  first = block.summary.number * block.steps
  is_chosen = chosen.flags(first, block.steps)
  size_before = @lows.size
  var inside = Range {}, rest = Range {}
  for step, range in chart.step_ranges(block) {
    invariant every draft: Draft, earlier: List<Int> {
      if block.holds(draft) and (old self).holds(earlier) {
        @holds_each(earlier + picked(draft.amounts[..step], first, chosen))
      }
    }

    invariant every draft: Draft {
      if block.holds(draft) {
        inside.low <= picked(draft.amounts[..step], first, chosen).sum() <= inside.high
          and rest.low
            <= sum_of(draft.amounts[..step]) - picked(draft.amounts[..step], first, chosen).sum()
            <= rest.high
      }
    }

    bounds = range else continue
    amount = Range { low: bounds.low, high: bounds.high }
    if is_chosen[step] {
      @lows.push(bounds.low)
      @highs.push(bounds.high)
      inside = inside.plus(amount)
    } else {
      rest = rest.plus(amount)
    }
  }

  @sum = @sum.plus(inside.narrowed(rest, block.summary.total - block.summary.unplaced))
  if @lows.size > size_before and not block.is_exact() {
    @bits = min(@bits else block.bits, block.bits)
  }
}

fn Sample.figures(self, step: StepSeconds, threshold: Threshold) -> Figures? {
  claim every amounts: List<Int> {
    if @holds(amounts) {
      if result is some(figures) {
        figures.holds(amounts, step, threshold)
      } else {
        amounts.is_empty()
      }
    }
  } by {
    tops_rise(@lows, amounts, threshold.bytes(step))
    tops_rise(amounts, @highs, threshold.bytes(step))
  }

  count = @lows.size
  if count == 0 { return none }

  limit = threshold.bytes(step)
  low = Top(@lows, limit)
  high = Top(@highs, limit)
  Figures {
    measured_steps: count,
    mean: @sum.rate(count * step),
    p95: Range { low: low.p95, high: high.p95 }.rate(step),
    peak: Range { low: low.peak, high: high.peak }.rate(step),
    above: Range { low: low.above, high: high.above },
    bits: @bits,
  }
}

// The busy end of some amounts.
data Top { p95: Int, peak: Int, above: Int }

fn Top.new(amounts: [Int], limit: Int) -> Top {
  require not amounts.is_empty()
  claim result.p95 == p95_of(amounts) and result.peak == peak_of(amounts)
  claim result.above == amounts.count(amount => amount > limit)

  var rising = copy amounts
  rising.sort_by_int(amount => amount)
  Top {
    p95: rising[(95 * rising.size).ceil_div(100) - 1],
    peak: rising[rising.size - 1],
    above: amounts.count(amount => amount > limit),
  }
}

// Returns none if none of the chosen steps was measured.
pub fn measure(
  blocks: [Block],
  chosen: StepSet,
  step: StepSeconds,
  threshold: Threshold,
) -> Figures? {
  // However much was shaved, each true figure lies in its range.
  claim every drafts: List<Draft> {
    if stand_for(blocks, drafts) {
      if result is some(figures) {
        figures.holds(true_amounts(drafts, chosen), step, threshold)
      } else {
        true_amounts(drafts, chosen).is_empty()
      }
    }
  }

  var sample = Sample {}
  for at, block in blocks {
    invariant every drafts: List<Draft> {
      if stand_for(blocks, drafts) { sample.holds(true_amounts(drafts[..at], chosen)) }
    }

    sample.add(block, chosen)
  }

  sample.figures(step, threshold)
}
