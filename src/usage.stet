// Works out what's still known about how full a link was in some chosen steps.
//
// No figure falls if a step's amount rises. So each lies between what the low ends of the steps'
// ranges give and what the high ends give. The sum is narrowed further by each block's total.
import ./block { Block }
import ./chart { Range }
import ./counter { Speed }
import ./meter { StepSeconds }
import ./scale { Bits }
import ./step_set { StepSet }

pub type Percent = Int where 1 <= it <= 100, "has to be a whole number from 1 to 100"

// A share of a link's speed.
pub data Threshold { speed: Speed, percent: Percent }

// The most bytes that a step can have without being above the threshold.
fn Threshold.bytes(self, step: StepSeconds) -> Int { @speed * @percent * step / 800 }

// These are of the measured steps. The rates are in bits per second.
pub data Figures {
  measured_steps: Int,
  mean: Range,
  p95: Range,
  peak: Range,
  above: Range,  // how many steps were above the threshold
  bits: Bits?,   // the fewest that any of their shaved blocks has left
}

// The bytes of the measured steps among those that were chosen.
type Sample {
  lows: List<Int> = [],
  highs: List<Int> = [],
  sum: Range = Range {},
  bits: Bits? = none,
}

fn Sample.add(edit self, block: Block, is_chosen: [Bool]) {
  size_before = @lows.size
  var chosen = Range {}, rest = Range {}
  for step, range in chart.step_ranges(block) {
    bounds = range else continue
    amount = Range { low: bounds.low, high: bounds.high }
    if is_chosen[step] {
      @lows.push(bounds.low)
      @highs.push(bounds.high)
      chosen = chosen.plus(amount)
    } else {
      rest = rest.plus(amount)
    }
  }

  @sum = @sum.plus(chosen.narrowed(rest, block.summary.total - block.summary.unplaced))
  if @lows.size > size_before and not block.is_exact() {
    @bits = min(@bits else block.bits, block.bits)
  }
}

fn Sample.figures(self, step: StepSeconds, threshold: Threshold) -> Figures? {
  count = @lows.size
  if count == 0 { return none }

  limit = threshold.bytes(step)
  low = Top(@lows, limit)
  high = Top(@highs, limit)
  Figures {
    measured_steps: count,
    mean: @sum.rate(count * step),
    p95: Range { low: low.p95, high: high.p95 }.rate(step),
    peak: Range { low: low.peak, high: high.peak }.rate(step),
    above: Range { low: low.above, high: high.above },
    bits: @bits,
  }
}

// The busy end of some amounts.
data Top { p95: Int, peak: Int, above: Int }

fn Top.new(amounts: [Int], limit: Int) -> Top {
  require not amounts.is_empty()

  var rising = copy amounts
  rising.sort_by_int(amount => amount)
  Top {
    p95: rising[(95 * rising.size).ceil_div(100) - 1],
    peak: rising[rising.size - 1],
    above: amounts.count(amount => amount > limit),
  }
}

// Returns none if none of the chosen steps was measured.
pub fn measure(
  blocks: [Block],
  chosen: StepSet,
  step: StepSeconds,
  threshold: Threshold,
) -> Figures? {
  var sample = Sample {}
  for block in blocks {
    sample.add(block, chosen.flags(block.summary.number * block.steps, block.steps))
  }

  sample.figures(step, threshold)
}
