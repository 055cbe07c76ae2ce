// Works out what's still known about each row of a chart.
part proofs/chart

import ./block { Block, Draft, ranges_hold, sum_of }
import ./catalog { Grid, Period, all_time }
import ./scale { Amount, Bits, Bounds }

const default_row_count = 48

// Years of a fast link's bytes don't fit in an Int.
pub data Range { low: i128 = 0, high: i128 = 0 }

fn Range.exactly(bytes: Int) -> Range { Range { low: bytes, high: bytes } }

fn Range.plus(self, other: Range) -> Range {
  Range { low: @low + other.low, high: @high + other.high }
}

fn Range.larger(self, other: Range) -> Range {
  Range { low: max(@low, other.low), high: max(@high, other.high) }
}

// Narrows the range of one part of an exact total, by the range of the rest.
fn Range.narrowed(self, rest: Range, total: Int) -> Range {
  Range { low: max(@low, total - rest.high), high: min(@high, total - rest.low) }
}

// Converts bytes to bits per second, rounding outward.
fn Range.rate(self, seconds: Int) -> Range {
  require seconds > 0, @low >= 0

  Range { low: @low * 8 / seconds, high: (@high * 8 + seconds - 1) / seconds }
}

// What's known about a run of steps. The ranges are in bytes.
pub data Traffic {
  measured_steps: Int = 0,
  measured: Range = Range {},
  unplaced: Range = Range {},
  peak: Range = Range {},  // of one measured step
  bits: Bits? = none,      // the fewest that any of its shaved blocks has left
}

spec fn count_of(amounts: [Amount?]) -> Int { amounts.count(measured => measured is not none) }

spec fn peak_of(amounts: [Amount?]) -> Int {
  claim result >= 0 and every measured in amounts { (measured else 0) <= result }
  claim result == 0 or any measured in amounts { (measured else 0) == result }

  if amounts.is_empty() { return 0 }
  max(peak_of(amounts[..amounts.size - 1]), Int(amounts[amounts.size - 1] else 0))
}

// Whether the sum and the peak of these steps lie in their ranges.
pub spec fn Traffic.holds(self, amounts: [Amount?]) -> Bool {
  @measured_steps == count_of(amounts)
    and @measured.low <= sum_of(amounts) <= @measured.high
    and @peak.low <= peak_of(amounts) <= @peak.high
}

pub fn Traffic.total(self) -> Range { @measured.plus(@unplaced) }

// Rates are of the measured steps, so there has to be one.
pub fn Traffic.mean_rate(self, step: Int) -> Range {
  claim every amounts: List<Amount?> {
    if @holds(amounts) {
      result.low * (count_of(amounts) * step)
        <= 8 * sum_of(amounts)
        <= result.high * (count_of(amounts) * step)
    }
  }

  @measured.rate(@measured_steps * step)
}

pub fn Traffic.peak_rate(self, step: Int) -> Range {
  claim every amounts: List<Amount?> {
    if @holds(amounts) {
      result.low * step <= 8 * peak_of(amounts) <= result.high * step
    }
  }

  @peak.rate(step)
}

fn Traffic.add(edit self, other: Traffic) {
  @measured_steps += other.measured_steps
  @measured = @measured.plus(other.measured)
  @unplaced = @unplaced.plus(other.unplaced)
  @peak = @peak.larger(other.peak)
  if other.bits is some(bits) { @bits = min(@bits else bits, bits) }
}

fn whole_block(block: Block) -> Traffic {
  // However much was shaved, the total and the peak are exact.
  claim every draft: Draft {
    if block.holds(draft) {
      result.holds(draft.amounts) and result.unplaced.low == draft.unplaced
    }
  }

  claim result.measured.low == result.measured.high and result.peak.low == result.peak.high
  claim result.unplaced.low == result.unplaced.high

  summary = block.summary
  Traffic {
    measured_steps: block.measured_steps(),
    measured: Range.exactly(summary.total - summary.unplaced),
    unplaced: Range.exactly(summary.unplaced),
    peak: Range.exactly(summary.peak),
    bits: if block.is_exact() { none } else { block.bits },
  }
}

// When steps' ranges are added up, the peak is no further above its low end than the sum is.
spec fn Traffic.holds_by_steps(self, amounts: [Amount?]) -> Bool {
  @holds(amounts) and peak_of(amounts) - @peak.low <= sum_of(amounts) - @measured.low
}

fn sum_of_steps(ranges: [Bounds?]) -> Traffic {
  claim result.measured.low == ranges.sum(range => range?.low else 0)
  claim result.measured.high == ranges.sum(range => range?.high else 0)
  claim every amounts: List<Amount?> {
    if ranges_hold(ranges, amounts) { result.holds_by_steps(amounts) }
  }

  var traffic = Traffic {}
  for at, range in ranges {
    invariant traffic.measured.low == ranges[..at].sum(done => done?.low else 0)
    invariant traffic.measured.high == ranges[..at].sum(done => done?.high else 0)
    invariant every amounts: List<Amount?> {
      if ranges_hold(ranges, amounts) { traffic.holds_by_steps(amounts[..at]) }
    }

    bounds = range else continue
    step = Range { low: bounds.low, high: bounds.high }
    traffic.add(Traffic { measured_steps: 1, measured: step, peak: step })
  }

  traffic
}

// A block whose codes have been read, for the rows that have only a part of it.
type Decoded { whole: Traffic, ranges: List<Bounds?>, sum: Range }
  claim @sum.low == @ranges.sum(range => range?.low else 0)
  claim @sum.high == @ranges.sum(range => range?.high else 0)

spec fn Decoded.holds(self, amounts: [Amount?]) -> Bool {
  ranges_hold(@ranges, amounts) and @whole.measured.low == sum_of(amounts)
}

fn Decoded.new(block: Block) -> Decoded {
  claim every draft: Draft {
    if block.holds(draft) { result.holds(draft.amounts) }
  }

  ranges = block.ranges()
  sum = sum_of_steps(ranges).measured
  Decoded { whole: whole_block(block), ranges, sum }
}

fn Decoded.part(self, start: Size, end: Size) -> Traffic {
  require start <= end <= @ranges.size
  claim every amounts: List<Amount?> {
    if @holds(amounts) { result.holds(amounts[start..end]) }
  } by {
    the_rest_is_bounded(@ranges, amounts, start, end)
    mean_is_at_most_peak(amounts[start..end])
  }

  var part = sum_of_steps(@ranges[start..end])
  prove every amounts: List<Amount?> {
    if @holds(amounts) { part.holds_by_steps(amounts[start..end]) }
  } by {
    prove ranges_hold(@ranges[start..end], amounts[start..end])
  }

  coded = part.measured
  rest = Range { low: @sum.low - coded.low, high: @sum.high - coded.high }
  part.measured = coded.narrowed(rest, Int(@whole.measured.low))
  part.bits = @whole.bits

  // The peak is at least the mean, and no step is further above its low end than the sum is.
  if part.measured_steps > 0 {
    part.peak = Range {
      low: max(part.peak.low, part.measured.low / part.measured_steps),
      high: min(part.peak.high, part.peak.low + part.measured.high - coded.low),
    }
  }

  // The unplaced bytes may be in any of the block's gaps.
  gaps = end - start - part.measured_steps
  if gaps > 0 { part.unplaced.high = @whole.unplaced.high }
  if gaps == @ranges.size - @whole.measured_steps { part.unplaced.low = @whole.unplaced.low }
  part
}

// A period, cut into rows of so many seconds. The last may be shorter. All are whole steps.
pub data Rows { period: Period, seconds: Int }

// What the user asked for. Whatever is left out is chosen to suit the blocks.
pub data Request { from: Int?, to: Int?, row_seconds: Int? }

pub table BadRequest | message: Str {
  uneven_rows        | "--every has to be a whole number of the file's steps"
  nothing_recorded   | "the link has no history in that period"
}

pub fn Request.period(self) -> Period {
  Period { from: @from else all_time.from, to: @to else all_time.to }
}

// `blocks` are those that overlap the request's period.
pub fn Request.rows(self, blocks: [Block], grid: Grid) -> Rows {
  first = blocks.first() else fail BadRequest.nothing_recorded
  from = @from else grid.block_period(first.summary.number).from
  to = @to else grid.block_period(blocks[blocks.size - 1].summary.number).to
  period = Period { from: from.round_down(grid.step), to: to.round_up(grid.step) }
  steps = (period.to - period.from) / grid.step
  seconds = @row_seconds else (default_row_steps(steps, grid.block_steps) * grid.step)
  if seconds % grid.step != 0 { fail BadRequest.uneven_rows }
  Rows { period, seconds }
}

// Rows that are made of whole blocks are exact, so a row either divides a block or is several.
fn default_row_steps(steps: Int, block_steps: Int) -> Int {
  var row_steps = steps.ceil_div(default_row_count)
  if row_steps > block_steps { return row_steps.round_up(block_steps) }
  while block_steps % row_steps != 0 { row_steps += 1 }
  row_steps
}

// Calls `visit` for each row, in order. The blocks have to be in order too.
pub fn each_row<E>(blocks: [Block], grid: Grid, rows: Rows, visit: fn(Period, Traffic) fails E) {
  var next = 0, decoded: Decoded? = none, from = rows.period.from
  while from < rows.period.to {
    row = Period { from, to: min(from + rows.seconds, rows.period.to) }
    var traffic = Traffic {}
    while blocks.get(next) is some(block) {
      span = grid.block_period(block.summary.number)
      if row.from <= span.from and span.to <= row.to {
        traffic.add(whole_block(block))
      } else if row.overlaps(span) {
        if decoded is none { decoded = Decoded(block) }
        start = (max(row.from, span.from) - span.from) / grid.step
        end = (min(row.to, span.to) - span.from) / grid.step
        traffic.add((decoded else panic("it's decoded by now")).part(start, end))
      }

      if span.to > row.to { break }
      next += 1
      decoded = none
    }

    visit(row, traffic)
    from = row.to
  }
}
