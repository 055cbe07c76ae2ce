// Works out what's still known about each row of a chart.
part proofs/chart

import ./block { Block, Draft, ranges_hold, sum_of }
import ./catalog { Grid, Period, all_time }
import ./range { Range }
import ./refusal { Refusal }
import ./scale { Amount, Bits, Bounds }

const default_row_count = 48

// What's known about a run of steps. The ranges are in bytes.
pub data Traffic {
  measured_steps: Int = 0,
  measured: Range = Range {},
  unplaced: Range = Range {},
  peak: Range = Range {},  // of one measured step
  bits: Bits? = none,      // the fewest that any of its shaved blocks has left
}

spec fn count_of(amounts: [Amount?]) -> Int { amounts.count(measured => measured is not none) }

spec fn peak_of(amounts: [Amount?]) -> Int {
  claim result >= 0 and every measured in amounts { (measured else 0) <= result }
  claim result == 0 or any measured in amounts { (measured else 0) == result }

  if amounts.is_empty() { return 0 }
  max(peak_of(amounts[..amounts.size - 1]), Int(amounts[amounts.size - 1] else 0))
}

// Whether the sum and the peak of these steps lie in their ranges.
pub spec fn Traffic.holds(self, amounts: [Amount?]) -> Bool {
  @measured_steps == count_of(amounts)
    and @measured.low <= sum_of(amounts) <= @measured.high
    and @peak.low <= peak_of(amounts) <= @peak.high
}

pub fn Traffic.total(self) -> Range { @measured.plus(@unplaced) }

// Rates are of the measured steps, so there has to be one.
pub fn Traffic.mean_rate(self, step: Int) -> Range {
  claim every amounts: List<Amount?> {
    if @holds(amounts) {
      result.low * (count_of(amounts) * step)
        <= 8 * sum_of(amounts)
        <= result.high * (count_of(amounts) * step)
    }
  }

  @measured.rate(@measured_steps * step)
}

pub fn Traffic.peak_rate(self, step: Int) -> Range {
  claim every amounts: List<Amount?> {
    if @holds(amounts) {
      result.low * step <= 8 * peak_of(amounts) <= result.high * step
    }
  }

  @peak.rate(step)
}

fn Traffic.add(edit self, other: Traffic) {
  @measured_steps += other.measured_steps
  @measured = @measured.plus(other.measured)
  @unplaced = @unplaced.plus(other.unplaced)
  @peak = @peak.larger(other.peak)
  if other.bits is some(bits) { @bits = min(@bits else bits, bits) }
}

fn whole_block(block: Block) -> Traffic {
  // However much was shaved, the total and the peak are exact.
  claim every draft: Draft {
    if block.holds(draft) {
      result.holds(draft.amounts) and result.unplaced.low == draft.unplaced
    }
  }

  claim result.measured.low == result.measured.high and result.peak.low == result.peak.high
  claim result.unplaced.low == result.unplaced.high

  summary = block.summary
  Traffic {
    measured_steps: block.measured_steps(),
    measured: Range.exactly(summary.total - summary.unplaced),
    unplaced: Range.exactly(summary.unplaced),
    peak: Range.exactly(summary.peak),
    bits: block.bits_if_shaved(),
  }
}

// When steps' ranges are added up, the peak is no further above its low end than the sum is.
spec fn Traffic.holds_by_steps(self, amounts: [Amount?]) -> Bool {
  @holds(amounts) and peak_of(amounts) - @peak.low <= sum_of(amounts) - @measured.low
}

fn sum_of_steps(ranges: [Bounds?]) -> Traffic {
  claim result.measured.low == ranges.sum(range => range?.low else 0)
  claim result.measured.high == ranges.sum(range => range?.high else 0)
  claim every amounts: List<Amount?> {
    if ranges_hold(ranges, amounts) { result.holds_by_steps(amounts) }
  }

  var traffic = Traffic {}
  for range in ranges {
    bounds = range else continue
    step = Range { low: bounds.low, high: bounds.high }
    traffic.add(Traffic { measured_steps: 1, measured: step, peak: step })
  }

  traffic
}

// A block whose codes have been read, for the rows that have only a part of it.
type Decoded { whole: Traffic, ranges: List<Bounds?>, sum: Range }
  claim @sum.low == @ranges.sum(range => range?.low else 0)
  claim @sum.high == @ranges.sum(range => range?.high else 0)

spec fn Decoded.holds(self, amounts: [Amount?]) -> Bool {
  ranges_hold(@ranges, amounts) and @whole.measured.low == sum_of(amounts)
}

fn Decoded.new(block: Block) -> Decoded {
  claim every draft: Draft {
    if block.holds(draft) { result.holds(draft.amounts) }
  }

  ranges = block.ranges()
  sum = sum_of_steps(ranges).measured
  Decoded { whole: whole_block(block), ranges, sum }
}

fn Decoded.part(self, start: Size, end: Size) -> Traffic {
  require start <= end <= @ranges.size
  claim every amounts: List<Amount?> {
    if @holds(amounts) { result.holds(amounts[start..end]) }
  } by {
    the_rest_is_bounded(@ranges, amounts, start, end)
    mean_is_at_most_peak(amounts[start..end])
  }

  var part = sum_of_steps(@ranges[start..end])
  prove every amounts: List<Amount?> {
    if @holds(amounts) { part.holds_by_steps(amounts[start..end]) }
  }

  coded = part.measured
  rest = Range { low: @sum.low - coded.low, high: @sum.high - coded.high }
  part.measured = coded.narrowed(rest, Int(@whole.measured.low))
  part.bits = @whole.bits

  // The peak is at least the mean, and no step is further above its low end than the sum is.
  if part.measured_steps > 0 {
    part.peak = Range {
      low: max(part.peak.low, part.measured.low / part.measured_steps),
      high: min(part.peak.high, part.peak.low + part.measured.high - coded.low),
    }
  }

  // The unplaced bytes may be in any of the block's gaps.
  gaps = end - start - part.measured_steps
  if gaps > 0 { part.unplaced.high = @whole.unplaced.high }
  if gaps == @ranges.size - @whole.measured_steps { part.unplaced.low = @whole.unplaced.low }
  part
}

// Returns the bytes that a chart with one step to a row gives each step, or none for a gap.
pub fn step_ranges(block: Block) -> List<Bounds?> {
  claim every draft: Draft {
    if block.holds(draft) { ranges_hold(result, draft.amounts) }
  }

  decoded = Decoded(block)
  List.filled_by(block.steps, step => {
    row = decoded.part(step, step + 1)
    if row.measured_steps == 0 { return none }
    Bounds { low: Int(row.measured.low), high: Int(row.measured.high) }
  })
}

// A period, cut into rows of so many seconds. The last may be shorter. All are whole steps.
pub data Rows { period: Period, seconds: Int }

// What the user asked for. Whatever is left out is chosen to suit the blocks.
pub data Request { from: Int?, to: Int?, row_seconds: Int? }

pub fn Request.period(self) -> Period {
  Period { from: @from else all_time.from, to: @to else all_time.to }
}

// `blocks` are those that overlap the request's period.
pub fn Request.rows(self, blocks: [Block], grid: Grid) -> Rows {
  first = blocks.first() else fail Refusal.nothing_recorded
  from = @from else grid.block_period(first.summary.number).from
  to = @to else grid.block_period(blocks[blocks.size - 1].summary.number).to
  period = Period { from: from.round_down(grid.step), to: to.round_up(grid.step) }
  steps = (period.to - period.from) / grid.step
  seconds = @row_seconds else (default_row_steps(steps, grid.block_steps) * grid.step)
  if seconds % grid.step != 0 { fail Refusal.uneven_rows }
  Rows { period, seconds }
}

// Rows that are made of whole blocks are exact, so a row either divides a block or is several.
fn default_row_steps(steps: Int, block_steps: Int) -> Int {
  var row_steps = steps.ceil_div(default_row_count)
  if row_steps > block_steps { return row_steps.round_up(block_steps) }
  while block_steps % row_steps != 0 { row_steps += 1 }
  row_steps
}

// Whether the blocks stand for these drafts, which are on the grid and in order.
spec fn stand_for(blocks: [Block], drafts: [Draft], grid: Grid) -> Bool {
  blocks.size == drafts.size and every i, draft in drafts {
    blocks[i].holds(draft)
      and draft.amounts.size == grid.block_steps
      and every earlier in 0..i { drafts[earlier].number < draft.number }
  }
}

// The draft's steps that lie in the row.
spec fn steps_in(draft: Draft, grid: Grid, row: Period) -> [Amount?] {
  first = draft.number * grid.block_steps
  start = min(max(row.from / grid.step - first, 0), draft.amounts.size)
  end = min(max(row.to / grid.step - first, start), draft.amounts.size)
  draft.amounts[start..end]
}

spec fn true_steps(drafts: [Draft], grid: Grid, row: Period) -> [Amount?] {
  drafts.flat_map(draft => steps_in(draft, grid, row))
}

spec fn is_whole_steps(period: Period, grid: Grid) -> Bool {
  period.from % grid.step == 0 and period.to % grid.step == 0
}

// How far a chart has got through its blocks. `decoded` is the next one, if a row had part of it.
type Walk { next: Size = 0, decoded: Decoded? = none }

spec fn Walk.is_at(self, time: Int, drafts: [Draft], grid: Grid) -> Bool {
  @next <= drafts.size
    and (every i in 0..@next {
      (drafts[i].number + 1) * (grid.step * grid.block_steps) <= time
    })
    and if @decoded is some(decoded) {
      @next < drafts.size and decoded.holds(drafts[@next].amounts)
    } else {
      true
    }
}

fn Walk.read_row(edit self, blocks: [Block], grid: Grid, row: Period) -> Traffic {
  proved require is_whole_steps(row, grid), row.from < row.to
  claim every drafts: List<Draft> {
    if stand_for(blocks, drafts, grid) and (old self).is_at(row.from, drafts, grid) {
      result.holds(true_steps(drafts, grid, row)) and @is_at(row.to, drafts, grid)
    }
  }

  prove every drafts: List<Draft> {
    if stand_for(blocks, drafts, grid) and @is_at(row.from, drafts, grid) {
      true_steps(drafts[..@next], grid, row).is_empty()
    }
  } by {
    others_add_nothing(drafts[..@next], grid, row)
  }

  var traffic = Traffic {}
  while blocks.get(@next) is some(block) {
    invariant every drafts: List<Draft> {
      if stand_for(blocks, drafts, grid) and (old self).is_at(row.from, drafts, grid) {
        traffic.holds(true_steps(drafts[..@next], grid, row)) and @is_at(row.to, drafts, grid)
      }
    }

    share = share_of(block, edit @decoded, grid, row)
    traffic.add(share)
    prove every drafts: List<Draft> {
      if stand_for(blocks, drafts, grid) and (old self).is_at(row.from, drafts, grid) {
        traffic.holds(true_steps(drafts[..@next + 1], grid, row))
      }
    } by {
      prove share.holds(steps_in(drafts[@next], grid, row))
      one_more_block(drafts, @next, grid, row)
    }

    if grid.block_period(block.summary.number).to > row.to {
      prove every drafts: List<Draft> {
        if stand_for(blocks, drafts, grid) {
          true_steps(drafts, grid, row) == true_steps(drafts[..@next + 1], grid, row)
        }
      } by {
        later_ones_add_nothing(blocks, drafts, @next, grid, row)
      }

      break
    }

    @next += 1
    @decoded = none
  }

  traffic
}

// Returns the part of a block that lies in the row.
fn share_of(block: Block, edit decoded: Decoded?, grid: Grid, row: Period) -> Traffic {
  proved require is_whole_steps(row, grid)
  claim every draft: Draft {
    if block.holds(draft) and block.steps == grid.block_steps and is_cache_of(old decoded, draft) {
      result.holds(steps_in(draft, grid, row)) and is_cache_of(decoded, draft)
    }
  } by {
    seconds_are_steps(row.from, draft.number, grid)
    seconds_are_steps(row.to, draft.number, grid)
  }

  span = grid.block_period(block.summary.number)
  if row.from <= span.from and span.to <= row.to { return whole_block(block) }
  if not row.overlaps(span) { return Traffic {} }

  if decoded is none { decoded = Decoded(block) }
  start = (max(row.from, span.from) - span.from) / grid.step
  end = (min(row.to, span.to) - span.from) / grid.step
  (decoded else panic("it's decoded by now")).part(start, end)
}

spec fn is_cache_of(decoded: Decoded?, draft: Draft) -> Bool {
  cached = decoded else return true
  cached.holds(draft.amounts)
}

// Calls `visit` for each row, in order. The blocks have to be in order too.
pub fn each_row<E>(blocks: [Block], grid: Grid, rows: Rows, visit: fn(Period, Traffic) fails E) {
  require rows.seconds > 0, rows.seconds % grid.step == 0
  require rows.period.from % grid.step == 0, rows.period.to % grid.step == 0

  // Every row's ranges hold the true sum and peak of its steps.
  claim before show(row, traffic, _) {
    every drafts: List<Draft> {
      if stand_for(blocks, drafts, grid) { traffic.holds(true_steps(drafts, grid, row)) }
    }
  }

  var walk = Walk {}, from = rows.period.from
  while from < rows.period.to {
    invariant from % grid.step == 0
    invariant every drafts: List<Draft> {
      if stand_for(blocks, drafts, grid) { walk.is_at(from, drafts, grid) }
    }

    row = Period { from, to: min(from + rows.seconds, rows.period.to) }
    show(row, walk.read_row(blocks, grid, row), visit)
    from = row.to
  }
}

// Gives the calls of `visit` a name that a claim can use.
fn show<E>(row: Period, traffic: Traffic, visit: fn(Period, Traffic) fails E) {
  visit(row, traffic)
}
