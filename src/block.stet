// A block is one link's traffic for a fixed run of steps, such as a day. It has an exact summary,
// and a code for each step, which can be shaved.
//
// On disk, where each number is a varint:
//
//   numbers  the fields of Summary, in order
//   1 byte   how many bits each code still has, plus 128 if there are gaps
//   1 plane  if there are gaps, a 1 for each step that wasn't measured
//   planes   the codes
part proofs/block

import cursor
import leb128
import ./planes { are_planes_of, plane_size }
import ./scale { Amount, Bits, Bounds, Scale, bounds_hold_the_amount, whole_codes_are_exact }

const has_gaps_flag = u8(0x80)

// A day of minutes. The total of that many of the largest Amount fits in an Int.
pub type StepCount = Int where 1 <= it <= 1440

type Natural = Int where it >= 0

pub data Summary {
  number: Natural,    // blocks are counted from 1970
  total: Natural,     // every byte that was counted
  unplaced: Natural,  // the part of the total that's in gaps
  floor: Amount,
  peak: Amount,
  peak_step: Natural,  // the first step that reached the peak
}

// A block that's being filled. A step that's none is a gap: its rate isn't known.
pub data Draft { number: Int, amounts: List<Amount?>, unplaced: Int = 0 }

pub fn Draft.new(number: Int, steps: StepCount) -> Draft {
  Draft { number, amounts: List.filled(steps, none) }
}

pub spec fn sum_of(amounts: [Amount?]) -> Int { amounts.sum(measured => measured else 0) }

// Whether this is the draft's exact total and peak.
pub spec fn Summary.describes(self, draft: Draft) -> Bool {
  @number == draft.number
    and @unplaced == draft.unplaced
    and @total == draft.unplaced + sum_of(draft.amounts)
    and (every measured in draft.amounts {
      if measured is some(amount) { @floor <= amount <= @peak }
    })
    and if every measured in draft.amounts { measured is none } {
      @floor == 0 and @peak == 0 and @peak_step == 0
    } else {
      0 <= @peak_step < draft.amounts.size and draft.amounts[@peak_step] == @peak
    }
}

fn Draft.summary(self) -> Summary {
  claim result.describes(self)

  var total = @unplaced, floor: Amount? = none, peak: Amount = 0, peak_step = 0
  for step, measured in @amounts {
    invariant every done in @amounts[..step] {
      if done is some(seen) { floor is some(lowest) and lowest <= seen <= peak }
    }

    invariant if floor is none {
      peak == 0 and peak_step == 0
    } else {
      0 <= peak_step < step and @amounts[peak_step] == peak
    }

    amount = measured else continue
    total += amount
    if floor is none or amount > peak { (peak, peak_step) = (amount, step) }
    floor = min(floor else amount, amount)
  }

  Summary { number: @number, total, unplaced: @unplaced, floor: floor else 0, peak, peak_step }
}

pub type Block {
  pub readonly summary: Summary,
  pub readonly steps: StepCount,
  pub readonly bits: Bits,
  gaps: List<u8>,  // empty if there are none
  codes: List<u8>,
}
  claim @summary.floor <= @summary.peak and @bits <= Scale(@summary.floor, @summary.peak).exact_bits
  claim @summary.peak_step < @steps
  claim @gaps.is_empty() or @gaps.size == plane_size(@steps)
  claim @codes.size == @bits * plane_size(@steps)

spec fn Draft.gap_flags(self) -> [Int] { @amounts.map(measured => Int(measured is none)) }

// Each step's code, less its last `shaved` bits.
spec fn Draft.codes(self, scale: Scale, shaved: Bits) -> [Int] {
  @amounts.map(measured => scale.cell_of(measured else scale.floor) >> shaved)
}

// Whether the block stands for that traffic, with however many bits it has left.
pub spec fn Block.holds(self, draft: Draft) -> Bool {
  opaque

  claim if result { @summary.describes(draft) and @steps == draft.amounts.size }

  scale = @scale()
  @summary.describes(draft)
    and @steps == draft.amounts.size
    and are_planes_of(@codes, draft.codes(scale, scale.exact_bits - @bits), @bits)
    and if @gaps.is_empty() {
      every measured in draft.amounts { measured is not none }
    } else {
      are_planes_of(@gaps, draft.gap_flags(), 1)
    }
}

// Whether each measured step lies in its range, and just the gaps have none.
pub spec fn ranges_hold(ranges: [Bounds?], amounts: [Amount?]) -> Bool {
  ranges.size == amounts.size and every step, measured in amounts {
    if measured is some(amount) {
      ranges[step] is some(bounds) and bounds.low <= amount <= bounds.high
    } else {
      ranges[step] is none
    }
  }
}

// Returns a block that has lost nothing yet.
pub fn Block.new(draft: Draft) -> Block {
  claim result.holds(draft) and result.is_exact()

  summary = draft.summary()
  scale = Scale(summary.floor, summary.peak)
  codes = draft.amounts.map(measured => scale.code(measured else summary.floor))
  gaps = draft.amounts.map(measured => Int(measured is none))
  prove codes == draft.codes(scale, 0) and gaps == draft.gap_flags()
  Block {
    summary,
    steps: draft.amounts.size,
    bits: scale.exact_bits,
    gaps: if gaps.has(1) { planes.pack(gaps, 1) } else { [] },
    codes: planes.pack(codes, scale.exact_bits),
  }
}

fn Block.scale(self) -> Scale { Scale(@summary.floor, @summary.peak) }

pub fn Block.is_exact(self) -> Bool { @bits == @scale().exact_bits }

pub fn Block.bits_if_shaved(self) -> Bits? {
  if @is_exact() { none } else { @bits }
}

fn Block.is_gap(self, step: Size) -> Bool {
  not @gaps.is_empty() and (@gaps[step / 8] >> (step % 8)) & 1 == 1
}

pub fn Block.measured_steps(self) -> Int {
  claim every draft: Draft {
    if @holds(draft) {
      result == draft.amounts.count(measured => measured is not none)
    }
  } by {
    gaps_are_flagged(self, draft)
  }

  @steps - @gaps.sum(byte => byte.count_ones())
}

// Whether the block has the same summary, and still stands for the same traffic.
pub spec fn Block.is_faded_from(self, before: Block) -> Bool {
  @summary == before.summary and every draft: Draft {
    if before.holds(draft) { @holds(draft) }
  }
}

// Keeps only the first `bits` bits of each code.
pub fn Block.shave_to(edit self, bits: Bits) {
  require bits <= @bits
  claim @summary == old @summary and @bits == bits
  claim if bits == old @bits { self == old self }
  claim every draft: Draft {
    if (old self).holds(draft) { @holds(draft) }
  } by {
    shaving_keeps_the_draft(old self, self, draft)
  }

  @codes.truncate(bits * plane_size(@steps))
  @bits = bits
}

// Returns the range of each step's amount, or none for a gap.
pub fn Block.ranges(self) -> List<Bounds?> {
  // Every true amount lies in its range, which is just that amount until the block is shaved.
  claim every draft: Draft {
    if @holds(draft) {
      ranges_hold(result, draft.amounts) and every range in result {
        if range is some(bounds) {
          @summary.floor <= bounds.low
            and bounds.high <= @summary.peak
            and (bounds.low == bounds.high or not @is_exact())
        }
      }
    }
  } by {
    gaps_are_flagged(self, draft)
    codes_hold_the_amounts(self, draft)
  }

  scale = @scale()
  shaved = scale.exact_bits - @bits
  codes = planes.unpack(@codes, @steps, @bits)
  prove every draft: Draft {
    if @holds(draft) { codes == draft.codes(scale, shaved) }
  }

  List.filled_by(@steps, step => {
    if @is_gap(step) { return none }
    if step == @summary.peak_step { return Bounds { low: @summary.peak, high: @summary.peak } }
    scale.bounds(codes[step], shaved) else panic("no code is above the peak's")
  })
}

// Undoes `Block.new`, so that more steps can be added.
pub fn Block.reopen(self) -> Draft {
  require @is_exact()
  claim every draft: Draft {
    if @holds(draft) { result == draft }
  }

  amounts: List<Amount?> = @ranges().map(range => range.map(bounds => Amount(bounds.low)))
  Draft { number: @summary.number, amounts, unplaced: @summary.unplaced }
}

fn Summary.numbers(self) -> [Int; 6] { [@number, @total, @unplaced, @floor, @peak, @peak_step] }

fn varint_size(number: Int) -> Int { max(number.bit_width(), 1).ceil_div(7) }

// The bytes that the block would take if all of its bits were shaved.
pub fn Block.smallest_size(self) -> Int { @summary.numbers().sum(varint_size) + 1 + @gaps.size }

pub fn Block.size(self) -> Int { @smallest_size() + @codes.size }

spec fn Summary.encoding(self) -> [u8] {
  leb128.encoding(@number)
    + leb128.encoding(@total)
    + leb128.encoding(@unplaced)
    + leb128.encoding(@floor)
    + leb128.encoding(@peak)
    + leb128.encoding(@peak_step)
}

fn Block.flags(self) -> u8 {
  u8(@bits) | if @gaps.is_empty() { 0 } else { has_gaps_flag }
}

pub spec fn encoding(block: Block) -> [u8] {
  opaque

  claim result.size > 0

  block.summary.encoding() + [block.flags()] + block.gaps + block.codes
}

pub fn Block.write(self, edit output: List<u8>) {
  claim output == old output + encoding(self)

  for number in @summary.numbers() { leb128.put(edit output, u64(number)) }
  output.push(@flags())
  output.extend(@gaps)
  output.extend(@codes)
}

type Malformed {}

fn read_number(edit input: cursor.Cursor) -> Natural {
  claim every number: Natural {
    if (old input.rest).starts_with(leb128.encoding(number)) {
      succeeds and result == number and old input.rest == leb128.encoding(number) + input.rest
    }
  }

  Natural.of(input.varint()) else fail Malformed {}
}

fn read_summary(edit input: cursor.Cursor) -> Summary {
  claim every summary: Summary {
    if (old input.rest).starts_with(summary.encoding()) {
      succeeds and result == summary and old input.rest == summary.encoding() + input.rest
    }
  }

  Summary {
    number: read_number(edit input),
    total: read_number(edit input),
    unplaced: read_number(edit input),
    floor: Amount.of(read_number(edit input)) else fail Malformed {},
    peak: Amount.of(read_number(edit input)) else fail Malformed {},
    peak_step: read_number(edit input),
  }
}

fn read_block(edit input: cursor.Cursor, steps: StepCount) -> Block {
  claim every block: Block {
    if block.steps == steps and (old input.rest).starts_with(encoding(block)) {
      succeeds and result == block and old input.rest == encoding(block) + input.rest
    }
  }

  summary = read_summary(edit input)
  flags = input.u8()
  bits = Int(flags & ~has_gaps_flag)
  if summary.floor > summary.peak or summary.peak_step >= steps { fail Malformed {} }
  if bits > Scale(summary.floor, summary.peak).exact_bits { fail Malformed {} }

  gaps = input.bytes(if flags & has_gaps_flag == 0 { 0 } else { plane_size(steps) })
  Block { summary, steps, bits, gaps, codes: input.bytes(bits * plane_size(steps)) }
}

// Reads blocks that were written end to end.
pub fn read_blocks(bytes: [u8], steps: StepCount) -> List<Block>? {
  // Whatever blocks were written read back just as they were.
  claim every written: List<Block> {
    if bytes == written.flat_map(encoding) and written.all(block => block.steps == steps) {
      result == written
    }
  }

  var input = cursor.new(bytes), blocks = List<Block>()
  while not input.is_at_end() {
    invariant every written: List<Block> {
      if bytes == written.flat_map(encoding) and written.all(block => block.steps == steps) {
        blocks.is_prefix_of(written) and input.rest == written[blocks.size..].flat_map(encoding)
      }
    }

    blocks.push(read_block(edit input, steps) catch _ { return none })
  }

  blocks
}
