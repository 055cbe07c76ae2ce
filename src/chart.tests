import ./scale { Amount }
import ./tiny_blocks { Few, grid, shaved_block }

type Slot = measured(Amount) | gap(unplaced: u32)
data Sample { slots: [Slot; 4], bits: Few, is_missing: Bool }

fn Slot.amount(self) -> Amount? {
  if self is :measured(amount) { amount } else { none }
}

fn Slot.unplaced(self) -> Int {
  if self is :gap(bytes) { bytes } else { 0 }
}

fn Range.holds(self, value: Int) -> Bool { @low <= value <= @high }

test "every row's ranges hold the truth, and rows of whole blocks are exact" (
  samples: List<Sample>,
  first_step: Few,
  extra_steps: Few,
) {
  var blocks = List<Block>(), slots = List<Slot>()
  for number, sample in samples {
    if sample.is_missing {
      slots.grow_by(4, :gap(0))
    } else {
      slots.extend(sample.slots)
      unplaced = sample.slots.sum(slot => slot.unplaced())
      blocks.push(
        shaved_block(number, sample.slots.map(slot => slot.amount()), sample.bits, unplaced)
      )
    }
  }

  period = Period { from: 10 * min(first_step, slots.size), to: 10 * slots.size }
  var reached = period.from
  each_row(blocks, grid, Rows { period, seconds: 10 + 10 * extra_steps }, (row, traffic) => {
    expect row.from == reached
    reached = row.to

    in_row = slots[row.from / 10..row.to / 10]
    amounts = in_row.filter_map(slot => slot.amount())
    unplaced = in_row.sum(slot => slot.unplaced())
    expect traffic.measured_steps == amounts.size and traffic.measured.holds(amounts.sum())
    expect traffic.total().holds(amounts.sum() + unplaced)
    expect traffic.peak.holds(amounts.max() else 0)
    if row.from % 40 == 0 and row.to % 40 == 0 {
      expect traffic.total().low == traffic.total().high and traffic.peak.low == traffic.peak.high
    }
  })

  expect reached == period.to
}

test "with no bits left, the total still narrows the steps around a burst" {
  block = shaved_block(0, [10, 9000, 20, 30], 0)
  expect Decoded(block).part(2, 4).measured == Range { low: 20, high: 50 }
  expect Decoded(block).part(2, 4).peak == Range { low: 10, high: 40 }
  expect Decoded(block).part(0, 2).peak == Range.exactly(9000)
}

test default_row_steps {
  1, 288       => 1
  288, 288     => 6
  2016, 288    => 48
  105_120, 288 => 2304
}
