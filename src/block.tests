type Amounts = List<Amount?> where 1 <= it.size <= 40

fn written(block: Block) -> List<u8> {
  var bytes = List<u8>()
  block.write(edit bytes)
  bytes
}

test "the format, worked by hand" {
  // With the bias, the amounts are 1, 4 and 2, whose logarithms are 0, 2 and 1. Cut into 16 cells,
  // that gives the codes 0, 15 and 7.
  var block = Block(Draft { number: 9, amounts: [0, 3, none, 1], unplaced: 2 })
  expect written(block) == [9, 6, 2, 0, 3, 1, 0x84, 0b0100, 0b0010, 0b1010, 0b1010, 0b1010]
  block.shave_to(1)
  expect written(block) == [9, 6, 2, 0, 3, 1, 0x81, 0b0100, 0b0010]
}

test "through every shave, the total and peak are exact and the ranges hold the truth" (
  amounts: Amounts,
  unplaced: u32,
) {
  measured = amounts.filter_map(amount => amount)
  var block = Block(Draft { number: 20_000, amounts, unplaced })
  for bits in reverse 0..=block.bits {
    block.shave_to(bits)
    expect read_blocks(written(block), amounts.size) is some([same]) and same == block
    expect written(block).size == block.size()

    expect block.summary.total == measured.sum() + unplaced
    expect block.summary.peak == (measured.max() else 0)
    expect measured.is_empty() or amounts.find(measured.max()) == block.summary.peak_step
    expect block.measured_steps() == measured.size
    for step, range in block.ranges() {
      if amounts[step] is some(amount) {
        expect range is some(bounds) and bounds.low <= amount <= bounds.high
      } else {
        expect range is none
      }
    }
  }

  expect block.size() == block.smallest_size()
}

test "a block that hasn't been shaved reopens as it was" (amounts: Amounts, unplaced: u32) {
  draft = Draft { number: 1, amounts, unplaced }
  expect Block(draft).reopen() == draft
}

test "a block that's cut short or impossible is refused" {
  bytes = written(Block(Draft { number: 9, amounts: [0, 3000, none, 1] }))
  for size in 1..bytes.size { expect read_blocks(bytes[..size], 4) is none }
  expect read_blocks([9, 6, 0, 4, 3, 1, 0], 4) is none      // The floor is above the peak.
  expect read_blocks([9, 6, 0, 0, 3, 4, 0], 4) is none      // The peak is past the end.
  expect read_blocks([9, 12, 0, 3, 3, 0, 1, 0], 4) is none  // A flat block has no bits.
}
