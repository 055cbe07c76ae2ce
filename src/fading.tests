import ./block { Draft }

const policy = Policy {
  newest_block: 1000,
  open_block: 1000,
  grid: Grid { step: 5, block_steps: 2 },
  pinned: [],
  full_step: 1 << 40,
}

fn block_of(age: Int, peak: Int) -> Block {
  Block(Draft { number: 1000 - age, amounts: [0, peak] })
}

fn bits_at_level_20(age: Int, peak: Int) -> Int {
  var block = block_of(age, peak)
  policy.shave(edit block, 20 * one_bit)
  block.bits
}

test bits_at_level_20 {
  0, 1 << 40   => 44
  1, 1 << 40   => 19
  3, 1 << 40   => 18
  511, 1 << 40 => 11
  511, 1 << 36 => 9
  511, 1 << 20 => 7
}

test "the level that's chosen frees enough, and the one above it doesn't" (
  ages: List<u8>,
  bytes: u8,
) {
  blocks = ages.map(age => block_of(1 + Int(age), 1 << 30))
  var survey = Survey(4096)
  for block in blocks { survey.add(block, policy) }
  level = survey.level_freeing(1 + Int(bytes))
  expect level == 0 or freed_at(blocks, level) > bytes
  expect freed_at(blocks, level + 1) <= bytes
}

fn freed_at(blocks: [Block], level: Size) -> Int {
  blocks.sum(block => {
    var shaved = copy block
    policy.shave(edit shaved, level)
    block.size() - shaved.size()
  })
}

test "a pin protects each block that it touches, and no other" {
  pinning = Policy { ..policy, pinned: [Period { from: 29, to: 40 }] }
  protected = [1, 2, 3, 4].map(number => pinning.protects(block_of(1000 - number, 9)))
  expect protected == [false, true, true, false]
}
