fn check_every_length(floor: Amount, amount: Amount, peak: Amount) {
  scale = Scale(floor, peak)
  code = scale.code(amount)
  expect code.bit_width() <= scale.exact_bits

  var finer = Bounds { low: amount, high: amount }
  expect scale.bounds(code, 0) == finer
  for shaved in 1..=scale.exact_bits {
    coarser = scale.bounds(code >> shaved, shaved) else panic("a real code has bounds")
    expect coarser.low <= finer.low and finer.high <= coarser.high
    finer = coarser
  }

  expect finer == Bounds { low: floor, high: peak }
}

test "a whole code is exact, and each shorter one's range holds the last" (
  a: Amount,
  b: Amount,
  c: Amount,
) {
  sorted = [a, b, c].sorted()
  check_every_length(sorted[0], sorted[1], sorted[2])
}

test "amounts around each power of two" {
  largest = (1 << 52) - 1
  for power in 1..52 {
    for amount in (1 << power) - 1..=(1 << power) + 1 {
      check_every_length(0, amount, largest)
      check_every_length(0, amount, amount)
      check_every_length(amount - 1, amount, amount + 1)
    }
  }
}

test "eight bits place any rate above a sixteenth of the peak within 5%" {
  peak = 37_500_000_000
  scale = Scale(0, peak)
  shaved = scale.exact_bits - 8
  for amount in peak / 16..peak by peak / 1000 {
    bounds = scale.bounds(scale.code(amount) >> shaved, shaved) else panic("no bounds")
    expect (bounds.high - bounds.low) * 20 <= amount
  }
}

expect Scale(700, 700).exact_bits == 0
