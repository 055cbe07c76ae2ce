// The least and the most that a figure can be, given the bits that are left.

// Years of a fast link's bytes don't fit in an Int.
pub data Range { low: i128 = 0, high: i128 = 0 }

pub fn Range.exactly(bytes: Int) -> Range { Range { low: bytes, high: bytes } }

pub fn Range.plus(self, other: Range) -> Range {
  Range { low: @low + other.low, high: @high + other.high }
}

pub fn Range.larger(self, other: Range) -> Range {
  Range { low: max(@low, other.low), high: max(@high, other.high) }
}

// Narrows the range of one part of an exact total, by the range of the rest.
pub fn Range.narrowed(self, rest: Range, total: Int) -> Range {
  Range { low: max(@low, total - rest.high), high: min(@high, total - rest.low) }
}

// Converts bytes to bits per second, rounding outward.
pub fn Range.rate(self, seconds: Int) -> Range {
  require seconds > 0, @low >= 0

  Range { low: @low * 8 / seconds, high: (@high * 8 + seconds - 1) / seconds }
}

expect Range { low: 100, high: 100 }.rate(300) == Range { low: 2, high: 3 }
