// Nested logarithmic codes.
//
// A block's amounts lie between its floor and its peak. A Scale cuts that span into cells of equal
// width on a logarithmic axis, and an amount's code is the number of its cell. At first the cells
// are so narrow that no two amounts share one. Dropping a code's last bit joins the cells in pairs,
// so the shorter code is still right, and stands for a range about twice as wide.

pub const fraction_bits = 52
const one = 1 << fraction_bits

// No code is longer than this.
pub const max_bits = 58

// The bytes that a link carried in one step.
pub type Amount = Int where 0 <= it < 1 << 52
pub type Bits = Int where 0 <= it <= max_bits

pub type Positive = Int where 1 <= it < 1 << 53
pub type Logarithm = Int where 0 <= it < 53 << 52

// Both ends are included.
pub data Bounds { low: Int, high: Int }

// A fixed-point logarithm to base 2, which is exact at powers of two and straight between them.
pub fn logarithm(number: Positive) -> Logarithm {
  exponent = number.bit_width() - 1
  exponent * one + (number << (fraction_bits - exponent)) - one
}

// Returns the largest number whose logarithm is at most `position`.
fn antilogarithm(position: Logarithm) -> Positive {
  claim every number: Positive { (number <= result) == (logarithm(number) <= position) } by bits

  (one + position % one) >> (fraction_bits - position / one)
}

pub type Scale {
  pub readonly floor: Amount,
  pub readonly peak: Amount,
  pub readonly exact_bits: Bits,  // the length of a code that has lost nothing
  bias: Int,
  start: Logarithm,
  end: Logarithm,
  cell: Int,
}
  claim @floor <= @peak and 1 <= @bias <= 1 << 44 and 1 <= @cell <= 1 << 58
  claim @end - @start < @cell << @exact_bits
  claim @cell <= 1 << (fraction_bits + 1 - (@peak + @bias).bit_width())
  claim @start == logarithm(@floor + @bias) and @end == logarithm(@peak + @bias)

pub fn Scale.new(floor: Amount, peak: Amount) -> Scale {
  require floor <= peak
  claim never panics
  claim result.floor == floor and result.peak == peak

  // As in mu-law audio, the bias makes the axis linear below 1/256 of the peak. Without it, one
  // idle step would spend most of the codes on rates that are too small to see.
  bias = 1 + peak / 256
  start = logarithm(floor + bias)
  end = logarithm(peak + bias)
  proof logarithm_rises(floor + bias, peak + bias)

  // Neighboring amounts are closest on the axis at the peak, and no cell may be wider than that.
  closest_shift = fraction_bits + 1 - (peak + bias).bit_width()
  exact_bits = ((end - start) >> closest_shift).bit_width()
  Scale { floor, peak, exact_bits, bias, start, end, cell: ((end - start) >> exact_bits) + 1 }
}

pub spec fn Scale.cell_of(self, amount: Amount) -> Int {
  (logarithm(amount + @bias) - @start) / @cell
}

pub fn Scale.code(self, amount: Amount) -> Int {
  require @floor <= amount <= @peak
  claim 0 <= result < 1 << @exact_bits
  claim result == @cell_of(amount)

  proof logarithm_rises(@floor + @bias, amount + @bias)
  (logarithm(amount + @bias) - @start) / @cell
}

// Returns the amounts that a code may stand for, once its last `shaved` bits are gone. Returns none
// if it's beyond the peak's code.
pub fn Scale.bounds(self, code: Int, shaved: Bits) -> Bounds? {
  require code >= 0, shaved <= @exact_bits

  width = @cell << shaved
  first = @start + code * width
  if first > @end { return none }
  Bounds {
    low: if code == 0 { @floor } else { antilogarithm(first - 1) + 1 - @bias },
    high: antilogarithm(min(first + width - 1, @end)) - @bias,
  }
}

// However many bits are shaved from an amount's code, its range still holds the amount, and
// lies between the floor and the peak.
pub proof fn bounds_hold_the_amount(scale: Scale, amount: Amount, shaved: Bits) {
  require scale.floor <= amount <= scale.peak, shaved <= scale.exact_bits

  claim scale.bounds(scale.code(amount) >> shaved, shaved) is some(bounds)
    and scale.floor <= bounds.low <= amount <= bounds.high <= scale.peak

  logarithm_rises(scale.floor + scale.bias, amount + scale.bias)
  logarithm_rises(amount + scale.bias, scale.peak + scale.bias)
  cells_nest(logarithm(amount + scale.bias) - scale.start, scale.cell, shaved)
  top = scale.peak + scale.bias
  logarithms_are_apart(top, top + 1, top + 1)
}

// A code that has lost nothing stands for just its own amount.
pub proof fn whole_codes_are_exact(scale: Scale, amount: Amount) {
  require scale.floor <= amount <= scale.peak

  claim scale.bounds(scale.code(amount), 0) is some(bounds)
    and bounds.low == amount
    and bounds.high == amount

  bounds_hold_the_amount(scale, amount, 0)
  if scale.bounds(scale.code(amount), 0) is some(bounds) {
    logarithms_are_apart(bounds.low + scale.bias, amount + scale.bias, scale.peak + scale.bias)
    logarithms_are_apart(amount + scale.bias, bounds.high + scale.bias, scale.peak + scale.bias)
  }
}

proof fn logarithms_are_apart(a: Positive, b: Positive, top: Positive) {
  claim if a < b <= top {
    logarithm(a) + (1 << (fraction_bits + 1 - top.bit_width())) <= logarithm(b)
  } by bits
}

proof fn logarithm_rises(a: Positive, b: Positive) {
  claim if a <= b { logarithm(a) <= logarithm(b) } by bits
}

proof fn cells_nest(offset: Int, cell: Int, shaved: Bits) {
  require offset >= 0, cell > 0

  claim 0 <= offset - ((offset / cell) >> shaved) * (cell << shaved) < cell << shaved
}
