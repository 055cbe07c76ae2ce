// Why planes read back as the codes that were packed.
part of planes

// The byte that has one bit of a column's codes. There's none above their width.
spec fn byte_at(planes: [u8], stride: Int, width: Int, column: Int, bit: Int) -> u8 {
  if bit < width { planes.get((width - 1 - bit) * stride + column) else 0 } else { 0 }
}

proof fn bits_give_the_code(
  planes: [u8],
  codes: [Int],
  width: Bits,
  column: Size,
  lane: Lane,
  code: Int,
) {
  spec stride = (codes.size + 7) / 8

  require are_planes_of(planes, codes, width),
    column < stride,
    Int.min_value() <= code <= Int.max_value()
  require every bit in 0..64 {
    (code >> bit) & 1 == (byte_at(planes, stride, width, column, bit) >> lane) & 1
  }

  spec packed = code_at(codes, column * 8 + lane)
  claim code == packed
}

proof fn byte_survives(byte: u8, codes: [Int], width: Bits, kept: Bits, column: Int, bit: Bits) {
  require bit < kept <= width, every code in codes { 0 <= code < 1 << width }
  require has_bits(byte, codes, column, width - kept + bit)

  spec shorter = codes.map(code => code >> (width - kept))
  claim has_bits(byte, shorter, column, bit)
}

proof fn ones_add_up(plane: [u8], flags: [Int], size: Int) {
  require 0 <= size <= plane.size, every flag in flags { 0 <= flag <= 1 }
  require every at, byte in plane { has_bits(byte, flags, at, 0) }

  claim plane[..size].sum(byte => byte.count_ones()) == flags[..min(8 * size, flags.size)].sum()

  if size > 0 {
    ones_add_up(plane, flags, size - 1)
    low_ones_add_up(plane[size - 1], flags, size - 1, 8)
  }
}

proof fn low_ones_add_up(byte: u8, flags: [Int], column: Int, bits: Int) {
  require column >= 0, 0 <= bits <= 8, every flag in flags { 0 <= flag <= 1 }
  require has_bits(byte, flags, column, 0)

  claim flags[..min(8 * column + bits, flags.size)].sum()
    == flags[..min(8 * column, flags.size)].sum() + low_ones(byte, bits)

  if bits > 0 {
    low_ones_add_up(byte, flags, column, bits - 1)
    prove low_ones(byte, bits) == low_ones(byte, bits - 1) + ((byte >> (bits - 1)) & 1)
    prove (byte >> (bits - 1)) & 1 == code_at(flags, column * 8 + bits - 1)
  }
}

spec fn low_ones(byte: u8, bits: Bits) -> Int {
  if bits >= 8 { byte.count_ones() } else { (byte & u8((1 << bits) - 1)).count_ones() }
}
