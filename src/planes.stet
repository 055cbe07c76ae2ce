// Codes stored as bit planes: the first bit of every code, then the second bit of every code, and
// so on. Shaving the last bit from all of them is then just cutting off the last plane.
//
// In a plane, code i has bit i % 8 of byte i / 8. Both directions move 8 codes by 8 planes at a
// time, as a matrix of bits in one word.
import ./scale { Bits }

// The size in bytes of one plane of `count` codes.
pub fn plane_size(count: Size) -> Size { (count + 7) / 8 }

// Returns the planes of the low `width` bits of the codes, highest first.
pub fn pack(codes: [Int], width: Bits) -> List<u8> {
  stride = plane_size(codes.size)
  var planes = List.filled(stride * width, u8(0))
  for column in 0..stride {
    var group = [0; 8]
    for i, code in codes[column * 8..].first_items(8) { group[i] = code }

    for low_bit in 0..width by 8 {
      var by_code = u64(0)
      for i in 0..8 { by_code |= u64(u8.wrap(group[i] >> low_bit)) << (8 * i) }
      by_plane = transpose(by_code)
      for i in 0..min(8, width - low_bit) {
        planes[(width - 1 - low_bit - i) * stride + column] = u8.wrap(by_plane >> (8 * i))
      }
    }
  }

  planes
}

// Returns the `count` codes that `width` planes hold.
pub fn unpack(planes: [u8], count: Size, width: Bits) -> List<Int> {
  require planes.size == plane_size(count) * width

  stride = plane_size(count)
  var codes = List<Int>()
  codes.reserve(stride * 8)
  for column in 0..stride {
    var group = [0; 8]
    for low_bit in 0..width by 8 {
      var by_plane = u64(0)
      for i in 0..min(8, width - low_bit) {
        by_plane |= u64(planes[(width - 1 - low_bit - i) * stride + column]) << (8 * i)
      }

      by_code = transpose(by_plane)
      for i in 0..8 { group[i] |= Int(u8.wrap(by_code >> (8 * i))) << low_bit }
    }

    codes.extend(group)
  }

  codes.truncate(count)
  codes
}

// Transposes a matrix of 8 by 8 bits that has a row in each byte.
fn transpose(matrix: u64) -> u64 {
  claim every bit in 0..64 {
    (result >> bit) & 1 == (matrix >> (bit % 8 * 8 + bit / 8)) & 1
  } by bits

  twos = swap_bits(matrix, 0x00aa_00aa_00aa_00aa, 7)
  fours = swap_bits(twos, 0x0000_cccc_0000_cccc, 14)
  swap_bits(fours, 0x0000_0000_f0f0_f0f0, 28)
}

// Swaps each bit in `mask` with the one that's `distance` above it.
fn swap_bits(word: u64, mask: u64, distance: Bits) -> u64 {
  differences = (word ^ (word >> distance)) & mask
  word ^ differences ^ (differences <<% distance)
}
