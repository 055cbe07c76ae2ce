// Codes stored as bit planes: the first bit of every code, then the second bit of every code, and
// so on. Shaving the last bit from all of them is then just cutting off the last plane.
//
// In a plane, code i has bit i % 8 of byte i / 8. Both directions move 8 codes by a band of 8
// planes at a time, as a matrix of bits in one word.
part proofs/planes

import ./scale { Bits, max_bits }

type Code = Int where 0 <= it < 1 << max_bits

// A place among 8 codes, planes or bands.
type Lane = Int where 0 <= it < 8

// The size in bytes of one plane of `count` codes.
pub fn plane_size(count: Size) -> Size { (count + 7) / 8 }

// A plane is padded with codes of 0.
spec fn code_at(codes: [Int], i: Int) -> Code {
  if 0 <= i < codes.size and 0 <= codes[i] < 1 << max_bits { codes[i] } else { 0 }
}

// Whether a byte of a plane has that bit of each of its 8 codes.
spec fn has_bits(byte: u8, codes: [Int], column: Int, bit: Int) -> Bool {
  0 <= bit < 64 and every i in 0..8 {
    (byte >> i) & 1 == (code_at(codes, column * 8 + i) >> bit) & 1
  }
}

// Whether these are the planes of some codes of `width` bits.
pub spec fn are_planes_of(planes: [u8], codes: [Int], width: Bits) -> Bool {
  stride = (codes.size + 7) / 8
  planes.size == stride * width
    and (every code in codes { 0 <= code < 1 << width })
    and are_filled(planes, codes, width, stride, 0)
}

// Whether the columns before this one are right, and so many of its own low bits.
spec fn are_filled(planes: [u8], codes: [Int], width: Bits, column: Int, bits: Int) -> Bool {
  stride = (codes.size + 7) / 8
  stride == 0 or every at, byte in planes {
    if at % stride < column or at % stride == column and width - 1 - at / stride < bits {
      has_bits(byte, codes, at % stride, width - 1 - at / stride)
    }
  }
}

// Returns the planes of some codes of `width` bits, highest first.
pub fn pack(codes: [Int], width: Bits) -> List<u8> {
  proved require every code in codes { 0 <= code < 1 << width }
  claim are_planes_of(result, codes, width)

  stride = plane_size(codes.size)
  var planes = List.filled(stride * width, u8(0))
  for column in 0..stride {
    var group = [0; 8]
    for i, code in codes[column * 8..].first_items(8) { group[i] = code }

    for band in 0..(width + 7) / 8 {
      low_bit = 8 * band
      by_plane = band_of(group, band)
      for i in 0..min(8, width - low_bit) {
        invariant are_filled(planes, codes, width, column, low_bit + i)

        prove has_bits(row(by_plane, i), codes, column, low_bit + i)
        planes[(width - 1 - low_bit - i) * stride + column] = row(by_plane, i)
      }
    }
  }

  planes
}

// Returns the `count` codes that `width` planes hold.
pub fn unpack(planes: [u8], count: Size, width: Bits) -> List<Int> {
  require planes.size == plane_size(count) * width
  claim result.size == count
  claim every packed: List<Int> {
    if packed.size == count and are_planes_of(planes, packed, width) { result == packed }
  }

  stride = plane_size(count)
  var codes = List<Int>()
  codes.reserve(stride * 8)
  for column in 0..stride {
    invariant codes.size == column * 8
    invariant every packed: List<Int> {
      if packed.size == count and are_planes_of(planes, packed, width) {
        every i, code in codes { code == code_at(packed, i) }
      }
    }

    var group = [0; 8]
    for band in 0..(width + 7) / 8 {
      invariant every lane in 0..8 {
        every bit in 0..64 {
          (group[lane] >> bit) & 1
            == if bit < 8 * band {
              (byte_at(planes, stride, width, column, bit) >> lane) & 1
            } else {
              0
            }
        }
      }

      low_bit = 8 * band
      var by_plane = u64(0)
      for i in 0..min(8, width - low_bit) {
        invariant every k in 0..8 {
          row(by_plane, k)
            == if k < i { byte_at(planes, stride, width, column, low_bit + k) } else { 0 }
        }

        by_plane = with_row(by_plane, i, planes[(width - 1 - low_bit - i) * stride + column])
      }

      add_band(edit group, band, by_plane)
    }

    prove every packed: List<Int> {
      if packed.size == count and are_planes_of(planes, packed, width) {
        every lane in 0..8 { group[lane] == code_at(packed, column * 8 + lane) }
      }
    } by {
      prove every lane in 0..8 { group[lane] == code_at(packed, column * 8 + lane) } by {
        bits_give_the_code(planes, packed, width, column, lane, group[lane])
      }
    }

    codes.extend(group)
  }

  codes.truncate(count)
  codes
}

// Cutting off the last planes shaves the last bits from every code.
pub proof fn cutting_shaves(planes: [u8], codes: [Int], width: Bits, kept: Bits) {
  require are_planes_of(planes, codes, width), kept <= width

  spec stride = (codes.size + 7) / 8
  spec shorter = codes.map(code => code >> (width - kept))
  claim are_planes_of(planes[..kept * stride], shorter, kept)

  prove every at in 0..kept * stride {
    has_bits(planes[at], shorter, at % stride, kept - 1 - at / stride)
  } by {
    byte_survives(planes[at], codes, width, kept, at % stride, kept - 1 - at / stride)
  }
}

// One plane is a set of flags, which can be read and counted without unpacking it.
pub proof fn one_plane_has_flags(plane: [u8], flags: [Int]) {
  require are_planes_of(plane, flags, 1)

  claim every i, flag in flags { (plane[i / 8] >> (i % 8)) & 1 == flag }
  claim plane.sum(byte => byte.count_ones()) == flags.sum()

  ones_add_up(plane, flags, plane.size)
}

fn row(matrix: u64, i: Lane) -> u8 { u8.wrap(matrix >> (8 * i)) }

fn with_row(matrix: u64, i: Lane, byte: u8) -> u64 {
  claim every k in 0..8 {
    row(result, k) == if k == i { row(matrix, k) | byte } else { row(matrix, k) }
  } by bits

  matrix | u64(byte) << (8 * i)
}

// Returns a matrix with a row for each plane of one byte of the codes.
fn band_of(group: [Int; 8], band: Lane) -> u64 {
  claim every i in 0..8 {
    every lane in 0..8 {
      (row(result, i) >> lane) & 1 == (group[lane] >> (8 * band + i)) & 1
    }
  } by bits

  var by_code = u64(0)
  for i in 0..8 {
    by_code = with_row(by_code, i, u8.wrap(group[i] >> (8 * band)))
  }

  transpose(by_code)
}

// Undoes `band_of`.
fn add_band(edit group: [Int; 8], band: Lane, by_plane: u64) {
  claim every lane in 0..8 {
    every bit in 0..64 {
      (group[lane] >> bit) & 1
        == if bit / 8 == band and (row(by_plane, bit % 8) >> lane) & 1 == 1 {
          1
        } else {
          ((old group)[lane] >> bit) & 1
        }
    }
  } by bits

  by_code = transpose(by_plane)
  for i in 0..8 { group[i] |= Int(row(by_code, i)) << (8 * band) }
}

// Transposes a matrix of 8 by 8 bits that has a row in each byte.
fn transpose(matrix: u64) -> u64 {
  claim every bit in 0..64 {
    (result >> bit) & 1 == (matrix >> (bit % 8 * 8 + bit / 8)) & 1
  } by bits

  twos = swap_bits(matrix, 0x00aa_00aa_00aa_00aa, 7)
  fours = swap_bits(twos, 0x0000_cccc_0000_cccc, 14)
  swap_bits(fours, 0x0000_0000_f0f0_f0f0, 28)
}

// Swaps each bit in `mask` with the one that's `distance` above it.
fn swap_bits(word: u64, mask: u64, distance: Bits) -> u64 {
  differences = (word ^ (word >> distance)) & mask
  word ^ differences ^ (differences <<% distance)
}
