fn plain_pack(codes: [Int], width: Bits) -> List<u8> {
  var planes = List<u8>()
  for bit in reverse 0..width {
    var plane = List.filled((codes.size + 7) / 8, u8(0))
    for i, code in codes { plane[i / 8] |= u8((code >> bit) & 1) << (i % 8) }
    planes.append(plane)
  }

  planes
}

// Generated numbers lean toward small ones, so this scrambles them to use every bit.
fn codes_from(numbers: [u64], width: Bits) -> List<Int> {
  numbers.map(number => Int((number *% 0x9e37_79b9_7f4a_7c15) % (u64(1) << width)))
}

test "pack matches a version that moves one bit at a time" (numbers: List<u64>, width: Bits) {
  codes = codes_from(numbers, width)
  expect pack(codes, width) == plain_pack(codes, width)
}

test "the first planes hold the first bits of every code" (numbers: List<u64>, width: Bits) {
  codes = codes_from(numbers, width)
  planes = pack(codes, width)
  for kept in 0..=width {
    expect unpack(planes[..kept * plane_size(codes.size)], codes.size, kept)
      == codes.map(code => code >> (width - kept))
  }
}

expect pack([0b10, 0b01, 0b11], 2) == [0b101, 0b110]
