test "each end of a range is printed in its own column, rounded outward" {
  traffic = Traffic {
    measured_steps: 2,
    measured: Range { low: 100_001, high: 130_001 },
    unplaced: Range { low: 5, high: 70 },
    peak: Range { low: 70_001, high: 90_001 },
    bits: 3,
  }

  row = Period { from: 0, to: 180 }
  expect csv_line(row, traffic, 60)
    == "1970-01-01T00:00:00Z,100006,130071,6666,8667,9333,12001,2,3\n"
  expect bar_line(row, traffic, 60, 12_001)
    .starts_with("1970-01-01T00:00:00Z  6.66k..8.67k  9.33k..12.1k  3 ")
}
