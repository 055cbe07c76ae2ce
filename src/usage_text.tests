import ./usage { Figures }

const shaved = Row {
  period: "2026-11",
  link: "wan",
  speed: 100_000,
  steps: 300,
  figures: Figures {
    measured_steps: 299,
    mean: Range { low: 10_099, high: 20_001 },
    p95: Range { low: 70_999, high: 80_001 },
    peak: Range { low: 90_099, high: 95_001 },
    above: Range { low: 2, high: 14 },
    bits: 3,
  },
}

test "each end of a range is printed in its own column" {
  expect csv_line(shaved)
    == "2026-11,wan,100000,300,299,10099,20001,70999,80001,90099,95001,2,14,3\n"
}

test "a name with a comma or a quote stays one field" {
  expect csv_line(Row { ..shaved, link: "a,b" }).starts_with(`2026-11,"a,b",100000,`)
  expect csv_line(Row { ..shaved, link: `"a` }).starts_with(`2026-11,"""a",100000,`)
}

test "a table's ranges are rounded outward, and the share measured is rounded down" {
  expect cells(shaved, 300).join(" ")
    == "2026-11 wan 100k 10.0k..20.1k 70.9k..80.1k 70%..81% 90.0k..95.1k 10m..1.2h 99% 3"
  expect time_above_text(Range { low: 14, high: 14 }, 300) == "1.1h..1.2h"
  expect measured_text(1, 101) == "<1%"
}
