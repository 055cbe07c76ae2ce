import system { FakeDisk }
import ./catalog { Period }
import ./history
import ./samples { expect_truthful, lines, record, saved_blocks, traffic }

with Fs, Disk, FileInfo, FileControl = FakeDisk.new()

test "it makes no difference where one run ends and the next begins" (a: u8, b: u8) {
  samples.create(1)
  amounts = traffic(5)[..300]
  readings = lines(0, amounts)
  record(readings[..min(a, b)])
  record(readings[min(a, b)..max(a, b)])
  record(readings)
  expect_truthful(saved_blocks(0), amounts)
  expect saved_blocks(0).all(block => block.is_exact())
}

test "a period's blocks are found, whichever pages they're in" {
  samples.create(1)
  record(lines(0, traffic(30)))
  opened = history.open("h", :read_only)
  expect opened.catalog.links[0].leaves.size == 3
  for number in 1..30 {
    edge = number * 64 * 60
    expect opened.blocks(0, Period { from: edge - 1, to: edge + 1 })
        .map(block => block.summary.number)
      == [number - 1, number]
    expect opened.blocks(0, Period { from: edge, to: edge + 64 * 60 }).size == 1
  }
}
