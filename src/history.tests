import io
import system { FakeDisk }
import ./catalog { all_time }
import ./samples { expect_truthful, lines, record, saved_blocks, traffic }

with Fs, Disk, FileInfo, FileControl = FakeDisk.new()

test "a file takes several times its size, and fades the old blocks most" {
  samples.create(1)
  amounts = traffic(300)
  record(lines(0, amounts))
  blocks = saved_blocks(0)
  expect_truthful(blocks, amounts)
  expect 4 <= blocks[0].bits < blocks[200].bits < blocks[280].bits and blocks[299].is_exact()
  expect Fs.files["h"].size == samples.file_size
}

test "a quiet link loses more bits than a busy one" {
  samples.create(2)
  busy = traffic(100)
  quiet = traffic(100, seed: 2, limit: 1_000_000_000)
  record(lines(0, busy) + lines(1, quiet))
  expect_truthful(saved_blocks(0), busy)
  expect_truthful(saved_blocks(1), quiet)
  expect saved_blocks(1)[0].bits + 3 <= saved_blocks(0)[0].bits
}

test "a block that's left open while the file is shaved can still be finished" {
  samples.create(2)
  amounts = traffic(1)
  record(lines(0, amounts[..30]) + lines(1, traffic(150)))
  record(lines(0, amounts))
  expect_truthful(saved_blocks(0), amounts)
}

test "when only summaries are left, readings are refused and no total is dropped" {
  set_time_limit(120s)
  samples.create(1)
  amounts = traffic(1800)
  expect record(lines(0, amounts)) fails Full {}
  blocks = saved_blocks(0)
  expect blocks.size > 1500
  expect_truthful(blocks, amounts[..blocks.sum(block => block.measured_steps())])
}

test "a power cut at any point in a compaction loses nothing, and a second run finishes" {
  set_time_limit(120s)
  samples.create(1)
  amounts = traffic(115)
  readings = lines(0, amounts)
  record(readings[..=100 * 64])
  expect saved_blocks(0).all(block => block.is_exact())
  before = copy Fs.files["h"]

  Disk.garbles_torn_writes = true
  var cut = 0, has_finished = false
  while not has_finished {
    io.save("h", before)
    Disk.power_loss_after = cut
    has_finished = true
    record(readings[100 * 64..]) catch _ { has_finished = false }
    Disk.power_loss_after = -1
    Disk.restart(cut)

    kept = saved_blocks(0).sum(block => block.measured_steps())
    expect kept >= if has_finished { amounts.size } else { 100 * 64 }
    expect_truthful(saved_blocks(0), amounts[..kept])
    record(readings[100 * 64..])
    expect_truthful(saved_blocks(0), amounts)
    cut += 1
  }

  expect cut > 40 and not saved_blocks(0)[0].is_exact()
}

fn add_pin(period: Period, link: Name?) {
  var history = open("h", :read_write)
  history.pin(Pin { name: "case", period, link })
  history.commit()
}

test "a pinned period stays exact while the blocks around it and other links fade" {
  samples.create(2)
  add_pin(Period { from: 3 * 64 * 60 - 1, to: 4 * 64 * 60 }, "1")
  amounts = traffic(150)
  record(lines(1, amounts) + lines(0, amounts))
  expect saved_blocks(1)[..5].map(block => block.is_exact()) == [false, false, true, true, false]
  expect saved_blocks(0)[..5].all(block => not block.is_exact())
}

test "a block that's pinned after some shaving keeps what it had" {
  samples.create(1)
  readings = lines(0, traffic(300))
  record(readings[..150 * 64])
  before = saved_blocks(0)
  add_pin(Period { from: 0, to: 1 }, none)
  record(readings)
  expect not before[0].is_exact() and saved_blocks(0)[0] == before[0]
  expect saved_blocks(0)[1].bits < before[1].bits
}

test "a file that's full of pinned blocks refuses readings, and shaves nothing" {
  samples.create(1)
  add_pin(all_time, none)
  expect record(lines(0, traffic(120))) fails Full {}
  expect saved_blocks(0).size > 100 and saved_blocks(0).all(block => block.is_exact())
}

test "forgetting frees pages, and spares pinned and open blocks" {
  samples.create(1)
  add_pin(Period { from: 50 * 64 * 60, to: 51 * 64 * 60 }, none)
  record(lines(0, traffic(100)[..99 * 64 + 5]))
  before = saved_blocks(0)

  var history = open("h", :read_write)
  expect history.forget(41 * 64 * 60 - 1) == 40
  expect history.blocks(0, all_time) == before[40..]
  expect history.forget(1 << 30) == 58
  expect history.blocks(0, all_time) == [before[50], before[99]]
  expect history.pages.room() == 9
}
