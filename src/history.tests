import io
import random
import system { FakeDisk }
import ./bad_disk { BadSector }
import ./block { Draft }
import ./catalog { all_time }
import ./samples {
  block_seconds, expect_block_truthful, expect_truthful, lines, record, saved_blocks, traffic,
}

with Fs, Disk, FileInfo, FileControl = FakeDisk.new()

fn change<E>(apply: fn(edit History) fails E) {
  var history = open("h", :read_write)
  apply(edit history)
  history.commit()
}

fn add_pin(period: Period, link: Name?) {
  change((edit history) => history.pin(Pin { name: "case", period, link }))
}

fn verify() -> List<Loss> { open("h", :read_only).find_losses() }

fn drop_damaged() {
  change((edit history) => { _ = history.drop_losses() })
}

// The periods that `verify` finds damaged, and the blocks that are left after
// `verify --drop-damaged`.
fn salvage() -> (List<Period>, List<Block>) {
  losses = verify()
  drop_damaged()
  (losses.map(loss => loss.period), saved_blocks(0))
}

// Finding blocks

test "a period's blocks are found, whichever pages they're in" {
  samples.create(1)
  record(lines(0, traffic(30)))
  opened = open("h", :read_only)
  expect opened.catalog.links[0].leaves.size == 3
  for number in 1..30 {
    edge = number * block_seconds
    expect opened.blocks(0, Period { from: edge - 1, to: edge + 1 })
        .map(block => block.summary.number)
      == [number - 1, number]
    expect opened.blocks(0, Period { from: edge, to: edge + block_seconds }).size == 1
  }
}

// Shaving

test "a file takes several times its size, and fades the old blocks most" {
  samples.create(1)
  amounts = traffic(300)
  record(lines(0, amounts))
  blocks = saved_blocks(0)
  expect_truthful(blocks, amounts)
  expect 4 <= blocks[0].bits < blocks[200].bits < blocks[280].bits and blocks[299].is_exact()
  expect Fs.files["h"].size == samples.file_size
}

test "a quiet link loses more bits than a busy one" {
  samples.create(2)
  busy = traffic(100)
  quiet = traffic(100, seed: 2, limit: 1_000_000_000)
  record(lines(0, busy) + lines(1, quiet))
  expect_truthful(saved_blocks(0), busy)
  expect_truthful(saved_blocks(1), quiet)
  expect saved_blocks(1)[0].bits + 3 <= saved_blocks(0)[0].bits
}

test "a block that's left open while the file is shaved can still be finished" {
  samples.create(2)
  amounts = traffic(1)
  record(lines(0, amounts[..30]) + lines(1, traffic(150)))
  record(lines(0, amounts))
  expect_truthful(saved_blocks(0), amounts)
}

test "a power cut at any point in a compaction loses nothing, and a second run finishes" {
  set_time_limit(120s)
  samples.create(1)
  amounts = traffic(115)
  readings = lines(0, amounts)
  record(readings[..=100 * 64])
  expect saved_blocks(0).all(block => block.is_exact())
  before = copy Fs.files["h"]

  Disk.garbles_torn_writes = true
  var cut = 0, has_finished = false
  while not has_finished {
    io.save("h", before)
    Disk.power_loss_after = cut
    has_finished = true
    record(readings[100 * 64..]) catch _ { has_finished = false }
    Disk.power_loss_after = -1
    Disk.restart(cut)

    kept = saved_blocks(0).sum(block => block.measured_steps())
    expect kept >= if has_finished { amounts.size } else { 100 * 64 }
    expect_truthful(saved_blocks(0), amounts[..kept])
    record(readings[100 * 64..])
    expect_truthful(saved_blocks(0), amounts)
    cut += 1
  }

  expect cut > 40 and not saved_blocks(0)[0].is_exact()
}

// A full file

// The pages that a link needs for these steps, if it already has the first `saved` of them, and all
// of its finished blocks after the `pinned` ones lose every bit.
fn fewest_pages(amounts: [Int], saved: Size, pinned: Size) -> Int {
  blocks = List.filled_by(amounts.size.ceil_div(64), number => {
    var draft = Draft(number, 64)
    for step, amount in amounts[number * 64..].first_items(64) { draft.amounts[step] = amount }
    var block = Block(draft)
    if pinned <= number < saved / 64 { block.shave_to(0) }
    block
  })

  Layout(samples.file_size, 64).pack(blocks).size
}

test "when only summaries are left, readings are refused and no total is dropped" {
  set_time_limit(120s)
  samples.create(1)
  amounts = traffic(1800)
  expect record(lines(0, amounts)) fails Full {}
  blocks = saved_blocks(0)
  expect blocks.size > 1500
  expect_truthful(blocks, amounts[..blocks.sum(block => block.measured_steps())])
}

test "readings are taken while shaving can make room in the last page" {
  samples.create(1)
  add_pin(Period { from: 0, to: 100 * block_seconds }, none)
  amounts = traffic(130)
  expect record(lines(0, amounts)) succeeds
  expect_truthful(saved_blocks(0), amounts)
}

test "readings are refused just when no shaving could make room, and then no bit is lost" {
  set_time_limit(120s)
  seed = each(0..9)
  links = 1 + seed % 3
  var rng = random.new(seed), saved = List.filled(links, 0)
  pinned = (100 + rng.below(10)) / links
  amounts = traffic(400, seed: seed)
  readings = List.filled_by(links, link => lines(link, amounts))
  samples.create(links)
  add_pin(Period { from: 0, to: pinned * block_seconds }, none)

  var pages = List.filled(links, 0)
  loop {
    link = rng.below(links)
    steps = saved[link] + 1 + rng.below(4 * 64)
    more = readings[link][saved[link]..=steps]
    pages[link] = fewest_pages(amounts[..steps], saved[link], pinned)
    if pages.sum() > Layout(samples.file_size, 64).usable_pages() {
      before = List.filled_by(links, saved_blocks)
      expect record(more) fails Full {}
      expect List.filled_by(links, saved_blocks) == before
      return
    }

    expect record(more) succeeds
    saved[link] = steps
    pages[link] = fewest_pages(amounts[..steps], steps, pinned)
  }
}

// Pins, and forgetting

test "a pinned period stays exact while the blocks around it and other links fade" {
  samples.create(2)
  add_pin(Period { from: 3 * block_seconds - 1, to: 4 * block_seconds }, "1")
  amounts = traffic(150)
  record(lines(1, amounts) + lines(0, amounts))
  expect saved_blocks(1)[..5].map(block => block.is_exact()) == [false, false, true, true, false]
  expect saved_blocks(0)[..5].all(block => not block.is_exact())
}

test "a block that's pinned after some shaving keeps what it had" {
  samples.create(1)
  readings = lines(0, traffic(300))
  record(readings[..150 * 64])
  before = saved_blocks(0)
  add_pin(Period { from: 0, to: 1 }, none)
  record(readings)
  expect not before[0].is_exact() and saved_blocks(0)[0] == before[0]
  expect saved_blocks(0)[1].bits < before[1].bits
}

test "a file that's full of pinned blocks refuses readings, and shaves nothing" {
  samples.create(1)
  add_pin(all_time, none)
  expect record(lines(0, traffic(120))) fails Full {}
  expect saved_blocks(0).size > 100 and saved_blocks(0).all(block => block.is_exact())
}

test "forgetting frees pages, and spares pinned and open blocks" {
  samples.create(1)
  add_pin(Period { from: 50 * block_seconds, to: 51 * block_seconds }, none)
  record(lines(0, traffic(100)[..99 * 64 + 5]))
  before = saved_blocks(0)

  var history = open("h", :read_write)
  expect history.forget(41 * block_seconds - 1) == 40
  expect history.blocks(0, all_time) == before[40..]
  expect history.forget(1 << 30) == 58
  expect history.blocks(0, all_time) == [before[50], before[99]]
  expect history.pages.room() == 9
}

// What a link was given, and the blocks that the file had of it after the last command.
data Model { amounts: List<Int>, readings: List<Text>, steps: Size = 0, blocks: List<Block> = [] }

// Checks a link after a command that may have taken it up to `steps`, or forgotten up to `before`.
fn Model.check(edit self, link: Size, steps: Size, pins: [Pin], before: Int) {
  blocks = saved_blocks(link)
  var numbers = List<Int>()
  for was in @blocks {
    number = was.summary.number
    if number == @steps / 64 { continue }
    is_pinned = pins.any(pin => {
      (pin.link is none or pin.link == "{link}")
        and pin.period.from / block_seconds <= number <= (pin.period.to - 1) / block_seconds
    })

    if is_pinned { expect blocks.has(was) }
    if is_pinned or number >= before / block_seconds { numbers.push(number) }
  }

  for number in @steps / 64..steps.ceil_div(64) { numbers.push(number) }
  expect blocks.map(block => Int(block.summary.number)) == numbers
  for block in blocks { expect_block_truthful(block, @amounts[..steps]) }
  (@steps, @blocks) = (steps, blocks)
}

test "any mix of recording, pinning and forgetting keeps just the right blocks" {
  set_time_limit(120s)
  seed = each(0..6)
  var rng = random.new(seed), pins = List<Pin>(), has_faded = false
  samples.create(2)
  var models = List.filled_by(2, link => {
    amounts = traffic(300, seed: 2 * seed + link)
    Model { amounts, readings: lines(link, amounts) }
  })

  for turn in 0..40 {
    link = rng.below(2)
    var steps = models.map(model => model.steps), before = 0
    time = rng.below(60 * steps[link] + 5 * block_seconds)
    match rng.below(8) {
      0 | 1 if pins.size < 3 => {
        period = Period { from: time, to: time + 1 + rng.below(5 * block_seconds) }
        pin = Pin { name: "case-{turn}", period, link: if turn % 2 == 0 { "{link}" } else { none } }
        change((edit history) => history.pin(pin))
        pins.push(pin)
      }
      2 if not pins.is_empty() => {
        pin = pins.remove(rng.below(pins.size))
        change((edit history) => history.unpin(pin.name))
      }
      3 if turn > 15 => {
        before = time
        change((edit history) => { _ = history.forget(time) })
      }
      else => {
        steps[link] = min(steps[link] + rng.below(30 * 64), 300 * 64)
        record(models[link].readings[models[link].steps..=steps[link]])
      }
    }

    for checked in 0..2 { models[checked].check(checked, steps[checked], pins, before) }
    if models[link].blocks.any(block => not block.is_exact()) { has_faded = true }
    expect Fs.files["h"].size == samples.file_size
  }

  expect has_faded
}

// Renaming

test "after two links swap names, a pin keeps its own link from shaving and forgetting" {
  samples.create(2)
  add_pin(samples.grid.block_period(2), "0")
  change((edit history) => {
    history.rename_link("0", "spare")
    history.rename_link("1", "0")
    history.rename_link("spare", "1")
  })

  first = traffic(150)
  second = traffic(150, seed: 2)
  record(lines(1, first) + lines(0, second))
  expect_truthful(saved_blocks(0), first)
  expect_truthful(saved_blocks(1), second)
  expect saved_blocks(0)[..4].map(block => block.is_exact()) == [false, false, true, false]
  expect not saved_blocks(1)[2].is_exact()

  pinned = saved_blocks(0)[2]
  change((edit history) => { _ = history.forget(1 << 30) })
  expect saved_blocks(0) == [pinned] and saved_blocks(1).is_empty()
}

test "a link in a full file can take the longest name" {
  samples.create(1)
  add_pin(all_time, "0")
  expect record(lines(0, traffic(120))) fails Full {}
  before = saved_blocks(0)
  change((edit history) => history.rename_link("0", "n".repeat(64)))
  expect open("h", :read_only).link_named("n".repeat(64)) == 0
  expect saved_blocks(0) == before
}

// Damage

test "a page that can't be read is found and dropped like a damaged one" {
  samples.create(1)
  record(lines(0, traffic(30)))
  first_page = open("h", :read_only).catalog.links[0].leaves[0].page
  with Disk, FileInfo = BadSector { number: samples.sector_of(first_page) } {
    expect verify().map(loss => loss.leaf) == [0]
    drop_damaged()
    expect verify().is_empty()
  }
}

test "any sector that can't be read is like one that holds the wrong bytes" {
  samples.create(1)
  record(lines(0, traffic(30)))
  sector = each(0..16)
  whole = io.read("h")
  var garbled = copy whole
  garbled[sector * 4096] ^= 1
  io.save("h", garbled)
  expected = salvage()

  io.save("h", whole)
  with Disk, FileInfo = BadSector { number: sector } { expect salvage() == expected }
}

test "any other error in reading stops the command, and drops nothing" {
  samples.create(1)
  record(lines(0, traffic(30)))
  whole = io.read("h")
  page = open("h", :read_only).catalog.links[0].leaves[1].page
  error = each(bad_disk.out_of_memory, bad_disk.timed_out, bad_disk.stale_handle)
  with Disk, FileInfo = BadSector { number: each(0, 2, samples.sector_of(page)), error } {
    expect verify() fails io.Error { .. }
    expect drop_damaged() fails io.Error { .. }
  }

  expect io.read("h") == whole
}

test "a poll can be saved over any sector that it needn't read" {
  samples.create(1)
  with Disk, FileInfo = BadSector { number: each(0..16) } { expect record(lines(0, [5])) succeeds }
}

test "a sector that stays unreadable costs at most one page, however long recording goes on" {
  set_time_limit(120s)
  samples.create(1)
  amounts = traffic(200)
  readings = lines(0, amounts)
  record(readings[..=60 * 64])
  var losses = List<Period>()
  with Disk, FileInfo = BadSector { number: each(0..16) } {
    for start in 60..200 by 20 {
      losses += salvage().0
      record(readings[start * 64..=(start + 20) * 64])
    }

    losses += salvage().0
  }

  expect losses.size <= 1
  blocks = saved_blocks(0)
  expect not blocks[0].is_exact()
  for block in blocks { expect_block_truthful(block, amounts) }
  for number in 0..200 {
    is_lost = losses.any(loss => loss.overlaps(samples.grid.block_period(number)))
    expect blocks.any(block => block.summary.number == number) != is_lost
  }
}

test "a file that has lost a page to a bad sector is full one page sooner" {
  samples.create(1)
  add_pin(all_time, none)
  readings = lines(0, traffic(140))
  record(readings[..=30 * 64])
  first_page = open("h", :read_only).catalog.links[0].leaves[0].page
  with Disk, FileInfo = BadSector { number: samples.sector_of(first_page) } { drop_damaged() }
  expect record(readings) fails Full {}
  expect open("h", :read_only).catalog.links[0].leaves.size == 9
}

test "a file is shaved around a damaged page until it's full, and that page stays as it was" {
  set_time_limit(120s)
  samples.create(1)
  add_pin(Period { from: 40 * block_seconds, to: 110 * block_seconds }, none)
  amounts = traffic(600)
  readings = lines(0, amounts)
  record(readings[..=40 * 64])
  leaf = copy open("h", :read_only).catalog.links[0].leaves[each(0..3)]
  with Disk, FileInfo = BadSector { number: samples.sector_of(leaf.page) } {
    expect record(readings) fails Full {}
    expect change((edit history) => { _ = history.forget(0) }) fails BadPage { .. }
  }

  expect open("h", :read_only).catalog.links[0].leaves.has(leaf)
  blocks = saved_blocks(0)
  expect blocks.size > 250
  expect_truthful(blocks, amounts[..blocks.sum(block => block.measured_steps())])
}
