import ./counter { Event }

fn Meter.read(edit self, reading: Reading, counter: Counter) -> (Event, List<Step>) {
  var steps = List<Step>()
  event = @advance(reading, counter, 60, edit steps).event
  (event, steps)
}

// What a run of readings comes to, in steps of a minute.
data Followed {
  intervals: List<(Event, Int)> = [],  // each one's event, and the bytes of the steps it finished
  steps: List<Step> = [],
  open_bytes: Int = 0,
}

fn follow(counter: Counter, readings: [Reading]) -> Followed {
  var meter = Meter(readings[0], counter.width, 60), followed = Followed {}
  for reading in readings[1..] {
    (event, steps) = meter.read(reading, counter)
    followed.intervals.push((event, steps.sum(step => step.bytes)))
    followed.steps.append(steps)
  }

  Followed { ..followed, open_bytes: meter.open_bytes }
}

fn Followed.events(self) -> List<Event> { @intervals.map(interval => interval.0) }

fn at(minute: Size, count: u64, uptime: Size? = none) -> Reading {
  Reading { time: 60 * minute, count, uptime }
}

fn measured(number: Int, bytes: Amount) -> Step { Step { number, bytes, is_measured: true } }
fn gap(number: Int, bytes: Amount) -> Step { Step { number, bytes, is_measured: false } }

// Returns the minutes that these times and counts complete, and the bytes of the unfinished one.
fn minutes(width: Width, counts: [(Int, Int)]) -> (List<Step>, Int) {
  readings = counts.map(((time, count)) => Reading { time, count: u64(count) })
  followed = follow(Counter { speed: 300_000_000, width }, readings)
  (followed.steps, followed.open_bytes)
}

// On a link that can carry 1,000 bytes a minute.
fn intervals(width: Width, readings: [Reading]) -> List<(Event, Int)> {
  follow(Counter { speed: 125, width }, readings).intervals
}

// On a 32-bit link that can carry most of its counter's range in a minute.
fn busy_events(counts: [Int]) -> List<Event> {
  readings = List.filled_by(counts.size, minute => at(minute, u64(counts[minute] % (1 << 32))))
  follow(Counter { speed: 500_000_000, width: 32 }, readings).events()
}

// On a 32-bit link that trusts its uptime, and starts a gigabyte short of wrapping.
fn trusting(megabits: Int, readings: [Reading]) -> List<(Event, Int)> {
  counter = Counter { speed: megabits * 1_000_000, width: 32, trusts_uptime: true }
  follow(counter, [at(0, (1 << 32) - 1_000_000_000, 9000)] + readings).intervals
}

// Sharing bytes among steps

test "bytes are shared among steps by time" {
  expect minutes(64, [(60, 0), (120, 600)]) == ([measured(1, 600)], 0)
  expect minutes(64, [(30, 0), (90, 600), (100, 700), (130, 1600)])
    == ([gap(0, 300), measured(1, 1000)], 300)
}

test "a missed poll leaves a gap, whose bytes still count" {
  expect minutes(64, [(0, 0), (120, 601), (180, 700)])
    == ([gap(0, 300), gap(1, 301), measured(2, 99)], 0)
}

test "after a very long silence the meter starts afresh" {
  expect minutes(64, [(0, 0), (600_000, 10_000)]).0.size == 10_000
  expect minutes(64, [(0, 0), (600_060, 10_000), (600_120, 10_007)]) == ([measured(10_001, 7)], 0)
}

test "starting afresh keeps the bytes that were counted before the silence" {
  expect minutes(64, [(0, 0), (90, 900), (700_020, 5000)]) == ([measured(0, 600), gap(1, 300)], 0)
}

test "no byte is lost or made up, and no step is skipped" (start: u8, polls: List<(u8, u16)>) {
  var time = Int(start), count = 0, readings: List<(Int, Int)> = [(time, count)]
  for (wait, bytes) in polls {
    time += 1 + Int(wait)
    count += bytes
    readings.push((time, count))
  }

  (steps, unfinished) = minutes(64, readings)
  expect steps.sum(step => step.bytes) + unfinished == count
  expect steps.size == time / 60 - start / 60
  for i, step in steps { expect step.number == start / 60 + i }
}

// Wraps and resets

test "a wrap in steady traffic is measured, and a reset is a gap" {
  top = 1 << 32
  expect minutes(32, [(0, top - 900), (60, top - 300), (120, 300), (180, 5), (240, 605)])
    == ([measured(0, 600), measured(1, 600), gap(2, 5), measured(3, 600)], 0)
}

test "a reset isn't measured by the pace of a burst that has ended" {
  (steps, _) = minutes(32, [(0, 0), (60, 2_300_000_000), (120, 2_300_000_600), (180, 5)])
  expect steps[2] == gap(2, 5)
}

// The event of a wrap after a rise, with steps of a minute. Both are at 1,000 bytes a second.
fn wrap_after(rise_seconds: Size, wrap_seconds: Size) -> Event {
  high = (1 << 32) - 1
  readings = [
    Reading { time: 0, count: u64(high - 1000 * rise_seconds) },
    Reading { time: rise_seconds, count: u64(high) },
    Reading { time: rise_seconds + wrap_seconds, count: u64(1000 * wrap_seconds - 1) },
  ]

  follow(Counter { speed: 1_000_000, width: 32 }, readings).events()[1]
}

test wrap_after {
  2, 4    => :wrap
  2, 5    => :unclear_fall
  29, 58  => :wrap
  29, 59  => :unclear_fall
  30, 90  => :wrap
  29, 600 => :unclear_fall
  30, 600 => :late
}

test "after any surge to a steady rate, the gaps end by the second rise" {
  start = 1001 + each(0..16) * (1 << 28)
  bytes = each(1..=15) * 250_000_000
  events = busy_events([start - 1000] + List.filled_by(30, minute => start + minute * bytes))
  var rises = 0
  for minute, event in events[1..] {
    if (start + minute * bytes) % (1 << 32) + bytes < 1 << 32 { rises += 1 }
    expect event.is_measured or rises < 2
  }

  expect rises >= 2
}

// Counters that read 0

test "a false zero isn't followed by a burst" {
  count = 2_000_000_000
  expect minutes(each(32, 64), [(0, count), (60, 0), (120, count + 50), (180, count + 70)])
    == ([gap(0, 0), gap(1, 0), measured(2, 20)], 0)
}

// A minute on a link, and the poll that ends it. A poll that isn't answered reads 0.
data Minute { bytes: u16, is_answered: Bool, has_uptime: Bool }

test "unanswered polls are gaps, and never add a rate or a byte" (polls: List<Minute>) {
  counter = Counter { speed: 300_000_000, width: each(32, 64) }
  start = each(1, 2_000_000_000, (1 << 32) - 1000)
  var meter = Meter(Reading { time: 0, count: u64(start), uptime: 9000 }, counter.width, 60)
  var carried = 0, counted = 0
  for minute, poll in polls {
    carried += poll.bytes
    time = 60 * (minute + 1)
    count = if counter.width == 32 { (start + carried) % (1 << 32) } else { start + carried }
    reading = Reading {
      time,
      count: if poll.is_answered { u64(count) } else { 0 },
      uptime: if poll.has_uptime { 9000 + time } else { none },
    }

    has_zero = meter.last.count == 0 or reading.count == 0
    has_risen = meter.last.count <= reading.count
    for step in meter.read(reading, counter).1 {
      counted += step.bytes
      if has_zero {
        expect not step.is_measured
      } else if has_risen or step.is_measured {
        expect step == measured(minute, poll.bytes)
      }
    }

    expect counted <= carried
  }
}

test "bytes only count if the counter leaves 0 for less, and the link had time for them" {
  (earlier, count, expected) = each(
    (500, 499, (Event.down, 499)),
    (500, 500, (Event.rebound, 0)),
    (500, 9000, (Event.rebound, 0)),
    (9000, 1000, (Event.down, 1000)),
    (9000, 1001, (Event.down, 0)),
  )

  uptime: Size? = each(none, 0, 9000)
  readings = [
    at(0, u64(earlier), 5000),
    at(3, 0, uptime),
    at(9, 0, uptime),
    at(10, u64(count), uptime),
    at(11, u64(count + 7)),
  ]

  expect intervals(each(32, 64), readings) == [(:reset, 0), (:down, 0), expected, (:rise, 7)]
}

test "a counter stays down for as long as it's polled" {
  zeros = List.filled_by(10_001, minute => at(minute + 1, 0))
  expect intervals(64, [at(0, 500)] + zeros + [at(10_002, 600)]).last() == (:rebound, 0)
}

test "a link that begins at 0, or starts afresh there, hasn't fallen" {
  expect intervals(64, [at(0, 0), at(1, 0), at(2, 600)]) == [(:rise, 0), (:rise, 600)]
  expect intervals(64, [at(0, 500), at(1, 0), at(10_002, 0), at(10_003, 600)])
    == [(:reset, 0), (:late, 0), (:rise, 600)]
}

// False counts that aren't 0

test "one low count that isn't 0 is followed by a rebound" {
  expect intervals(64, [at(0, 500), at(1, 5), at(2, 600)]) == [(:reset, 5), (:rebound, 0)]
}

test "false low counts on a quiet link are no burst, wherever the counter stands" {
  count = each(1..64) * (1 << 26)
  low = each(5, count / 8)
  counts = [count - each(0, 1000), count, low, count + 2000, 5, count + 4000, count + 5000]
  expect busy_events(counts).map(event => event.is_measured)
    == [true, false, false, false, false, true]
}

test "with no pace, a leap is a rebound unless it's within a quarter of the wrap before it" {
  (leap, event) = each(
    (2_079_999_999, Event.rebound),
    (2_080_000_000, Event.rise),
    (3_250_000_000, Event.rise),
    (3_250_000_001, Event.rebound),
  )

  expect busy_events([2_000_000_000, 4_600_000_000, 4_600_000_000 + leap]) == [:unclear_fall, event]
}

test "a burst after a restart that the uptime confirms is measured" {
  counter = Counter { speed: 1_000_000, width: 32 }
  var meter = Meter(Reading { time: 0, count: 900, uptime: 5000 }, 32, 60)
  expect meter.read(Reading { time: 60, count: 5, uptime: 9 }, counter).0 == :reset
  expect meter.read(Reading { time: 120, count: 999, uptime: 69 }, counter).0 == :rise
}

// Links that trust their uptime

test trusting {
  500, [at(1, 7, 9060)] => [(:wrap, 1_000_000_007)]
  500, [at(1, 7, 60)]   => [(:reset, 7)]
  500, [at(1, 7, 8999)] => [(:reset, 7)]
  500, [at(1, 7)]       => [(:unclear_fall, 7)]
  500, [at(1, 0, 9060)] => [(:reset, 0)]
  100, [at(1, 7, 9060)] => [(:reset, 7)]
  100, [at(2, 7, 9120)] => [(:late, 1_000_000_007)]
  900, [at(1, 7, 9060)] => [(:hidden_wraps, 1_000_000_007)]
}

test "the rise after a trusted wrap is no rebound, even if that wrap left a gap" {
  minute = each(1, 2)
  readings = [at(minute, 7, 9200), at(minute + 1, 3_500_000_007, each(none, 9260))]
  expect trusting(500, readings)[1] == (:rise, 3_500_000_000)
}

test "a trusted wrap doesn't vouch for a later fall" {
  readings = [at(1, 3_294_968_296, 9060), at(2, 2_500_000_000, 9120), at(3, 5)]
  expect trusting(500, readings) == [(:rise, 1000), (:wrap, 3_499_999_000), (:unclear_fall, 5)]
}

type Load = Int where 0 <= it <= 100
data BusyMinute { percent: Load, restarts: Bool }

test "a trusted uptime leaves gaps only at restarts, whatever the load" (polls: List<BusyMinute>) {
  var count = (1 << 32) - 1_000_000_000, uptime = 9000, readings = List<Reading>()
  for minute, poll in polls {
    bytes = 1 + poll.percent * 37_000_000
    count = if poll.restarts { 1 + bytes / 2 } else { (count + bytes) % (1 << 32) }
    uptime = if poll.restarts { 30 } else { uptime + 60 }
    readings.push(at(minute + 1, u64(count), uptime))
  }

  for minute, (event, bytes) in trusting(500, readings) {
    carried = 1 + polls[minute].percent * 37_000_000
    if polls[minute].restarts {
      expect event is :reset and bytes <= carried
    } else {
      expect event.is_measured and bytes == carried
    }
  }
}
