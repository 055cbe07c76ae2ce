// Turns readings that come at any time into the bytes of each whole step.
part proofs/meter

import ./counter { Counter, Event, Interval, Pace, Reading, Time, Width }
import ./scale { Amount }

// After a longer silence than this, which is five weeks of 5-minute steps, the meter starts afresh.
// Otherwise one reading with a wrong date could fill the file with blocks of guesses.
const max_silent_steps = 10_000

pub type StepSeconds = Int where 1 <= it <= 3600

// Steps are numbered from 1970. One `is_measured` if every second of it was.
pub data Step { number: Int, bytes: Amount, is_measured: Bool }

pub data Baseline { reading: Reading, pace: Pace }

pub data Meter {
  last: Reading,
  width: Width,                   // of the counter that gave `last`
  before_fall: Baseline? = none,  // if `last` fell and it wasn't a wrap, or it's still down
  pace: Pace = Pace {},
  open_bytes: Amount = 0,  // so far, in the step that `last` is in
  is_open_measured: Bool,
}

pub fn Meter.new(first: Reading, width: Width, step: StepSeconds) -> Meter {
  claim result.before_fall is none and result.pace.bytes == 0 and result.pace.seconds == 1
  claim result.open_bytes == 0 and result.is_open_measured == (first.time % step == 0)

  Meter { last: first, width, is_open_measured: first.time % step == 0 }
}

// Whether the counter fell to 0 and hasn't left it. That may be a poller that gets no answer, or a
// port that was reset and is idle, and the readings can't say which.
fn Meter.is_down(self) -> Bool { @last.count == 0 and @before_fall is not none }

// The last count, or while the counter is down, the one before its fall.
spec fn Meter.trusted_count(self) -> u64 {
  if @last.count == 0 and @before_fall is some(fall) { fall.reading.count } else { @last.count }
}

// This is true of every meter that `new` or `advance` gives.
spec fn Meter.is_below_fall(self) -> Bool {
  fall = @before_fall else return true
  @last.count == 0 or @last.count < fall.reading.count
}

spec fn restarts(from: Reading, to: Reading) -> Bool {
  to.uptime is some(uptime)
    and (uptime <= to.time - from.time or from.uptime is some(earlier) and uptime < earlier)
}

// Whether the link trusts its uptime, and that says that the counter ran on to more than 0.
spec fn is_promised(from: Reading, to: Reading, counter: Counter) -> Bool {
  counter.trusts_uptime and to.uptime is not none and not restarts(from, to) and to.count > 0
}

// Whether a counter ran on as a link that kept to its speed `carried` so much, and was polled on
// time, with no restart and no time to wrap unseen.
spec fn is_ordinary(
  from: Reading,
  carried: u64,
  to: Reading,
  counter: Counter,
  step: StepSeconds,
) -> Bool {
  span = to.time - from.time
  0 < 2 * span <= 3 * step
    and not restarts(from, to)
    and counter.runs_on(from.count, carried, to.count)
    and 8 * carried <= counter.speed * span
    and counter.speed * (span + 1 + span / 16) < 8 << counter.width
}

// Whether the last reading was an ordinary wrap, to well above 0, that had no pace to go by, and
// the next is an ordinary rise. Neither's rate may be more than a quarter above the other's.
spec fn Meter.is_steady_after_gap(
  self,
  next: Reading,
  counter: Counter,
  step: StepSeconds,
) -> Bool {
  fall = @before_fall else return false
  wrap = u64.of((1 << counter.width) - fall.reading.count + @last.count) else return false
  rise = u64.of(next.count - @last.count) else return false
  wrap_span = @last.time - fall.reading.time
  rise_span = next.time - @last.time
  fall.pace == Pace {}
    and @width == counter.width
    and wrap / 256 < @last.count < fall.reading.count
    and is_ordinary(fall.reading, wrap, @last, counter, step)
    and is_ordinary(@last, rise, next, counter, step)
    and 4 * wrap * rise_span <= 5 * rise * wrap_span
    and 4 * rise * wrap_span <= 5 * wrap * rise_span
}

// Takes the next reading, and replaces `finished` with the steps that it completes.
pub fn Meter.advance(
  edit self,
  reading: Reading,
  counter: Counter,
  step: StepSeconds,
  edit finished: List<Step>,
) -> Interval {
  require @last.time < reading.time
  claim @last == reading and @width == counter.width

  spec before = old self
  spec span = reading.time - before.last.time
  spec is_afresh = span > 10_000 * step
  spec fell = reading.count < before.last.count
  spec shows_restart = restarts(before.last, reading)
  spec has_long_pace = 2 * before.pace.seconds >= span or 2 * before.pace.seconds >= step

  // The steps get just the bytes and the gaps that the result gives.
  claim if is_afresh {
    result.event is :late
      and result.bytes == 0
      and finished.size == min(before.open_bytes, 1)
      and (every done in finished {
        done.number == before.last.time / step
          and done.bytes == before.open_bytes
          and not done.is_measured
      })
      and self == Meter(reading, counter.width, step)
  } else {
    shares(before, self, finished, result.bytes, span, result.event.is_measured, step)
  }

  // A restart that the uptime shows is never given a rate, and nor is a missed poll.
  claim if shows_restart or 2 * span > 3 * step { not result.event.is_measured }

  // Unless a trusted uptime ran on, a fall that's given a rate, or more bytes than the new count,
  // is at most a quarter above the pace. That pace lasted half as long as the fall, or half a step.
  claim if fell and result.event.is_measured or result.bytes > reading.count {
    is_promised(before.last, reading, counter)
      or 4 * result.bytes * before.pace.seconds <= 5 * before.pace.bytes * span and has_long_pace
  }

  // The pace is the rate that was just measured, or 0 after a gap. But a fall never raises it.
  claim if not result.event.is_measured {
    @pace.bytes == 0 and @pace.seconds == 1
  } else if fell and result.bytes * before.pace.seconds >= before.pace.bytes * span {
    @pace == before.pace
  } else {
    @pace.bytes == result.bytes and @pace.seconds == span
  }

  // If the counter ran on and the link kept to its speed, a rate is of just the bytes it carried.
  claim every carried: u64 {
    if result.event.is_measured
        and counter.runs_on(before.last.count, carried, reading.count)
        and 8 * carried <= counter.speed * span {
      result.bytes == carried
    }
  }

  // No more is counted than the link carried, if the counter ran on from the last count that's
  // trusted, or was reset and the uptime shows it.
  claim every carried: u64 {
    if counter.runs_on(before.trusted_count(), carried, reading.count)
        or shows_restart and reading.count <= carried {
      result.bytes <= carried
    }
  }

  // Ordinary traffic does get a rate: a rise, or a wrap within the margin, that's polled on time.
  claim every carried: u64 {
    if before.before_fall is none
        and before.width == counter.width
        and is_ordinary(before.last, carried, reading, counter, step)
        and (not fell
          or reading.count > 0
            and has_long_pace
            and 4 * carried * before.pace.seconds <= 5 * before.pace.bytes * span) {
      result.event.is_measured
    }
  }

  // That leaves out just the reading after a fall that was a gap, and a counter that's down.
  claim @before_fall is none or @is_down() or fell and not result.event.is_measured
  claim if @before_fall is some(fall) and not before.is_down() {
    fall.reading == before.last and fall.pace == before.pace
  }

  // On a link that trusts its uptime, a wrap counts just its bytes, whatever came before, and leads
  // to no rebound. It gets a rate unless the poll was late, or there was time for one more wrap.
  claim every carried: u64 {
    if fell
        and not is_afresh
        and is_promised(before.last, reading, counter)
        and before.is_below_fall()
        and before.width == counter.width
        and before.last.count + carried == reading.count + (1 << counter.width)
        and 8 * carried <= counter.speed * span {
      result.bytes == carried
        and @before_fall is none
        and result.event.is_measured
          == (2 * span <= 3 * step
            and counter.speed * (span + 1 + span / 16) < 8 * (carried + (1 << counter.width)))
    }
  }

  claim @is_below_fall()

  // Steady traffic ends a run of gaps, however busy the link is.
  claim if before.is_steady_after_gap(reading, counter, step) { result.event.is_measured }

  // Unless the meter starts afresh, a fall to 0 is remembered for as long as the counter reads 0,
  // and so is the count before it.
  claim @is_down() == (not is_afresh and reading.count == 0 and (fell or before.is_down()))
  claim @trusted_count() == if @is_down() { before.trusted_count() } else { reading.count }

  // No rate ever comes from such a 0, whether it's the first of the two readings or the second.
  claim if before.is_down() or @is_down() { not result.event.is_measured }

  finished.clear()
  seconds = reading.time - @last.time
  if seconds > max_silent_steps * step {
    if @open_bytes > 0 {
      finished.push(Step { number: @last.time / step, bytes: @open_bytes, is_measured: false })
    }

    self = Meter(reading, counter.width, step)
    return Interval { event: :late, bytes: 0 }
  }

  var interval = @judge(reading, counter, step)
  if interval.event.is_measured and 2 * seconds > 3 * step { interval.event = :late }
  @spread(interval, seconds, step, edit finished)
  has_fallen = reading.count < @last.count and interval.event is :reset | :unclear_fall
  stays_down = @is_down() and reading.count == 0
  if not stays_down {
    @before_fall = if has_fallen { Baseline { reading: @last, pace: @pace } } else { none }
  }

  @last = reading
  @width = counter.width

  // A wrap may have been a guess, so it mustn't raise the pace that the next guess goes by.
  @pace = match interval.event {
    :rise => Pace { bytes: interval.bytes, seconds }
    :wrap => @pace.slower(Pace { bytes: interval.bytes, seconds })
    :reset | :unclear_fall | :jump | :rebound | :down | :hidden_wraps | :late => Pace {}
  }

  interval
}

// Adds what two readings of one counter can't show.
fn Meter.judge(self, reading: Reading, counter: Counter, step: StepSeconds) -> Interval {
  seconds = reading.time - @last.time
  if @is_down() and @before_fall is some(earlier) {
    return counter.judge_from_zero(earlier.reading.count, reading.count, seconds)
  }

  falls_to_zero = @last.count > 0 and reading.count == 0
  if falls_to_zero or counter.width != @width { return Interval { event: :reset, bytes: 0 } }

  // A rate that was only measured briefly may have been a spike, so it vouches for no wrap.
  pace = if 2 * @pace.seconds >= min(seconds, step) { @pace } else { Pace {} }
  interval = counter.judge(@last, reading, pace)

  // A device that's restarting may report a low count just once. Measured from there, the
  // counter's whole value would be a burst. The latest uptime says whether it really restarted.
  earlier = @before_fall else return interval
  witness = if reading.uptime is none { @last } else { reading }
  is_rebound = reading.count >= earlier.reading.count
    and earlier.pace.is_burst(interval.bytes, seconds)
    and not witness.has_restarted_since(earlier.reading)
  if not is_rebound { return interval }

  // But a counter that goes over halfway round between polls passes its old value after every wrap.
  // So if a gap left no pace to go by, a wrap and a rise at the same rate bear each other out.
  is_busy = earlier.pace == Pace {} and counter.wraps_steadily(earlier.reading, @last, reading)
  if is_busy { interval } else { Interval { event: :rebound, bytes: 0 } }
}

// How many of the bytes of `span` seconds had passed after `elapsed`, if they were spread evenly.
spec fn passed(bytes: Int, span: Int, elapsed: Int) -> Int {
  if elapsed <= 0 or span <= 0 { 0 } else { bytes * elapsed / span }
}

// Whether a step that ends in an interval has its share of that, on top of what it already had.
spec fn has_share(
  done: Step,
  before: Meter,
  bytes: Int,
  span: Int,
  is_measured: Bool,
  step: StepSeconds,
) -> Bool {
  start = done.number * step - before.last.time
  share = passed(bytes, span, start + step) - passed(bytes, span, start)
  if start > 0 {
    return done.bytes == share and done.is_measured == is_measured
  }

  done.bytes == before.open_bytes + share
    and done.is_measured == (is_measured and before.is_open_measured)
}

// Whether an interval was shared among steps by time. Each step that ends in it is finished, once
// and in order, no byte is lost or added, and a gap makes a gap of every step that it touches.
spec fn shares(
  before: Meter,
  after: Meter,
  finished: [Step],
  bytes: Int,
  span: Int,
  is_measured: Bool,
  step: StepSeconds,
) -> Bool {
  first = before.last.time / step
  end = before.last.time + span
  is_open_clean = before.is_open_measured or finished.size > 0
  finished.size == end / step - first
    and finished.sum(done => done.bytes) + after.open_bytes == before.open_bytes + bytes
    and after.is_open_measured == (end % step == 0 or is_measured and is_open_clean)
    and every i, done in finished {
      done.number == first + i and has_share(done, before, bytes, span, is_measured, step)
    }
}

// Shares an interval's bytes among its steps by time. It rounds the running sum and not each share,
// so that no byte is lost.
fn Meter.spread(
  edit self,
  interval: Interval,
  seconds: Time,
  step: StepSeconds,
  edit finished: List<Step>,
) {
  proved require seconds > 0, finished.is_empty()
  spec is_measured = interval.event.is_measured
  claim shares(old self, self, finished, interval.bytes, seconds, is_measured, step)
  claim self == Meter { ..old self, open_bytes: @open_bytes, is_open_measured: @is_open_measured }

  start = @last.time
  var elapsed = 0, given = i128(0)
  while elapsed < seconds {
    invariant 0 <= elapsed <= seconds and given == passed(interval.bytes, seconds, elapsed)
    invariant finished.size == (start + elapsed) / step - start / step
    invariant finished.sum(done => done.bytes) + @open_bytes == old @open_bytes + given
    invariant if elapsed == 0 {
      self == old self
    } else if (start + elapsed) % step == 0 {
      @open_bytes == 0 and @is_open_measured
    } else {
      elapsed == seconds
        and @is_open_measured == (is_measured and (old @is_open_measured or finished.size > 0))
    }

    number = (start + elapsed) / step
    step_end = (number + 1) * step - start
    elapsed = min(step_end, seconds)
    due = i128(interval.bytes) * elapsed / seconds
    @open_bytes += Int(due - given)
    given = due
    if not interval.event.is_measured { @is_open_measured = false }

    if elapsed == step_end {
      finished.push(Step { number, bytes: @open_bytes, is_measured: @is_open_measured })
      @open_bytes = 0
      @is_open_measured = true
    }
  }
}
