// Turns readings that come at any time into the bytes of each whole step.
//
// The time between two readings is an *interval*. One that's *measured* gives a rate, and any other
// is a *gap*. If a count is below the last, that's a *fall*, which may be a wrap or a reset. To
// tell which, the meter keeps a *pace*: the rate that the link has just carried, or 0 after a gap.
// A pace *vouches* for a wrap that's at most a quarter faster, and anything faster is a *burst*.
//
// `Meter.advance` takes each reading through three stages, which follow it in this order:
//
// 1. `interval_to` decides what happened, and how many bytes count. It has the rules that need to
//    know about earlier readings, and asks `Counter.judge_pair` what the last two show.
// 2. `spread` shares those bytes among the steps that the interval touches.
// 3. `remember` keeps the reading, the pace and any fall, for the next reading.
part proofs/meter_rules, proofs/meter

import ./counter { Counter, Interval, Pace, Reading, Time, Width }
import ./scale { Amount }

// After a longer silence than this, which is five weeks of 5-minute steps, the meter starts afresh.
// Otherwise one reading with a wrong date could fill the file with blocks of guesses.
const max_silent_steps = 10_000

pub type StepSeconds = Int where 1 <= it <= 3600

// Steps are numbered from 1970. One `is_measured` if every second of it was.
pub data Step { number: Int, bytes: Amount, is_measured: Bool }

// How things stood just before a fall, in case the low count turns out to be false.
pub data Baseline { reading: Reading, pace: Pace }

pub data Meter {
  last: Reading,
  width: Width,                   // of the counter that gave `last`
  before_fall: Baseline? = none,  // if `last` fell and it wasn't a wrap, or it's still down
  pace: Pace = Pace {},
  open_bytes: Amount = 0,  // so far, in the step that `last` is in
  is_open_measured: Bool,
}

pub fn Meter.new(first: Reading, width: Width, step: StepSeconds) -> Meter {
  claim result.before_fall is none and result.pace.bytes == 0 and result.pace.seconds == 1
  claim result.open_bytes == 0 and result.is_open_measured == (first.time % step == 0)

  Meter { last: first, width, is_open_measured: first.time % step == 0 }
}

// A counter is *down* if it fell to 0 and hasn't left it. That may be a poller that gets no answer,
// or a port that was reset and is idle, and the readings can't say which.
fn Meter.is_down(self) -> Bool { @last.count == 0 and @before_fall is not none }

// Takes the next reading, and replaces `finished` with the steps that it completes.
// proofs/meter_rules.stet spells out each of its claims.
pub fn Meter.advance(
  edit self,
  reading: Reading,
  counter: Counter,
  step: StepSeconds,
  edit finished: List<Step>,
) -> Interval {
  require @last.time < reading.time
  spec poll = Poll { before: old self, reading, counter, step }

  // It gives no false rate or byte.
  claim poll.is_gap_if_restarted_or_late(result)
  claim if poll.before.is_down() or @is_down() { not result.event.is_measured }
  claim poll.takes_only_vouched_wraps(result)
  claim poll.rates_just_what_was_carried(result)
  claim poll.counts_at_most_what_was_carried(result)

  // Real traffic does get its rate, and steady traffic ends a run of gaps however busy the link is.
  claim poll.rates_ordinary_traffic(result)
  claim poll.counts_trusted_wraps(result, self)
  claim if poll.before.is_steady_after_gap(reading, counter, step) { result.event.is_measured }

  // The steps get just what the result gives.
  claim poll.fills_steps(result, self, finished)

  // It remembers what the next reading is judged by.
  claim @last == reading and @width == counter.width
  claim poll.sets_pace(result, @pace)
  claim poll.remembers_fall(result, self)
  claim poll.remembers_zero(self)
  claim @is_below_fall()

  finished.clear()
  seconds = reading.time - @last.time
  if seconds > max_silent_steps * step {
    if @open_bytes > 0 {
      finished.push(Step { number: @last.time / step, bytes: @open_bytes, is_measured: false })
    }

    self = Meter(reading, counter.width, step)
    return Interval { event: :late, bytes: 0 }
  }

  interval = @interval_to(reading, counter, step)
  @spread(interval, seconds, step, edit finished)
  @remember(reading, counter.width, interval)
  interval
}

// Decides what happened since the last reading. The first of these rules that applies settles it.
fn Meter.interval_to(self, reading: Reading, counter: Counter, step: StepSeconds) -> Interval {
  // A counter that's down gives no rate, even as it leaves 0.
  seconds = reading.time - @last.time
  if @is_down() and @before_fall is some(earlier) {
    return counter.judge_from_zero(earlier.reading.count, reading.count, seconds)
  }

  // A fall to 0 is never a wrap, and counts of different widths can't be compared.
  falls_to_zero = @last.count > 0 and reading.count == 0
  if falls_to_zero or counter.width != @width { return Interval { event: :reset, bytes: 0 } }

  // A rate that was only measured briefly may have been a spike, so it vouches for no wrap.
  pace = if 2 * @pace.seconds >= min(seconds, step) { @pace } else { Pace {} }
  interval = counter.judge_pair(@last, reading, pace)

  // What the two readings show by themselves stands, unless the first was false or the second late.
  if @is_rebound(reading, counter, interval.bytes) { return Interval { event: :rebound, bytes: 0 } }
  is_late = 2 * seconds > 3 * step
  if is_late and interval.event.is_measured {
    Interval { ..interval, event: :late }
  } else {
    interval
  }
}

// Whether the last count was false, and this reading is the leap back from it, of so many bytes. A
// device that's restarting may report a low count just once. Measured from there, the counter's
// whole value would be a burst.
fn Meter.is_rebound(self, reading: Reading, counter: Counter, bytes: u64) -> Bool {
  earlier = @before_fall else return false

  // The latest uptime says whether it really restarted.
  witness = if reading.uptime is none { @last } else { reading }
  leaps_back = reading.count >= earlier.reading.count
    and earlier.pace.is_burst(bytes, reading.time - @last.time)
    and not witness.has_restarted_since(earlier.reading)
  if not leaps_back { return false }

  // But a counter that goes over halfway round between polls passes its old value after every wrap.
  // So if a gap left no pace to go by, a wrap and a rise at the same rate bear each other out.
  is_busy = earlier.pace == Pace {} and counter.wraps_steadily(earlier.reading, @last, reading)
  not is_busy
}

// Shares an interval's bytes among its steps by time. It rounds the running sum and not each share,
// so that no byte is lost.
fn Meter.spread(
  edit self,
  interval: Interval,
  seconds: Time,
  step: StepSeconds,
  edit finished: List<Step>,
) {
  proved require seconds > 0, finished.is_empty()
  spec is_measured = interval.event.is_measured
  claim shares(old self, self, finished, interval.bytes, seconds, is_measured, step)
  claim self == Meter { ..old self, open_bytes: @open_bytes, is_open_measured: @is_open_measured }

  start = @last.time
  var elapsed = 0, given = i128(0)
  while elapsed < seconds {
    invariant 0 <= elapsed <= seconds and given == passed(interval.bytes, seconds, elapsed)
    invariant finished.size == (start + elapsed) / step - start / step
    invariant finished.sum(done => done.bytes) + @open_bytes == old @open_bytes + given
    invariant if elapsed == 0 {
      self == old self
    } else if (start + elapsed) % step == 0 {
      @open_bytes == 0 and @is_open_measured
    } else {
      elapsed == seconds
        and @is_open_measured == (is_measured and (old @is_open_measured or finished.size > 0))
    }

    number = (start + elapsed) / step
    step_end = (number + 1) * step - start
    elapsed = min(step_end, seconds)
    due = i128(interval.bytes) * elapsed / seconds
    @open_bytes += Int(due - given)
    given = due
    if not interval.event.is_measured { @is_open_measured = false }

    if elapsed == step_end {
      finished.push(Step { number, bytes: @open_bytes, is_measured: @is_open_measured })
      @open_bytes = 0
      @is_open_measured = true
    }
  }
}

// Keeps what the next reading will be judged by.
fn Meter.remember(edit self, reading: Reading, width: Width, interval: Interval) {
  has_fallen = reading.count < @last.count and interval.event is :reset | :unclear_fall
  stays_down = @is_down() and reading.count == 0
  if not stays_down {
    @before_fall = if has_fallen { Baseline { reading: @last, pace: @pace } } else { none }
  }

  // A wrap may have been a guess, so it mustn't raise the pace that the next guess goes by.
  rate = Pace { bytes: interval.bytes, seconds: reading.time - @last.time }
  @pace = match interval.event {
    :rise => rate
    :wrap => @pace.slower(rate)
    :reset | :unclear_fall | :jump | :rebound | :down | :hidden_wraps | :late => Pace {}
  }

  @last = reading
  @width = width
}
