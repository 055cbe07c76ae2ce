// Turns readings that come at any time into the bytes of each whole step.
import ./counter { Counter, Event, Interval, Pace, Reading, Time, Width }
import ./scale { Amount }

// After a longer silence than this, which is five weeks of 5-minute steps, the meter starts afresh.
// Otherwise one reading with a wrong date could fill the file with blocks of guesses.
const max_silent_steps = 10_000

pub type StepSeconds = Int where 1 <= it <= 3600

// Steps are numbered from 1970. One `is_measured` if every second of it was.
pub data Step { number: Int, bytes: Amount, is_measured: Bool }

pub data Baseline { reading: Reading, pace: Pace }

pub data Meter {
  last: Reading,
  width: Width,                   // of the counter that gave `last`
  before_fall: Baseline? = none,  // if `last` fell and it wasn't a wrap, or it's still down
  pace: Pace = Pace {},
  open_bytes: Amount = 0,  // so far, in the step that `last` is in
  is_open_measured: Bool,
}

pub fn Meter.new(first: Reading, width: Width, step: StepSeconds) -> Meter {
  claim not result.is_down()

  Meter { last: first, width, is_open_measured: first.time % step == 0 }
}

// Whether the counter fell to 0 and hasn't left it. That may be a poller that gets no answer, or a
// port that was reset and is idle, and the readings can't say which.
fn Meter.is_down(self) -> Bool { @last.count == 0 and @before_fall is not none }

// Takes the next reading, and passes each step that it completes to `finish`.
pub fn Meter.advance(
  edit self,
  reading: Reading,
  counter: Counter,
  step: StepSeconds,
  finish: fn(Step),
) -> Event {
  require @last.time < reading.time
  claim @last == reading

  // Unless the meter starts afresh, a fall to 0 is remembered for as long as the counter reads 0.
  spec is_afresh = reading.time - old @last.time > 10_000 * step
  claim @is_down()
    == (not is_afresh and reading.count == 0 and (old @last.count > 0 or (old self).is_down()))

  // No rate ever comes from such a 0, whether it's the first of the two readings or the second.
  claim if (old self).is_down() or @is_down() { not result.is_measured }

  seconds = reading.time - @last.time
  if seconds > max_silent_steps * step {
    self = Meter(reading, counter.width, step)
    return :late
  }

  var interval = @judge(reading, counter)
  if interval.event.is_measured and 2 * seconds > 3 * step { interval.event = :late }
  @spread(interval, seconds, step, finish)
  has_fallen = reading.count < @last.count and interval.event is :reset | :unclear_fall
  stays_down = @is_down() and reading.count == 0
  if not stays_down {
    @before_fall = if has_fallen { Baseline { reading: @last, pace: @pace } } else { none }
  }

  @last = reading
  @width = counter.width

  // A wrap may have been a guess, so it mustn't raise the pace that the next guess goes by.
  @pace = match interval.event {
    :rise => Pace { bytes: interval.bytes, seconds }
    :wrap => @pace.slower(Pace { bytes: interval.bytes, seconds })
    :reset | :unclear_fall | :jump | :rebound | :down | :hidden_wraps | :late => Pace {}
  }

  interval.event
}

// Adds what two readings of one counter can't show.
fn Meter.judge(self, reading: Reading, counter: Counter) -> Interval {
  seconds = reading.time - @last.time
  if @is_down() and @before_fall is some(earlier) {
    return counter.judge_from_zero(earlier.reading.count, reading.count, seconds)
  }

  falls_to_zero = @last.count > 0 and reading.count == 0
  if falls_to_zero or counter.width != @width { return Interval { event: :reset, bytes: 0 } }

  // A device that's restarting may report a low count just once. Measured from there, the
  // counter's whole value would be a burst.
  interval = counter.judge(@last, reading, @pace)
  earlier = @before_fall else return interval
  is_rebound = reading.count >= earlier.reading.count
    and earlier.pace.is_burst(interval.bytes, seconds)
    and not reading.has_restarted_since(earlier.reading)
  if is_rebound { Interval { event: :rebound, bytes: 0 } } else { interval }
}

// No uptime makes an interval count more than the link carried since the last count that's trusted.
// The counter may have run on from there, or been reset if the uptime shows a restart.
pub proof fn never_counts_too_much(meter: Meter, reading: Reading, counter: Counter, carried: u64) {
  spec trusted = if meter.is_down() and meter.before_fall is some(earlier) {
    earlier.reading
  } else {
    meter.last
  }

  spec modulus = if counter.width == 32 { 1 << 32 } else { 1 << 64 }
  spec ran_on = reading.count == (trusted.count + carried) % modulus
  spec was_reset = reading.has_restarted_since(meter.last) and reading.count <= carried

  require meter.last.time < reading.time, counter.can_show(reading.count)
  require meter.width != counter.width or counter.can_show(meter.last.count)
  require ran_on or was_reset

  claim meter.judge(reading, counter).bytes <= carried
}

// Shares an interval's bytes among its steps by time. It rounds the running sum and not each share,
// so that no byte is lost.
fn Meter.spread(edit self, interval: Interval, seconds: Time, step: StepSeconds, finish: fn(Step)) {
  start = @last.time
  var elapsed = 0, given = i128(0)
  while elapsed < seconds {
    number = (start + elapsed) / step
    step_end = (number + 1) * step - start
    elapsed = min(step_end, seconds)
    due = i128(interval.bytes) * elapsed / seconds
    @open_bytes += Int(due - given)
    given = due
    if not interval.event.is_measured { @is_open_measured = false }

    if elapsed == step_end {
      finish(Step { number, bytes: @open_bytes, is_measured: @is_open_measured })
      @open_bytes = 0
      @is_open_measured = true
    }
  }
}
