// Turns readings that come at any time into the bytes of each whole step.
import ./counter { Counter, Event, Interval, Pace, Reading, Time }
import ./scale { Amount }

// After a longer silence than this, which is five weeks of 5-minute steps, the meter starts afresh.
// Otherwise one reading with a wrong date could fill the file with blocks of guesses.
const max_silent_steps = 10_000

pub type StepSeconds = Int where 1 <= it <= 3600

// Steps are numbered from 1970. One `is_measured` if every second of it was.
pub data Step { number: Int, bytes: Amount, is_measured: Bool }

pub data Meter {
  last: Reading,
  pace: Pace,
  open_bytes: Amount,  // so far, in the step that `last` is in
  is_open_measured: Bool,
}

pub fn Meter.new(first: Reading, step: StepSeconds) -> Meter {
  Meter { last: first, pace: Pace {}, open_bytes: 0, is_open_measured: first.time % step == 0 }
}

// Takes the next reading, and passes each step that it completes to `finish`.
pub fn Meter.advance(
  edit self,
  reading: Reading,
  counter: Counter,
  step: StepSeconds,
  finish: fn(Step),
) -> Event {
  require @last.time < reading.time

  seconds = reading.time - @last.time
  if seconds > max_silent_steps * step {
    self = Meter(reading, step)
    return :late
  }

  var interval = counter.judge(@last, reading, @pace)
  if interval.event.is_measured and 2 * seconds > 3 * step { interval.event = :late }
  @spread(interval, seconds, step, finish)
  @last = reading

  // A wrap may have been a guess, so it mustn't raise the pace that the next guess goes by.
  @pace = match interval.event {
    :rise => Pace { bytes: interval.bytes, seconds }
    :wrap => @pace.slower(Pace { bytes: interval.bytes, seconds })
    :reset | :unclear_fall | :jump | :hidden_wraps | :late => Pace {}
  }

  interval.event
}

// Shares an interval's bytes among its steps by time. It rounds the running sum and not each share,
// so that no byte is lost.
fn Meter.spread(edit self, interval: Interval, seconds: Time, step: StepSeconds, finish: fn(Step)) {
  start = @last.time
  var elapsed = 0, given = i128(0)
  while elapsed < seconds {
    number = (start + elapsed) / step
    step_end = (number + 1) * step - start
    elapsed = min(step_end, seconds)
    due = i128(interval.bytes) * elapsed / seconds
    @open_bytes += Int(due - given)
    given = due
    if not interval.event.is_measured { @is_open_measured = false }

    if elapsed == step_end {
      finish(Step { number, bytes: @open_bytes, is_measured: @is_open_measured })
      @open_bytes = 0
      @is_open_measured = true
    }
  }
}
