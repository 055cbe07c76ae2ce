// The rules that `Meter.advance` claims, spelled out in the order that it lists them. Some terms
// here say again what the code works out, and have to stay apart from it, so that they check it.
part of meter

// A reading, and the meter as it was before it.
data Poll { before: Meter, reading: Reading, counter: Counter, step: StepSeconds }

spec fn Poll.span(self) -> Int { @reading.time - @before.last.time }
spec fn Poll.is_afresh(self) -> Bool { @span() > 10_000 * @step }
spec fn Poll.fell(self) -> Bool { @reading.count < @before.last.count }

// Whether, for these bytes, the pace is high enough and lasted long enough to vouch for a wrap.
spec fn Poll.is_vouched_for(self, bytes: Int) -> Bool {
  pace = @before.pace
  4 * bytes * pace.seconds <= 5 * pace.bytes * @span()
    and (2 * pace.seconds >= @span() or 2 * pace.seconds >= @step)
}

spec fn restarts(from: Reading, to: Reading) -> Bool {
  to.uptime is some(uptime)
    and (uptime <= to.time - from.time or from.uptime is some(earlier) and uptime < earlier)
}

// Whether the link trusts its uptime, and that says that the counter ran on to more than 0.
spec fn is_promised(from: Reading, to: Reading, counter: Counter) -> Bool {
  counter.trusts_uptime and to.uptime is not none and not restarts(from, to) and to.count > 0
}

// Whether a counter ran on as a link that kept to its speed `carried` so much, and was polled on
// time, with no restart and no time to wrap unseen.
spec fn is_ordinary(
  from: Reading,
  carried: u64,
  to: Reading,
  counter: Counter,
  step: StepSeconds,
) -> Bool {
  span = to.time - from.time
  0 < 2 * span <= 3 * step
    and not restarts(from, to)
    and counter.runs_on(from.count, carried, to.count)
    and 8 * carried <= counter.speed * span
    and counter.speed * (span + 1 + span / 16) < 8 << counter.width
}

// The last count, or while the counter is down, the one before its fall.
spec fn Meter.trusted_count(self) -> u64 {
  if @last.count == 0 and @before_fall is some(fall) { fall.reading.count } else { @last.count }
}

// This is true of every meter that `new` or `advance` gives.
spec fn Meter.is_below_fall(self) -> Bool {
  fall = @before_fall else return true
  @last.count == 0 or @last.count < fall.reading.count
}

// No false rate or byte

// A restart that the uptime shows is never given a rate, and nor is a missed poll.
spec fn Poll.is_gap_if_restarted_or_late(self, interval: Interval) -> Bool {
  if restarts(@before.last, @reading) or 2 * @span() > 3 * @step { not interval.event.is_measured }
}

// Unless a trusted uptime ran on, a fall is only given a rate, or more bytes than the new count, if
// the pace vouches for it.
spec fn Poll.takes_only_vouched_wraps(self, interval: Interval) -> Bool {
  if @fell() and interval.event.is_measured or interval.bytes > @reading.count {
    is_promised(@before.last, @reading, @counter) or @is_vouched_for(interval.bytes)
  }
}

// If the counter ran on and the link kept to its speed, a rate is of just the bytes it carried.
spec fn Poll.rates_just_what_was_carried(self, interval: Interval) -> Bool {
  every carried: u64 {
    if interval.event.is_measured
        and @counter.runs_on(@before.last.count, carried, @reading.count)
        and 8 * carried <= @counter.speed * @span() {
      interval.bytes == carried
    }
  }
}

// No more is counted than the link carried, if the counter ran on from the last count that's
// trusted, or was reset and the uptime shows it.
spec fn Poll.counts_at_most_what_was_carried(self, interval: Interval) -> Bool {
  every carried: u64 {
    if @counter.runs_on(@before.trusted_count(), carried, @reading.count)
        or restarts(@before.last, @reading) and @reading.count <= carried {
      interval.bytes <= carried
    }
  }
}

// Real traffic gets its rate

// A rise, or a wrap that the pace vouches for, gets a rate if it's polled on time. That leaves out
// just the reading after a fall that was a gap, and a counter that's down.
spec fn Poll.rates_ordinary_traffic(self, interval: Interval) -> Bool {
  every carried: u64 {
    if @before.before_fall is none
        and @before.width == @counter.width
        and is_ordinary(@before.last, carried, @reading, @counter, @step)
        and (not @fell() or @reading.count > 0 and @is_vouched_for(carried)) {
      interval.event.is_measured
    }
  }
}

// On a link that trusts its uptime, a wrap counts just its bytes, whatever came before, and leads
// to no rebound. It gets a rate unless the poll was late, or there was time for one more wrap.
spec fn Poll.counts_trusted_wraps(self, interval: Interval, after: Meter) -> Bool {
  span = @span()
  every carried: u64 {
    if @fell()
        and not @is_afresh()
        and is_promised(@before.last, @reading, @counter)
        and @before.is_below_fall()
        and @before.width == @counter.width
        and @before.last.count + carried == @reading.count + (1 << @counter.width)
        and 8 * carried <= @counter.speed * span {
      interval.bytes == carried
        and after.before_fall is none
        and interval.event.is_measured
          == (2 * span <= 3 * @step
            and @counter.speed * (span + 1 + span / 16) < 8 * (carried + (1 << @counter.width)))
    }
  }
}

// Whether the last reading was an ordinary wrap, to well above 0, that had no pace to go by, and
// the next is an ordinary rise. Neither's rate may be more than a quarter above the other's.
spec fn Meter.is_steady_after_gap(
  self,
  next: Reading,
  counter: Counter,
  step: StepSeconds,
) -> Bool {
  fall = @before_fall else return false
  wrap = u64.of((1 << counter.width) - fall.reading.count + @last.count) else return false
  rise = u64.of(next.count - @last.count) else return false
  wrap_span = @last.time - fall.reading.time
  rise_span = next.time - @last.time
  fall.pace == Pace {}
    and @width == counter.width
    and wrap / 256 < @last.count < fall.reading.count
    and is_ordinary(fall.reading, wrap, @last, counter, step)
    and is_ordinary(@last, rise, next, counter, step)
    and 4 * wrap * rise_span <= 5 * rise * wrap_span
    and 4 * rise * wrap_span <= 5 * wrap * rise_span
}

// The steps

// The steps get just the bytes and the gaps that the interval gives.
spec fn Poll.fills_steps(self, interval: Interval, after: Meter, finished: [Step]) -> Bool {
  if @is_afresh() {
    interval.event is :late
      and interval.bytes == 0
      and finished.size == min(@before.open_bytes, 1)
      and (every done in finished {
        done.number == @before.last.time / @step
          and done.bytes == @before.open_bytes
          and not done.is_measured
      })
      and after == Meter(@reading, @counter.width, @step)
  } else {
    shares(@before, after, finished, interval.bytes, @span(), interval.event.is_measured, @step)
  }
}

// Whether an interval was shared among steps by time. Each step that ends in it is finished, once
// and in order, no byte is lost or added, and a gap makes a gap of every step that it touches.
spec fn shares(
  before: Meter,
  after: Meter,
  finished: [Step],
  bytes: Int,
  span: Int,
  is_measured: Bool,
  step: StepSeconds,
) -> Bool {
  first = before.last.time / step
  end = before.last.time + span
  is_open_clean = before.is_open_measured or finished.size > 0
  finished.size == end / step - first
    and finished.sum(done => done.bytes) + after.open_bytes == before.open_bytes + bytes
    and after.is_open_measured == (end % step == 0 or is_measured and is_open_clean)
    and every i, done in finished {
      done.number == first + i and has_share(done, before, bytes, span, is_measured, step)
    }
}

// Whether a step that ends in an interval has its share of that, on top of what it already had.
spec fn has_share(
  done: Step,
  before: Meter,
  bytes: Int,
  span: Int,
  is_measured: Bool,
  step: StepSeconds,
) -> Bool {
  start = done.number * step - before.last.time
  share = passed(bytes, span, start + step) - passed(bytes, span, start)
  if start > 0 {
    return done.bytes == share and done.is_measured == is_measured
  }

  done.bytes == before.open_bytes + share
    and done.is_measured == (is_measured and before.is_open_measured)
}

// How many of the bytes of `span` seconds had passed after `elapsed`, if they were spread evenly.
spec fn passed(bytes: Int, span: Int, elapsed: Int) -> Int {
  if elapsed <= 0 or span <= 0 { 0 } else { bytes * elapsed / span }
}

// What's remembered

// The pace is the rate that was just measured, or 0 after a gap. But a fall never raises it.
spec fn Poll.sets_pace(self, interval: Interval, pace: Pace) -> Bool {
  if not interval.event.is_measured {
    pace.bytes == 0 and pace.seconds == 1
  } else if @fell() and interval.bytes * @before.pace.seconds >= @before.pace.bytes * @span() {
    pace == @before.pace
  } else {
    pace.bytes == interval.bytes and pace.seconds == @span()
  }
}

// Unless the counter is down, a fall is only remembered if it was a gap, and for one reading.
spec fn Poll.remembers_fall(self, interval: Interval, after: Meter) -> Bool {
  fall = after.before_fall else return true
  (after.is_down() or @fell() and not interval.event.is_measured)
    and (@before.is_down() or fall.reading == @before.last and fall.pace == @before.pace)
}

// Unless the meter starts afresh, a fall to 0 is remembered for as long as the counter reads 0, and
// so is the count before it.
spec fn Poll.remembers_zero(self, after: Meter) -> Bool {
  after.is_down() == (not @is_afresh() and @reading.count == 0 and (@fell() or @before.is_down()))
    and after.trusted_count()
      == if after.is_down() { @before.trusted_count() } else { @reading.count }
}
