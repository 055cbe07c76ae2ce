// Tells what happened between two readings of a byte counter. meter.stet explains the terms.

// Seconds since 1970, up to the end of the year 9999.
pub type Time = Int where 0 <= it <= 253_402_300_799

// In bits per second. An hour at twice the highest speed still fits in an Amount.
pub type Speed = Int where 1 <= it <= 4_000_000_000_000
pub type Width = Int where it == 32 or it == 64, "has to be 32 or 64"

// `trusts_uptime` is the user's promise that the uptime always restarts with the counter.
pub data Counter { speed: Speed, width: Width, trusts_uptime: Bool = false }

// `uptime` is the seconds since the counter or its agent last started again, if the poller knows.
pub data Reading { time: Time, count: u64, uptime: Size? = none }

// A rate that the link is known to have carried. The default is no traffic, and vouches for none.
pub data Pace { bytes: u64 = 0, seconds: Time = 1 }

// An interval's rate is only shown if it `is_measured`. In the others, the bytes that are counted
// are those that the link carried if the counts are true, or a wrap that the pace vouches for.
pub table Event | is_measured: Bool {
  rise          | true
  wrap          | true
  reset         | false
  unclear_fall  | false  // a reset, or a wrap during a burst
  jump          | false  // a rise that's faster than the link
  rebound       | false  // a return to the count from before a fall, as after a false zero
  down          | false  // a counter that fell to 0 stays there, or leaves for less than it had
  hidden_wraps  | false  // there was time for the counter to go all the way round
  late          | false  // the readings are too far apart to give a step's rate
}

pub data Interval { event: Event, bytes: u64 }

fn Counter.modulus(self) -> i128 {
  if @width == 32 { 1 << 32 } else { 1 << 64 }
}

pub fn Counter.can_show(self, count: u64) -> Bool { count < @modulus() }

// Whether a counter that isn't reset goes from one count to the other as so many bytes pass.
pub spec fn Counter.runs_on(self, from: u64, carried: u64, to: u64) -> Bool {
  to == if @width == 32 { (from + carried) % (1 << 32) } else { (from + carried) % (1 << 64) }
}

// The most bytes that can pass between two readings. Times are whole seconds, and devices update
// their counters lazily, so this allows a second and a sixteenth more.
pub fn Counter.capacity(self, seconds: Time) -> i128 {
  i128(@speed) * (seconds + 1 + seconds / 16) / 8
}

pub fn Reading.has_restarted_since(self, before: Reading) -> Bool {
  uptime = @uptime else return false
  uptime <= @time - before.time or before.uptime is some(earlier) and uptime < earlier
}

pub fn Pace.slower(self, other: Pace) -> Pace {
  if i128(@bytes) * other.seconds <= i128(other.bytes) * @seconds { self } else { other }
}

// A burst is a rate that's more than a quarter above the pace.
pub fn Pace.is_burst(self, bytes: u64, seconds: Time) -> Bool {
  4 * i128(bytes) * @seconds > 5 * i128(@bytes) * seconds
}

// Tells what two readings show by themselves. `pace` is the rate that may vouch for a wrap.
pub fn Counter.judge_pair(self, before: Reading, after: Reading, pace: Pace) -> Interval {
  require before.time < after.time, @can_show(before.count), @can_show(after.count)

  // Nothing is counted that the link couldn't have carried.
  claim result.bytes <= @capacity(after.time - before.time)

  // A restart that the uptime shows is never given a rate.
  claim if after.uptime is some(uptime) and after.time - uptime >= before.time {
    not result.event.is_measured and result.bytes <= after.count
  }

  // After a restart, a counter that hasn't fallen counts its rise, if the link had time for that.
  spec rise = after.count - before.count
  claim if after.has_restarted_since(before) and rise >= 0 {
    result.event is :reset
      and result.bytes == if rise <= @capacity(after.time - before.time) { rise } else { 0 }
  }

  // Only a trusted uptime gives a fall a rate that's more than a quarter above the pace.
  claim if after.count < before.count and result.event.is_measured {
    @trusts_uptime and after.uptime is not none
      or 4 * result.bytes * pace.seconds <= 5 * pace.bytes * (after.time - before.time)
  }

  // A rise that the link could have carried is measured, unless it could hide a wrap.
  claim if after.uptime is none
      and 0 <= after.count - before.count <= @capacity(after.time - before.time) < @modulus() {
    result.event is :rise
  }

  seconds = after.time - before.time
  capacity = @capacity(seconds)

  // A counter that's too high to have started from zero says nothing about the traffic.
  since_reset = if after.count <= capacity { after.count } else { 0 }
  has_fallen = after.count < before.count
  bytes = u64(i128(after.count) - before.count + if has_fallen { @modulus() } else { 0 })
  if after.has_restarted_since(before) {
    // An agent can restart while its counter runs on, so only the rise is certain.
    possible_rise = if bytes <= capacity { bytes } else { 0 }
    return Interval { event: :reset, bytes: if has_fallen { since_reset } else { possible_rise } }
  }

  if bytes > capacity {
    if has_fallen { return Interval { event: :reset, bytes: since_reset } }
    return Interval { event: :jump, bytes: 0 }
  }

  // A counter can be cleared while its agent runs, so only a trusted uptime rules out a reset.
  may_be_reset = not @trusts_uptime or after.uptime is none
  if has_fallen and may_be_reset and pace.is_burst(bytes, seconds) {
    return Interval { event: :unclear_fall, bytes: since_reset }
  }

  if bytes + @modulus() <= capacity { return Interval { event: :hidden_wraps, bytes } }
  Interval { event: if has_fallen { :wrap } else { :rise }, bytes }
}

// Whether a fall, if it was a wrap, and the leap back from it have about the same rate. A fall to
// nearly 0 is left out, since that's where false counts are, and few wraps end there.
pub fn Counter.wraps_steadily(self, before: Reading, low: Reading, after: Reading) -> Bool {
  require low.count < before.count <= after.count, @can_show(after.count)

  wrap = Pace { bytes: u64(@modulus() - before.count + low.count), seconds: low.time - before.time }
  rise = Pace { bytes: after.count - low.count, seconds: after.time - low.time }
  low.count > wrap.bytes / 256
    and not wrap.is_burst(rise.bytes, rise.seconds)
    and not rise.is_burst(wrap.bytes, wrap.seconds)
}

// Judges the next count of a counter that fell from `earlier` to 0. Whether that was a reset or a
// poll with no answer, it gives no rate.
pub fn Counter.judge_from_zero(self, earlier: u64, count: u64, seconds: Time) -> Interval {
  if count >= earlier { return Interval { event: :rebound, bytes: 0 } }

  // A counter that has been changed for a narrower one may be lower for that reason alone.
  has_started_over = @can_show(earlier) and count <= @capacity(seconds)
  Interval { event: :down, bytes: if has_started_over { count } else { 0 } }
}
