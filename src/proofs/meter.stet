// What the claims of `Meter.advance` come to over two readings in a row.
part of meter

// A reset never appears as a burst, whatever came before, unless a trusted uptime hides it. It
// counts no more than the link `carried`, or else at most a quarter above a rate that was measured
// just before it.
pub fn reset_is_no_burst(
  start: Meter,
  before: Reading,
  after: Reading,
  counter: Counter,
  step: StepSeconds,
  carried: u64,
) -> ProofOnly<Bool> {
  require start.last.time < before.time < after.time, after.count <= carried
  require start.pace.seconds > 0  // `Meter.new` and `advance` claim to keep it so.
  proved require not is_promised(before, after, counter)
  claim result

  earlier_seconds = before.time - start.last.time
  var meter = copy start, steps = List<Step>()
  earlier = meter.advance(before, counter, step, edit steps)
  spec pace = meter.pace
  prove pace.seconds > 0 and pace.bytes * earlier_seconds <= earlier.bytes * pace.seconds
  reset = meter.advance(after, counter, step, edit steps)
  proof_only(
    reset.bytes <= carried
      or earlier.event.is_measured
        and 4 * reset.bytes * earlier_seconds <= 5 * earlier.bytes * (after.time - before.time)
  )
}

// A little traffic never passes for a lot, however the polls are spaced. If a reset that follows a
// rise gets a rate, it has at most four times the bytes of that rise.
pub fn reset_magnifies_no_spike(
  start: Meter,
  before: Reading,
  after: Reading,
  counter: Counter,
  step: StepSeconds,
) -> ProofOnly<Bool> {
  require start.last.time < before.time < after.time
  require start.last.count <= before.count, after.count < before.count
  proved require not is_promised(before, after, counter)
  claim result

  var meter = copy start, steps = List<Step>()
  rise = meter.advance(before, counter, step, edit steps)
  reset = meter.advance(after, counter, step, edit steps)
  proof_only(not reset.event.is_measured or reset.bytes <= 4 * rise.bytes)
}

// The traffic after a restart isn't lost. If the uptime showed a restart to more than 0, an
// ordinary rise from there gets its rate, unless its own uptime says that there was no restart.
pub fn rise_after_restart_is_measured(
  start: Meter,
  restart: Reading,
  after: Reading,
  counter: Counter,
  step: StepSeconds,
  carried: u64,
) -> ProofOnly<Bool> {
  require start.last.time < restart.time < after.time, 0 < restart.count <= after.count
  proved require restarts(start.last, restart)
  proved require after.uptime is none or restarts(start.last, after)
  proved require is_ordinary(restart, carried, after, counter, step)
  claim result

  var meter = copy start, steps = List<Step>()
  _ = meter.advance(restart, counter, step, edit steps)
  rise = meter.advance(after, counter, step, edit steps)
  proof_only(rise.event.is_measured and rise.bytes == carried)
}
