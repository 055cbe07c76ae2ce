// Gathers readings into blocks, and adds those to a history.
import io
import ./block { Block, Draft, StepCount, sum_of }
import ./catalog { Grid }
import ./counter { Counter, Event, Interval, Reading }
import ./fixed_file { Damage }
import ./history { Full, History }
import ./input { BadLine }
import ./met_damage { MetDamage }
import ./meter { Meter, Step }
import ./pages { BadPage }
import ./units { max_clock_lead }

// The steps that the history doesn't have yet.
type Backlog { finished: List<Block> = [], finished_size: Int = 0, draft: Draft? = none }

spec fn Backlog.total(self) -> Int {
  @finished.sum(block => block.summary.total)
    + if @draft is some(draft) { draft.unplaced + sum_of(draft.amounts) } else { 0 }
}

// Whether the draft has no amount yet for this step or a later one.
spec fn Backlog.is_blank_from(self, step: Int, steps: StepCount) -> Bool {
  draft = @draft else return true
  every at, measured in draft.amounts { draft.number * steps + at < step or measured is none }
}

fn Backlog.add(edit self, step: Step, steps: StepCount) {
  proved require step.number >= 0

  // The step goes in its own place in its own block, and the other places stay as they were.
  spec had = if old @draft is some(open) and open.number == step.number / steps {
    open
  } else {
    Draft(step.number / steps, steps)
  }

  claim @draft is some(now)
    and now.number == had.number
    and if step.is_measured {
      now.amounts == had.amounts.with_item_at(step.number % steps, step.bytes)
        and now.unplaced == had.unplaced
    } else {
      now.amounts == had.amounts and now.unplaced == had.unplaced + step.bytes
    }

  claim if old @draft is some(open) and open.number != had.number {
    @finished.last() is some(coded) and coded.holds(open) and @finished == old @finished + [coded]
  } else {
    @finished == old @finished
  }

  claim if (old self).is_blank_from(step.number, steps) {
    @is_blank_from(step.number + 1, steps) and @total() == (old self).total() + step.bytes
  }

  number = step.number / steps
  if @draft?.number != number {
    if replace(edit @draft, Draft(number, steps)) is some(earlier) {
      block = Block(earlier)
      @finished_size += block.size()
      @finished.push(block)
    }
  }

  edit draft = @draft else panic("there's a draft by now")
  if step.is_measured {
    draft.amounts[step.number % steps] = step.bytes
  } else {
    draft.unplaced += step.bytes
  }
}

// The draft is among the blocks returned, and it also stays, to be filled further.
fn Backlog.drain(edit self) -> List<Block> {
  claim result.sum(block => block.summary.total) == (old self).total()
  claim @draft == old @draft and @finished.is_empty()
  claim if @draft is some(open) {
    result.last() is some(coded) and coded.holds(open) and result == old @finished + [coded]
  } else {
    result == old @finished
  }

  var blocks = replace(edit @finished, [])
  @finished_size = 0
  if @draft is some(draft) { blocks.push(Block(draft)) }
  blocks
}

// The tally is of the readings that the history doesn't have yet.
type Track { meter: Meter, backlog: Backlog, tally: Tally = Tally {} }

// Whether the backlog has none of the steps that the meter has yet to finish.
spec fn Track.is_in_step(self, grid: Grid) -> Bool {
  @backlog.is_blank_from(@meter.last.time / grid.step, grid.block_steps)
}

// `steps` is scratch space.
fn Track.advance(
  edit self,
  reading: Reading,
  counter: Counter,
  grid: Grid,
  edit steps: List<Step>,
) -> Interval {
  // Each byte that's counted ends up in one block's total, or waits in the unfinished step.
  claim if (old self).is_in_step(grid) {
    @is_in_step(grid)
      and @backlog.total() + @meter.open_bytes
        == (old @backlog).total() + old @meter.open_bytes + result.bytes
  }

  spec first = @meter.last.time / grid.step
  interval = @meter.advance(reading, counter, grid.step, edit steps)
  for at, step in steps {
    invariant if (old self).is_in_step(grid) {
      @backlog.is_blank_from(first + at, grid.block_steps)
        and @backlog.total() == (old @backlog).total() + steps[..at].sum(done => done.bytes)
    }

    @backlog.add(step, grid.block_steps)
  }

  interval
}

// `events` has a count for each Event.
pub data Tally {
  recorded: Int = 0,
  skipped: Int = 0,
  events: List<Int> = List.filled(Event.all.size, 0),
}

pub fn Tally.add(edit self, other: Tally) {
  @recorded += other.recorded
  @skipped += other.skipped
  for event, count in other.events { @events[event] += count }
}

// It holds the history for one batch of lines. met_damage.stet says what it does with a bad page.
pub type Recorder {
  history: History,
  link_by_name: Map<List<u8>, Size>,
  tracks: List<Track?>,    // for each link that has had a reading in this batch
  steps: List<Step> = [],  // those that the latest reading completed
  now: Int = 0,
  pub readonly tally: Tally = Tally {},
  pub readonly damage: MetDamage = MetDamage {},
}

pub fn Recorder.new(take history: History) -> Recorder {
  var link_by_name = Map<List<u8>, Size>()
  for index, link in history.catalog.links { link_by_name[link.name.bytes] = index }
  tracks: List<Track?> = List.filled(history.catalog.links.size, none)
  Recorder { history, link_by_name, tracks }
}

// A reading that isn't after its link's last is skipped, so the same input can be given twice.
pub fn Recorder.add_line(edit self, text: [u8]) fails BadLine | Full | Damage | io.Error {
  line = input.parse_line(text) else return
  reading = line.reading
  link = @link_by_name.get(line.link) else fail BadLine.unknown_link
  counter = @history.catalog.links[link].counter
  if not counter.can_show(reading.count) { fail BadLine.bad_count }
  if @is_in_future(reading.time) { fail BadLine.in_future }

  grid = @history.catalog.grid
  if @tracks[link] is none {
    if @damage.left_out.has(link) { return }
    @tracks[link] = @saved_track(link) catch BadPage(_) { return @leave_out(link) }
  }

  edit track = @tracks[link] else {
    meter = Meter(reading, counter.width, grid.step)
    @tracks[link] = Track { meter, backlog: Backlog {}, tally: Tally { recorded: 1 } }
    return
  }

  if reading.time <= track.meter.last.time {
    track.tally.skipped += 1
    return
  }

  event = track.advance(reading, counter, grid, edit @steps).event
  track.tally.recorded += 1
  track.tally.events[Int(event)] += 1
  if 2 * track.backlog.finished_size >= @history.layout().page_size { @store(link) }
}

// Returns none if the link has never had a reading.
fn Recorder.saved_track(edit self, link: Size) -> Track? {
  meter = try @history.restored_meter(link, edit @damage.passed_over)
  draft = @history.open_block(link).map(block => block.reopen())
  Track { meter, backlog: Backlog { draft } }
}

fn Recorder.store(edit self, link: Size) {
  edit track = @tracks[link] else return
  @history.append(
    link,
    track.backlog.drain(),
    track.meter,
    edit @damage.passed_over,
  ) catch BadPage(_) {
    return @leave_out(link)
  }

  @tally.add(replace(edit track.tally, Tally {}))
}

// The link's meter stays as the history has it, so that the readings can be given again.
fn Recorder.leave_out(edit self, link: Size) {
  @tracks[link] = none
  @damage.left_out[link] = @history.catalog.links[link].name
}

// A link skips readings that are older than its last, so one from next year would silence it until
// then. The clock is only read again for a reading that's later than it last said.
fn Recorder.is_in_future(edit self, time: Int) -> Bool {
  if time > @now { @now = Clock.now().seconds() }
  time > @now + max_clock_lead
}

// As for `add_line`, the failures are listed to keep BadPage out, since it would stop every link.
pub fn Recorder.save(edit self) fails Full | Damage | io.Error {
  for link in 0..@tracks.size { @store(link) }
  @history.commit()
}
