// What the commands print.
import printf
import unicode
import ./block { Block }
import ./catalog { Catalog, Grid, Link, Pin }
import ./counter { Counter, Event }
import ./history { History, Loss }
import ./meter { StepSeconds }
import ./recorder { Tally }
import ./units { bits_text, duration_text, short_text, time_text }

fn size_text(bytes: Int) -> Text { printf.format_size(bytes, :binary) }

fn titled_table(titles: List<Text>, rows: List<List<Text>>) -> Text {
  if rows.is_empty() { "" } else { "\n" + unicode.format_table([titles] + rows, []) }
}

pub fn status(history: History) -> Text {
  catalog = history.catalog
  used = catalog.links.sum(link => link.leaves.size)
  "{size_text(history.size)}, with steps of {duration_text(catalog.grid.step)}"
    + " in blocks of {duration_text(catalog.grid.block_seconds())}\n"
    + "{used} of {history.usable_pages()} pages in use\n"
    + titled_table(
      ["link", "bit/s", "counter", "stored", "last reading"],
      catalog.links.map(link_row),
    )
    + titled_table(["pin", "from", "to", "link"], catalog.pins.map(pin_row))
}

fn pin_row(pin: Pin) -> List<Text> {
  [pin.name, time_text(pin.period.from), time_text(pin.period.to), pin.link else "(all)"]
}

fn link_row(link: Link) -> List<Text> {
  [
    link.name,
    short_text(link.counter.speed, :down),
    "{link.counter.width}-bit" + if link.counter.trusts_uptime { ", trusts uptime" } else { "" },
    size_text(link.leaves.sum(leaf => Int(leaf.size))),
    link.meter.map(meter => time_text(meter.last.time)) else "none",
  ]
}

pub fn wrap_warning(counter: Counter, step: StepSeconds) -> Text? {
  if counter.can_show(u64(counter.capacity(step))) { return none }
  "at that speed the counter can wrap unseen within {duration_text(step)}, which leaves gaps."
    + " Poll it more often, or use a 64-bit counter"
}

table event_noun(event: Event) -> Str? {
  :rise         => none
  :wrap         => "wrap"
  :reset        => "reset"
  :unclear_fall => "unclear fall"
  :jump         => "impossible jump"
  :rebound      => "rebound"
  :down         => none
  :hidden_wraps => "possible unseen wrap"
  :late         => "late reading"
}

pub fn tally_line(tally: Tally) -> Text {
  var line = "{tally.recorded.with_noun("reading")} recorded"
  for event in Event.all {
    count = tally.events[Int(event)]
    if count > 0 and event_noun(event) is some(noun) { line += ", {count.with_noun(noun)}" }
  }

  if tally.skipped > 0 { line += ", {tally.skipped.with_noun("old reading")} skipped" }
  line
}

pub const blocks_header =
  "start,total_bytes,unplaced_bytes,peak_bytes,peak_at,measured_steps,bits\n"

pub fn block_line(block: Block, grid: Grid) -> Text {
  summary = block.summary
  start = grid.block_period(summary.number).from
  peak = if block.measured_steps() == 0 {
    ","
  } else {
    "{summary.peak},{time_text(start + summary.peak_step * grid.step)}"
  }

  bits = bits_text(block.bits_if_shaved())
  "{time_text(start)},{summary.total},{summary.unplaced},{peak},{block.measured_steps()},{bits}\n"
}

pub fn loss_line(loss: Loss, catalog: Catalog) -> Text {
  "{catalog.links[loss.link].name} from {time_text(loss.period.from)} to {time_text(loss.period.to)}"
}
