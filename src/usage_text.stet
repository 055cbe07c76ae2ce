// Shows a ranking's rows as CSV, or as a table for a terminal.
import ./meter { StepSeconds }
import ./range { Range }
import ./ranking { Ranking, Row }
import ./units { Rounding, bits_text, csv_range, duration_text, range_text, short_text }

const csv_header = "period,link,speed,steps,measured_steps,mean_low,mean_high,p95_low,p95_high,"
  + "peak_low,peak_high,above_low,above_high,bits\n"

pub fn write_csv<E>(ranking: Ranking, add: fn([u8]) fails E) {
  add(csv_header)
  ranking.each_row(row => add(csv_line(row)))
}

fn csv_line(row: Row) -> Text {
  start = "{row.period},{csv_field(row.link)},{row.speed},{row.steps}"
  figures = row.figures else return "{start},0,,,,,,,,,\n"
  ranges = [figures.mean, figures.p95, figures.peak, figures.above].map(csv_range)
  "{start},{figures.measured_steps},{ranges.join(",")},{bits_text(figures.bits)}\n"
}

// A link's name may have commas and quotes.
fn csv_field(text: Str) -> Text {
  if text.has(',') or text.has('"') { `"` + text.replace(`"`, `""`) + `"` } else { text }
}

const titles: List<Text> = [
  "period", "link", "speed", "mean bit/s", "p95 bit/s", "p95/speed", "peak bit/s", "time above",
  "measured", "bits",
]

// The rows are visited twice, so that they needn't all be in memory to be lined up.
pub fn write_table<E>(ranking: Ranking, add: fn([u8]) fails E) {
  var widths = titles.map(title => Int(title.size))
  ranking.each_row(row => {
    for column, cell in cells(row, ranking.step) { widths[column] = max(widths[column], cell.size) }
  })

  add(padded_line(titles, widths))
  ranking.each_row(row => add(padded_line(cells(row, ranking.step), widths)))
}

fn padded_line(texts: [Text], widths: [Int]) -> Text {
  var line = ""
  for column, text in texts { line += text.pad_end(widths[column] + 2) }
  "{line.trim_end()}\n"
}

fn cells(row: Row, step: StepSeconds) -> List<Text> {
  speed = short_text(row.speed, :down)
  figures = row.figures else return [row.period, row.link, speed, "not measured"]
  [
    row.period,
    row.link,
    speed,
    range_text(figures.mean),
    range_text(figures.p95),
    share_text(figures.p95, row.speed),
    range_text(figures.peak),
    time_above_text(figures.above, step),
    measured_text(figures.measured_steps, row.steps),
    bits_text(figures.bits),
  ]
}

fn share_text(rate: Range, speed: Int) -> Text {
  "{100 * rate.low / speed}%..{(100 * rate.high + speed - 1) / speed}%"
}

fn time_above_text(steps: Range, step: StepSeconds) -> Text {
  "{short_duration(Int(steps.low) * step, :down)}..{short_duration(Int(steps.high) * step, :up)}"
}

// An hour or more is shown to a tenth of one.
fn short_duration(seconds: Int, rounding: Rounding) -> Text {
  if seconds < 3600 { return duration_text(seconds) }
  tenths = if rounding is :up { seconds.ceil_div(360) } else { seconds / 360 }
  "{tenths / 10}.{tenths % 10}h"
}

// It's rounded down, so 100% means that there's no gap.
fn measured_text(measured_steps: Int, steps: Int) -> Text {
  percent = 100 * measured_steps / steps
  if percent == 0 { "<1%" } else { "{percent}%" }
}
