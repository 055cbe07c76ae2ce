// Shows a chart's rows as CSV, or as bars for a terminal.
import ./block { Block }
import ./catalog { Grid, Period }
import ./chart { Rows, Traffic }
import ./meter { StepSeconds }
import ./range { Range }
import ./units { bits_text, csv_range, range_text, time_text }

const bar_width = 30

pub fn write_csv<E>(blocks: [Block], grid: Grid, rows: Rows, add: fn([u8]) fails E) {
  add("start,bytes_low,bytes_high,mean_low,mean_high,peak_low,peak_high,measured_steps,bits\n")
  chart.each_row(blocks, grid, rows, (row, traffic) => add(csv_line(row, traffic, grid.step)))
}

fn csv_line(row: Period, traffic: Traffic, step: StepSeconds) -> Text {
  start = "{time_text(row.from)},{csv_range(traffic.total())}"
  if traffic.measured_steps == 0 { return "{start},,,,,0,\n" }
  rates = "{csv_range(traffic.mean_rate(step))},{csv_range(traffic.peak_rate(step))}"
  "{start},{rates},{traffic.measured_steps},{bits_text(traffic.bits)}\n"
}

pub fn write_bars<E>(blocks: [Block], grid: Grid, rows: Rows, add: fn([u8]) fails E) {
  var top = i128(0)
  chart.each_row(blocks, grid, rows, (_, traffic) => {
    top = max(top, traffic.peak_rate(grid.step).high)
  })

  add(columns("start", "mean bit/s", "peak bit/s", "bits", "█ mean ▒ maybe ─ peak · maybe"))
  chart.each_row(blocks, grid, rows, (row, traffic) => add(bar_line(row, traffic, grid.step, top)))
}

// `top` is the rate that fills a bar.
fn bar_line(row: Period, traffic: Traffic, step: StepSeconds, top: i128) -> Text {
  if traffic.measured_steps == 0 { return "{time_text(row.from)}  not measured\n" }
  mean = traffic.mean_rate(step)
  peak = traffic.peak_rate(step)
  var picture = bar(mean, peak, top)
  percent = 100 * traffic.measured_steps * step / (row.to - row.from)
  if percent < 100 { picture += " ({percent}% measured)" }
  columns(time_text(row.from), range_text(mean), range_text(peak), bits_text(traffic.bits), picture)
}

fn columns(start: Str, mean: Str, peak: Str, bits: Str, picture: Str) -> Text {
  line = "{start.pad_end(20)}  {mean.pad_end(12)}  {peak.pad_end(12)}  {bits.pad_end(5)}  {picture}"
  "{line.trim_end()}\n"
}

fn bar(mean: Range, peak: Range, top: i128) -> Text {
  var text = "", drawn = 0
  if top == 0 { return text }
  for (rate, shade) in [(mean.low, "█"), (mean.high, "▒"), (peak.low, "─"), (peak.high, "·")] {
    while drawn < (rate * bar_width + top / 2) / top {
      text += shade
      drawn += 1
    }
  }

  text
}

expect bar(Range { low: 20, high: 30 }, Range { low: 60, high: 80 }, 300) == "██▒───··"
