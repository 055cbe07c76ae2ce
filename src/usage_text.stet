// Shows a ranking's rows as CSV.
import ./chart_text { bits_text, csv_range }
import ./ranking { Ranking, Row }

const csv_header = "period,link,speed,steps,measured_steps,mean_low,mean_high,p95_low,p95_high,"
  + "peak_low,peak_high,above_low,above_high,bits\n"

pub fn write_csv<E>(ranking: Ranking, add: fn([u8]) fails E) {
  add(csv_header)
  ranking.each_row(row => add(csv_line(row)))
}

fn csv_line(row: Row) -> Text {
  start = "{row.period},{csv_field(row.link)},{row.speed},{row.steps}"
  figures = row.figures else return "{start},0,,,,,,,,,\n"
  ranges = [figures.mean, figures.p95, figures.peak, figures.above].map(csv_range)
  "{start},{figures.measured_steps},{ranges.join(",")},{bits_text(figures.bits)}\n"
}

// A link's name may have commas and quotes.
fn csv_field(text: Str) -> Text {
  if text.has(',') or text.has('"') { `"` + text.replace(`"`, `""`) + `"` } else { text }
}
