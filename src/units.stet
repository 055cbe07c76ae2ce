// Sizes, rates, times and ranges, as people type and read them.
import settings { SizeBase }
import time
import zone { Zone }
import ./counter { Speed, Time }
import ./fixed_file { FileSize }
import ./range { Range }
import ./scale { Bits }

pub data TypedSize { bytes: FileSize }

pub TypedSize is Shown {
  fn text(self) -> Text { "{@bytes}" }
}

pub TypedSize is FromText {
  misfit = "has to be a size from 64K to 16T"

  fn read(text: Str) -> TypedSize? {
    TypedSize { bytes: try FileSize.of(try SizeBase.binary.parse_size(text)) }
  }
}

pub data TypedSpeed { bits_per_second: Speed }

pub TypedSpeed is Shown {
  fn text(self) -> Text { "{@bits_per_second}" }
}

pub TypedSpeed is FromText {
  misfit = "has to be in bits per second, such as 100M or 10G, and at most 4T"

  fn read(text: Str) -> TypedSpeed? {
    if text.ends_with("B") { return none }  // That would mean bytes.
    TypedSpeed { bits_per_second: try Speed.of(try SizeBase.decimal.parse_size(text)) }
  }
}

// Clocks differ a little, so a time that's meant to be past, in a reading or for `forget`, may be
// this many seconds ahead of this machine's. One that's further ahead is a mistake.
pub const max_clock_lead = 600

// Reads seconds since 1970, or RFC 3339.
pub fn parse_time(word: [u8]) -> Time? {
  Time.of(word.parse_digits(10) else (try time.parse(word)).seconds())
}

// If just a date was typed, `seconds` is its start in UTC.
pub data TypedTime { seconds: Time, date: time.Date? = none }

pub fn TypedTime.seconds_in(self, local: Zone) -> Int {
  @date.map(date => local.start_of_day(date).seconds()) else @seconds
}

pub TypedTime is Shown {
  fn text(self) -> Text { time_text(@seconds) }
}

pub TypedTime is FromText {
  misfit = "has to be like 2027-01-04 or 2027-01-04T08:00:00Z, or seconds since 1970 that"
    + " aren't 4, 6, 8 or 12 digits long"

  fn read(text: Str) -> TypedTime? {
    // Such a number is meant as a date, like 2027, 202701, 20270104 or 202701040800.
    if text.size is 4 | 6 | 8 | 12 and text.bytes.all(c => c.is_digit()) { return none }

    date = time.Date.parse(text) else return TypedTime { seconds: try parse_time(text) }
    TypedTime { seconds: try Time.of(date.start_of_day().seconds()), date }
  }
}

pub fn time_text(seconds: Int) -> Text {
  time.Timestamp.of(Moment.from_seconds(seconds)).format_fixed(0)
}

pub fn duration_text(seconds: Int) -> Text {
  if seconds % 3600 == 0 { return "{seconds / 3600}h" }
  if seconds % 60 == 0 { "{seconds / 60}m" } else { "{seconds}s" }
}

pub type Rounding = down | up

// Shows three digits, as in 1.25G. Round the ends of a range outward, so that it stays true.
pub fn short_text(number: i128, rounding: Rounding) -> Text {
  require 0 <= number < 1 << 80

  var digits = number, dropped = 0
  while digits >= 1000 {
    digits = (digits + if rounding is :up { 9 } else { 0 }) / 10
    dropped += 1
  }

  var text = "{digits}"
  if dropped % 3 != 0 { text.insert(dropped % 3, ".") }
  text + ["", "k", "M", "G", "T", "P", "E", "Z", "Y"][dropped.ceil_div(3)]
}

test short_text {
  0, :up                => "0"
  999, :up              => "999"
  1000, :up             => "1.00k"
  12_301, :down         => "12.3k"
  12_301, :up           => "12.4k"
  999_001, :down        => "999k"
  999_001, :up          => "1.00M"
  10_000_000_000, :down => "10.0G"
}

pub fn range_text(range: Range) -> Text {
  "{short_text(range.low, :down)}..{short_text(range.high, :up)}"
}

pub fn csv_range(range: Range) -> Text { "{range.low},{range.high}" }

pub fn bits_text(if_shaved: Bits?) -> Text { if_shaved.map(bits => "{bits}") else "exact" }
