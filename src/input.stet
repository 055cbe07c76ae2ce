// Reads the lines that a poller writes: TIME LINK COUNTER [UPTIME].
import io
import time
import ./counter { Reading, Time }

pub table BadLine | message: Str {
  wrong_fields    | "expected TIME LINK COUNTER [UPTIME]"
  bad_time        | "the time has to be seconds since 1970, or like 2027-01-04T08:00:00Z"
  bad_count       | "the counter has to be a whole number that fits the link's counter"
  bad_uptime      | "the uptime has to be whole seconds"
  unknown_link    | "there's no such link"
  in_future       | "the time is in the future"
  unfinished      | "it has no newline, so it may have been cut short"
}

pub data Line { link: [u8], reading: Reading }

const byte_order_mark = "\u{feff}"

// Passes on each line with its newline, which the reader's own `each_line` would hide.
pub fn each_line<E>(edit reader: io.Reader, handle: fn([u8]) fails E | io.Error) {
  _ = reader.fill(byte_order_mark.size)
  if reader.buffered().starts_with(byte_order_mark) { reader.skip(byte_order_mark.size) }

  var left = 0  // the bytes at the start of the buffer that are known to have no newline
  while reader.fill(left + 1) > left {
    while reader.buffered()[left..].find('\n') is some(end) {
      handle(reader.buffered()[..=left + end])
      reader.skip(left + end + 1)
      left = 0
    }

    left = reader.buffered().size
  }

  if left > 0 { handle(reader.buffered()) }
}

// Returns none for a blank line or a comment.
pub fn parse_line(text: [u8]) -> Line? {
  var words = text.words()
  time_word = try words.next()
  if time_word.starts_with("#") { return none }

  // Half of a count would look like a reset.
  if text.last() != '\n' { fail BadLine.unfinished }
  link = words.next() else fail BadLine.wrong_fields
  count_word = words.next() else fail BadLine.wrong_fields
  uptime_word = words.next()
  if words.next() is not none { fail BadLine.wrong_fields }

  var reading = Reading {
    time: parse_time(time_word) else fail BadLine.bad_time,
    count: count_word.to_u64() else fail BadLine.bad_count,
  }

  if uptime_word is some(word) {
    reading.uptime = parse_uptime(word) else fail BadLine.bad_uptime
  }

  Line { link, reading }
}

pub fn parse_time(word: [u8]) -> Time? {
  Time.of(word.parse_digits(10) else (try time.parse(word)).seconds())
}

fn parse_uptime(word: [u8]) -> Size? { Size.of(try word.parse_digits(10)) }
