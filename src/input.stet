// Reads the lines that a poller writes: TIME LINK COUNTER [UPTIME].
import io
import tasks
import ./counter { Reading }
import ./units { parse_time }

pub table BadLine | message: Str {
  wrong_fields    | "expected TIME LINK COUNTER [UPTIME]"
  bad_time        | "the time has to be seconds since 1970, or like 2027-01-04T08:00:00Z"
  bad_count       | "the counter has to be a whole number that fits the link's counter"
  bad_uptime      | "the uptime has to be whole seconds"
  unknown_link    | "there's no such link"
  in_future       | "the time is in the future"
  unfinished      | "it has no newline, so it may have been cut short"
}

pub data Line { link: [u8], reading: Reading }

const byte_order_mark = "\u{feff}"

// The lines have to be saved within two seconds of silence, so this leaves most of that for saving.
const max_wait = 500ms

// Past this much input, lines are passed on as they come, so that they don't pile up in memory.
const max_gathered_bytes = 1 << 20

type Flow = flowing | paused | ended

// Input that's taken in batches, so that the history needn't be held while waiting for it.
pub type Feed { reader: io.Reader, flow: Flow = :paused }

pub fn Feed.new(take reader: io.Reader) -> Feed { Feed { reader } }

// Reads ahead whatever comes soon, as the next batch.
pub fn Feed.gather(edit self) { @fill_soon(max_gathered_bytes + 1 - @reader.position()) }

// Passes on each of the batch's lines with its newline, which the reader's own `each_line` would
// hide. It only waits once the input has passed `max_gathered_bytes`, and then stops at a pause.
pub fn Feed.each_line<E>(edit self, handle: fn([u8]) fails E | io.Error) {
  if @reader.position() == 0 and @reader.buffered().starts_with(byte_order_mark) {
    @reader.skip(byte_order_mark.size)
  }

  var left = 0  // the bytes at the start of the buffer that are known to have no newline
  loop {
    while @reader.buffered()[left..].find('\n') is some(end) {
      handle(@reader.buffered()[..=left + end])
      @reader.skip(left + end + 1)
      left = 0
    }

    left = @reader.buffered().size
    if @flow is not :flowing { break }
    @fill_soon(left + 1)
  }

  if @flow is :ended and left > 0 { handle(@reader.buffered()) }
}

// Waits for as long as it takes. Returns false if there's nothing left to pass on.
pub fn Feed.wait_for_more(edit self) -> Bool {
  @flow is not :ended and @reader.fill(@reader.buffered().size + 1) > 0
}

fn Feed.fill_soon(edit self, size: Int) {
  @flow = tasks.limit_waits(max_wait, () => {
    filled = @reader.fill(size) catch error {
      // A file that has become shorter is `busy` too.
      if error.reason is :busy | :canceled and tasks.is_canceled() { return Flow.paused }
      fail error
    }

    if filled < size { Flow.ended } else { Flow.flowing }
  })
}

// Returns none for a blank line or a comment. It's inline, since it runs for every reading.
pub inline fn parse_line(text: [u8]) -> Line? {
  var words = text.words()
  time_word = try words.next()
  if time_word.starts_with("#") { return none }

  // Half of a count would look like a reset.
  if text.last() != '\n' { fail BadLine.unfinished }
  link = words.next() else fail BadLine.wrong_fields
  count_word = words.next() else fail BadLine.wrong_fields
  uptime_word = words.next()
  if words.next() is not none { fail BadLine.wrong_fields }

  var reading = Reading {
    time: parse_time(time_word) else fail BadLine.bad_time,
    count: count_word.to_u64() else fail BadLine.bad_count,
  }

  if uptime_word is some(word) {
    reading.uptime = parse_uptime(word) else fail BadLine.bad_uptime
  }

  Line { link, reading }
}

fn parse_uptime(word: [u8]) -> Size? { Size.of(try word.parse_digits(10)) }
