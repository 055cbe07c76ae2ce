import system { FakeDisk }

with Fs, Disk, FileInfo, FileControl = FakeDisk.new()

test "a line has three or four fields" {
  expect parse_line("60 a 18446744073709551615\n")?.reading
    == Reading { time: 60, count: u64.max_value() }
  expect parse_line(" 1970-01-01T01:01:00+01:00\ta  5 7 \r\n")?.reading
    == Reading { time: 60, count: 5, uptime: 7 }
  expect parse_line(" ") is none and parse_line("# a note") is none
  expect parse_line("60 a\n") fails BadLine.wrong_fields
  expect parse_line("60 a 1 2 3\n") fails BadLine.wrong_fields
}

test "each number's range is checked" {
  for line in ["-1 a 1\n", "253402300800 a 1\n", "1969-12-31T23:00:00Z a 1\n"] {
    expect parse_line(line) fails BadLine.bad_time
  }

  expect parse_line("60 a 18446744073709551616\n") fails BadLine.bad_count
  expect parse_line("60 a 1 1.5\n") fails BadLine.bad_uptime
}

table Piece   | text: Str {
  mark        | "\u{feff}"
  nearly_mark | "\u{fefe}"
  reading     | "60 a 5"
  newline     | "\n"
}

test "the lines are all of the input, apart from one mark at its very start" (pieces: List<Piece>) {
  text = pieces.map(piece => piece.text).join("")
  io.save("readings", text)
  var feed = Feed(io.reader("readings")), lines = List<Text>()
  feed.gather()
  feed.each_line(line => lines.push(line.utf8_lossy()))
  expect lines.join("") == if pieces.first() == :mark { text[3..] } else { text }
  expect lines.all(line => not line.trim_suffix("\n").has('\n'))
}

test "a reading's time may have as many digits as a date" {
  expect parse_line("20220104 a 1\n")?.reading.time == 20_220_104
  expect parse_line("202201040800 a 1\n")?.reading.time == 202_201_040_800
}
