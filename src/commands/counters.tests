// What a counter's wraps, resets and false counts come to, in the tally and in `blocks`.
import server/scenarios { write_file }
import ./helpers { crowded_file, output_of, readings, recorded_blocks, with_history, with_machine }

// Records a link's counts, each with any uptime, five minutes apart. Returns what `record` printed,
// and then the first block.
fn recorded(link: Str, options: Str, counts: [Str]) -> (Text, Text) {
  _ = output_of("link h {link} {options}")
  var input = ""
  for step, count in counts { input += "{300 * step} {link} {count}\n" }
  (output_of("record h", input), output_of("blocks h {link}").lines()[1])
}

// Wraps and resets

test "a wrap is counted, and a reset isn't a burst" with scenarios {
  with_history(() => {
    write_file("readings", readings)
    expect output_of("record h readings") == "6 readings recorded, 1 wrap, 1 reset\n"
    expect output_of("blocks h wan") == recorded_blocks
  })
}

test "a reset isn't a burst, even if the uptime runs on" with scenarios {
  with_history(() => {
    counts = ["3000000000 9000", "3003000000 9300", "1000000 9600"]
    expect recorded("depot", "--speed 100M --counter 32", counts)
      == (
        "3 readings recorded, 1 unclear fall\n",
        "1970-01-01T00:00:00Z,4000000,1000000,3000000,1970-01-01T00:00:00Z,1,exact",
      )
  })
}

test "a spike of two seconds doesn't make a reset a burst" with scenarios {
  with_history(() => {
    polls = "0 wan 3000000000\n298 wan 3003000000\n300 wan 3013000000\n600 wan 1000000\n"
    tally = output_of("record h", polls)
    expect output_of("blocks h wan").lines()[1]
      == "1970-01-01T00:00:00Z,14000000,1000000,13000000,1970-01-01T00:00:00Z,1,exact"
    expect tally == "4 readings recorded, 1 unclear fall\n"
  })
}

test "a link that's busy enough to wrap in most steps is measured" with scenarios {
  with_history(() => {
    // A steady 80 Mbit/s. Only the first wrap has no rate to be compared with.
    counts = List.filled_by(13, step => "{(2_000_000_000 + step * 3_000_000_000) % (1 << 32)}")
    expect recorded("depot", "--speed 100M --counter 32", counts.map(count => count[..]))
      == (
        "13 readings recorded, 7 wraps, 1 unclear fall\n",
        "1970-01-01T00:00:00Z,33705032704,705032704,3000000000,1970-01-01T00:05:00Z,11,exact",
      )
  })
}

// Counters that read 0

test "polls that a device didn't answer are gaps" with scenarios {
  with_history(() => {
    counts = ["30000000000", "30003000000", "0", "0", "30012000000", "30015000000"]
    expect recorded("core", "--speed 1G --counter 64", counts)
      == (
        "6 readings recorded, 1 reset, 1 rebound\n",
        "1970-01-01T00:00:00Z,6000000,0,3000000,1970-01-01T00:00:00Z,2,exact",
      )
  })
}

test "a fall to 0 isn't a wrap, even if the uptime runs on" with scenarios {
  with_history(() => {
    counts = ["3000000000 9000", "3003000000 9300", "0 9600", "3009000000 9900", "3012000000 10200"]
    expect recorded("depot", "--speed 100M --counter 32", counts)
      == (
        "5 readings recorded, 1 reset, 1 rebound\n",
        "1970-01-01T00:00:00Z,6000000,0,3000000,1970-01-01T00:00:00Z,2,exact",
      )
  })
}

test "false zeros, an idle port and a restarted agent are told apart across runs" with scenarios {
  with_machine(() => {
    _ = output_of("create h --size 1M --block 30m")
    _ = output_of("link h wan --speed 1G --counter 64")
    _ = output_of("link h depot --speed 100M --counter 32")
    first_polls = """
      2026-03-02T00:00:00Z wan 30000000000
      2026-03-02T00:00:00Z depot 3000000000 9000
      2026-03-02T00:05:00Z wan 30003000000
      2026-03-02T00:05:00Z depot 3003000000 9300
      2026-03-02T00:10:00Z wan 0
      2026-03-02T00:10:00Z depot 0 9600

      """
    expect output_of("record h", first_polls) == "6 readings recorded, 2 resets\n"

    later_polls = """
      2026-03-02T00:15:00Z wan 0
      2026-03-02T00:15:00Z depot 3009000000 9900
      2026-03-02T00:20:00Z wan 30012000000
      2026-03-02T00:20:00Z depot 3012000000 10200
      2026-03-02T00:25:00Z wan 30015000000
      2026-03-02T00:25:00Z depot 3015000000 10500
      2026-03-02T00:30:00Z wan 30018000000 9000
      2026-03-02T00:30:00Z depot 3018000000 10800
      2026-03-02T00:35:00Z wan 30021000000 9300
      2026-03-02T00:35:00Z depot 0 20
      2026-03-02T00:40:00Z wan 30024000000 10
      2026-03-02T00:40:00Z depot 0 320
      2026-03-02T00:45:00Z wan 30028000000 310
      2026-03-02T00:45:00Z depot 2000000 620
      2026-03-02T00:50:00Z wan 30031000000 610
      2026-03-02T00:50:00Z depot 7000000 920
      2026-03-02T00:55:00Z wan 30034000000 910
      2026-03-02T00:55:00Z depot 10000000 1220
      2026-03-02T01:00:00Z wan 30037000000 1210
      2026-03-02T01:00:00Z depot 13000000 1520

      """
    expect output_of("record h", later_polls) == "20 readings recorded, 2 resets, 2 rebounds\n"

    expect output_of("blocks h wan") == """
      start,total_bytes,unplaced_bytes,peak_bytes,peak_at,measured_steps,bits
      2026-03-02T00:00:00Z,9000000,0,3000000,2026-03-02T00:00:00Z,3,exact
      2026-03-02T00:30:00Z,19000000,3000000,4000000,2026-03-02T00:40:00Z,5,exact

      """
    expect output_of("blocks h depot") == """
      start,total_bytes,unplaced_bytes,peak_bytes,peak_at,measured_steps,bits
      2026-03-02T00:00:00Z,12000000,0,3000000,2026-03-02T00:00:00Z,4,exact
      2026-03-02T00:30:00Z,13000000,2000000,5000000,2026-03-02T00:45:00Z,3,exact

      """

    period = "--from 2026-03-02T00:00:00Z --to 2026-03-02T00:30:00Z"
    expect output_of("chart h wan {period} --every 5m --csv") == """
      start,bytes_low,bytes_high,mean_low,mean_high,peak_low,peak_high,measured_steps,bits
      2026-03-02T00:00:00Z,3000000,3000000,80000,80000,80000,80000,1,exact
      2026-03-02T00:05:00Z,0,0,,,,,0,
      2026-03-02T00:10:00Z,0,0,,,,,0,
      2026-03-02T00:15:00Z,0,0,,,,,0,
      2026-03-02T00:20:00Z,3000000,3000000,80000,80000,80000,80000,1,exact
      2026-03-02T00:25:00Z,3000000,3000000,80000,80000,80000,80000,1,exact

      """
  })
}

// Uptimes

test "an agent that restarts while its counter runs on adds only the rise" with scenarios {
  with_history(() => {
    counts = ["30000000000 9000", "30003000000 9300", "30006000000 10", "30009000000 310"]
    expect recorded("core", "--speed 1G --counter 64", counts)
      == (
        "4 readings recorded, 1 reset\n",
        "1970-01-01T00:00:00Z,9000000,3000000,3000000,1970-01-01T00:00:00Z,2,exact",
      )
  })
}

test "a restart that the uptime showed counts when the next reading has no uptime" with scenarios {
  polls = """
    2026-10-01T23:45:00Z north.in 100000000 1000
    2026-10-01T23:45:00Z north.out 100000000 1000
    2026-10-01T23:50:00Z north.in 200000000 1300
    2026-10-01T23:50:00Z north.out 200000000 1300
    2026-10-01T23:55:00Z north.in 50000000 60
    2026-10-01T23:55:00Z north.out 50000000 60
    2026-10-02T00:00:00Z north.in 950000000
    2026-10-02T00:00:00Z north.out 950000000 1900

    """
  is_one_run = each(true, false)
  with_machine(() => {
    _ = output_of("create h --size 1M")
    _ = output_of("link h north.in --speed 1G --counter 64")
    _ = output_of("link h north.out --speed 1G --counter 64")
    if is_one_run {
      expect output_of("record h", polls) == "8 readings recorded, 2 resets, 1 rebound\n"
    } else {
      for line in polls.lines() { _ = output_of("record h", "{line}\n") }
    }

    expect output_of("blocks h north.in").lines()[1..]
      == ["2026-10-01T00:00:00Z,1050000000,50000000,900000000,2026-10-01T23:55:00Z,2,exact"]
    expect output_of("blocks h north.out").lines()[1..]
      == ["2026-10-01T00:00:00Z,150000000,50000000,100000000,2026-10-01T23:45:00Z,1,exact"]
  })
}

test "a link that trusts its uptime keeps the wraps in a surge" with scenarios {
  with_machine(() => {
    _ = output_of("create h --size 1M --block 30m")
    _ = output_of("link h depot --speed 100M --counter 32 --trust-uptime")
    _ = output_of("link h annex --speed 100M --counter 32")
    polls = """
      2026-03-02T00:00:00Z depot 3000000000 9000
      2026-03-02T00:05:00Z depot 3003000000 9300
      2026-03-02T00:10:00Z depot 1708032704 9600
      2026-03-02T00:15:00Z depot 3708032704 9900
      2026-03-02T00:20:00Z depot 3711032704 10200
      2026-03-02T00:25:00Z depot 2000000 100
      2026-03-02T00:30:00Z depot 2502000000 400
      2026-03-02T00:35:00Z depot 2505000000 700
      2026-03-02T00:40:00Z depot 1000000
      2026-03-02T00:45:00Z depot 4000000 1300
      2026-03-02T00:50:00Z depot 0 1600
      2026-03-02T00:55:00Z depot 10000000 1900
      2026-03-02T01:00:00Z depot 13000000 2200
      2026-03-02T00:00:00Z annex 3000000000 9000
      2026-03-02T00:04:58Z annex 3003000000 9298
      2026-03-02T00:05:00Z annex 3013000000 9300
      2026-03-02T00:10:00Z annex 1000000 9600
      2026-03-02T00:15:00Z annex 4000000 9900
      2026-03-02T00:17:30Z annex 1804000000 10050
      2026-03-02T00:20:00Z annex 3304000000 10200
      2026-03-02T00:25:00Z annex 2009032704 10500
      2026-03-02T00:27:31Z annex 3009032704 10651
      2026-03-02T00:30:00Z annex 4009032704 10800
      2026-03-02T00:35:00Z annex 714065408 11100
      2026-03-02T00:40:00Z annex 717065408 11400

      """
    expect output_of("record h", "\u{feff}{polls}")
      == "25 readings recorded, 2 wraps, 2 resets, 3 unclear falls, 1 rebound\n"

    expect output_of("blocks h depot") == """
      start,total_bytes,unplaced_bytes,peak_bytes,peak_at,measured_steps,bits
      2026-03-02T00:00:00Z,7508000000,2000000,3000000000,2026-03-02T00:05:00Z,5,exact
      2026-03-02T00:30:00Z,10000000,1000000,3000000,2026-03-02T00:30:00Z,3,exact

      """
    expect output_of("blocks h annex") == """
      start,total_bytes,unplaced_bytes,peak_bytes,peak_at,measured_steps,bits
      2026-03-02T00:00:00Z,8317000000,1000000,3300000000,2026-03-02T00:15:00Z,5,exact
      2026-03-02T00:30:00Z,717065408,714065408,3000000,2026-03-02T00:35:00Z,1,exact

      """

    expect output_of("status h") == """
      1.0 MiB, with steps of 5m in blocks of 30m
      2 of 243 pages in use

      link   bit/s  counter                stored  last reading
      depot  100M   32-bit, trusts uptime  78 B    2026-03-02T01:00:00Z
      annex  100M   32-bit                 81 B    2026-03-02T00:40:00Z

      """
  })
}

test "changing the trust is no reset, and only affects later readings" with scenarios {
  with_machine(() => {
    write_file("h", crowded_file)
    _ = output_of("link h wan --speed 100M --counter 32 --trust-uptime")
    expect output_of("record h", "600 wan 1708032704 9600\n") == "1 reading recorded, 1 wrap\n"

    _ = output_of("link h wan --speed 100M --counter 32")
    expect not output_of("status h").contains("trusts")
    expect output_of("record h", "900 wan 1000 9900\n") == "1 reading recorded, 1 unclear fall\n"
    expect output_of("blocks h wan").lines()[1]
      == "1970-01-01T00:00:00Z,3003001000,1000,3000000000,1970-01-01T00:05:00Z,2,exact"
  })
}

// Changes of width

test "moving to a wider counter is a reset" with scenarios {
  with_history(() => {
    _ = output_of("record h", readings)
    _ = output_of("link h wan --speed 100M --counter 64")
    expect output_of("record h", "4500 wan 3000000000\n") == "1 reading recorded, 1 reset\n"
    expect output_of("blocks h wan") == recorded_blocks
  })
}

test "a change of width while the counter reads 0 adds no traffic" with scenarios {
  with_history(() => {
    _ = recorded("core", "--speed 100M --counter 64", ["27000000000", "27003000000", "0"])
    _ = output_of("link h core --speed 100M --counter 32")
    expect output_of("record h", "900 core 0\n1200 core 1242196224\n") == "2 readings recorded\n"
    expect output_of("blocks h core").lines()[1]
      == "1970-01-01T00:00:00Z,3000000,0,3000000,1970-01-01T00:00:00Z,1,exact"
  })
}
