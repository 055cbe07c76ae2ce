// These tests run the real main on a simulated machine.
import bytes as encoding
import random
import server/scenarios {
  CommandResult, check_all_or_nothing, check_concurrent, read_file_bytes, run_command,
  start_command, wait, write_file,
}
import ./catalog { Catalog }
import ./units
import ./commands/helpers {
  crowded_file, failure, output_of, readings, recorded_blocks, sample_polls, usage_header,
  with_autumn_history, with_history, with_machine, with_three_links,
}

test "status lists the links" with scenarios {
  with_history(() => {
    _ = output_of("link h gym --speed 1G --counter 64")
    _ = output_of("link h gym --speed 2.5G --counter 64")
    expect output_of("status h") == """
      64.0 KiB, with steps of 5m in blocks of 1h
      0 of 10 pages in use

      link  bit/s  counter  stored  last reading
      wan   100M   32-bit   0 B     none
      gym   2.50G  64-bit   0 B     none

      """
  })
}

test "a counter that can wrap unseen gets a warning" with scenarios {
  with_history(() => {
    expect run_command("link h gym --speed 1G --counter 32").stderr.contains("unseen within 5m")
  })
}

test "a file only takes the links that it has room for" with scenarios {
  with_history(() => {
    for i in 0..4 { _ = output_of("link h school{i} --speed 1G --counter 64") }
    expect run_command("link h extra --speed 1G --counter 64")
      == failure(2, "a file of this size has no room for another link")
  })
}

test "bad options are refused" with scenarios {
  with_history(() => {
    for arguments in [
      "create n --size 63K",
      "create n --size 64K --step 1m",
      "create n --size 1M --step 0s",
      "create n --size 1M --step 1.5s --block 3s",
      "create n --size 1M --step 7m",
      "create n --size 1M --step 1s",
      "link h x --speed 0 --counter 64",
      "link h x --speed 100MB --counter 64",
      "link h x --speed 1G --counter 48",
      "link h 'two words' --speed 1G --counter 64",
    ] {
      expect run_command(arguments).exit_code == 2
    }
  })
}

test "a file that's missing, taken or foreign is reported" with scenarios {
  with_history(() => {
    write_file("notes", "hello")
    expect run_command("status x") == failure(3, "x: no such file or folder")
    expect run_command("create h --size 1M").exit_code == 3
    expect run_command("status notes").stderr.contains("isn't a traffic history")
  })
}

test "a wrap is counted, and a reset isn't a burst" with scenarios {
  with_history(() => {
    write_file("readings", readings)
    expect output_of("record h readings") == "6 readings recorded, 1 wrap, 1 reset\n"
    expect output_of("blocks h wan") == recorded_blocks
  })
}

test "readings may come one to a run, and more than once" with scenarios {
  with_history(() => {
    for line in readings.lines() { _ = output_of("record h", "{line}\n") }
    expect output_of("record h -", readings) == "0 readings recorded, 6 old readings skipped\n"
    expect output_of("blocks h wan") == recorded_blocks
  })
}

test "bad lines are reported, and the rest are recorded" with scenarios {
  with_history(() => {
    bad = "1 gym 0\n1 wan 4294967296\n2999-01-01T00:00:00Z wan 0\n"
    expect run_command("record h", input: bad + readings) == CommandResult {
      exit_code: 1,
      stdout: "6 readings recorded, 1 wrap, 1 reset\n",
      stderr: """
        fade: line 1: there's no such link
        fade: line 2: the counter has to be a whole number that fits the link's counter
        fade: line 3: the time is in the future

        """,
    }

    expect output_of("blocks h wan") == recorded_blocks
  })
}

test "whatever fails, a poll is recorded once or not at all" with scenarios {
  with_history(() => {
    _ = output_of("record h", readings)
    check_all_or_nothing("record h", input: "4500 wan 9000\n", reads: ["blocks h wan", "status h"])
  })
}

test "two pollers, or a poller and a reader, act as if they took turns" with scenarios {
  with_history(() => {
    _ = output_of("link h gym --speed 1G --counter 64")
    check_concurrent(
      each("record h", "blocks h gym", "usage h --from 0 --to 1970-01-01T01:10:00Z --csv"),
      "record h",
      reads: ["blocks h wan", "blocks h gym"],
      first_input: readings,
      second_input: "0 gym 0\n300 gym 70\n",
    )
  })
}

test "pins are listed, never replaced, and removed by name" with scenarios {
  with_history(() => {
    _ = output_of("pin h exams --from 2026-05-04 --to 2026-05-08T17:00:00-05:00 --link wan")
    expect output_of("status h")
      .ends_with("exams  2026-05-04T00:00:00Z  2026-05-08T22:00:00Z  wan\n")
    expect run_command("pin h exams --from 0 --to 1")
      == failure(2, "a different pin already has that name")
    expect run_command("pin h typo --from 0 --to 1 --link wna")
      == failure(2, "there's no such link")
    expect run_command("pin h empty --from 5 --to 5").exit_code == 2

    _ = output_of("unpin h exams")
    expect run_command("unpin h exams") == failure(2, "there's no such pin")
  })
}

test "a pin that was accepted survives whatever fails" with scenarios {
  with_history(() => check_all_or_nothing("pin h case --from 0 --to 1", reads: ["status h"]))
}

test "a chart has bars or CSV, and gives no rate for a reset" with scenarios {
  with_history(() => {
    _ = output_of("record h", readings)
    expect output_of("chart h wan --from 03301 --to 04199 --csv") == """
      start,bytes_low,bytes_high,mean_low,mean_high,peak_low,peak_high,measured_steps,bits
      1970-01-01T00:55:00Z,9000,9000,240,240,240,240,1,exact
      1970-01-01T01:00:00Z,0,25,,,,,0,
      1970-01-01T01:05:00Z,3000,3000,80,80,80,80,1,exact

      """
    expect output_of("chart h wan --from 02700 --to 05400 --every 15m") == """
      start                 mean bit/s    peak bit/s    bits   █ mean ▒ maybe ─ peak · maybe
      1970-01-01T00:45:00Z  180..181      240..240      exact  ███████████████████████───────
      1970-01-01T01:00:00Z  80..80        80..80        exact  ██████████ (33% measured)
      1970-01-01T01:15:00Z  not measured

      """
  })
}

test "a chart that can't be drawn is refused" with scenarios {
  with_history(() => {
    _ = output_of("record h", readings)
    expect run_command("chart h gym") == failure(2, "there's no such link")
    expect run_command("chart h wan --from 2020-01-01")
      == failure(2, "the link has no history in that period")
    for options in ["--every 7m", "--every 0s", "--from 9 --to 9"] {
      expect run_command("chart h wan {options}").exit_code == 2
    }
  })
}

test "forget deletes whole blocks" with scenarios {
  with_history(() => {
    _ = output_of("record h", readings)
    expect output_of("forget h --before 1970-01-01T00:59:59Z") == "0 blocks forgotten\n"
    expect output_of("forget h --before 1970-01-01T01:00:00Z") == "1 block forgotten\n"
    expect output_of("blocks h wan").lines()[1..] == recorded_blocks.lines()[2..]
  })
}

test "a damaged page is never charted, and can be given up" with scenarios {
  with_history(() => {
    _ = output_of("record h", readings)
    expect output_of("verify h") == "no page is damaged\n"
    var bytes = read_file_bytes("h") else panic("no file")
    bytes[4 * 4096 + 2] ^= 1
    write_file("h", bytes)

    loss = "wan from 1970-01-01T00:00:00Z to 1970-01-01T01:10:00Z\n"
    expect run_command("chart h wan").exit_code == 3
    expect run_command("verify h") == CommandResult { exit_code: 3, stdout: "damaged: {loss}" }
    expect output_of("verify h --drop-damaged") == "dropped: {loss}"
    expect output_of("record h", "4500 wan 9000\n") == "1 reading recorded\n"
    expect output_of("verify h") == "no page is damaged\n"
  })
}

test "moving to a wider counter is a reset" with scenarios {
  with_history(() => {
    _ = output_of("record h", readings)
    _ = output_of("link h wan --speed 100M --counter 64")
    expect output_of("record h", "4500 wan 3000000000\n") == "1 reading recorded, 1 reset\n"
    expect output_of("blocks h wan") == recorded_blocks
  })
}

test "a line that was cut short is left for the next run" with scenarios {
  with_history(() => {
    expect run_command("record h", input: readings[..35]) == CommandResult {
      exit_code: 1,
      stdout: "1 reading recorded\n",
      stderr: "fade: line 2: it has no newline, so it may have been cut short\n",
    }

    _ = output_of("record h", readings)
    expect output_of("blocks h wan") == recorded_blocks
  })
}

// Records a link's counts, each with any uptime, five minutes apart. Returns what `record` printed,
// and then the first block.
fn recorded(link: Str, options: Str, counts: [Str]) -> (Text, Text) {
  _ = output_of("link h {link} {options}")
  var input = ""
  for step, count in counts { input += "{300 * step} {link} {count}\n" }
  (output_of("record h", input), output_of("blocks h {link}").lines()[1])
}

test "polls that a device didn't answer are gaps" with scenarios {
  with_history(() => {
    counts = ["30000000000", "30003000000", "0", "0", "30012000000", "30015000000"]
    expect recorded("core", "--speed 1G --counter 64", counts)
      == (
        "6 readings recorded, 1 reset, 1 rebound\n",
        "1970-01-01T00:00:00Z,6000000,0,3000000,1970-01-01T00:00:00Z,2,exact",
      )
  })
}

test "a fall to 0 isn't a wrap, even if the uptime runs on" with scenarios {
  with_history(() => {
    counts = ["3000000000 9000", "3003000000 9300", "0 9600", "3009000000 9900", "3012000000 10200"]
    expect recorded("depot", "--speed 100M --counter 32", counts)
      == (
        "5 readings recorded, 1 reset, 1 rebound\n",
        "1970-01-01T00:00:00Z,6000000,0,3000000,1970-01-01T00:00:00Z,2,exact",
      )
  })
}

test "a reset isn't a burst, even if the uptime runs on" with scenarios {
  with_history(() => {
    counts = ["3000000000 9000", "3003000000 9300", "1000000 9600"]
    expect recorded("depot", "--speed 100M --counter 32", counts)
      == (
        "3 readings recorded, 1 unclear fall\n",
        "1970-01-01T00:00:00Z,4000000,1000000,3000000,1970-01-01T00:00:00Z,1,exact",
      )
  })
}

test "a link that's busy enough to wrap in most steps is measured" with scenarios {
  with_history(() => {
    // A steady 80 Mbit/s. Only the first wrap has no rate to be compared with.
    counts = List.filled_by(13, step => "{(2_000_000_000 + step * 3_000_000_000) % (1 << 32)}")
    expect recorded("depot", "--speed 100M --counter 32", counts.map(count => count[..]))
      == (
        "13 readings recorded, 7 wraps, 1 unclear fall\n",
        "1970-01-01T00:00:00Z,33705032704,705032704,3000000000,1970-01-01T00:05:00Z,11,exact",
      )
  })
}

test "a change of width while the counter reads 0 adds no traffic" with scenarios {
  with_history(() => {
    _ = recorded("core", "--speed 100M --counter 64", ["27000000000", "27003000000", "0"])
    _ = output_of("link h core --speed 100M --counter 32")
    expect output_of("record h", "900 core 0\n1200 core 1242196224\n") == "2 readings recorded\n"
    expect output_of("blocks h core").lines()[1]
      == "1970-01-01T00:00:00Z,3000000,0,3000000,1970-01-01T00:00:00Z,1,exact"
  })
}

test "an agent that restarts while its counter runs on adds only the rise" with scenarios {
  with_history(() => {
    counts = ["30000000000 9000", "30003000000 9300", "30006000000 10", "30009000000 310"]
    expect recorded("core", "--speed 1G --counter 64", counts)
      == (
        "4 readings recorded, 1 reset\n",
        "1970-01-01T00:00:00Z,9000000,3000000,3000000,1970-01-01T00:00:00Z,2,exact",
      )
  })
}

test "false zeros, an idle port and a restarted agent are told apart across runs" with scenarios {
  with_machine(() => {
    _ = output_of("create h --size 1M --block 30m")
    _ = output_of("link h wan --speed 1G --counter 64")
    _ = output_of("link h depot --speed 100M --counter 32")
    first_polls = """
      2026-03-02T00:00:00Z wan 30000000000
      2026-03-02T00:00:00Z depot 3000000000 9000
      2026-03-02T00:05:00Z wan 30003000000
      2026-03-02T00:05:00Z depot 3003000000 9300
      2026-03-02T00:10:00Z wan 0
      2026-03-02T00:10:00Z depot 0 9600

      """
    expect output_of("record h", first_polls) == "6 readings recorded, 2 resets\n"

    later_polls = """
      2026-03-02T00:15:00Z wan 0
      2026-03-02T00:15:00Z depot 3009000000 9900
      2026-03-02T00:20:00Z wan 30012000000
      2026-03-02T00:20:00Z depot 3012000000 10200
      2026-03-02T00:25:00Z wan 30015000000
      2026-03-02T00:25:00Z depot 3015000000 10500
      2026-03-02T00:30:00Z wan 30018000000 9000
      2026-03-02T00:30:00Z depot 3018000000 10800
      2026-03-02T00:35:00Z wan 30021000000 9300
      2026-03-02T00:35:00Z depot 0 20
      2026-03-02T00:40:00Z wan 30024000000 10
      2026-03-02T00:40:00Z depot 0 320
      2026-03-02T00:45:00Z wan 30028000000 310
      2026-03-02T00:45:00Z depot 2000000 620
      2026-03-02T00:50:00Z wan 30031000000 610
      2026-03-02T00:50:00Z depot 7000000 920
      2026-03-02T00:55:00Z wan 30034000000 910
      2026-03-02T00:55:00Z depot 10000000 1220
      2026-03-02T01:00:00Z wan 30037000000 1210
      2026-03-02T01:00:00Z depot 13000000 1520

      """
    expect output_of("record h", later_polls) == "20 readings recorded, 2 resets, 2 rebounds\n"

    expect output_of("blocks h wan") == """
      start,total_bytes,unplaced_bytes,peak_bytes,peak_at,measured_steps,bits
      2026-03-02T00:00:00Z,9000000,0,3000000,2026-03-02T00:00:00Z,3,exact
      2026-03-02T00:30:00Z,19000000,3000000,4000000,2026-03-02T00:40:00Z,5,exact

      """
    expect output_of("blocks h depot") == """
      start,total_bytes,unplaced_bytes,peak_bytes,peak_at,measured_steps,bits
      2026-03-02T00:00:00Z,12000000,0,3000000,2026-03-02T00:00:00Z,4,exact
      2026-03-02T00:30:00Z,13000000,2000000,5000000,2026-03-02T00:45:00Z,3,exact

      """

    period = "--from 2026-03-02T00:00:00Z --to 2026-03-02T00:30:00Z"
    expect output_of("chart h wan {period} --every 5m --csv") == """
      start,bytes_low,bytes_high,mean_low,mean_high,peak_low,peak_high,measured_steps,bits
      2026-03-02T00:00:00Z,3000000,3000000,80000,80000,80000,80000,1,exact
      2026-03-02T00:05:00Z,0,0,,,,,0,
      2026-03-02T00:10:00Z,0,0,,,,,0,
      2026-03-02T00:15:00Z,0,0,,,,,0,
      2026-03-02T00:20:00Z,3000000,3000000,80000,80000,80000,80000,1,exact
      2026-03-02T00:25:00Z,3000000,3000000,80000,80000,80000,80000,1,exact

      """
  })
}

test "a byte-order mark doesn't cost the first reading" with scenarios {
  with_history(() => {
    expect output_of("record h", "\u{feff}{readings}") == "6 readings recorded, 1 wrap, 1 reset\n"
    expect output_of("blocks h wan") == recorded_blocks
  })
}

test "a date with no dashes doesn't pin a second in 1970" with scenarios {
  with_history(() => {
    expect run_command("pin h case --from 20220104 --to 20220105").exit_code == 2
    expect not output_of("status h").contains("case")
  })
}

const time_help = "has to be like 2027-01-04 or 2027-01-04T08:00:00Z, or seconds since 1970 that"
  + " aren't 4, 6, 8 or 12 digits long (see --help)"

test "every time option takes seconds, unless they have as many digits as a date" with scenarios {
  set_time_limit(120s)
  (command, option) = each(
    ("pin h case --to 9000-01-01", "--from"),
    ("pin h case --from 0", "--to"),
    ("chart h wan --to 9000-01-01", "--from"),
    ("chart h wan --from 0", "--to"),
    ("usage h --to 9000-01-01", "--from"),
    ("usage h --from 0", "--to"),
    ("forget h", "--before"),
  )

  digits = each("202201040800", "000000100000")[..each(1..=12)]
  with_history(() => {
    if digits.size is 4 | 6 | 8 | 12 {
      _ = output_of("record h", readings)
      before = read_file_bytes("h")
      expect run_command("{command} {option} {digits}") == failure(2, "{option} {time_help}")
      expect read_file_bytes("h") == before
    } else {
      in_full = units.time_text(digits.to_int() else panic("they're digits"))
      expect run_command("{command} {option} {digits}")
        == run_command("{command} {option} {in_full}")
    }
  })
}

test "a spike of two seconds doesn't make a reset a burst" with scenarios {
  with_history(() => {
    polls = "0 wan 3000000000\n298 wan 3003000000\n300 wan 3013000000\n600 wan 1000000\n"
    tally = output_of("record h", polls)
    expect output_of("blocks h wan").lines()[1]
      == "1970-01-01T00:00:00Z,14000000,1000000,13000000,1970-01-01T00:00:00Z,1,exact"
    expect tally == "4 readings recorded, 1 unclear fall\n"
  })
}

test "an older file with all the links and pins that it can take still records" with scenarios {
  with_machine(() => {
    write_file("h", crowded_file)
    expect output_of("record h", "600 wan 1000000 9600\n") == "1 reading recorded, 1 unclear fall\n"
    expect output_of("blocks h wan").lines()[1]
      == "1970-01-01T00:00:00Z,4000000,1000000,3000000,1970-01-01T00:00:00Z,1,exact"

    expect run_command("pin h case --from 0 --to 1")
      == failure(2, "a file of this size has no room for another pin")
    _ = output_of("unpin h {"0".repeat(64)}")
    _ = output_of("pin h case --from 0 --to 1")
  })
}

test "a link that trusts its uptime keeps the wraps in a surge" with scenarios {
  with_machine(() => {
    _ = output_of("create h --size 1M --block 30m")
    _ = output_of("link h depot --speed 100M --counter 32 --trust-uptime")
    _ = output_of("link h annex --speed 100M --counter 32")
    polls = """
      2026-03-02T00:00:00Z depot 3000000000 9000
      2026-03-02T00:05:00Z depot 3003000000 9300
      2026-03-02T00:10:00Z depot 1708032704 9600
      2026-03-02T00:15:00Z depot 3708032704 9900
      2026-03-02T00:20:00Z depot 3711032704 10200
      2026-03-02T00:25:00Z depot 2000000 100
      2026-03-02T00:30:00Z depot 2502000000 400
      2026-03-02T00:35:00Z depot 2505000000 700
      2026-03-02T00:40:00Z depot 1000000
      2026-03-02T00:45:00Z depot 4000000 1300
      2026-03-02T00:50:00Z depot 0 1600
      2026-03-02T00:55:00Z depot 10000000 1900
      2026-03-02T01:00:00Z depot 13000000 2200
      2026-03-02T00:00:00Z annex 3000000000 9000
      2026-03-02T00:04:58Z annex 3003000000 9298
      2026-03-02T00:05:00Z annex 3013000000 9300
      2026-03-02T00:10:00Z annex 1000000 9600
      2026-03-02T00:15:00Z annex 4000000 9900
      2026-03-02T00:17:30Z annex 1804000000 10050
      2026-03-02T00:20:00Z annex 3304000000 10200
      2026-03-02T00:25:00Z annex 2009032704 10500
      2026-03-02T00:27:31Z annex 3009032704 10651
      2026-03-02T00:30:00Z annex 4009032704 10800
      2026-03-02T00:35:00Z annex 714065408 11100
      2026-03-02T00:40:00Z annex 717065408 11400

      """
    expect output_of("record h", "\u{feff}{polls}")
      == "25 readings recorded, 2 wraps, 2 resets, 3 unclear falls, 1 rebound\n"

    expect output_of("blocks h depot") == """
      start,total_bytes,unplaced_bytes,peak_bytes,peak_at,measured_steps,bits
      2026-03-02T00:00:00Z,7508000000,2000000,3000000000,2026-03-02T00:05:00Z,5,exact
      2026-03-02T00:30:00Z,10000000,1000000,3000000,2026-03-02T00:30:00Z,3,exact

      """
    expect output_of("blocks h annex") == """
      start,total_bytes,unplaced_bytes,peak_bytes,peak_at,measured_steps,bits
      2026-03-02T00:00:00Z,8317000000,1000000,3300000000,2026-03-02T00:15:00Z,5,exact
      2026-03-02T00:30:00Z,717065408,714065408,3000000,2026-03-02T00:35:00Z,1,exact

      """

    expect run_command("pin h case-17 --from 20260302 --to 2026-03-03")
      == failure(2, "--from {time_help}")
    expect output_of("status h") == """
      1.0 MiB, with steps of 5m in blocks of 30m
      2 of 243 pages in use

      link   bit/s  counter                stored  last reading
      depot  100M   32-bit, trusts uptime  78 B    2026-03-02T01:00:00Z
      annex  100M   32-bit                 81 B    2026-03-02T00:40:00Z

      """
  })
}

test "changing the trust is no reset, and only affects later readings" with scenarios {
  with_machine(() => {
    write_file("h", crowded_file)
    _ = output_of("link h wan --speed 100M --counter 32 --trust-uptime")
    expect output_of("record h", "600 wan 1708032704 9600\n") == "1 reading recorded, 1 wrap\n"

    _ = output_of("link h wan --speed 100M --counter 32")
    expect not output_of("status h").contains("trusts")
    expect output_of("record h", "900 wan 1000 9900\n") == "1 reading recorded, 1 unclear fall\n"
    expect output_of("blocks h wan").lines()[1]
      == "1970-01-01T00:00:00Z,3003001000,1000,3000000000,1970-01-01T00:05:00Z,2,exact"
  })
}

test "usage ranks the links, and leaves the file as it was" with scenarios {
  with_autumn_history(() => {
    before = read_file_bytes("h")
    expect output_of("usage h --from 2026-10-30 --to 2026-11-04 --csv") == """
      {usage_header}
      all,depot,1000000000,120,49,155918367,155918368,940000000,940000000,960000000,960000000,5,5,exact
      all,north,100000000,120,96,14270833,14270834,82000000,82000000,95000000,95000000,6,6,exact

      """
    expect read_file_bytes("h") == before
  })
}

test "usage ranks each month's school hours" with scenarios {
  with_autumn_history(() => {
    school = "--zone America/Chicago --days mon-fri --hours 08:00-15:30"
    expect output_of("usage h --from 2026-10-30 --to 2026-11-03 {school} --monthly --csv") == """
      {usage_header}
      2026-10,north,100000000,8,8,72750000,72750001,90000000,90000001,90000000,90000001,3,3,exact
      2026-10,depot,1000000000,8,0,,,,,,,,,
      2026-11,north,100000000,8,7,74857142,74857143,95000000,95000000,95000000,95000000,3,3,exact
      2026-11,depot,1000000000,8,8,200000000,200000000,200000000,200000000,200000000,200000000,0,0,exact

      """
  })
}

test "usage takes one link, and a night with a repeated hour" with scenarios {
  with_autumn_history(() => {
    nights = "--zone America/Chicago --days wed,sat-mon --hours 22:00-02:00 --above 50"
    expect output_of("usage h --from 2026-11-01 --to 2026-11-02 {nights} --link depot --csv") == """
      {usage_header}
      all,depot,1000000000,5,5,476000000,476000000,960000000,960000000,960000000,960000000,2,2,exact

      """
  })
}

test "usage shows the same rows in a table" with scenarios {
  with_autumn_history(() => {
    school = "--zone America/Chicago --days mon-fri --hours 08:00-15:30"
    expect output_of("usage h --from 2026-10-30 --to 2026-11-03 {school} --monthly") == """
      period   link   speed  mean bit/s    p95 bit/s     p95/speed  peak bit/s    time above  measured  bits
      2026-10  north  100M   72.7M..72.8M  90.0M..90.1M  90%..91%   90.0M..90.1M  3.0h..3.0h  100%      exact
      2026-10  depot  1.00G  not measured
      2026-11  north  100M   74.8M..74.9M  95.0M..95.0M  95%..95%   95.0M..95.0M  3.0h..3.0h  87%       exact
      2026-11  depot  1.00G  200M..200M    200M..200M    20%..20%   200M..200M    0h..0h      100%      exact

      """
  })
}

test "usage goes by a link's present speed" with scenarios {
  with_autumn_history(() => {
    _ = output_of("link h depot --speed 10G --counter 64")
    last = output_of("usage h --from 2026-10-30 --to 2026-11-04 --csv").lines()[2]
    expect last.starts_with("all,depot,10000000000,") and last.ends_with(",0,0,exact")
  })
}

test "a period with no history, or no steps, is no failure" with scenarios {
  with_history(() => {
    for (options, rows) in [
      ("--from 1970-01-01 --to 1970-01-02 --zone Asia/Tokyo", "all,wan,100000000,288,0,,,,,,,,,\n"),
      (
        "--from 2026-11-02 --to 2026-11-01T16:00:00Z --zone Asia/Tokyo",
        "all,wan,100000000,12,0,,,,,,,,,\n",
      ),
      ("--from 1 --to 300", "all,wan,100000000,0,0,,,,,,,,,\n"),
      ("--from 1 --to 300 --monthly", ""),
    ] {
      expect output_of("usage h {options} --csv") == "{usage_header}\n{rows}"
    }
  })
}

test "usage names the option or the link that it refuses" with scenarios {
  with_history(() => {
    for (options, name) in [
      ("--zone America/Springfield", "--zone"),
      ("--zone ../../etc/localtime", "--zone"),
      ("--days weekdays", "--days"),
      ("--hours 08:00-08:00", "--hours"),
      ("--above 0", "--above"),
      ("--above 101", "--above"),
      ("--above 79.5", "--above"),
      ("--from 20261030", "--from"),
      ("--to 202611030800", "--to"),
      ("--to 2026-10-30", "--to"),
      ("--to 2026-10-30T05:00:00Z --zone America/Chicago", "--to"),
      ("--link wna", "--link wna"),
    ] {
      from = if options.contains("--from") { "" } else { "--from 2026-10-30" }
      to = if options.contains("--to") { "" } else { "--to 2026-11-03" }
      outcome = run_command("usage h {from} {to} {options} --csv")
      expect outcome == CommandResult { exit_code: 2, stderr: outcome.stderr }
      expect outcome.stderr.starts_with("fade: {name}")
    }
  })
}

test "usage prints no rows if it needs a damaged page" with scenarios {
  with_autumn_history(() => {
    command = "usage h --from 2026-10-30 --to 2026-11-04 --monthly --csv"
    north = output_of("{command} --link north")
    var bytes = read_file_bytes("h") else panic("no file")
    bytes[7 * 4096 + 2] ^= 1  // in depot's page
    write_file("h", bytes)

    expect run_command(command)
      == failure(3, "h: a page is damaged, and the verify command can say which")
    expect output_of("{command} --link north") == north
  })
}

test "a renamed link carries on from its last reading, and ranks by its new name" with scenarios {
  with_machine(() => {
    _ = output_of("create h --size 1M")
    _ = output_of("link h depot.in --speed 100M --counter 64")
    _ = output_of("link h north.in --speed 100M --counter 32")
    first_polls = """
      2026-12-01T08:00:00Z north.in 3000000000
      2026-12-01T08:00:00Z depot.in 5000
      2026-12-01T08:05:00Z north.in 3900000000
      2026-12-01T08:05:00Z depot.in 900005000

      """
    expect output_of("record h", first_polls) == "4 readings recorded\n"
    expect run_command("rename h north.in depot.in")
      == failure(2, "depot.in: another link already has that name")
    expect output_of("rename h north.in adams.in") == ""

    later_polls = """
      2026-12-01T08:05:00Z adams.in 3900000000
      2026-12-01T08:10:00Z north.in 505032704
      2026-12-01T08:10:00Z adams.in 505032704
      2026-12-01T08:10:00Z depot.in 1350005000
      2026-12-01T08:15:00Z adams.in 955032704

      """
    expect run_command("record h", input: later_polls) == CommandResult {
      exit_code: 1,
      stdout: "3 readings recorded, 1 wrap, 1 old reading skipped\n",
      stderr: "fade: line 2: there's no such link\n",
    }

    expect output_of("usage h --from 2026-12-01T08:00:00Z --to 2026-12-01T08:15:00Z --csv") == """
      {usage_header}
      all,adams.in,100000000,3,3,20000000,20000000,24000000,24000000,24000000,24000000,0,0,exact
      all,depot.in,100000000,3,2,18000000,18000000,24000000,24000000,24000000,24000000,0,0,exact

      """
  })
}

test "a rename changes only the name, and frees the old one" with scenarios {
  with_history(() => {
    _ = output_of("record h", readings)
    _ = output_of("link h wan --speed 100M --counter 32 --trust-uptime")
    _ = output_of("link h gym --speed 1G --counter 64")
    _ = output_of("pin h own --from 0 --to 1 --link wan")
    _ = output_of("pin h other --from 0 --to 1 --link gym")
    _ = output_of("pin h both --from 0 --to 1")
    status = output_of("status h")
    bars = output_of("chart h wan")

    _ = output_of("rename h wan Wan")
    expect output_of("status h") == status.replace("wan", "Wan")
    expect output_of("chart h Wan") == bars and output_of("blocks h Wan") == recorded_blocks
    for command in ["blocks h wan", "chart h wan", "pin h late --from 0 --to 1 --link wan"] {
      expect run_command(command) == failure(2, "there's no such link")
    }

    _ = output_of("link h wan --speed 1G --counter 64")
    expect output_of("blocks h wan") == reports.blocks_header
    expect output_of("blocks h Wan") == recorded_blocks
  })
}

test "a rename that's refused, or to the same name, leaves even an older file alone"
    with scenarios {
  taken = "0".repeat(64)
  bad_name = "NEW: has to be 1 to 64 ASCII letters, digits or signs, with no spaces (see --help)"
  with_machine(() => {
    write_file("h", crowded_file)
    for (arguments, outcome) in [
      ("h wan wan", CommandResult {}),
      ("h wan {taken}", failure(2, "{taken}: another link already has that name")),
      ("h Wan gym", failure(2, "Wan: there's no such link")),
      ("h gym gym", failure(2, "gym: there's no such link")),
      ("h gym wan", failure(2, "gym: there's no such link")),
      ("h 'two words' gym", failure(2, "two words: there's no such link")),
      ("h wan 'two words'", failure(2, bad_name)),
      ("h wan ''", failure(2, bad_name)),
      ("h wan {taken}0", failure(2, bad_name)),
      ("x wan gym", failure(3, "x: no such file or folder")),
    ] {
      expect run_command("rename {arguments}") == outcome
      expect read_file_bytes("h") == crowded_file
    }
  })
}

test "an older file with no room for a link or a pin has room for a longer name" with scenarios {
  longest = "n".repeat(64)
  with_machine(() => {
    write_file("h", crowded_file)
    before = output_of("blocks h wan")
    _ = output_of("rename h wan {longest}")
    expect output_of("blocks h {longest}") == before
  })
}

test "a damaged page doesn't stop a rename, and isn't dropped by it" with scenarios {
  with_history(() => {
    _ = output_of("record h", readings)
    var bytes = read_file_bytes("h") else panic("no file")
    bytes[4 * 4096 + 2] ^= 1
    write_file("h", bytes)

    _ = output_of("rename h wan gym")
    expect run_command("verify h").stdout.starts_with("damaged: gym from")
  })
}

test "whatever fails, a link and its pins all have the old name or the new" with scenarios {
  with_history(() => {
    _ = output_of("record h", readings)
    _ = output_of("pin h case --from 0 --to 1 --link wan")
    check_all_or_nothing("rename h wan gym", reads: ["status h", "blocks h wan", "blocks h gym"])
  })
}

test "a rename takes turns with a poller, a pin and others that want the name" with scenarios {
  other = each(
    "record h readings",
    "pin h case --from 0 --to 1 --link wan",
    "link h gym --speed 1G --counter 64",
    "rename h depot gym",
  )

  (first, second) = each(("rename h wan gym", other), (other, "rename h wan gym"))
  with_history(() => {
    write_file("readings", readings)
    _ = output_of("link h depot --speed 1G --counter 64")
    check_concurrent(first, second, reads: ["status h", "blocks h gym"])
  })
}

test "the help lists rename" with scenarios {
  with_history(() => { expect output_of("--help").contains("rename FILE OLD NEW") })
}

test "a date and an hour with no dashes don't forget everything" with scenarios {
  with_history(() => {
    _ = output_of("record h", readings)
    expect run_command("forget h --before 2026100208") == failure(
      2,
      "--before is 2034-03-16T05:36:48Z, which is more than ten minutes in the future",
    )
    expect output_of("blocks h wan") == recorded_blocks
  })
}

test "forget takes a time up to ten minutes ahead, and a later one changes nothing" with scenarios {
  (lead, exit_code) = each((600, 0), (601, 2))
  with_machine(() => {
    write_file("h", crowded_file)
    time = scenarios.checkpoint().at / 1000 + lead
    expect run_command("forget h --before {time}").exit_code == exit_code
    if exit_code == 2 { expect read_file_bytes("h") == crowded_file }
  })
}

test "a year doesn't pin a second in 1970" with scenarios {
  with_history(() => {
    expect run_command("pin h case --from 2026 --to {each("2027", "2027-01-01")}")
      == failure(2, "--from {time_help}")
    expect not output_of("status h").contains("case")
  })
}

test "a pin with two links doesn't quietly leave one out" with scenarios {
  with_history(() => {
    _ = output_of("link h gym --speed 1G --counter 64")
    expect run_command("pin h case --from 2026-10-01 --to 2026-10-02 --link wan --link gym")
      == failure(2, "--link was given twice (see --help)")
    expect not output_of("status h").contains("case")
  })
}

test "every option is refused if it's given twice, even with the same value" with scenarios {
  with_history(() => {
    _ = output_of("record h", readings)
    before = read_file_bytes("h")
    for command in [
      "create n --size=1M --step=1m --block=1h",
      "link h gym --speed=1G --counter=64 --trust-uptime",
      "chart h wan --from=0 --to=90000 --every=1h --csv",
      "usage h --from=0 --to=90000 --zone=UTC --days=mon --hours=08:00-09:00",
      "usage h --from=0 --to=90000 --above=50 --monthly --link=wan --csv",
      "pin h case --from=0 --to=90000 --link=wan",
      "forget h --before=90000",
      "verify h --drop-damaged",
    ] {
      for option in command.words().filter(word => word.starts_with("--")) {
        for again in [option, option.replace("=", " ")[..]] {
          expect run_command("{command} {again}")
            == failure(2, "{option.cut('=').0} was given twice (see --help)")
        }
      }
    }

    expect read_file_bytes("h") == before and read_file_bytes("n") is none
  })
}

test "a name that looks like an option isn't a repeat" with scenarios {
  with_history(() => {
    _ = output_of("rename h -- wan --csv")
    _ = output_of("rename h -- --csv --csv")
    expect output_of("usage h --from 0 --to 300 --link=--csv --csv").contains("all,--csv,")
  })
}

test "a restart that the uptime showed counts when the next reading has no uptime" with scenarios {
  polls = """
    2026-10-01T23:45:00Z north.in 100000000 1000
    2026-10-01T23:45:00Z north.out 100000000 1000
    2026-10-01T23:50:00Z north.in 200000000 1300
    2026-10-01T23:50:00Z north.out 200000000 1300
    2026-10-01T23:55:00Z north.in 50000000 60
    2026-10-01T23:55:00Z north.out 50000000 60
    2026-10-02T00:00:00Z north.in 950000000
    2026-10-02T00:00:00Z north.out 950000000 1900

    """
  is_one_run = each(true, false)
  with_machine(() => {
    _ = output_of("create h --size 1M")
    _ = output_of("link h north.in --speed 1G --counter 64")
    _ = output_of("link h north.out --speed 1G --counter 64")
    if is_one_run {
      expect output_of("record h", polls) == "8 readings recorded, 2 resets, 1 rebound\n"
    } else {
      for line in polls.lines() { _ = output_of("record h", "{line}\n") }
    }

    expect output_of("blocks h north.in").lines()[1..]
      == ["2026-10-01T00:00:00Z,1050000000,50000000,900000000,2026-10-01T23:55:00Z,2,exact"]
    expect output_of("blocks h north.out").lines()[1..]
      == ["2026-10-01T00:00:00Z,150000000,50000000,100000000,2026-10-01T23:45:00Z,1,exact"]
  })
}

// The pages that each link has in h.
fn pages_of_links() -> List<List<u32>> {
  file = read_file_bytes("h") else panic("no file")
  saved = file[28..].first_items(Int(file.load_le64(20)))
  catalog = encoding.try_decode<Catalog>(saved) else panic("no catalog")
  catalog.links.map(link => link.leaves.map(leaf => leaf.page))
}

// Damages a page of the smallest history, or mends it again.
fn flip_bit(page: u32) {
  var file = read_file_bytes("h") else panic("no file")
  file[(4 + Int(page)) * 4096 + 2] ^= 1
  write_file("h", file)
}

const damage_warning = "fade: h: a page is damaged, and the verify command can say which\n"

fn left_out_warning(link: Str) -> Text {
  "fade: {link}: its last page is damaged, so its readings weren't saved."
    + " Record them again after verify --drop-damaged\n"
}

test "a damaged last page only leaves out its own link" with scenarios {
  with_three_links(3, () => {
    flip_bit(pages_of_links()[1][0])
    expect run_command("record h", input: sample_polls(2, 5) + "300 gym 5\n") == CommandResult {
      exit_code: 3,
      stdout: "4 readings recorded, 2 old readings skipped\n",
      stderr: "fade: line 10: there's no such link\n" + damage_warning + left_out_warning("1"),
    }

    _ = output_of("verify h --drop-damaged")
    expect output_of("record h", sample_polls(3, 5))
      == "2 readings recorded, 4 old readings skipped\n"
  })
}

test "an old damaged page doesn't stop recording when the file fills" with scenarios {
  with_three_links(1200, () => {
    flip_bit(pages_of_links()[1][0])
    expect run_command("record h", input: sample_polls(1200, 3200))
      == CommandResult { exit_code: 3, stdout: "6,000 readings recorded\n", stderr: damage_warning }
  })
}

// What `blocks` gives for a link, apart from the bits that are left.
fn summaries(link: Size) -> List<Text> {
  output_of("blocks h {link}").lines().map(line => "{line.cut_last(',').0}")
}

test "whichever pages are damaged, each link with a sound last page is recorded, and none is dropped"
    with scenarios {
  set_time_limit(120s)
  seed = each(0..16)
  with_three_links(1600, () => {
    whole = read_file_bytes("h") else panic("no file")
    polls = sample_polls(1600, 3200)
    _ = output_of("record h", polls)
    expected = List.filled_by(3, summaries)
    write_file("h", whole)

    // Each of the nine pages is tried alone, and then some are tried with others.
    var rng = random.new(seed)
    pages = pages_of_links().flat_map(own => own)
    damaged = pages.filter(page => page == pages[seed % 9] or seed >= 9 and rng.below(3) == 0)
    is_left_out = pages_of_links().map(own => damaged.has(own[2]))
    for page in damaged { flip_bit(page) }

    var warnings = copy damage_warning, left_out = 0
    for link in 0..3 {
      if not is_left_out[link] { continue }
      warnings += left_out_warning("{link}")
      left_out += 1600
    }

    tally = "{(4800 - left_out).with_commas()} readings recorded\n"
    expect run_command("record h", input: polls)
      == CommandResult { exit_code: 3, stdout: tally, stderr: warnings }

    for page in damaged { flip_bit(page) }
    expect output_of("record h", polls).starts_with("{left_out.with_commas()} readings recorded")
    expect List.filled_by(3, summaries) == expected
  })
}

test "a run that meets a damaged page in a full file says both, and exits with 4" with scenarios {
  leaf = each(0, 1)
  with_three_links(1200, () => {
    _ = output_of("pin h all --from 0 --to 1971-01-01")
    flip_bit(pages_of_links()[1][leaf])
    named = if leaf == 1 { left_out_warning("1") } else { "" }
    expect run_command("record h", input: sample_polls(1200, 4000))
      == CommandResult { exit_code: 4, stderr: "{damage_warning}{named}fade: h: {full_message}\n" }
  })
}

test "a poller can get its links from status while its record waits" with scenarios {
  with_history(() => {
    poll = start_command("record h")
    wait(1s)
    expect start_command("status h").wait_for_exit(1m) == 0
    poll.type_text("0 wan 5\n")
    poll.close_input()
    expect poll.wait_for_exit(1s) == 0 and poll.stdout() == "1 reading recorded\n"
  })
}

// What may be done to a history while a poller is silent.
table Meanwhile | command: Str {
  look          | "status h"
  poll          | "record h other"
  add_link      | "link h gym --speed 1G --counter 64"
  widen         | "link h wan --speed 100M --counter 64"
  rename        | "rename h wan gym"
  pin           | "pin h case --from 0 --to 1"
  forget        | "forget h --before 90000"
}

// Some of a poller's bytes, which may end within a line, and then a silence.
data Burst { size: Int, meanwhile: Meanwhile } where 0 <= size <= 60
type Bursts = List<Burst> where it.size <= 6

test "after each silence, the file is free, and as if the whole lines had had a run of their own" (
  bursts: Bursts,
) with scenarios {
  set_time_limit(120s)
  text = concat(["\u{feff}", readings, "4500 gym 9000\n4800 gym 9500\n"])
  with_history(() => {
    write_file("other", "3450 wan 7000\n")
    write_file("model", read_file_bytes("h") else panic("no file"))
    poll = start_command("record h")
    var sent = 0, saved = 0
    for burst in bursts {
      piece = text[sent..].first_items(burst.size)
      poll.type_bytes(piece)
      sent += piece.size
      wait(2s)
      expect start_command(burst.meanwhile.command).wait_for_exit(200ms) is not none

      whole = text[..sent].find_last('\n').map(at => at + 1) else 0
      _ = run_command("record model", input: text[saved..whole])
      saved = whole
      _ = run_command(burst.meanwhile.command.replace(" h", " model"))
      for look in ["status h", "blocks h wan", "blocks h gym"] {
        expect run_command(look) == run_command(look.replace(" h", " model"))
      }
    }

    poll.signal(:kill)
  })
}

test "input that trickles in holds up no other poll, and has one tally and one count of lines"
    with scenarios {
  delay = each(0s, 300ms, 1900ms, 3s)
  with_history(() => {
    _ = output_of("link h gym --speed 1G --counter 64")
    poll = start_command("record h")
    var time = 0
    for piece in "{readings}\u{feff}4500 wan 9000\n4500 wan 90".bytes.chunks(7) {
      poll.type_bytes(piece)
      wait(delay)
      time += 300
      expect start_command("record h", piped_input: "{time} gym 5\n").wait_for_exit(200ms) == 0
    }

    poll.close_input()
    expect poll.wait_for_exit(1s) == 1 and poll.stdout() == "6 readings recorded, 1 wrap, 1 reset\n"
    expect poll.stderr() == """
      fade: line 7: {BadLine.bad_time.message}
      fade: line 8: {BadLine.unfinished.message}

      """
    expect output_of("blocks h wan") == recorded_blocks
    expect output_of("record h", "{time} gym 5\n") == "0 readings recorded, 1 old reading skipped\n"
  })
}

test "a link is named once across silences, and is recorded again once its page is dropped"
    with scenarios {
  with_three_links(3, () => {
    flip_bit(pages_of_links()[1][0])
    poll = start_command("record h")
    for minute in 3..6 {
      if minute == 5 { _ = output_of("verify h --drop-damaged") }
      poll.type_text(sample_polls(minute, minute + 1))
      wait(2s)
    }

    poll.close_input()
    expect poll.wait_for_exit(1s) == 3
    expect poll.stdout() == "7 readings recorded, 1 late reading\n"
    expect poll.stderr() == damage_warning + left_out_warning("1")
  })
}
