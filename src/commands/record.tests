// How `record` takes its input: bad lines, crashes, other runs and silences.
import server/scenarios {
  CommandResult, check_all_or_nothing, check_concurrent, read_file_bytes, run_command,
  start_command, wait, write_file,
}
import ../input { BadLine }
import ./helpers { output_of, readings, recorded_blocks, with_history }

// Lines

test "readings may come one to a run, and more than once" with scenarios {
  with_history(() => {
    for line in readings.lines() { _ = output_of("record h", "{line}\n") }
    expect output_of("record h -", readings) == "0 readings recorded, 6 old readings skipped\n"
    expect output_of("blocks h wan") == recorded_blocks
  })
}

test "bad lines are reported, and the rest are recorded" with scenarios {
  with_history(() => {
    bad = "1 gym 0\n1 wan 4294967296\n2999-01-01T00:00:00Z wan 0\n"
    expect run_command("record h", input: bad + readings) == CommandResult {
      exit_code: 1,
      stdout: "6 readings recorded, 1 wrap, 1 reset\n",
      stderr: """
        fade: line 1: there's no such link
        fade: line 2: the counter has to be a whole number that fits the link's counter
        fade: line 3: the time is in the future

        """,
    }

    expect output_of("blocks h wan") == recorded_blocks
  })
}

test "a line that was cut short is left for the next run" with scenarios {
  with_history(() => {
    expect run_command("record h", input: readings[..35]) == CommandResult {
      exit_code: 1,
      stdout: "1 reading recorded\n",
      stderr: "fade: line 2: it has no newline, so it may have been cut short\n",
    }

    _ = output_of("record h", readings)
    expect output_of("blocks h wan") == recorded_blocks
  })
}

test "a byte-order mark doesn't cost the first reading" with scenarios {
  with_history(() => {
    expect output_of("record h", "\u{feff}{readings}") == "6 readings recorded, 1 wrap, 1 reset\n"
    expect output_of("blocks h wan") == recorded_blocks
  })
}

// Crashes, and runs at the same time

test "whatever fails, a poll is recorded once or not at all" with scenarios {
  with_history(() => {
    _ = output_of("record h", readings)
    check_all_or_nothing("record h", input: "4500 wan 9000\n", reads: ["blocks h wan", "status h"])
  })
}

test "two pollers, or a poller and a reader, act as if they took turns" with scenarios {
  with_history(() => {
    _ = output_of("link h gym --speed 1G --counter 64")
    check_concurrent(
      each("record h", "blocks h gym", "usage h --from 0 --to 1970-01-01T01:10:00Z --csv"),
      "record h",
      reads: ["blocks h wan", "blocks h gym"],
      first_input: readings,
      second_input: "0 gym 0\n300 gym 70\n",
    )
  })
}

// Input that stalls

test "a poller can get its links from status while its record waits" with scenarios {
  with_history(() => {
    poll = start_command("record h")
    wait(1s)
    expect start_command("status h").wait_for_exit(1m) == 0
    poll.type_text("0 wan 5\n")
    poll.close_input()
    expect poll.wait_for_exit(1s) == 0 and poll.stdout() == "1 reading recorded\n"
  })
}

// What may be done to a history while a poller is silent.
table Meanwhile | command: Str {
  look          | "status h"
  poll          | "record h other"
  add_link      | "link h gym --speed 1G --counter 64"
  widen         | "link h wan --speed 100M --counter 64"
  rename        | "rename h wan gym"
  pin           | "pin h case --from 0 --to 1"
  forget        | "forget h --before 90000"
}

// Some of a poller's bytes, which may end within a line, and then a silence.
data Burst { size: Int, meanwhile: Meanwhile } where 0 <= size <= 60
type Bursts = List<Burst> where it.size <= 6

test "after each silence, the file is free, and as if the whole lines had had a run of their own" (
  bursts: Bursts,
) with scenarios {
  set_time_limit(120s)
  text = concat(["\u{feff}", readings, "4500 gym 9000\n4800 gym 9500\n"])
  with_history(() => {
    write_file("other", "3450 wan 7000\n")
    write_file("model", read_file_bytes("h") else panic("no file"))
    poll = start_command("record h")
    var sent = 0, saved = 0
    for burst in bursts {
      piece = text[sent..].first_items(burst.size)
      poll.type_bytes(piece)
      sent += piece.size
      wait(2s)
      expect start_command(burst.meanwhile.command).wait_for_exit(200ms) is not none

      whole = text[..sent].find_last('\n').map(at => at + 1) else 0
      _ = run_command("record model", input: text[saved..whole])
      saved = whole
      _ = run_command(burst.meanwhile.command.replace(" h", " model"))
      for look in ["status h", "blocks h wan", "blocks h gym"] {
        expect run_command(look) == run_command(look.replace(" h", " model"))
      }
    }

    poll.signal(:kill)
  })
}

test "input that trickles in holds up no other poll, and has one tally and one count of lines"
    with scenarios {
  delay = each(0s, 300ms, 1900ms, 3s)
  with_history(() => {
    _ = output_of("link h gym --speed 1G --counter 64")
    poll = start_command("record h")
    var time = 0
    for piece in "{readings}\u{feff}4500 wan 9000\n4500 wan 90".bytes.chunks(7) {
      poll.type_bytes(piece)
      wait(delay)
      time += 300
      expect start_command("record h", piped_input: "{time} gym 5\n").wait_for_exit(200ms) == 0
    }

    poll.close_input()
    expect poll.wait_for_exit(1s) == 1 and poll.stdout() == "6 readings recorded, 1 wrap, 1 reset\n"
    expect poll.stderr() == """
      fade: line 7: {BadLine.bad_time.message}
      fade: line 8: {BadLine.unfinished.message}

      """
    expect output_of("blocks h wan") == recorded_blocks
    expect output_of("record h", "{time} gym 5\n") == "0 readings recorded, 1 old reading skipped\n"
  })
}
