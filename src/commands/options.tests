// Options that are refused: bad values, mistyped times and repeats.
import server/scenarios { read_file_bytes, run_command, write_file }
import ../units
import ./helpers {
  crowded_file, failure, output_of, readings, recorded_blocks, with_history, with_machine,
}

const time_help = "has to be like 2027-01-04 or 2027-01-04T08:00:00Z, or seconds since 1970 that"
  + " aren't 4, 6, 8 or 12 digits long (see --help)"

test "bad options are refused" with scenarios {
  with_history(() => {
    for arguments in [
      "create n --size 63K",
      "create n --size 64K --step 1m",
      "create n --size 1M --step 0s",
      "create n --size 1M --step 1.5s --block 3s",
      "create n --size 1M --step 7m",
      "create n --size 1M --step 1s",
      "link h x --speed 0 --counter 64",
      "link h x --speed 100MB --counter 64",
      "link h x --speed 1G --counter 48",
      "link h 'two words' --speed 1G --counter 64",
    ] {
      expect run_command(arguments).exit_code == 2
    }
  })
}

// Times

test "every time option takes seconds, unless they have as many digits as a date" with scenarios {
  set_time_limit(120s)
  (command, option) = each(
    ("pin h case --to 9000-01-01", "--from"),
    ("pin h case --from 0", "--to"),
    ("chart h wan --to 9000-01-01", "--from"),
    ("chart h wan --from 0", "--to"),
    ("usage h --to 9000-01-01", "--from"),
    ("usage h --from 0", "--to"),
    ("forget h", "--before"),
  )

  digits = each("202201040800", "000000100000")[..each(1..=12)]
  with_history(() => {
    if digits.size is 4 | 6 | 8 | 12 {
      _ = output_of("record h", readings)
      before = read_file_bytes("h")
      expect run_command("{command} {option} {digits}") == failure(2, "{option} {time_help}")
      expect read_file_bytes("h") == before
    } else {
      in_full = units.time_text(digits.to_int() else panic("they're digits"))
      expect run_command("{command} {option} {digits}")
        == run_command("{command} {option} {in_full}")
    }
  })
}

test "a date with no dashes doesn't pin a second in 1970" with scenarios {
  with_history(() => {
    expect run_command("pin h case --from 20220104 --to 20220105").exit_code == 2
    expect run_command("pin h case-17 --from 20260302 --to 2026-03-03")
      == failure(2, "--from {time_help}")
    expect not output_of("status h").contains("case")
  })
}

test "a year doesn't pin a second in 1970" with scenarios {
  with_history(() => {
    expect run_command("pin h case --from 2026 --to {each("2027", "2027-01-01")}")
      == failure(2, "--from {time_help}")
    expect not output_of("status h").contains("case")
  })
}

test "a date and an hour with no dashes don't forget everything" with scenarios {
  with_history(() => {
    _ = output_of("record h", readings)
    expect run_command("forget h --before 2026100208") == failure(
      2,
      "--before is 2034-03-16T05:36:48Z, which is more than ten minutes in the future",
    )
    expect output_of("blocks h wan") == recorded_blocks
  })
}

test "forget takes a time up to ten minutes ahead, and a later one changes nothing" with scenarios {
  (lead, exit_code) = each((600, 0), (601, 2))
  with_machine(() => {
    write_file("h", crowded_file)
    time = scenarios.checkpoint().at / 1000 + lead
    expect run_command("forget h --before {time}").exit_code == exit_code
    if exit_code == 2 { expect read_file_bytes("h") == crowded_file }
  })
}

// Options that are given twice

test "every option is refused if it's given twice, even with the same value" with scenarios {
  with_history(() => {
    _ = output_of("record h", readings)
    before = read_file_bytes("h")
    for command in [
      "create n --size=1M --step=1m --block=1h",
      "link h gym --speed=1G --counter=64 --trust-uptime",
      "chart h wan --from=0 --to=90000 --every=1h --csv",
      "usage h --from=0 --to=90000 --zone=UTC --days=mon --hours=08:00-09:00",
      "usage h --from=0 --to=90000 --above=50 --monthly --link=wan --csv",
      "pin h case --from=0 --to=90000 --link=wan",
      "forget h --before=90000",
      "verify h --drop-damaged",
    ] {
      for option in command.words().filter(word => word.starts_with("--")) {
        for again in [option, option.replace("=", " ")[..]] {
          expect run_command("{command} {again}")
            == failure(2, "{option.cut('=').0} was given twice (see --help)")
        }
      }
    }

    expect read_file_bytes("h") == before and read_file_bytes("n") is none
  })
}

test "a pin with two links doesn't quietly leave one out" with scenarios {
  with_history(() => {
    _ = output_of("link h gym --speed 1G --counter 64")
    expect run_command("pin h case --from 2026-10-01 --to 2026-10-02 --link wan --link gym")
      == failure(2, "--link was given twice (see --help)")
    expect not output_of("status h").contains("case")
  })
}

test "a name that looks like an option isn't a repeat" with scenarios {
  with_history(() => {
    _ = output_of("rename h -- wan --csv")
    _ = output_of("rename h -- --csv --csv")
    expect output_of("usage h --from 0 --to 300 --link=--csv --csv").contains("all,--csv,")
  })
}
