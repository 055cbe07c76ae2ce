// `rename`. What it does with a damaged page is in damage.tests.
import server/scenarios {
  CommandResult, check_all_or_nothing, check_concurrent, read_file_bytes, run_command, write_file,
}
import ../reports
import ./helpers {
  crowded_file, failure, output_of, readings, recorded_blocks, usage_header, with_history,
  with_machine,
}

test "the help lists rename" with scenarios {
  with_history(() => { expect output_of("--help").contains("rename FILE OLD NEW") })
}

test "a renamed link carries on from its last reading, and ranks by its new name" with scenarios {
  with_machine(() => {
    _ = output_of("create h --size 1M")
    _ = output_of("link h depot.in --speed 100M --counter 64")
    _ = output_of("link h north.in --speed 100M --counter 32")
    first_polls = """
      2026-12-01T08:00:00Z north.in 3000000000
      2026-12-01T08:00:00Z depot.in 5000
      2026-12-01T08:05:00Z north.in 3900000000
      2026-12-01T08:05:00Z depot.in 900005000

      """
    expect output_of("record h", first_polls) == "4 readings recorded\n"
    expect run_command("rename h north.in depot.in")
      == failure(2, "depot.in: another link already has that name")
    expect output_of("rename h north.in adams.in") == ""

    later_polls = """
      2026-12-01T08:05:00Z adams.in 3900000000
      2026-12-01T08:10:00Z north.in 505032704
      2026-12-01T08:10:00Z adams.in 505032704
      2026-12-01T08:10:00Z depot.in 1350005000
      2026-12-01T08:15:00Z adams.in 955032704

      """
    expect run_command("record h", input: later_polls) == CommandResult {
      exit_code: 1,
      stdout: "3 readings recorded, 1 wrap, 1 old reading skipped\n",
      stderr: "fade: line 2: there's no such link\n",
    }

    expect output_of("usage h --from 2026-12-01T08:00:00Z --to 2026-12-01T08:15:00Z --csv") == """
      {usage_header}
      all,adams.in,100000000,3,3,20000000,20000000,24000000,24000000,24000000,24000000,0,0,exact
      all,depot.in,100000000,3,2,18000000,18000000,24000000,24000000,24000000,24000000,0,0,exact

      """
  })
}

test "a rename changes only the name, and frees the old one" with scenarios {
  with_history(() => {
    _ = output_of("record h", readings)
    _ = output_of("link h wan --speed 100M --counter 32 --trust-uptime")
    _ = output_of("link h gym --speed 1G --counter 64")
    _ = output_of("pin h own --from 0 --to 1 --link wan")
    _ = output_of("pin h other --from 0 --to 1 --link gym")
    _ = output_of("pin h both --from 0 --to 1")
    status = output_of("status h")
    bars = output_of("chart h wan")

    _ = output_of("rename h wan Wan")
    expect output_of("status h") == status.replace("wan", "Wan")
    expect output_of("chart h Wan") == bars and output_of("blocks h Wan") == recorded_blocks
    for command in ["blocks h wan", "chart h wan", "pin h late --from 0 --to 1 --link wan"] {
      expect run_command(command) == failure(2, "there's no such link")
    }

    _ = output_of("link h wan --speed 1G --counter 64")
    expect output_of("blocks h wan") == reports.blocks_header
    expect output_of("blocks h Wan") == recorded_blocks
  })
}

test "a rename that's refused, or to the same name, leaves even an older file alone"
    with scenarios {
  taken = "0".repeat(64)
  bad_name = "NEW: has to be 1 to 64 ASCII letters, digits or signs, with no spaces (see --help)"
  with_machine(() => {
    write_file("h", crowded_file)
    for (arguments, outcome) in [
      ("h wan wan", CommandResult {}),
      ("h wan {taken}", failure(2, "{taken}: another link already has that name")),
      ("h Wan gym", failure(2, "Wan: there's no such link")),
      ("h gym gym", failure(2, "gym: there's no such link")),
      ("h gym wan", failure(2, "gym: there's no such link")),
      ("h 'two words' gym", failure(2, "two words: there's no such link")),
      ("h wan 'two words'", failure(2, bad_name)),
      ("h wan ''", failure(2, bad_name)),
      ("h wan {taken}0", failure(2, bad_name)),
      ("x wan gym", failure(3, "x: no such file or folder")),
    ] {
      expect run_command("rename {arguments}") == outcome
      expect read_file_bytes("h") == crowded_file
    }
  })
}

test "an older file with no room for a link or a pin has room for a longer name" with scenarios {
  longest = "n".repeat(64)
  with_machine(() => {
    write_file("h", crowded_file)
    before = output_of("blocks h wan")
    _ = output_of("rename h wan {longest}")
    expect output_of("blocks h {longest}") == before
  })
}

test "whatever fails, a link and its pins all have the old name or the new" with scenarios {
  with_history(() => {
    _ = output_of("record h", readings)
    _ = output_of("pin h case --from 0 --to 1 --link wan")
    check_all_or_nothing("rename h wan gym", reads: ["status h", "blocks h wan", "blocks h gym"])
  })
}

test "a rename takes turns with a poller, a pin and others that want the name" with scenarios {
  other = each(
    "record h readings",
    "pin h case --from 0 --to 1 --link wan",
    "link h gym --speed 1G --counter 64",
    "rename h depot gym",
  )

  (first, second) = each(("rename h wan gym", other), (other, "rename h wan gym"))
  with_history(() => {
    write_file("readings", readings)
    _ = output_of("link h depot --speed 1G --counter 64")
    check_concurrent(first, second, reads: ["status h", "blocks h gym"])
  })
}
