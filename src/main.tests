// These tests run the real main on a simulated machine.
import bytes as encoding
import random
import server/scenarios {
  CommandResult, check_all_or_nothing, check_concurrent, read_file_bytes, run_command,
  start_command, wait, write_file,
}
import ./catalog { Catalog }
import ./commands/helpers {
  crowded_file, failure, output_of, readings, recorded_blocks, sample_polls, usage_header,
  with_autumn_history, with_history, with_machine, with_three_links,
}

test "status lists the links" with scenarios {
  with_history(() => {
    _ = output_of("link h gym --speed 1G --counter 64")
    _ = output_of("link h gym --speed 2.5G --counter 64")
    expect output_of("status h") == """
      64.0 KiB, with steps of 5m in blocks of 1h
      0 of 10 pages in use

      link  bit/s  counter  stored  last reading
      wan   100M   32-bit   0 B     none
      gym   2.50G  64-bit   0 B     none

      """
  })
}

test "a counter that can wrap unseen gets a warning" with scenarios {
  with_history(() => {
    expect run_command("link h gym --speed 1G --counter 32").stderr.contains("unseen within 5m")
  })
}

test "a file only takes the links that it has room for" with scenarios {
  with_history(() => {
    for i in 0..4 { _ = output_of("link h school{i} --speed 1G --counter 64") }
    expect run_command("link h extra --speed 1G --counter 64")
      == failure(2, "a file of this size has no room for another link")
  })
}

test "a file that's missing, taken or foreign is reported" with scenarios {
  with_history(() => {
    write_file("notes", "hello")
    expect run_command("status x") == failure(3, "x: no such file or folder")
    expect run_command("create h --size 1M").exit_code == 3
    expect run_command("status notes").stderr.contains("isn't a traffic history")
  })
}

test "pins are listed, never replaced, and removed by name" with scenarios {
  with_history(() => {
    _ = output_of("pin h exams --from 2026-05-04 --to 2026-05-08T17:00:00-05:00 --link wan")
    expect output_of("status h")
      .ends_with("exams  2026-05-04T00:00:00Z  2026-05-08T22:00:00Z  wan\n")
    expect run_command("pin h exams --from 0 --to 1")
      == failure(2, "a different pin already has that name")
    expect run_command("pin h typo --from 0 --to 1 --link wna")
      == failure(2, "there's no such link")
    expect run_command("pin h empty --from 5 --to 5").exit_code == 2

    _ = output_of("unpin h exams")
    expect run_command("unpin h exams") == failure(2, "there's no such pin")
  })
}

test "a pin that was accepted survives whatever fails" with scenarios {
  with_history(() => check_all_or_nothing("pin h case --from 0 --to 1", reads: ["status h"]))
}

test "a chart has bars or CSV, and gives no rate for a reset" with scenarios {
  with_history(() => {
    _ = output_of("record h", readings)
    expect output_of("chart h wan --from 03301 --to 04199 --csv") == """
      start,bytes_low,bytes_high,mean_low,mean_high,peak_low,peak_high,measured_steps,bits
      1970-01-01T00:55:00Z,9000,9000,240,240,240,240,1,exact
      1970-01-01T01:00:00Z,0,25,,,,,0,
      1970-01-01T01:05:00Z,3000,3000,80,80,80,80,1,exact

      """
    expect output_of("chart h wan --from 02700 --to 05400 --every 15m") == """
      start                 mean bit/s    peak bit/s    bits   █ mean ▒ maybe ─ peak · maybe
      1970-01-01T00:45:00Z  180..181      240..240      exact  ███████████████████████───────
      1970-01-01T01:00:00Z  80..80        80..80        exact  ██████████ (33% measured)
      1970-01-01T01:15:00Z  not measured

      """
  })
}

test "a chart that can't be drawn is refused" with scenarios {
  with_history(() => {
    _ = output_of("record h", readings)
    expect run_command("chart h gym") == failure(2, "there's no such link")
    expect run_command("chart h wan --from 2020-01-01")
      == failure(2, "the link has no history in that period")
    for options in ["--every 7m", "--every 0s", "--from 9 --to 9"] {
      expect run_command("chart h wan {options}").exit_code == 2
    }
  })
}

test "forget deletes whole blocks" with scenarios {
  with_history(() => {
    _ = output_of("record h", readings)
    expect output_of("forget h --before 1970-01-01T00:59:59Z") == "0 blocks forgotten\n"
    expect output_of("forget h --before 1970-01-01T01:00:00Z") == "1 block forgotten\n"
    expect output_of("blocks h wan").lines()[1..] == recorded_blocks.lines()[2..]
  })
}

test "a damaged page is never charted, and can be given up" with scenarios {
  with_history(() => {
    _ = output_of("record h", readings)
    expect output_of("verify h") == "no page is damaged\n"
    var bytes = read_file_bytes("h") else panic("no file")
    bytes[4 * 4096 + 2] ^= 1
    write_file("h", bytes)

    loss = "wan from 1970-01-01T00:00:00Z to 1970-01-01T01:10:00Z\n"
    expect run_command("chart h wan").exit_code == 3
    expect run_command("verify h") == CommandResult { exit_code: 3, stdout: "damaged: {loss}" }
    expect output_of("verify h --drop-damaged") == "dropped: {loss}"
    expect output_of("record h", "4500 wan 9000\n") == "1 reading recorded\n"
    expect output_of("verify h") == "no page is damaged\n"
  })
}

test "an older file with all the links and pins that it can take still records" with scenarios {
  with_machine(() => {
    write_file("h", crowded_file)
    expect output_of("record h", "600 wan 1000000 9600\n") == "1 reading recorded, 1 unclear fall\n"
    expect output_of("blocks h wan").lines()[1]
      == "1970-01-01T00:00:00Z,4000000,1000000,3000000,1970-01-01T00:00:00Z,1,exact"

    expect run_command("pin h case --from 0 --to 1")
      == failure(2, "a file of this size has no room for another pin")
    _ = output_of("unpin h {"0".repeat(64)}")
    _ = output_of("pin h case --from 0 --to 1")
  })
}

test "usage ranks the links, and leaves the file as it was" with scenarios {
  with_autumn_history(() => {
    before = read_file_bytes("h")
    expect output_of("usage h --from 2026-10-30 --to 2026-11-04 --csv") == """
      {usage_header}
      all,depot,1000000000,120,49,155918367,155918368,940000000,940000000,960000000,960000000,5,5,exact
      all,north,100000000,120,96,14270833,14270834,82000000,82000000,95000000,95000000,6,6,exact

      """
    expect read_file_bytes("h") == before
  })
}

test "usage ranks each month's school hours" with scenarios {
  with_autumn_history(() => {
    school = "--zone America/Chicago --days mon-fri --hours 08:00-15:30"
    expect output_of("usage h --from 2026-10-30 --to 2026-11-03 {school} --monthly --csv") == """
      {usage_header}
      2026-10,north,100000000,8,8,72750000,72750001,90000000,90000001,90000000,90000001,3,3,exact
      2026-10,depot,1000000000,8,0,,,,,,,,,
      2026-11,north,100000000,8,7,74857142,74857143,95000000,95000000,95000000,95000000,3,3,exact
      2026-11,depot,1000000000,8,8,200000000,200000000,200000000,200000000,200000000,200000000,0,0,exact

      """
  })
}

test "usage takes one link, and a night with a repeated hour" with scenarios {
  with_autumn_history(() => {
    nights = "--zone America/Chicago --days wed,sat-mon --hours 22:00-02:00 --above 50"
    expect output_of("usage h --from 2026-11-01 --to 2026-11-02 {nights} --link depot --csv") == """
      {usage_header}
      all,depot,1000000000,5,5,476000000,476000000,960000000,960000000,960000000,960000000,2,2,exact

      """
  })
}

test "usage shows the same rows in a table" with scenarios {
  with_autumn_history(() => {
    school = "--zone America/Chicago --days mon-fri --hours 08:00-15:30"
    expect output_of("usage h --from 2026-10-30 --to 2026-11-03 {school} --monthly") == """
      period   link   speed  mean bit/s    p95 bit/s     p95/speed  peak bit/s    time above  measured  bits
      2026-10  north  100M   72.7M..72.8M  90.0M..90.1M  90%..91%   90.0M..90.1M  3.0h..3.0h  100%      exact
      2026-10  depot  1.00G  not measured
      2026-11  north  100M   74.8M..74.9M  95.0M..95.0M  95%..95%   95.0M..95.0M  3.0h..3.0h  87%       exact
      2026-11  depot  1.00G  200M..200M    200M..200M    20%..20%   200M..200M    0h..0h      100%      exact

      """
  })
}

test "usage goes by a link's present speed" with scenarios {
  with_autumn_history(() => {
    _ = output_of("link h depot --speed 10G --counter 64")
    last = output_of("usage h --from 2026-10-30 --to 2026-11-04 --csv").lines()[2]
    expect last.starts_with("all,depot,10000000000,") and last.ends_with(",0,0,exact")
  })
}

test "a period with no history, or no steps, is no failure" with scenarios {
  with_history(() => {
    for (options, rows) in [
      ("--from 1970-01-01 --to 1970-01-02 --zone Asia/Tokyo", "all,wan,100000000,288,0,,,,,,,,,\n"),
      (
        "--from 2026-11-02 --to 2026-11-01T16:00:00Z --zone Asia/Tokyo",
        "all,wan,100000000,12,0,,,,,,,,,\n",
      ),
      ("--from 1 --to 300", "all,wan,100000000,0,0,,,,,,,,,\n"),
      ("--from 1 --to 300 --monthly", ""),
    ] {
      expect output_of("usage h {options} --csv") == "{usage_header}\n{rows}"
    }
  })
}

test "usage names the option or the link that it refuses" with scenarios {
  with_history(() => {
    for (options, name) in [
      ("--zone America/Springfield", "--zone"),
      ("--zone ../../etc/localtime", "--zone"),
      ("--days weekdays", "--days"),
      ("--hours 08:00-08:00", "--hours"),
      ("--above 0", "--above"),
      ("--above 101", "--above"),
      ("--above 79.5", "--above"),
      ("--from 20261030", "--from"),
      ("--to 202611030800", "--to"),
      ("--to 2026-10-30", "--to"),
      ("--to 2026-10-30T05:00:00Z --zone America/Chicago", "--to"),
      ("--link wna", "--link wna"),
    ] {
      from = if options.contains("--from") { "" } else { "--from 2026-10-30" }
      to = if options.contains("--to") { "" } else { "--to 2026-11-03" }
      outcome = run_command("usage h {from} {to} {options} --csv")
      expect outcome == CommandResult { exit_code: 2, stderr: outcome.stderr }
      expect outcome.stderr.starts_with("fade: {name}")
    }
  })
}

test "usage prints no rows if it needs a damaged page" with scenarios {
  with_autumn_history(() => {
    command = "usage h --from 2026-10-30 --to 2026-11-04 --monthly --csv"
    north = output_of("{command} --link north")
    var bytes = read_file_bytes("h") else panic("no file")
    bytes[7 * 4096 + 2] ^= 1  // in depot's page
    write_file("h", bytes)

    expect run_command(command)
      == failure(3, "h: a page is damaged, and the verify command can say which")
    expect output_of("{command} --link north") == north
  })
}

test "a damaged page doesn't stop a rename, and isn't dropped by it" with scenarios {
  with_history(() => {
    _ = output_of("record h", readings)
    var bytes = read_file_bytes("h") else panic("no file")
    bytes[4 * 4096 + 2] ^= 1
    write_file("h", bytes)

    _ = output_of("rename h wan gym")
    expect run_command("verify h").stdout.starts_with("damaged: gym from")
  })
}

// The pages that each link has in h.
fn pages_of_links() -> List<List<u32>> {
  file = read_file_bytes("h") else panic("no file")
  saved = file[28..].first_items(Int(file.load_le64(20)))
  catalog = encoding.try_decode<Catalog>(saved) else panic("no catalog")
  catalog.links.map(link => link.leaves.map(leaf => leaf.page))
}

// Damages a page of the smallest history, or mends it again.
fn flip_bit(page: u32) {
  var file = read_file_bytes("h") else panic("no file")
  file[(4 + Int(page)) * 4096 + 2] ^= 1
  write_file("h", file)
}

const damage_warning = "fade: h: a page is damaged, and the verify command can say which\n"

fn left_out_warning(link: Str) -> Text {
  "fade: {link}: its last page is damaged, so its readings weren't saved."
    + " Record them again after verify --drop-damaged\n"
}

test "a damaged last page only leaves out its own link" with scenarios {
  with_three_links(3, () => {
    flip_bit(pages_of_links()[1][0])
    expect run_command("record h", input: sample_polls(2, 5) + "300 gym 5\n") == CommandResult {
      exit_code: 3,
      stdout: "4 readings recorded, 2 old readings skipped\n",
      stderr: "fade: line 10: there's no such link\n" + damage_warning + left_out_warning("1"),
    }

    _ = output_of("verify h --drop-damaged")
    expect output_of("record h", sample_polls(3, 5))
      == "2 readings recorded, 4 old readings skipped\n"
  })
}

test "an old damaged page doesn't stop recording when the file fills" with scenarios {
  with_three_links(1200, () => {
    flip_bit(pages_of_links()[1][0])
    expect run_command("record h", input: sample_polls(1200, 3200))
      == CommandResult { exit_code: 3, stdout: "6,000 readings recorded\n", stderr: damage_warning }
  })
}

// What `blocks` gives for a link, apart from the bits that are left.
fn summaries(link: Size) -> List<Text> {
  output_of("blocks h {link}").lines().map(line => "{line.cut_last(',').0}")
}

test "whichever pages are damaged, each link with a sound last page is recorded, and none is dropped"
    with scenarios {
  set_time_limit(120s)
  seed = each(0..16)
  with_three_links(1600, () => {
    whole = read_file_bytes("h") else panic("no file")
    polls = sample_polls(1600, 3200)
    _ = output_of("record h", polls)
    expected = List.filled_by(3, summaries)
    write_file("h", whole)

    // Each of the nine pages is tried alone, and then some are tried with others.
    var rng = random.new(seed)
    pages = pages_of_links().flat_map(own => own)
    damaged = pages.filter(page => page == pages[seed % 9] or seed >= 9 and rng.below(3) == 0)
    is_left_out = pages_of_links().map(own => damaged.has(own[2]))
    for page in damaged { flip_bit(page) }

    var warnings = copy damage_warning, left_out = 0
    for link in 0..3 {
      if not is_left_out[link] { continue }
      warnings += left_out_warning("{link}")
      left_out += 1600
    }

    tally = "{(4800 - left_out).with_commas()} readings recorded\n"
    expect run_command("record h", input: polls)
      == CommandResult { exit_code: 3, stdout: tally, stderr: warnings }

    for page in damaged { flip_bit(page) }
    expect output_of("record h", polls).starts_with("{left_out.with_commas()} readings recorded")
    expect List.filled_by(3, summaries) == expected
  })
}

test "a run that meets a damaged page in a full file says both, and exits with 4" with scenarios {
  leaf = each(0, 1)
  with_three_links(1200, () => {
    _ = output_of("pin h all --from 0 --to 1971-01-01")
    flip_bit(pages_of_links()[1][leaf])
    named = if leaf == 1 { left_out_warning("1") } else { "" }
    expect run_command("record h", input: sample_polls(1200, 4000))
      == CommandResult { exit_code: 4, stderr: "{damage_warning}{named}fade: h: {full_message}\n" }
  })
}

test "a link is named once across silences, and is recorded again once its page is dropped"
    with scenarios {
  with_three_links(3, () => {
    flip_bit(pages_of_links()[1][0])
    poll = start_command("record h")
    for minute in 3..6 {
      if minute == 5 { _ = output_of("verify h --drop-damaged") }
      poll.type_text(sample_polls(minute, minute + 1))
      wait(2s)
    }

    poll.close_input()
    expect poll.wait_for_exit(1s) == 3
    expect poll.stdout() == "7 readings recorded, 1 late reading\n"
    expect poll.stderr() == damage_warning + left_out_warning("1")
  })
}
