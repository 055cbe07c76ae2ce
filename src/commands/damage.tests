// What each command does with a damaged page.
import random
import server/scenarios {
  CommandResult, read_file_bytes, run_command, start_command, wait, write_file,
}
import ../samples
import ./helpers {
  failure, output_of, readings, sample_polls, with_autumn_history, with_history, with_three_links,
}

fn file_bytes() -> List<u8> { read_file_bytes("h") else panic("no file") }

// The pages that each link has in h.
fn pages_of_links() -> List<List<u32>> {
  samples.catalog_in(file_bytes()).links.map(link => link.leaves.map(leaf => leaf.page))
}

// Damages a page of h, or mends it again.
fn flip_bit(page: u32) {
  write_file("h", samples.with_bit_flipped(file_bytes(), page))
}

const damage_warning = "fade: h: a page is damaged, and the verify command can say which\n"

const full_error =
  "fade: h: it's full, and shaving can't free enough, so some readings weren't saved."
    + " Unpin or forget a period, and record them again\n"

fn left_out_warning(link: Str) -> Text {
  "fade: {link}: its last page is damaged, so its readings weren't saved."
    + " Record them again after verify --drop-damaged\n"
}

// What `blocks` gives for a link, apart from the bits that are left.
fn summaries(link: Size) -> List<Text> {
  output_of("blocks h {link}").lines().map(line => "{line.cut_last(',').0}")
}

// The commands other than `record`

test "a damaged page is never charted, and can be given up" with scenarios {
  with_history(() => {
    _ = output_of("record h", readings)
    expect output_of("verify h") == "no page is damaged\n"
    flip_bit(pages_of_links()[0][0])

    loss = "wan from 1970-01-01T00:00:00Z to 1970-01-01T01:10:00Z\n"
    expect run_command("chart h wan").exit_code == 3
    expect run_command("verify h") == CommandResult { exit_code: 3, stdout: "damaged: {loss}" }
    expect output_of("verify h --drop-damaged") == "dropped: {loss}"
    expect output_of("record h", "4500 wan 9000\n") == "1 reading recorded\n"
    expect output_of("verify h") == "no page is damaged\n"
  })
}

test "usage prints no rows if it needs a damaged page" with scenarios {
  with_autumn_history(() => {
    command = "usage h --from 2026-10-30 --to 2026-11-04 --monthly --csv"
    north = output_of("{command} --link north")
    flip_bit(pages_of_links()[1][0])  // depot's

    expect run_command(command)
      == failure(3, "h: a page is damaged, and the verify command can say which")
    expect output_of("{command} --link north") == north
  })
}

test "a damaged page doesn't stop a rename, and isn't dropped by it" with scenarios {
  with_history(() => {
    _ = output_of("record h", readings)
    flip_bit(pages_of_links()[0][0])

    _ = output_of("rename h wan gym")
    expect run_command("verify h").stdout.starts_with("damaged: gym from")
  })
}

// `record`

test "a damaged last page only leaves out its own link" with scenarios {
  with_three_links(3, () => {
    flip_bit(pages_of_links()[1][0])
    expect run_command("record h", input: sample_polls(2, 5) + "300 gym 5\n") == CommandResult {
      exit_code: 3,
      stdout: "4 readings recorded, 2 old readings skipped\n",
      stderr: "fade: line 10: there's no such link\n" + damage_warning + left_out_warning("1"),
    }

    _ = output_of("verify h --drop-damaged")
    expect output_of("record h", sample_polls(3, 5))
      == "2 readings recorded, 4 old readings skipped\n"
  })
}

test "an old damaged page doesn't stop recording when the file fills" with scenarios {
  with_three_links(1200, () => {
    flip_bit(pages_of_links()[1][0])
    expect run_command("record h", input: sample_polls(1200, 3200))
      == CommandResult { exit_code: 3, stdout: "6,000 readings recorded\n", stderr: damage_warning }
  })
}

test "whichever pages are damaged, each link with a sound last page is recorded, and none is dropped"
    with scenarios {
  set_time_limit(120s)
  seed = each(0..16)
  with_three_links(1600, () => {
    whole = file_bytes()
    polls = sample_polls(1600, 3200)
    _ = output_of("record h", polls)
    expected = List.filled_by(3, summaries)
    write_file("h", whole)

    // Each of the nine pages is tried alone, and then some are tried with others.
    var rng = random.new(seed)
    pages = pages_of_links().flat_map(own => own)
    damaged = pages.filter(page => page == pages[seed % 9] or seed >= 9 and rng.below(3) == 0)
    is_left_out = pages_of_links().map(own => damaged.has(own[2]))
    for page in damaged { flip_bit(page) }

    var warnings = copy damage_warning, left_out = 0
    for link in 0..3 {
      if not is_left_out[link] { continue }
      warnings += left_out_warning("{link}")
      left_out += 1600
    }

    tally = "{(4800 - left_out).with_commas()} readings recorded\n"
    expect run_command("record h", input: polls)
      == CommandResult { exit_code: 3, stdout: tally, stderr: warnings }

    for page in damaged { flip_bit(page) }
    expect output_of("record h", polls).starts_with("{left_out.with_commas()} readings recorded")
    expect List.filled_by(3, summaries) == expected
  })
}

test "a run that meets a damaged page in a full file says both, and exits with 4" with scenarios {
  leaf = each(0, 1)
  with_three_links(1200, () => {
    _ = output_of("pin h all --from 0 --to 1971-01-01")
    flip_bit(pages_of_links()[1][leaf])
    named = if leaf == 1 { left_out_warning("1") } else { "" }
    expect run_command("record h", input: sample_polls(1200, 4000))
      == CommandResult { exit_code: 4, stderr: damage_warning + named + full_error }
  })
}

test "a link is named once across silences, and is recorded again once its page is dropped"
    with scenarios {
  with_three_links(3, () => {
    flip_bit(pages_of_links()[1][0])
    poll = start_command("record h")
    for minute in 3..6 {
      if minute == 5 { _ = output_of("verify h --drop-damaged") }
      poll.type_text(sample_polls(minute, minute + 1))
      wait(2s)
    }

    poll.close_input()
    expect poll.wait_for_exit(1s) == 3
    expect poll.stdout() == "7 readings recorded, 1 late reading\n"
    expect poll.stderr() == damage_warning + left_out_warning("1")
  })
}
