// `usage`. What it does with a damaged page is in damage.tests.
import server/scenarios { CommandResult, read_file_bytes, run_command }
import ./helpers { output_of, usage_header, with_autumn_history, with_history }

test "usage ranks the links, and leaves the file as it was" with scenarios {
  with_autumn_history(() => {
    before = read_file_bytes("h")
    expect output_of("usage h --from 2026-10-30 --to 2026-11-04 --csv") == """
      {usage_header}
      all,depot,1000000000,120,49,155918367,155918368,940000000,940000000,960000000,960000000,5,5,exact
      all,north,100000000,120,96,14270833,14270834,82000000,82000000,95000000,95000000,6,6,exact

      """
    expect read_file_bytes("h") == before
  })
}

test "usage ranks each month's school hours" with scenarios {
  with_autumn_history(() => {
    school = "--zone America/Chicago --days mon-fri --hours 08:00-15:30"
    expect output_of("usage h --from 2026-10-30 --to 2026-11-03 {school} --monthly --csv") == """
      {usage_header}
      2026-10,north,100000000,8,8,72750000,72750001,90000000,90000001,90000000,90000001,3,3,exact
      2026-10,depot,1000000000,8,0,,,,,,,,,
      2026-11,north,100000000,8,7,74857142,74857143,95000000,95000000,95000000,95000000,3,3,exact
      2026-11,depot,1000000000,8,8,200000000,200000000,200000000,200000000,200000000,200000000,0,0,exact

      """
  })
}

test "usage takes one link, and a night with a repeated hour" with scenarios {
  with_autumn_history(() => {
    nights = "--zone America/Chicago --days wed,sat-mon --hours 22:00-02:00 --above 50"
    expect output_of("usage h --from 2026-11-01 --to 2026-11-02 {nights} --link depot --csv") == """
      {usage_header}
      all,depot,1000000000,5,5,476000000,476000000,960000000,960000000,960000000,960000000,2,2,exact

      """
  })
}

test "usage shows the same rows in a table" with scenarios {
  with_autumn_history(() => {
    school = "--zone America/Chicago --days mon-fri --hours 08:00-15:30"
    expect output_of("usage h --from 2026-10-30 --to 2026-11-03 {school} --monthly") == """
      period   link   speed  mean bit/s    p95 bit/s     p95/speed  peak bit/s    time above  measured  bits
      2026-10  north  100M   72.7M..72.8M  90.0M..90.1M  90%..91%   90.0M..90.1M  3.0h..3.0h  100%      exact
      2026-10  depot  1.00G  not measured
      2026-11  north  100M   74.8M..74.9M  95.0M..95.0M  95%..95%   95.0M..95.0M  3.0h..3.0h  87%       exact
      2026-11  depot  1.00G  200M..200M    200M..200M    20%..20%   200M..200M    0h..0h      100%      exact

      """
  })
}

test "usage goes by a link's present speed" with scenarios {
  with_autumn_history(() => {
    _ = output_of("link h depot --speed 10G --counter 64")
    last = output_of("usage h --from 2026-10-30 --to 2026-11-04 --csv").lines()[2]
    expect last.starts_with("all,depot,10000000000,") and last.ends_with(",0,0,exact")
  })
}

test "a period with no history, or no steps, is no failure" with scenarios {
  with_history(() => {
    for (options, rows) in [
      ("--from 1970-01-01 --to 1970-01-02 --zone Asia/Tokyo", "all,wan,100000000,288,0,,,,,,,,,\n"),
      (
        "--from 2026-11-02 --to 2026-11-01T16:00:00Z --zone Asia/Tokyo",
        "all,wan,100000000,12,0,,,,,,,,,\n",
      ),
      ("--from 1 --to 300", "all,wan,100000000,0,0,,,,,,,,,\n"),
      ("--from 1 --to 300 --monthly", ""),
    ] {
      expect output_of("usage h {options} --csv") == "{usage_header}\n{rows}"
    }
  })
}

test "usage names the option or the link that it refuses" with scenarios {
  with_history(() => {
    for (options, name) in [
      ("--zone America/Springfield", "--zone"),
      ("--zone ../../etc/localtime", "--zone"),
      ("--days weekdays", "--days"),
      ("--hours 08:00-08:00", "--hours"),
      ("--above 0", "--above"),
      ("--above 101", "--above"),
      ("--above 79.5", "--above"),
      ("--from 20261030", "--from"),
      ("--to 202611030800", "--to"),
      ("--to 2026-10-30", "--to"),
      ("--to 2026-10-30T05:00:00Z --zone America/Chicago", "--to"),
      ("--link wna", "--link wna"),
    ] {
      from = if options.contains("--from") { "" } else { "--from 2026-10-30" }
      to = if options.contains("--to") { "" } else { "--to 2026-11-03" }
      outcome = run_command("usage h {from} {to} {options} --csv")
      expect outcome == CommandResult { exit_code: 2, stderr: outcome.stderr }
      expect outcome.stderr.starts_with("fade: {name}")
    }
  })
}
