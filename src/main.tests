// The program as a whole, on a simulated machine. commands/ has the tests of each subject.
import server/scenarios { CommandResult, run_command, write_file }
import ./commands/helpers { failure, output_of, readings, with_history, with_machine }

test "a day's polls are recorded, pinned, forgotten, charted and ranked" with scenarios {
  polls = """
    # gym, polled hourly
    2026-09-14T08:00:00Z gym 1000

    2026-09-14T09:00:00Z gym 9000001000
    2026-09-14T10:00:00Z gym 27000001000
    2026-09-14T11:00:00Z gym 67500001000
    2026-09-14T12:00:00Z gym 81000001000
    2026-09-14T13:00:00Z gym 85500001000
    2026-09-14T14:00:00Z gym 90000001000
    2026-09-14T15:00:00Z gym 117000001000
    2026-09-14T16:00:00Z gym 207000001000
    2026-09-14T16:00:00Z pool 5

    """
  with_machine(() => {
    write_file("polls.txt", polls)
    expect output_of("create h --size 1M --step 1h --block 2h") == ""
    expect output_of("link h gym --speed 100M --counter 64") == ""
    expect run_command("record h polls.txt") == CommandResult {
      exit_code: 1,
      stdout: "9 readings recorded, 1 impossible jump\n",
      stderr: "fade: line 12: there's no such link\n",
    }

    second = "--from 2026-09-14T11:59:59Z --to 2026-09-14T12:00:00Z"
    expect output_of("pin h case-3 {second} --link gym") == ""
    expect output_of("forget h --before 2026-09-14T14:00:00Z") == "2 blocks forgotten\n"

    day = "--from 2026-09-14T08:00:00Z --to 2026-09-14T16:00:00Z"
    expect output_of("chart h gym {day} --every 2h") == """
      start                 mean bit/s    peak bit/s    bits   █ mean ▒ maybe ─ peak · maybe
      2026-09-14T08:00:00Z  not measured
      2026-09-14T10:00:00Z  60.0M..60.0M  90.0M..90.0M  exact  ████████████████████──────────
      2026-09-14T12:00:00Z  not measured
      2026-09-14T14:00:00Z  60.0M..60.0M  60.0M..60.0M  exact  ████████████████████ (50% measured)

      """
    expect output_of("usage h {day}") == """
      period  link  speed  mean bit/s    p95 bit/s     p95/speed  peak bit/s    time above  measured  bits
      all     gym   100M   60.0M..60.0M  90.0M..90.0M  90%..90%   90.0M..90.0M  1.0h..1.0h  37%       exact

      """
    expect run_command("usage h {day} --link pool")
      == failure(2, "--link pool: there's no such link")
  })
}

// links.tests has the two refusals for lack of room.
test "a refused command says why, and exits with 2" with scenarios {
  with_history(() => {
    _ = output_of("link h gym --speed 1G --counter 64")
    _ = output_of("pin h case --from 0 --to 1")
    _ = output_of("record h", readings)
    for (command, message) in [
      ("create n --size 64K --step 1m", "that size is too small for blocks of so many steps"),
      ("blocks h wna", "there's no such link"),
      ("usage h --from 0 --to 1 --link wna", "--link wna: there's no such link"),
      ("rename h wna pool", "wna: there's no such link"),
      ("rename h '' pool", ": there's no such link"),
      ("rename h wan gym", "gym: another link already has that name"),
      ("pin h case --from 0 --to 2", "a different pin already has that name"),
      ("unpin h other", "there's no such pin"),
      ("chart h wan --every 7m", "--every has to be a whole number of the file's steps"),
      ("chart h gym", "the link has no history in that period"),
      (
        "forget h --before 9000-01-01",
        "--before is 9000-01-01T00:00:00Z, which is more than ten minutes in the future",
      ),
    ] {
      expect run_command(command) == failure(2, message)
    }
  })
}

test "a file that's missing, taken or foreign is reported" with scenarios {
  with_history(() => {
    write_file("notes", "hello")
    expect run_command("status x") == failure(3, "x: no such file or folder")
    expect run_command("create h --size 1M").exit_code == 3
    expect run_command("status notes").stderr.contains("isn't a traffic history")
  })
}
