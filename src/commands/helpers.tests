// The tests in this folder run the real main on a simulated machine, with a file for each subject.
// These are the helpers and the histories that they share.
import server/scenarios { CommandResult, run_command }
import ../main
import ../samples

// Runs a command that has to succeed, and returns what it printed.
pub fn output_of(arguments: Str, input: Str = "") -> Text {
  outcome = run_command(arguments, input: input)
  expect outcome == CommandResult { stdout: outcome.stdout }
  outcome.stdout
}

pub fn failure(exit_code: Int, message: Str) -> CommandResult {
  CommandResult { exit_code, stderr: "fade: {message}\n" }
}

// Starts with an empty machine.
pub fn with_machine(scene: fn()) { scenarios.run(main.main, autostart: false, scene) }

// Starts with the smallest history, h, which has one link and blocks of an hour.
pub fn with_history(scene: fn()) {
  with_machine(() => {
    _ = output_of("create h --size 64K --block 1h")
    _ = output_of("link h wan --speed 100M --counter 32")
    scene()
  })
}

// The counter wraps at 00:55, and is reset at 01:05.
pub const readings = """
  2700 wan 4294960000
  3000 wan 4294966000
  3300 wan 4000
  3600 wan 13000
  3900 wan 25
  4200 wan 3025

  """

pub const recorded_blocks = """
  start,total_bytes,unplaced_bytes,peak_bytes,peak_at,measured_steps,bits
  1970-01-01T00:00:00Z,20296,0,9000,1970-01-01T00:55:00Z,3,exact
  1970-01-01T01:00:00Z,3025,25,3000,1970-01-01T01:05:00Z,1,exact

  """

// An earlier version wrote this, with the first layout in saved/. It has all the links and pins
// that it can take, and wan last read 3003000000 at 300, after a rise of 3000000.
pub const crowded_file: [u8] = embed "../../test/crowded.fade"

// The readings of the links 0, 1 and 2, in turn, for those minutes.
pub fn sample_polls(from: Size, to: Size) -> Text {
  links = List.filled_by(3, link => samples.lines(link, samples.traffic(to / 64 + 1, seed: link)))
  List.filled_by(to - from, minute => links.map(lines => lines[from + minute]).join("")).join("")
}

// Starts with the smallest history, h, of those three links, up to that minute.
pub fn with_three_links(minutes: Size, scene: fn()) {
  with_machine(() => {
    _ = output_of("create h --size 64K --step 1m --block 64m")
    for link in 0..3 { _ = output_of("link h {link} --speed 100G --counter 64") }
    _ = output_of("record h", sample_polls(0, minutes))
    scene()
  })
}

// The readings of a link that carried so many Mbit/s in each hour.
fn hourly_polls(link: Str, start: Int, first_count: Int, rates: [Int]) -> Text {
  var polls = "{start} {link} {first_count}\n", count = first_count
  for hour, rate in rates {
    count += rate * 450_000_000
    polls += "{start + 3600 * (hour + 1)} {link} {count}\n"
  }

  polls
}

// Starts with a history, h, of two links around the weekend when Chicago's clocks went back.
pub fn with_autumn_history(scene: fn()) {
  with_machine(() => {
    _ = output_of("create h --size 1M --step 1h")
    _ = output_of("link h north --speed 100M --counter 64")
    _ = output_of("link h depot --speed 1G --counter 64")

    // Between its three parts, north has an hour of 90M and 100 bytes, and then a reset.
    morning = List.filled(7, 2) + [30, 60, 80, 85]
    weekend = [70, 82, 75, 40, 20] + List.filled(63, 2) + [35, 65, 88, 95]
    monday = [72, 81, 78, 45, 25] + List.filled(7, 2)
    depot = [500, 960, 900, 940]
      + List.filled(21, 10)
      + [500, 960, 940]
      + List.filled(5, 10)
      + List.filled(8, 200)
      + List.filled(8, 10)
    polls = hourly_polls("north", 1_793_336_400, 5000, morning)
      + hourly_polls("north", 1_793_379_600, 161_550_005_100, weekend)
      + hourly_polls("north", 1_793_642_400, 4_050_000_000, monday)
      + hourly_polls("depot", 1_793_509_200, 7000, depot)
    expect output_of("record h", polls) == "148 readings recorded, 1 reset\n"
    scene()
  })
}

pub const usage_header =
  "period,link,speed,steps,measured_steps,mean_low,mean_high,p95_low,p95_high,"
    + "peak_low,peak_high,above_low,above_high,bits"
