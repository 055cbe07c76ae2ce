// `chart`.
import server/scenarios { run_command }
import ./helpers { failure, output_of, readings, with_history }

test "a chart has bars or CSV, and gives no rate for a reset" with scenarios {
  with_history(() => {
    _ = output_of("record h", readings)
    expect output_of("chart h wan --from 03301 --to 04199 --csv") == """
      start,bytes_low,bytes_high,mean_low,mean_high,peak_low,peak_high,measured_steps,bits
      1970-01-01T00:55:00Z,9000,9000,240,240,240,240,1,exact
      1970-01-01T01:00:00Z,0,25,,,,,0,
      1970-01-01T01:05:00Z,3000,3000,80,80,80,80,1,exact

      """
    expect output_of("chart h wan --from 02700 --to 05400 --every 15m") == """
      start                 mean bit/s    peak bit/s    bits   █ mean ▒ maybe ─ peak · maybe
      1970-01-01T00:45:00Z  180..181      240..240      exact  ███████████████████████───────
      1970-01-01T01:00:00Z  80..80        80..80        exact  ██████████ (33% measured)
      1970-01-01T01:15:00Z  not measured

      """
  })
}

test "a chart that can't be drawn is refused" with scenarios {
  with_history(() => {
    _ = output_of("record h", readings)
    expect run_command("chart h gym") == failure(2, "there's no such link")
    expect run_command("chart h wan --from 2020-01-01")
      == failure(2, "the link has no history in that period")
    for options in ["--every 7m", "--every 0s", "--from 9 --to 9"] {
      expect run_command("chart h wan {options}").exit_code == 2
    }
  })
}
