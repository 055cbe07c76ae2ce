// `pin`, `unpin` and `forget`. The times that they refuse are in options.tests.
import server/scenarios { check_all_or_nothing, run_command }
import ./helpers { failure, output_of, readings, recorded_blocks, with_history }

test "pins are listed, never replaced, and removed by name" with scenarios {
  with_history(() => {
    _ = output_of("pin h exams --from 2026-05-04 --to 2026-05-08T17:00:00-05:00 --link wan")
    expect output_of("status h")
      .ends_with("exams  2026-05-04T00:00:00Z  2026-05-08T22:00:00Z  wan\n")
    expect run_command("pin h exams --from 0 --to 1")
      == failure(2, "a different pin already has that name")
    expect run_command("pin h typo --from 0 --to 1 --link wna")
      == failure(2, "there's no such link")
    expect run_command("pin h empty --from 5 --to 5").exit_code == 2

    _ = output_of("unpin h exams")
    expect run_command("unpin h exams") == failure(2, "there's no such pin")
  })
}

test "a pin that was accepted survives whatever fails" with scenarios {
  with_history(() => check_all_or_nothing("pin h case --from 0 --to 1", reads: ["status h"]))
}

test "forget deletes whole blocks" with scenarios {
  with_history(() => {
    _ = output_of("record h", readings)
    expect output_of("forget h --before 1970-01-01T00:59:59Z") == "0 blocks forgotten\n"
    expect output_of("forget h --before 1970-01-01T01:00:00Z") == "1 block forgotten\n"
    expect output_of("blocks h wan").lines()[1..] == recorded_blocks.lines()[2..]
  })
}
