// These tests run the real main on a simulated machine.
import server/scenarios { CommandResult, run_command, write_file }

// Runs a command that has to succeed, and returns what it printed.
fn output_of(arguments: Str, input: Str = "") -> Text {
  outcome = run_command(arguments, input: input)
  expect outcome == CommandResult { stdout: outcome.stdout }
  outcome.stdout
}

// Starts with the smallest history, h, which has one link and blocks of an hour.
fn with_history(scene: fn()) {
  scenarios.run(main, autostart: false, () => {
    _ = output_of("create h --size 64K --block 1h")
    _ = output_of("link h wan --speed 100M --counter 32")
    scene()
  })
}

fn failure(exit_code: Int, message: Str) -> CommandResult {
  CommandResult { exit_code, stderr: "fade: {message}\n" }
}

test "status lists the links" with scenarios {
  with_history(() => {
    _ = output_of("link h gym --speed 1G --counter 64")
    _ = output_of("link h gym --speed 2.5G --counter 64")
    expect output_of("status h") == """
      64.0 KiB, with steps of 5m in blocks of 1h
      0 of 10 pages in use

      link  bit/s  counter  stored  last reading
      wan   100M   32-bit   0 B     none
      gym   2.50G  64-bit   0 B     none

      """
  })
}

test "a counter that can wrap unseen gets a warning" with scenarios {
  with_history(() => {
    expect run_command("link h gym --speed 1G --counter 32").stderr.contains("unseen within 5m")
  })
}

test "a file only takes the links that it has room for" with scenarios {
  with_history(() => {
    for i in 0..4 { _ = output_of("link h school{i} --speed 1G --counter 64") }
    expect run_command("link h extra --speed 1G --counter 64")
      == failure(2, "a file of this size has no room for another link")
  })
}

test "bad options are refused" with scenarios {
  with_history(() => {
    for arguments in [
      "create n --size 63K",
      "create n --size 64K --step 1m",
      "create n --size 1M --step 0s",
      "create n --size 1M --step 1.5s --block 3s",
      "create n --size 1M --step 7m",
      "create n --size 1M --step 1s",
      "link h x --speed 0 --counter 64",
      "link h x --speed 100MB --counter 64",
      "link h x --speed 1G --counter 48",
      "link h 'two words' --speed 1G --counter 64",
    ] {
      expect run_command(arguments).exit_code == 2
    }
  })
}

test "a file that's missing, taken or foreign is reported" with scenarios {
  with_history(() => {
    write_file("notes", "hello")
    expect run_command("status x") == failure(3, "x: no such file or folder")
    expect run_command("create h --size 1M").exit_code == 3
    expect run_command("status notes").stderr.contains("isn't a traffic history")
  })
}
