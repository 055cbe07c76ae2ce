// The program as a whole, on a simulated machine. commands/ has the tests of each subject.
import server/scenarios { run_command, write_file }
import ./commands/helpers { failure, with_history }

test "a file that's missing, taken or foreign is reported" with scenarios {
  with_history(() => {
    write_file("notes", "hello")
    expect run_command("status x") == failure(3, "x: no such file or folder")
    expect run_command("create h --size 1M").exit_code == 3
    expect run_command("status notes").stderr.contains("isn't a traffic history")
  })
}
