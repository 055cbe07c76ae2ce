// `link` and `status`, and the room that a file has for links and pins.
import server/scenarios { run_command, write_file }
import ./helpers { crowded_file, failure, output_of, with_history, with_machine }

test "status lists the links" with scenarios {
  with_history(() => {
    _ = output_of("link h gym --speed 1G --counter 64")
    _ = output_of("link h gym --speed 2.5G --counter 64")
    expect output_of("status h") == """
      64.0 KiB, with steps of 5m in blocks of 1h
      0 of 10 pages in use

      link  bit/s  counter  stored  last reading
      wan   100M   32-bit   0 B     none
      gym   2.50G  64-bit   0 B     none

      """
  })
}

test "a counter that can wrap unseen gets a warning" with scenarios {
  with_history(() => {
    expect run_command("link h gym --speed 1G --counter 32").stderr.contains("unseen within 5m")
  })
}

test "a file only takes the links that it has room for" with scenarios {
  with_history(() => {
    for i in 0..4 { _ = output_of("link h school{i} --speed 1G --counter 64") }
    expect run_command("link h extra --speed 1G --counter 64")
      == failure(2, "a file of this size has no room for another link")
  })
}

test "an older file with all the links and pins that it can take still records" with scenarios {
  with_machine(() => {
    write_file("h", crowded_file)
    expect output_of("record h", "600 wan 1000000 9600\n") == "1 reading recorded, 1 unclear fall\n"
    expect output_of("blocks h wan").lines()[1]
      == "1970-01-01T00:00:00Z,4000000,1000000,3000000,1970-01-01T00:00:00Z,1,exact"

    expect run_command("pin h case --from 0 --to 1")
      == failure(2, "a file of this size has no room for another pin")
    _ = output_of("unpin h {"0".repeat(64)}")
    _ = output_of("pin h case --from 0 --to 1")
  })
}
