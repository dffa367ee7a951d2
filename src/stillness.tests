// Runs main beside a program that's rewriting a file in place.
import io
import system { Disk }
import server/scenarios { read_file, start_command, wait, write_file }
import ./helpers { finished }
import ./main

test "a file that's caught in a rewrite of a byte every 10 ms is kept once that's done"
    with scenarios {
  scenarios.run(main.main, autostart: false, () => {
    write_file("work/a", "o".repeat(128))
    Disk.read_at.answer_next(:ok(0))  // So it's caught changing.
    process = start_command("make work store")
    file = io.open_to_write("work/a")
    for at in 0..128 {
      file.write_at(at, "n")
      wait(10ms)
    }

    expect process.wait_for_exit(1m) == 0
    expect read_file("{finished()[0]}/a") == "n".repeat(128)
  })
}
