// Tries the command line. The other tests that run main are in tests/, by command and subject.
import io
import server/scenarios { CommandResult, run_command }
import ./tests/helpers/scenes { with_source }

test "a missing folder exits with 1, a wrong command line with 2, and --help gives the usage"
    with scenarios {
  with_source(() => {
    expect run_command("list x")
      == CommandResult { exit_code: 1, stderr: "linksnap: \"x\": no such file or folder\n" }
    expect run_command("make x store").exit_code == 1 and not io.exists("store")
    expect run_command("list").exit_code == 2
    expect run_command("--help").stdout.contains("usage")
  })
}
