// These tests run the real main on a simulated machine.
import server/scenarios { CommandResult, run_command, write_file }

fn with_tool(scene: fn()) {
  scenarios.run(main, autostart: false, files: [("work/a", "one"), ("work/sub/b", "two")], scene)
}

test "a listing has each snapshot's state, and nothing else in the store" with scenarios {
  with_tool(() => {
    write_file("store/2027-01-06T060053Z.partial/a", "")
    write_file("store/2027-01-05T060053Z/a", "")
    write_file("store/.linksnap-unfinished/a", "")
    write_file("store/2027-01-04T060053Z", "a file")
    write_file("store/notes/a", "")
    expect run_command("list store").stdout == """
      SNAPSHOT                    STATE
      2027-01-05T060053Z          complete
      2027-01-06T060053Z.partial  partial
      .linksnap-unfinished        unfinished

      """
  })
}

test "mistakes on the command line" with scenarios {
  with_tool(() => {
    expect run_command("list x")
      == CommandResult { exit_code: 1, stderr: "linksnap: \"x\": no such file or folder\n" }
    expect run_command("list").exit_code == 2
    expect run_command("--help").stdout.contains("usage")
  })
}
