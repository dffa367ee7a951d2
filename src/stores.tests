// Helpers for the tests of prune and drop.
import server/scenarios { run_command, write_file }
import ./helpers { bytes_held, describe }
import ./main

// Plays a scene in a store that has these folders, each with one file. A folder takes 4 KiB, and
// so does its file, as on most real disks.
pub fn with_store(folders: [Str], scene: fn()) {
  scenarios.run(
    main.main,
    autostart: false,
    files: [("work/a", "one"), ("work/sub/b", "two")],
    () => {
      for name in folders { write_file("store/{name}/a", "a".repeat(4096)) }
      scene()
    },
  )
}

// Runs a command dry and then for real. Both have to print the same, and report the space that
// comes back. Returns what the second printed.
pub fn check_dry_and_real(command: Str) -> Text {
  before = describe("store")
  held = bytes_held(["store"])
  dry = run_command("{command} --bytes --dry-run")
  expect dry.exit_code == 0 and dry.stderr == "" and describe("store") == before

  real = run_command("{command} --bytes")
  expect real.exit_code == 0 and real.stderr == ""
  expect dry.stdout == "{real.stdout.trim_end()} (dry run)\n"
  expect real.stdout.ends_with(" {held - bytes_held(["store"])} freed\n")
  real.stdout
}

// Runs a command that has to print nothing but a message, which has `complaint` in it.
pub fn check_refused(command: Str, exit_code: Int, complaint: Str) {
  result = run_command(command)
  expect result.exit_code == exit_code and result.stdout == "" and result.stderr.contains(complaint)
}
