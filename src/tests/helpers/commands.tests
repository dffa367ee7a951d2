// Helpers that run commands. The source is the folder work, and the store is store.
import server/scenarios { CommandResult, run_command }
import ./files { bytes_held, describe }

// Returns the path of the snapshot that `make` has named in this output.
pub fn snapshot_of(output: Str, store: Str = "store") -> Text { "{store}/{output.cut(':').0}" }

// Returns the name of the snapshot at this path.
pub fn name_of(snapshot: Str) -> Text { snapshot.trim_prefix("store/") }

// Makes a snapshot, which has to be complete, and returns its path.
pub fn make() -> Text {
  result = run_command("make work store")
  expect result.exit_code == 0 and result.stderr == ""
  snapshot_of(result.stdout)
}

// Returns what follows the snapshot's name in the output of `make`.
pub fn counts_of(output: Str) -> Text { (output.cut(':').1 else "").trim() }

// Like `make`, but returns the counts that it prints, and allows warnings.
pub fn counts_of_make() -> Text {
  result = run_command("make work store")
  expect result.exit_code == 0
  counts_of(result.stdout)
}

pub const hourly = "make work store --if-changed"

// Runs `hourly`, which has to name this snapshot, and leave all of them and the listing alone.
pub fn check_unchanged(last: Str) {
  before = describe_store()
  expect run_command(hourly) == CommandResult { stdout: "{name_of(last)}: unchanged\n" }
  expect describe_store() == before
}

// Runs `hourly`, which has to add a complete snapshot of the source. Returns its path.
pub fn check_changed() -> Text {
  before = finished()
  result = run_command(hourly)
  expect result.exit_code == 0 and result.stderr == "" and result.stdout.ends_with(" compared)\n")
  path = snapshot_of(result.stdout)
  expect not before.has(path) and describe(path) == describe("work")
  path
}

// Returns the listing, and a line for each thing in the store but its top and its records.
pub fn describe_store() -> List<Text> {
  lines = describe("store")[1..].filter(line => not line.starts_with(".linksnap/"))
  lines.filter(line => not line.starts_with(".linksnap "))
    + [run_command("list store --bytes").stdout]
}

// Returns the paths of the snapshots that are listed as complete.
pub fn finished() -> List<Text> {
  rows = run_command("list store").stdout.lines().map(line => line.words().map(word => Text(word)))
  rows.filter(row => row[1] == "complete").map(row => "store/{row[0]}")
}

// Runs a command dry and then for real. Both have to print the same, and report the space that
// comes back. Returns what the second printed.
pub fn check_dry_and_real(command: Str) -> Text {
  before = describe("store")
  held = bytes_held(["store"])
  dry = run_command("{command} --bytes --dry-run")
  expect dry.exit_code == 0 and dry.stderr == "" and describe("store") == before

  real = run_command("{command} --bytes")
  expect real.exit_code == 0 and real.stderr == ""
  expect dry.stdout == "{real.stdout.trim_end()} (dry run)\n"
  expect real.stdout.ends_with(" {held - bytes_held(["store"])} freed\n")
  real.stdout
}

// Runs a command that has to print nothing but a message, which has `complaint` in it.
pub fn check_refused(command: Str, exit_code: Int, complaint: Str) {
  result = run_command(command)
  expect result.exit_code == exit_code and result.stdout == "" and result.stderr.contains(complaint)
}

// Makes a snapshot beside one from 2020, which shares nothing with it.
pub fn check_beside_old_snapshot() {
  made = make()
  expect describe(made) == describe("work")
  check_unchanged(made)
  expect run_command("drop --store store 2020-01-01T000000Z --dry-run").stdout
    == "drop 2020-01-01T000000Z\n1 dropped, 1 kept, 8.0 KiB freed (dry run)\n"
}
