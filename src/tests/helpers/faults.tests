// Helpers that hold a run up, stop it or fail one of its calls, at a chosen point or at each in
// turn.
import sim
import server/scenarios {
  CommandResult, kill, main_host, power_loss, run_command, set_disk_fault, start_command, wait,
}
import ./commands { snapshot_of }

// Each is more file operations than that command makes in these tests.
pub const make_operations = 350
pub const idle_operations = 130
pub const drop_operations = 120
pub const list_operations = 60

pub type Operation = Int where 1 <= it <= make_operations

// Runs a command, and calls `meddle` just before this file operation, if it gets that far. Returns
// both results.
pub fn run_paused_at<T>(
  operation: Int,
  command: Str,
  meddle: concurrent fn() -> T,
) -> (CommandResult, T?) {
  sim.pause_at_file_operation(operation, 1m, () => run_command(command), _ => meddle())
}

// Like `run_paused_at`, for each operation in turn. The command has to make fewer than `limit`.
pub fn run_paused_at_each<T>(
  limit: Int,
  command: Str,
  meddle: concurrent fn() -> T,
) -> (CommandResult, T?) {
  operation = each(1..=limit)
  (result, meddled) = run_paused_at(operation, command, meddle)
  if operation == limit { expect meddled is none }  // So all were tried.
  (result, meddled)
}

// Makes a snapshot, which has to be complete, and calls `meddle` just before each of its file
// operations in turn. Returns its path.
pub fn make_while(meddle: concurrent fn()) -> Text {
  (result, _) = run_paused_at_each(make_operations, "make work store", meddle)
  expect result.exit_code == 0 and result.stderr == ""
  snapshot_of(result.stdout)
}

// Starts a snapshot, and kills it just before this file operation.
pub fn kill_make_at(operation: Int) {
  _ = run_paused_at(operation, "make work store", () => kill())
}

// Kills a command or cuts the power, just before each of its file operations in turn.
pub fn stop_at_each(limit: Int, command: Str) {
  is_power_cut = each(false, true)
  _ = run_paused_at_each(limit, command, () => {
    if is_power_cut { power_loss() } else { kill() }
  })
}

// Runs a command with one of its calls to the disk failing, each in turn up to `limit`. It has to
// make fewer than that, unless it `may_go_on`.
pub fn run_failing_each_call(limit: Int, command: Str, may_go_on: Bool = false) -> CommandResult {
  call = each(0..=limit)
  main_host().edit_disk(disk => { disk.failing_calls = [call] })
  result = run_command(command)
  main_host().edit_disk(disk => {
    // So all were tried.
    if call == limit and not may_go_on { expect not disk.failing_calls.is_empty() }
    disk.failing_calls = []
  })

  result
}

// Runs a snapshot, and calls `meddle` while the run is held up at this file.
pub fn make_held_at<E>(path: Str, meddle: fn() fails E) -> CommandResult {
  set_disk_fault(:stalled(path))
  process = start_command("make work store")
  wait(1s)
  meddle()
  set_disk_fault(:ok)
  exit_code = process.wait_for_exit(1m) else panic("nothing holds it up now")
  CommandResult { exit_code, stdout: process.stdout(), stderr: process.stderr() }
}

pub fn set_free_bytes(bytes: Int) {
  main_host().edit_disk(disk => { disk.free_bytes = bytes })
}
