// Helpers for the tests that run main. Their source is the folder work, and their store is store.
import file_details
import io
import unix { Metadata }
import server/scenarios {
  CommandResult, main_host, run_command, set_disk_fault, start_command, wait,
}
import ./stamps

// More file operations than a run in these tests makes.
pub const last_operation = 350

pub type Operation = Int where 1 <= it <= last_operation

// Makes a snapshot, which has to be complete, and returns its path.
pub fn make() -> Text {
  result = run_command("make work store")
  expect result.exit_code == 0 and result.stderr == ""
  "store/{result.stdout.cut(':').0}"
}

// Like `make`, but returns the counts that it prints, and allows warnings.
pub fn counts_of_make() -> Text {
  result = run_command("make work store")
  expect result.exit_code == 0
  (result.stdout.cut(':').1 else "").trim()
}

pub const hourly = "make work store --if-changed"

// Runs `hourly`, which has to name this snapshot, and leave all of them and the listing alone.
pub fn check_unchanged(last: Str) {
  before = describe_store()
  expect run_command(hourly)
    == CommandResult { stdout: "{last.trim_prefix("store/")}: unchanged\n" }
  expect describe_store() == before
}

// Runs `hourly`, which has to add a complete snapshot of the source. Returns its path.
pub fn check_changed() -> Text {
  before = finished()
  result = run_command(hourly)
  expect result.exit_code == 0 and result.stderr == "" and result.stdout.ends_with(" compared)\n")
  path = "store/{result.stdout.cut(':').0}"
  expect not before.has(path) and describe(path) == describe("work")
  path
}

// Returns the listing, and a line for each thing in the store but its top and its records.
pub fn describe_store() -> List<Text> {
  lines = describe("store")[1..].filter(line => not line.starts_with(".linksnap/"))
  lines.filter(line => not line.starts_with(".linksnap "))
    + [run_command("list store --bytes").stdout]
}

// Runs a snapshot, and calls `meddle` while the run is held up at this file.
pub fn make_held_at<E>(path: Str, meddle: fn() fails E) -> CommandResult {
  set_disk_fault(:stalled(path))
  process = start_command("make work store")
  wait(1s)
  meddle()
  set_disk_fault(:ok)
  exit_code = process.wait_for_exit(1m) else panic("nothing holds it up now")
  CommandResult { exit_code, stdout: process.stdout(), stderr: process.stderr() }
}

// Returns the paths of the snapshots that are listed as complete.
pub fn finished() -> List<Text> {
  rows = run_command("list store").stdout.lines().map(line => line.words().map(word => Text(word)))
  rows.filter(row => row[1] == "complete").map(row => "store/{row[0]}")
}

pub fn metadata(path: Str) -> Metadata {
  file_details.metadata_in(io.Folder.open_to_read("."), path) else panic("{path} is missing")
}

// Whether two snapshots have one stored file at this path.
pub fn is_shared(first: Str, second: Str, path: Str) -> Bool {
  metadata("{first}/{path}").is_same_file(metadata("{second}/{path}"))
}

// Writes over the start of a file, and puts its modification time back.
pub fn rewrite_keeping_time(path: Str, text: Str) {
  modified = metadata(path).modified
  file = io.Folder.open_to_edit(".").open_to_write(path)
  file.write_at(0, text)
  file_details.set_metadata(file, modified: modified)
}

// Changes a file's bytes and none of its timestamps, as a write within one tick of the clock does.
pub fn rewrite_in_same_tick(path: Str, text: Str) {
  before = stamps.of(metadata(path))
  main_host().edit_disk(disk => { disk.files[path] = copy text.bytes })
  expect stamps.of(metadata(path)) == before
}

// Returns a line for the folder and for each thing below it, with all that a snapshot has to keep.
pub fn describe(path: Str) -> List<Text> {
  top = io.Folder.open_to_read(".").subfolder(path)
  names: List<Text> = [""] + top.walk(enter: _ => true).map(entry => entry.name)
  names.map(name => {
    found = metadata(if name == "" { path } else { "{path}/{name}" })
    held = match found.kind {
      :file => top.read(name)
      :link => file_details.link_target_in(top, name)
      else => []
    }

    owner = "{found.user}:{found.group}"
    "{name} {found.kind} {found.mode.to_radix(8, 4)} {owner} {found.modified} {held.utf8_lossy()}"
  })
}

// The bytes that everything in these folders takes, with each stored file counted once.
pub fn bytes_held(folders: [Text]) -> Int {
  var by_inode = Map<Int, Int>()
  for folder in folders {
    below = io.Folder.open_to_read(".").walk(folder, enter: _ => true)
    for path in [folder] + below.map(entry => "{folder}/{entry.name}") {
      by_inode[metadata(path).inode] = metadata(path).blocks * 512
    }
  }

  by_inode.values().sum()
}
