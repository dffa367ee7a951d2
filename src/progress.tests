// Saves notes over several runs, and reads them back.
import io
import system { FakeDisk, FileTime }
import tasks
import unix { FakeMachine }
import ./books
import ./stamps { Capture, Stamp }

with Machine = FakeMachine {}, Fs, Disk, FileInfo, FileControl = FakeDisk.new()

fn stamp_of(inode: Int) -> Stamp {
  time = FileTime.from_seconds(0)
  Stamp { device: 1, inode, size: 1, modified: time, changed: time }
}

fn notes() -> books.Folder { books.open(io.Folder.open_to_edit(".")) }

fn next_run() -> Progress { Progress.load(notes(), io.Folder.open_to_edit(".")) }

// Notes each file, with the inode of its copy, in a checkpoint of its own.
fn run_that_adds(files: [(Str, Int)]) {
  var progress = next_run()
  for (path, inode) in files {
    _ = tasks.sleep(1m)
    capture = Capture { stamp: stamp_of(0), began: Clock.now(), had_writer: false }
    progress.add(path, capture, stamp_of(inode))
  }
}

fn is_noted(path: Str, inode: Int) -> Bool {
  next_run().capture_of(path, stamp_of(inode)) is not none
}

test "every checkpoint of every run counts, and a path's latest note wins" {
  start(notes())
  run_that_adds([("a", 1), ("b", 2)])
  run_that_adds([("c", 3), ("b", 4)])
  expect is_noted("a", 1) and is_noted("c", 3)
  expect is_noted("b", 4) and not is_noted("b", 2)
  expect not next_run().may_have_lost_bytes
}

test "a damaged checkpoint loses only its own notes" {
  start(notes())
  run_that_adds([("a", 1), ("b", 2)])
  notes().remove_and_save("1", "damaged")
  expect not is_noted("a", 1) and is_noted("b", 2)
}

test "a new tree starts with no notes" {
  run_that_adds([("a", 1)])
  start(notes())
  expect not is_noted("a", 1)
}
