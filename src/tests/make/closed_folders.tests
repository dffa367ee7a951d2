// Closes folders in the source during a run, and puts secrets in them.
import file_details
import io
import sim
import system { OpenFile }
import unix { FileInfo, Metadata }
import server/scenarios { HostProcess, read_file, set_disk_fault, start_command, wait, write_file }
import ../helpers/acls { acl_of, main_with_acls, set_acl, shuts_one_out }
import ../helpers/commands { finished }
import ../helpers/faults { Operation, make_held_at, run_paused_at, run_paused_at_each }
import ../helpers/files { metadata, rewrite_in_same_tick }
import ../helpers/scenes { with_files }

test "what's put below a folder after it's made private isn't open to others" with scenarios {
  with_files([("work/hr/2027/plan", "plan")], () => {
    (film, secret) = each(("video", "hr/2027/salaries"), ("hr/film", "hr/salaries"))
    write_file("work/{film}", "film")
    result = make_held_at("work/{film}", () => {
      file_details.chmod("work/hr", 0o700)
      write_file("work/{secret}", "secret")
    })

    expect result.exit_code == 0 and read_file("{finished()[0]}/{secret}") == "secret"
    expect metadata("{finished()[0]}/hr").mode == 0o700
  })
}

// Whether user 1234, who is in group 0 and owns nothing, has these rights on an entry.
fn lets_in(path: Str, rights: Int) -> Bool {
  found = metadata(path)
  granted = if found.group == 0 { found.mode >> 3 } else { found.mode }
  (granted & rights) == rights and acl_of(path) != shuts_one_out
}

// Returns the files below a folder that hold a secret, and that this user can read.
fn exposed_in(folder: Str) -> List<Text> {
  top = io.Folder.open_to_read(".")
  top
    .walk(folder, enter: below => lets_in("{folder}/{below}", 0o1))
    .filter(entry => entry.stat.kind is :file)
    .map(entry => "{folder}/{entry.name}")
    .filter(path => lets_in(path, 0o4) and top.read(path).starts_with("secret"))
}

table Depth | path: Str      | below: Str {
  top       | "work"         | "/hr/2027"
  middle    | "work/hr"      | "/2027"
  bottom    | "work/hr/2027" | ""
}

type Means = mode | group | acl | moved_to_private | replaced_by_private

table Spot  | entry: Str {
  new_file  | "salaries"
  old_file  | "plan"
  subfolder | "pay/salaries"
}

// The secret goes in the closed folder itself, or in the deepest one below it.
data Closure { depth: Depth, means: Means, spot: Spot, is_deep: Bool }

fn apply(closure: Closure) {
  top = io.Folder.open_to_edit(".")
  var folder: Text = closure.depth.path
  match closure.means {
    :mode => file_details.set_metadata(top, folder, mode: 0o700)
    :group => file_details.set_metadata(top, folder, group: 9)
    :acl => set_acl(folder, "access", shuts_one_out)
    :moved_to_private => {
      top.rename(folder, "private/moved")
      folder = "private/moved"
    }
    :replaced_by_private => {
      top.rename(folder, "private/old")
      top.make_folders(folder, mode: 0o700)
    }
  }

  below = if closure.is_deep { closure.depth.below } else { "" }
  write_file("{folder}{below}/{closure.spot.entry}", "secret")
}

// Hides the time of a chmod, as a disk does if that comes in the same tick as the last write.
type OneTick {}

OneTick is FileInfo {
  forward stat, id_of, open_parent, read_folder, read_names, read_link_in, disk_space
  forward get_attribute, read_attributes, check_access, has_writer_in, real_path_of
  forward are_new_files_private, take_cause, forget_causes

  fn stat_of(self, file: OpenFile) -> FileInfo.stat_of {
    match FileInfo.stat_of(file) {
      :ok(found) => :ok(Metadata { ..found, changed: found.modified })
      :failed(reason) => :failed(reason)
    }
  }
}

fn main_in_one_tick() -> u8 {
  with FileInfo = OneTick {} { main_with_acls() }
}

// Plays a scene with a source and a store that are open to group 0.
fn with_open_store(scene: fn()) {
  scenarios.run(main_in_one_tick, autostart: false, () => {
    top = io.Folder.open_to_edit(".")
    for depth in Depth.all {
      write_file("{depth.path}/plan", "public")
      file_details.set_metadata(top, depth.path, mode: 0o750)
    }

    write_file("work/z", "public")
    top.make_folders("private", mode: 0o700)
    top.make_folders("store")
    scene()
  })
}

// Starts a run, holds it up at its last file, and leaves something for its last look to add.
fn start_late_run() -> HostProcess {
  set_disk_fault(:stalled("work/z"))
  process = start_command("make work store")
  wait(1s)
  write_file("work/hr/2027/late/note", "public")
  process
}

fn resume(process: HostProcess) -> Int? {
  set_disk_fault(:ok)
  process.wait_for_exit(1m)
}

fn check_kept_out(exit_code: Int?, closure: Closure) {
  // Only the loss of the source itself may cost the snapshot.
  may_fail = closure.depth is :top and closure.means is :moved_to_private | :replaced_by_private
  expect exit_code == 0 or may_fail and exit_code == 1
  expect exposed_in("store") == []
}

test "however and whenever a folder is closed, what's put below it then isn't exposed" (
  closure: Closure,
  operation: Operation,
) with scenarios {
  with_open_store(() => {
    (result, _) = run_paused_at(operation, "make work store", () => apply(closure))

    check_kept_out(result.exit_code, closure)
  })
}

// More file operations than such a run has left.
const late_operations = 300

test "what's put below a folder that's closed at any point of the last look isn't exposed"
    with scenarios {
  set_time_limit(120s)
  with_open_store(() => {
    closure = Closure {
      depth: each(Depth.all),
      means: each(Means.all),
      spot: :new_file,
      is_deep: true,
    }

    process = start_late_run()
    (exit_code, _) = sim.pause_at_file_operation(
      each(1..=late_operations),
      1m,
      () => resume(process),
      _ => apply(closure),
    )

    check_kept_out(exit_code, closure)
  })
}

test "the unfinished tree never exposes a closed folder's secret, even for a moment"
    with scenarios {
  with_open_store(() => {
    process = start_late_run()
    apply(Closure { depth: each(Depth.all), means: :mode, spot: :new_file, is_deep: true })
    operation = each(1..=late_operations)
    (_, paused) = sim.pause_at_file_operation(
      operation,
      1m,
      () => resume(process),
      _ => { expect exposed_in("store") == [] },
    )

    if operation == late_operations { expect paused is none }  // So all were tried.
  })
}

// More file operations than a whole run makes in this scene.
const open_store_operations = 450

test "what's written to a file just after it's made private isn't exposed" with scenarios {
  with_open_store(() => {
    means = each(Means.mode, :acl)
    _ = run_paused_at_each(open_store_operations, "make work store", () => {
      if means is :mode { file_details.chmod("work/z", 0o600) }
      if means is :acl { set_acl("work/z", "access", shuts_one_out) }
      rewrite_in_same_tick("work/z", "secret")
    })

    expect exposed_in("store") == []
  })
}
