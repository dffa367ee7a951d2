// Runs main with a store that can't hold all that the source has.
import file_details
import io
import system { At, Disk, FileAccess, FolderAccess, Fs, FsError, OpenFile, OpenMode }
import unix { FileControl, FileInfo }
import server/scenarios { CommandResult, main_host, read_file, run_command, wait, write_file }
import ../helpers/acls { acl_of, main_with_acls, set_acl, shuts_one_out }
import ../helpers/commands { finished, make, snapshot_of }
import ../helpers/files { describe, is_shared, make_unfinished }
import ../helpers/scenes { with_source }

const max_name_bytes = 143

// A store that refuses longer names and targets of links, as eCryptfs does, and some ACLs.
type SmallStore {}

table Refusal | reason: FsError {
  no_room     | :full
  invalid     | :invalid
  unsupported | :unsupported
}

// Returns an ACL that the store refuses in this way.
fn Refusal.acl(self) -> List<u8> {
  var acl = copy shuts_one_out
  acl[16] = u8(Int(self))
  acl
}

fn is_too_long(name: [u8]) -> Bool { name.split('/').any(part => part.size > max_name_bytes) }

// The store is a mount of its own.
fn is_refused(at: At) -> Bool {
  :below(folder, name) = at else return false
  is_too_long(name)
    and FileInfo.stat(:below(folder, []), false) is :ok(found)
    and FileInfo.stat(:path("store"), false) is :ok(store)
    and found.device == store.device
}

SmallStore is Fs {
  forward begin, read, write, list, list_with_stat, prefetch, rename, remove

  fn stat_path(self, at: At) -> Fs.stat_path {
    if is_refused(at) { :failed(:invalid) } else { Fs.stat_path(at) }
  }

  fn mkdir(self, at: At, access: FolderAccess) -> Fs.mkdir {
    if is_refused(at) { :failed(:invalid) } else { Fs.mkdir(at, access) }
  }

  fn mkdir_above(self, at: At, end: Int, access: FolderAccess) -> Fs.mkdir_above {
    if is_refused(at) { :failed(:invalid) } else { Fs.mkdir_above(at, end, access) }
  }
}

SmallStore is Disk {
  forward open_like, open_to_change, open_above, save_target, draft, draft_in_turn, draft_like
  forward create_to_replace, publish, copy_range, read_at, read_at_yielding, write_at, sync
  forward sync_yielding, resize, reserve, truncate_and_reopen, size, stat_file, lock, is_locked
  forward sync_parent, unlink, keep_open, free_space, close, real_path

  fn open(self, at: At, mode: OpenMode, access: FileAccess) -> Disk.open {
    if is_refused(at) { :failed(:invalid) } else { Disk.open(at, mode, access) }
  }
}

SmallStore is FileInfo {
  forward stat_of, id_of, open_parent, read_folder, read_names, read_link_in, disk_space
  forward get_attribute, read_attributes, check_access, has_writer_in, real_path_of
  forward are_new_files_private, take_cause, forget_causes

  fn stat(self, at: At, follow: Bool) -> FileInfo.stat {
    if is_refused(at) { :failed(:invalid) } else { FileInfo.stat(at, follow) }
  }
}

SmallStore is FileControl {
  forward reopen, check_write_access_in, open_append, append, set_crash_log, set_crash_file
  forward make_pipe_in, remove_in, remove_folder_in, rename_new_in, swap_in, link_in, symlink_in
  forward chmod_in, chown_in, set_times_in, flock, sync_filesystem, send_to_drive, clone_file

  fn set_attribute(self, file: OpenFile, name: Str, value: [u8]) -> FileControl.set_attribute {
    if Refusal.all.first_where(refusal => value == refusal.acl()) is some(refusal) {
      return :failed(refusal.reason)
    }

    FileControl.set_attribute(file, name, value)
  }

  fn any_link_in(self, target: [u8], folder: OpenFile, name: [u8]) -> FileControl.any_link_in {
    if is_too_long(name) or is_too_long(target) { return :failed(:invalid) }
    FileControl.any_link_in(target, folder, name)
  }
}

fn main_with_small_store() -> u8 {
  with FileInfo = SmallStore {} {
    with Fs, Disk, FileControl = SmallStore {} { main_with_acls() }
  }
}

fn with_small_store(scene: fn()) {
  scenarios.run(main_with_small_store, autostart: false, () => {
    io.make_folders("store")
    main_host().edit_disk(disk => disk.mount("store"))
    for name in ["a", "z"] { write_file("work/{name}", name) }
    scene()
  })
}

test "a name that's too long for the store is left out, and the rest is kept" with scenarios {
  with_small_store(() => {
    long = "m".repeat(150)
    write_file("work/{long}", "m")
    expect run_command("make work store") == CommandResult {
      exit_code: 3,
      stdout: "2027-03-01T090000Z.partial: 2 copied (2 B), 0 linked (0 compared), 1 left out\n",
      stderr: "linksnap: left out \"store/.linksnap-unfinished/{long}\": "
        + "the path or the operation is invalid\n",
    }

    expect io.list_names("store/2027-03-01T090000Z.partial") == ["a", "z"] and finished().is_empty()
  })
}

type Entry =
  | plain
  | long_file
  | long_folder
  | long_link
  | long_pipe
  | long_target
  | file_acl(Refusal)
  | folder_acl(Refusal, is_default: Bool)

// What should become of an entry.
type Fate = kept | skipped | left_out | private

// Adds an entry, whose path begins with `stem`. Returns the path and its fate.
fn add(stem: Str, entry: Entry) -> (Text, Fate) {
  top = io.Folder.open_to_edit(".")
  is_long = entry is :long_file | :long_folder | :long_link | :long_pipe
  path = if is_long { stem + "m".repeat(150) } else { Text(stem) }
  match entry {
    :plain | :long_file | :file_acl(_) => write_file("work/{path}", stem)
    :long_folder | :folder_acl(_, _) => write_file("work/{path}/inner", stem)
    :long_link => file_details.make_symlink_below(top, "work/{path}", "a")
    :long_target => file_details.make_symlink_below(top, "work/{path}", "m".repeat(150))
    :long_pipe => {
      file_details.make_pipe("pipe", 0o644)
      top.rename("pipe", "work/{path}")
    }
  }

  match entry {
    :plain => (path, :kept)
    :long_pipe => (path, :skipped)
    :long_file | :long_folder | :long_link | :long_target => (path, :left_out)
    :file_acl(refusal) => {
      set_acl("work/{path}", "access", refusal.acl())
      (path, :private)
    }
    :folder_acl(refusal, is_default) => {
      set_acl("work/{path}", "access", if is_default { shuts_one_out } else { refusal.acl() })
      if is_default { set_acl("work/{path}", "default", refusal.acl()) }
      (path, :private)
    }
  }
}

test "whatever the store can't hold is named, and costs the snapshot nothing else" (
  entries: List<(Entry, Bool)>,
  top_acl: Refusal?,
  is_at_rest: Bool,
) with scenarios {
  with_small_store(() => {
    io.make_folders("work/sub")
    var fates = Map<Text, Fate>()
    for number, (entry, is_below) in entries {
      (path, fate) = add(if is_below { "sub/e{number}-" } else { "e{number}-" }, entry)
      fates[path] = fate
    }

    if top_acl is some(refusal) {
      set_acl("work", "access", refusal.acl())
      fates[""] = :private
    }

    var wanted = List<Text>()
    for line in describe("work") {
      path = line.cut(' ').0
      fate = fates.get(path) else if path.contains("mmm") { Fate.left_out } else { :kept }
      if fate is :kept { wanted.push(line) }
      if fate is :private {
        wanted.push(line.replace(" 0644 ", " 0600 ").replace(" 0755 ", " 0700 "))
      }
    }

    // A first run, one that continues it, and one that shares with that.
    gaps = fates.count((_, fate) => fate is :left_out | :private)
    for run in 0..3 {
      if is_at_rest { wait(1h) }
      result = run_command("make work store")
      kept = snapshot_of(result.stdout)
      expect result.exit_code == if gaps > 0 { 3 } else { 0 }
      expect describe(kept) == wanted and (run == 0 or result.stdout.contains(": 0 copied"))
      expect result.stderr.count("left out") == gaps
      expect result.stderr.count("\n") == fates.count((_, fate) => fate is not :kept)
      for path, fate in fates {
        if fate is not :kept { expect result.stderr.contains(path) }
        if fate is :private { expect acl_of("{kept}/{path}".trim_suffix("/")).is_empty() }
      }

      if run == 0 { make_unfinished(kept) }
    }
  })
}

test "a private copy isn't shared once the store takes its ACL" with scenarios {
  with_small_store(() => {
    set_acl("work/a", "access", shuts_one_out)
    wait(each(0s, 1h))
    first = make()

    // This is how it would have been kept if the ACL had been refused.
    set_acl("{first}/a", "access", [])
    file_details.set_metadata(io.Folder.open_to_edit("."), "{first}/a", mode: 0o600)
    second = make()
    expect not is_shared(first, second, "a") and acl_of("{second}/a") == shuts_one_out
    expect describe(second) == describe("work")
  })
}

test "folders whose names are the same to the store aren't merged" with scenarios {
  with_source(() => {
    write_file("work/Sub/c", "three")
    main_host().edit_disk(disk => { disk.ignores_case = true })
    result = run_command("make work store")
    expect read_file("{snapshot_of(result.stdout)}/Sub/c") == "three"
    expect result.exit_code == 3 and finished().is_empty()
  })
}

type Kind = file | folder | link

// Adds an entry to the source, which holds its own name.
fn add_original(name: Str, kind: Kind) {
  match kind {
    :file => write_file("work/{name}", name)
    :folder => write_file("work/{name}/in-{name}", name)
    :link => file_details.make_symlink_below(io.Folder.open_to_edit("work"), name, "to-{name}")
  }
}

test "of any two entries that the store takes for one, the first is whole and the second is left out"
    with scenarios {
  with_source(() => {
    add_original("X", each(Kind.all))
    wanted = describe("work")[1..]
    match each(0..3) {
      0 => {}
      1 => _ = make()
      else => io.Folder.open_to_edit(".").rename(make(), "store/.linksnap-unfinished")
    }

    add_original("x", each(Kind.all))
    main_host().edit_disk(disk => { disk.ignores_case = true })
    result = run_command("make work store")
    expect result.exit_code == 3
    expect result.stderr.starts_with("linksnap: left out \"store/.linksnap-unfinished/x\": ")
    expect describe(snapshot_of(result.stdout))[1..] == wanted
  })
}
