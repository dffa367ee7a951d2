// Runs main with a store that can't hold all that the source has.
import io
import system { At, Disk, FileAccess, FolderAccess, Fs, OpenFile, OpenMode }
import unix { FileControl, FileInfo }
import server/scenarios { CommandResult, main_host, run_command, write_file }
import ./helpers { finished }
import ./privacy { main_with_acls }

const max_name_bytes = 143

// A store that refuses longer names, as eCryptfs does.
type ShortNames {}

fn is_too_long(name: [u8]) -> Bool { name.split('/').any(part => part.size > max_name_bytes) }

// The store is a mount of its own.
fn is_refused(at: At) -> Bool {
  :below(folder, name) = at else return false
  is_too_long(name)
    and FileInfo.stat(:below(folder, []), false) is :ok(found)
    and FileInfo.stat(:path("store"), false) is :ok(store)
    and found.device == store.device
}

ShortNames is Fs {
  forward begin, read, write, list, list_with_stat, prefetch, mkdir_above, rename, remove

  fn stat_path(self, at: At) -> Fs.stat_path {
    if is_refused(at) { :failed(:invalid) } else { Fs.stat_path(at) }
  }

  fn mkdir(self, at: At, access: FolderAccess) -> Fs.mkdir {
    if is_refused(at) { :failed(:invalid) } else { Fs.mkdir(at, access) }
  }
}

ShortNames is Disk {
  forward open_like, open_to_change, open_above, save_target, draft, draft_in_turn, draft_like
  forward create_to_replace, publish, copy_range, read_at, read_at_yielding, write_at, sync
  forward sync_yielding, resize, reserve, truncate_and_reopen, size, stat_file, lock, is_locked
  forward sync_parent, unlink, keep_open, free_space, close, real_path

  fn open(self, at: At, mode: OpenMode, access: FileAccess) -> Disk.open {
    if is_refused(at) { :failed(:invalid) } else { Disk.open(at, mode, access) }
  }
}

ShortNames is FileInfo {
  forward stat_of, id_of, open_parent, read_folder, read_names, read_link_in, disk_space
  forward get_attribute, read_attributes, check_access, has_writer_in, real_path_of
  forward are_new_files_private, take_cause, forget_causes

  fn stat(self, at: At, follow: Bool) -> FileInfo.stat {
    if is_refused(at) { :failed(:invalid) } else { FileInfo.stat(at, follow) }
  }
}

ShortNames is FileControl {
  forward reopen, check_write_access_in, open_append, append, set_crash_log, set_crash_file
  forward make_pipe_in, remove_in, remove_folder_in, rename_new_in, swap_in, link_in, symlink_in
  forward chmod_in, chown_in, set_times_in, flock, sync_filesystem, send_to_drive, set_attribute
  forward clone_file

  fn any_link_in(self, target: [u8], folder: OpenFile, name: [u8]) -> FileControl.any_link_in {
    if is_too_long(name) or is_too_long(target) { return :failed(:invalid) }
    FileControl.any_link_in(target, folder, name)
  }
}

fn main_with_small_store() -> u8 {
  with Fs, Disk, FileControl = ShortNames {} {
    with FileInfo = ShortNames {} { main_with_acls() }
  }
}

fn with_small_store(scene: fn()) {
  scenarios.run(main_with_small_store, autostart: false, () => {
    main_host().edit_disk(disk => disk.mount("store"))
    for name in ["a", "z"] { write_file("work/{name}", name) }
    scene()
  })
}

test "a name that's too long for the store is left out, and the rest is kept" with scenarios {
  with_small_store(() => {
    long = "m".repeat(150)
    write_file("work/{long}", "m")
    expect run_command("make work store") == CommandResult {
      exit_code: 3,
      stdout: "2027-03-01T090000Z.partial: 2 copied (2 B), 0 linked (0 compared), 1 left out\n",
      stderr: "linksnap: left out \"store/.linksnap-unfinished/{long}\": "
        + "the path or the operation is invalid\n",
    }

    expect io.list_names("store/2027-03-01T090000Z.partial") == ["a", "z"] and finished().is_empty()
  })
}
