// Helpers that give the simulated disk ACLs.
// The simulated disk has no ACLs, so these two keep them as ordinary extended attributes.
import io
import system { OpenFile }
import unix { FileControl, FileInfo }
import /src/main
import ./files { metadata }

type ReadsAcls {}
type SetsAcls {}

ReadsAcls is FileInfo {
  forward stat, stat_of, id_of, open_parent, read_folder, read_names, read_link_in, disk_space
  forward read_attributes, check_access, has_writer_in, real_path_of, are_new_files_private
  forward take_cause, forget_causes

  fn get_attribute(self, file: OpenFile, name: Str) -> FileInfo.get_attribute {
    FileInfo.get_attribute(file, "user.{name}")
  }
}

SetsAcls is FileControl {
  forward reopen, check_write_access_in, open_append, append, set_crash_log, set_crash_file
  forward make_pipe_in, remove_in, remove_folder_in, rename_new_in, swap_in, link_in, symlink_in
  forward any_link_in, chmod_in, chown_in, set_times_in, flock, sync_filesystem, send_to_drive
  forward clone_file

  fn set_attribute(self, file: OpenFile, name: Str, value: [u8]) -> FileControl.set_attribute {
    FileControl.set_attribute(file, "user.{name}", value)
  }
}

pub fn main_with_acls_in_source() -> u8 {
  with FileInfo = ReadsAcls {} { main.main() }
}

pub fn main_with_acls() -> u8 {
  with FileControl = SetsAcls {} { main_with_acls_in_source() }
}

// user::rwx, user:1234:---, group::r-x, mask::r-x, other::r-x
pub const shuts_one_out: List<u8> = concat([
  [2, 0, 0, 0],
  [0x01, 0, 7, 0, 255, 255, 255, 255],
  [0x02, 0, 0, 0, 210, 4, 0, 0],
  [0x04, 0, 5, 0, 255, 255, 255, 255],
  [0x10, 0, 5, 0, 255, 255, 255, 255],
  [0x20, 0, 5, 0, 255, 255, 255, 255],
])

fn handle_of(path: Str) -> OpenFile {
  top = io.Folder.open_to_edit(".")
  if metadata(path).kind is :folder { return top.subfolder(path).into_handle() }
  top.open(path).into_handle()
}

pub fn set_acl(path: Str, kind: Str, acl: [u8]) {
  name = "user.system.posix_acl_{kind}"
  expect FileControl.set_attribute(handle_of(path), name, acl) is :done
}

pub fn acl_of(path: Str) -> List<u8> {
  found = FileInfo.get_attribute(handle_of(path), "user.system.posix_acl_access")
  if found is :ok(value) { value } else { [] }
}
