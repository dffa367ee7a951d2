// Reads and sets POSIX ACLs, which Linux presents as two extended attributes.
import io
import system { Disk, OpenFile }
import unix { FileControl, FileInfo }

table Kind | attribute: Str {
  access   | "system.posix_acl_access"
  default  | "system.posix_acl_default"
}

// An attribute's value: a version, and then a tag, rights and an ID for each entry. It's empty if
// there's no ACL, and setting an empty one removes the ACL.
pub type Acl = List<u8>

// The owner's rights are a matter for the mode, which also sets them in the ACL. So they're always
// "rwx" in `access`, and a copy whose owner needs more of them still has its original's Acls.
pub data Acls { access: Acl = [], default: Acl = [] }

pub fn Acls.is_empty(self) -> Bool { @access.is_empty() and @default.is_empty() }

const owner_rights_at = 6

fn get(handle: OpenFile, path: Str, kind: Kind) -> Acl {
  // An ACL that can't be read isn't taken for none.
  claim if succeeds {
    FileInfo.get_attribute returned :ok(_) | :failed(:missing | :unsupported)
  }

  var acl: Acl = match FileInfo.get_attribute(handle, kind.attribute) {
    :ok(value) => value
    :failed(:missing | :unsupported) => []
    :failed(reason) => fail io.Error { path, reason }
  }

  if kind is :access and acl.size > owner_rights_at { acl[owner_rights_at] = 0o7 }
  acl
}

fn set(handle: OpenFile, path: Str, kind: Kind, acl: Acl) {
  claim if succeeds {
    get(_, _, kind) returned acl or FileControl.set_attribute(_, kind.attribute, acl) returned :done
  }

  if get(handle, path, kind) == acl { return }
  if FileControl.set_attribute(handle, kind.attribute, acl) is :failed(reason) {
    fail io.Error { path, reason }
  }
}

pub fn of_file(file: io.File) -> Acls { Acls { access: get(file.handle, file.name, :access) } }

// Like `of_file`, for a name that's known to be a file's. It's called for each unchanged file, so
// it leaves out the checks of `io.Folder.open`.
pub fn of_file_in(folder: io.Folder, name: Str) -> Acls {
  match Disk.open(folder.handle.entry(system.raw_name_bytes(name)), :read, :private) {
    :ok(handle) => Acls {
      access: get(handle, name, :access) catch e { fail folder.error(name, e.reason) },
    }
    :failed(reason) => fail folder.error(name, reason)
  }
}

pub fn of_folder(folder: io.Folder) -> Acls {
  Acls {
    access: get(folder.handle, folder.name, :access),
    default: get(folder.handle, folder.name, :default),
  }
}

// Whether a disk won't hold an ACL, as when it's too large, and isn't just failing. For that, ext4
// says that it's full.
fn is_refusal(failure: io.Error) -> Bool {
  failure.reason is :full | :too_large | :invalid | :unsupported | :denied
    or FileInfo.take_cause(failure.reason)?.name() is some("E2BIG" | "ERANGE")
}

// Whether a disk took the ACLs that a copy was to have. It never refuses to give one none.
pub type AclOutcome = acls_kept | acls_refused

pub fn Acls.possible_outcomes(self) -> List<AclOutcome> {
  if @is_empty() { [:acls_kept] } else { [:acls_kept, :acls_refused] }
}

// Replaces any ACL that the file has inherited. Set its mode afterward. If the disk refuses the
// ACL, this leaves the file with none.
pub fn Acls.give_to_file(self, file: io.File) -> AclOutcome {
  claim if succeeds {
    set(_, _, :access, if result is :acls_kept { @access } else { [] }) returned _
  }

  set(file.handle, file.name, :access, @access) catch e {
    if @is_empty() or not is_refusal(e) { fail e }
    set(file.handle, file.name, :access, [])
    return :acls_refused
  }

  :acls_kept
}

// Like `give_to_file`. If either ACL is refused, the folder is left with neither.
pub fn Acls.give_to_folder(self, folder: io.Folder) -> AclOutcome {
  claim if succeeds {
    set_both(_, if result is :acls_kept { self } else { Acls {} }) returned _
  }

  set_both(folder, self) catch e {
    if @is_empty() or not is_refusal(e) { fail e }
    set_both(folder, Acls {})
    return :acls_refused
  }

  :acls_kept
}

fn set_both(folder: io.Folder, acls: Acls) {
  claim if succeeds {
    set(_, _, :access, acls.access) returned _ and set(_, _, :default, acls.default) returned _
  }

  set(folder.handle, folder.name, :access, acls.access)
  set(folder.handle, folder.name, :default, acls.default)
}

pub fn remove_default(folder: io.Folder) { set(folder.handle, folder.name, :default, []) }

// Linux stores this because it has a mask, though it says no more than the mode 0700 does.
const private_acl: Acl = concat([
  [2, 0, 0, 0],
  [0x01, 0, 7, 0, 255, 255, 255, 255],  // user::rwx
  [0x04, 0, 0, 0, 255, 255, 255, 255],  // group::---
  [0x10, 0, 0, 0, 255, 255, 255, 255],  // mask::---
  [0x20, 0, 0, 0, 255, 255, 255, 255],  // other::---
])

// Finds out whether a private folder's disk has ACLs, by giving the folder one.
pub fn try_on(folder: io.Folder) -> Bool {
  set(folder.handle, folder.name, :access, private_acl) catch e {
    if e.reason is :unsupported | :invalid | :denied { return false }
    if e.reason is :full { return true }  // It has them, and the run may yet make room.
    fail e
  }

  not of_folder(folder).access.is_empty()
}
