// Every change to the tree of an unfinished snapshot.
//
// A file in that tree may be another name for one in an earlier snapshot. So only a Draft, which is
// always a new file, is ever written or given attributes. Any other file can only lose its name.
// Folders are never shared. Nothing here is synced.
import file_details
import io
import system
import unix { FileControl }
import ./attributes { Attributes }

// Opens a folder to be filled, and makes it if it's missing. It's private until `finish_folder`.
pub fn open_folder(parent: io.Folder, name: Str) -> io.Folder {
  parent.make_folders(name, mode: 0o700, durable: false)
  folder = parent.subfolder(name)

  // An interrupted run may have made it read-only.
  file_details.set_metadata(folder, mode: 0o700)
  folder
}

// Call this last, since adding a name to a folder changes its time.
pub fn finish_folder(folder: io.Folder, wanted: Attributes) { set_attributes(folder, wanted) }

fn set_attributes(target: any file_details.Opened, wanted: Attributes) {
  file_details.set_metadata(
    target,
    mode: wanted.mode,
    modified: wanted.modified,
    user: wanted.user,
    group: wanted.group,
  )
}

// Removes a name and all that's below it. Unlike `remove_tree`, it gets into read-only folders.
pub fn remove(parent: io.Folder, name: Str) {
  found = parent.stat(name) else return
  if found.kind is :folder {
    folder = open_folder(parent, name)
    for inner in folder.list_names() { remove(folder, inner) }
  }

  parent.remove(name, durable: false)
}

// Gives a file in an earlier snapshot another name, in `parent`. Returns false if that file can't
// have one, as when it has as many as the disk allows, or has just been deleted.
pub fn add_hard_link(parent: io.Folder, name: Str, earlier: io.Folder) -> Bool {
  raw_name = system.raw_name_bytes(name)
  match FileControl.link_in(earlier.handle, raw_name, parent.handle, raw_name) {
    :done => true
    :failed(:invalid | :denied | :missing) => false
    :failed(reason) => fail parent.error(name, reason)
  }
}

// Makes a symbolic link that holds exactly `target`, wherever that leads.
pub fn add_symlink(parent: io.Folder, name: Str, target: [u8], wanted: Attributes) {
  if FileControl.any_link_in(target, parent.handle, system.raw_name_bytes(name))
      is :failed(reason) {
    fail parent.error(name, reason)
  }

  file_details.set_metadata(
    parent,
    name,
    modified: wanted.modified,
    user: wanted.user,
    group: wanted.group,
  )
}

// A file that this run has created, and that has no other name.
pub type Draft { file: io.File }

// Fails if the name is taken.
pub fn Draft.create(parent: io.Folder, name: Str) -> Draft {
  Draft { file: parent.create_new(name, replacing: none, mode: 0o600) }
}

// A piece that's all zeros is left as a hole, so a sparse file stays small.
pub fn Draft.write_at(self, at: Size, piece: [u8]) {
  claim if succeeds {
    io.File.write_at(_, at, piece) returned _ or every byte in piece { byte == 0 }
  }

  if piece.any(byte => byte != 0) { @file.write_at(at, piece) }
}

pub fn Draft.finish(take self, size: Size, wanted: Attributes) {
  if @file.size() != size { @file.resize(size) }  // It ends in a hole.
  set_attributes(@file, wanted)
  (take @file).close()
}
