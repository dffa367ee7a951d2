// Deletes a snapshot that has been renamed to NAME.dropping.
//
// A file in it may be another name for one in a snapshot that stays, so a file only ever loses its
// name. Folders are never shared, so they can be opened up. No link is followed.
import file_details
import io
import unix { Metadata }
import ./mounts
import ./names
import ./space

// `freed` is in bytes, and counts only what has really gone.
pub type Eraser { pub readonly freed: Int = 0 }

pub fn Eraser.new() -> Eraser { Eraser {} }

pub fn report(failure: io.Error) { Log.line("linksnap: couldn't delete {failure}") }

// Deletes all that it can, and reports the rest. Returns true if nothing is left.
pub fn Eraser.erase(edit self, store: io.Folder, name: Str) -> Bool {
  require names.is_dropping(name)
  claim never uses files except [files.read, io.Folder.sync, io.Folder.remove, open_up]
  claim never uses io.Folder.remove except [Eraser.remove]
  claim before Eraser.remove(_, _, _) { io.Folder.sync returned _ }

  {
    // A power cut mustn't bring back its old name. If an earlier run renamed it, that may have been
    // killed before it synced.
    store.sync()
    if not @remove(store, name) { return false }
    store.sync()
    true
  } catch e {
    report(e)
    false
  }
}

fn Eraser.remove(edit self, parent: io.Folder, name: Str) -> Bool {
  {
    entry = file_details.metadata_in(parent, name) else return true
    if entry.kind is :folder {
      folder = open_up(parent, name, entry)
      var is_empty = true
      for inner in folder.list_names() {
        if not @remove(folder, inner) { is_empty = false }
      }

      if not is_empty { return false }
    }

    parent.remove(name, durable: false)
    @freed += space.freed_by_removing(entry)
    true
  } catch e {
    report(e)
    false
  }
}

// Opens a folder, and lets its owner empty it. Others get no more than they had.
fn open_up(parent: io.Folder, name: Str, entry: Metadata) -> io.Folder {
  proved require entry.kind is :folder
  claim never uses files except [files.read, file_details.set_metadata]
  claim before file_details.set_metadata(_, _, given, _, _, _, _) { given == (entry.mode | 0o700) }

  mode = entry.mode | 0o700

  // The mode is set through the open folder if it can be, in case a file has just taken its name.
  folder = mounts.subfolder_on_same_mount(parent, name) catch io.Error { reason: :denied, .. } {
    file_details.set_metadata(parent, name, mode: mode)
    return mounts.subfolder_on_same_mount(parent, name)
  }

  // Someone else's folder may let this user empty it all the same.
  if mode != entry.mode {
    file_details.set_metadata(folder, mode: mode) catch io.Error { reason: :denied, .. } {}
  }

  folder
}
