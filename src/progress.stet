// What an interrupted run leaves for the next one, so that it knows which files in the unfinished
// tree it can keep.
import io
import ./names

// This file exists during a sync. If a sync fails, the bytes that it lost still read back, and a
// later sync succeeds without saving them. So if it's found, comparing a file shows nothing.
const sync_mark = "syncing"

pub type Progress { folder: io.Folder, pub readonly may_have_lost_bytes: Bool }

pub fn Progress.load(take folder: io.Folder) -> Progress {
  may_have_lost_bytes = folder.exists(sync_mark)
  Progress { folder, may_have_lost_bytes }
}

// Makes the unfinished tree durable.
pub fn Progress.sync(self, store_top: io.Folder) {
  // A power cut may take the mark away, but then what reads back is what's really on the disk.
  @folder.save(sync_mark, "", durable: false)
  store_top.sync_tree(names.unfinished)

  // An earlier run's mark stays, since the files that it warns of may still be in the tree.
  if not @may_have_lost_bytes { @folder.remove(sync_mark, durable: false) }
}

// Call this only when there's no unfinished tree.
pub fn clear(folder: io.Folder) {
  for name in folder.list_names() { folder.remove(name, durable: false) }
}
