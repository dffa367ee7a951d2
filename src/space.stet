// Measures the disk space that a snapshot takes.
import file_details
import io
import unix { Metadata }

// `total` is the bytes that the snapshot would take if it were the only one, and `alone` those that
// deleting it would free. Both count whole blocks, and include folders. `files` counts the names of
// regular files.
pub data Usage { files: Int = 0, total: Int = 0, alone: Int = 0 }

// `names_seen` has how many names of each stored file have been found, by its device and inode.
type Meter { usage: Usage = Usage {}, names_seen: Map<(Int, Int), Int> = Map() }

fn Meter.add(edit self, entry: Metadata) {
  bytes = entry.blocks * 512
  if entry.kind is :file { @usage.files += 1 }

  // A folder's link count is about its subfolders. It never has a second name.
  if entry.kind is :folder or entry.links == 1 {
    @usage.total += bytes
    @usage.alone += bytes
    return
  }

  edit seen = @names_seen.get_or_insert((entry.device, entry.inode), 0)
  seen += 1
  if seen == 1 { @usage.total += bytes }
  if seen == entry.links { @usage.alone += bytes }
}

fn Meter.add_below(edit self, parent: io.Folder, name: Str) fails io.Error {
  entry = file_details.metadata_in(parent, name) else fail parent.error(name, :missing)
  @add(entry)
  if entry.kind is :folder {
    folder = parent.subfolder(name)
    for inner in folder.list_names() { @add_below(folder, inner) }
  }
}

// Fails with :missing if part of the snapshot disappears meanwhile.
pub fn measure(store: io.Folder, snapshot: Str) -> Usage {
  var meter = Meter {}
  meter.add_below(store, snapshot)
  meter.usage
}
