// Measures the disk space that a snapshot takes.
import file_details
import io
import unix { Metadata }
import ./mounts

// `total` is the bytes that the snapshot would take if it were the only one, and `alone` those that
// deleting it would free. Both count whole blocks, and include folders. `files` counts the names of
// regular files.
pub data Usage { files: Int = 0, total: Int = 0, alone: Int = 0 }

// A folder's link count is about its subfolders.
spec fn has_other_names(entry: Metadata) -> Bool { entry.kind is not :folder and entry.links != 1 }

// How many of `entries` are names of the stored file that has this device and inode.
spec fn names_among(entries: [Metadata], file: (Int, Int)) -> Int {
  entries.count(entry => has_other_names(entry) and (entry.device, entry.inode) == file)
}

// The bytes that the entry at `index` adds to a snapshot: its file's, unless an earlier name did.
spec fn taken_at(entries: [Metadata], index: Int) -> Int {
  entry = entries.get(index) else return 0
  is_first = names_among(entries[..index], (entry.device, entry.inode)) == 0
  if not has_other_names(entry) or is_first { entry.blocks * 512 } else { 0 }
}

// The bytes that are freed at `index`, when `entries` are deleted in order. A stored file is freed
// when no name is left.
spec fn freed_at(entries: [Metadata], index: Int) -> Int {
  entry = entries.get(index) else return 0
  left = entry.links - names_among(entries[..index], (entry.device, entry.inode)) - 1
  if not has_other_names(entry) or left == 0 { entry.blocks * 512 } else { 0 }
}

// `names_seen` has how many names of each stored file have been found, by its device and inode.
type Meter {
  usage: Usage = Usage {},
  names_seen: Map<(Int, Int), Int> = Map(),
  added: ProofOnly<List<Metadata>> = proof_only([]),
}
  claim @usage.files == @added.count(entry => entry.kind is :file)
  claim @usage.total == range_list(0, @added.size).sum(index => taken_at(@added, index))
  claim @usage.alone == range_list(0, @added.size).sum(index => freed_at(@added, index))
  claim every file: (Int, Int) { (@names_seen.get(file) else 0) == names_among(@added, file) }

fn Meter.add(edit self, entry: Metadata) {
  claim @added == old @added + [entry]

  @added = proof_only(@added + [entry])
  bytes = entry.blocks * 512
  if entry.kind is :file { @usage.files += 1 }

  // A folder's link count is about its subfolders. It never has a second name.
  if entry.kind is :folder or entry.links == 1 {
    @usage.total += bytes
    @usage.alone += bytes
    return
  }

  edit seen = @names_seen.get_or_insert((entry.device, entry.inode), 0)
  seen += 1
  if seen == 1 { @usage.total += bytes }
  if seen == entry.links { @usage.alone += bytes }
}

// If `is_going`, another run may be deleting the tree, and what's missing has no more to free.
fn Meter.add_below(edit self, parent: io.Folder, name: Str, is_going: Bool) fails io.Error {
  {
    entry = file_details.metadata_in(parent, name) else fail parent.error(name, :missing)
    @add(entry)
    if entry.kind is :folder {
      folder = if is_going {
        mounts.subfolder_on_same_mount(parent, name)
      } else {
        parent.subfolder(name)
      }

      for inner in folder.list_names() { @add_below(folder, inner, is_going) }
    }
  } catch e {
    if not (is_going and e.reason is :missing) { fail e }
  }
}

// The bytes that come back when this name is removed, if `entry` was read just before.
pub fn freed_by_removing(entry: Metadata) -> Int {
  if entry.kind is :folder or entry.links == 1 { entry.blocks * 512 } else { 0 }
}

// Fails with :missing if part of the snapshot disappears meanwhile.
pub fn measure(store: io.Folder, snapshot: Str) -> Usage {
  var meter = Meter {}
  meter.add_below(store, snapshot, is_going: false)
  meter.usage
}

// Measures snapshots that are to be deleted as if they were one, so `alone` is what that frees.
pub fn measure_going(store: io.Folder, snapshots: [Text]) -> Usage {
  var meter = Meter {}
  for snapshot in snapshots { meter.add_below(store, snapshot, is_going: true) }
  meter.usage
}
