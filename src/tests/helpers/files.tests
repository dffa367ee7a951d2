// Helpers that look at the simulated disk, and change files on it behind the program's back.
import file_details
import io
import unix { Metadata }
import server/scenarios { main_host, write_file }
import /src/stamps

pub fn metadata(path: Str) -> Metadata {
  file_details.metadata_in(io.Folder.open_to_read("."), path) else panic("{path} is missing")
}

// Whether two snapshots have one stored file at this path.
pub fn is_shared(first: Str, second: Str, path: Str) -> Bool {
  metadata("{first}/{path}").is_same_file(metadata("{second}/{path}"))
}

// Writes over the start of a file, and puts its modification time back.
pub fn rewrite_keeping_time(path: Str, text: Str) {
  modified = metadata(path).modified
  file = io.Folder.open_to_edit(".").open_to_write(path)
  file.write_at(0, text)
  file_details.set_metadata(file, modified: modified)
}

// Changes a file's bytes and none of its timestamps, as a write within one tick of the clock does.
pub fn rewrite_in_same_tick(path: Str, text: Str) {
  before = stamps.of(metadata(path))
  main_host().edit_disk(disk => { disk.files[path] = copy text.bytes })
  expect stamps.of(metadata(path)) == before
}

// Returns a line for the folder and for each thing below it, with all that a snapshot has to keep.
pub fn describe(path: Str) -> List<Text> {
  top = io.Folder.open_to_read(".").subfolder(path)
  names: List<Text> = [""] + top.walk(enter: _ => true).map(entry => entry.name)
  names.map(name => {
    found = metadata(if name == "" { path } else { "{path}/{name}" })
    held = match found.kind {
      :file => top.read(name)
      :link => file_details.link_target_in(top, name)
      else => []
    }

    owner = "{found.user}:{found.group}"
    "{name} {found.kind} {found.mode.to_radix(8, 4)} {owner} {found.modified} {held.utf8_lossy()}"
  })
}

// The bytes that everything in these folders takes, with each stored file counted once.
pub fn bytes_held(folders: [Text]) -> Int {
  var by_inode = Map<Int, Int>()
  for folder in folders {
    below = io.Folder.open_to_read(".").walk(folder, enter: _ => true)
    for path in [folder] + below.map(entry => "{folder}/{entry.name}") {
      by_inode[metadata(path).inode] = metadata(path).blocks * 512
    }
  }

  by_inode.values().sum()
}

pub const unfinished: Str = "store/.linksnap-unfinished"

// Makes a finished snapshot look like the leftovers of a run that had no failed sync.
pub fn make_unfinished(snapshot: Str) {
  io.Folder.open_to_edit(".").rename(snapshot, unfinished)
  write_file("store/.linksnap/progress/intact", "")
}

// The program reads files in pieces of this size.
pub const piece = 128 * 1024
