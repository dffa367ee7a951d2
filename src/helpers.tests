// Helpers for the tests that run main. Their source is the folder work, and their store is store.
import file_details
import io
import unix { Metadata }
import server/scenarios { run_command }

// Makes a snapshot, which has to be complete, and returns its path.
pub fn make() -> Text {
  result = run_command("make work store")
  expect result.exit_code == 0 and result.stderr == ""
  "store/{result.stdout.cut(':').0}"
}

// Returns the paths of the snapshots that are listed as complete.
pub fn finished() -> List<Text> {
  rows = run_command("list store").stdout.lines().map(line => line.words().map(word => Text(word)))
  rows.filter(row => row[1] == "complete").map(row => "store/{row[0]}")
}

pub fn metadata(path: Str) -> Metadata {
  file_details.metadata_in(io.Folder.open_to_read("."), path) else panic("{path} is missing")
}

// Whether two snapshots have one stored file at this path.
pub fn is_shared(first: Str, second: Str, path: Str) -> Bool {
  metadata("{first}/{path}").is_same_file(metadata("{second}/{path}"))
}

// Writes over the start of a file, and puts its modification time back.
pub fn rewrite_keeping_time(path: Str, text: Str) {
  modified = metadata(path).modified
  file = io.Folder.open_to_edit(".").open_to_write(path)
  file.write_at(0, text)
  file_details.set_metadata(file, modified: modified)
}

// Returns a line for the folder and for each thing below it, with all that a snapshot has to keep.
pub fn describe(path: Str) -> List<Text> {
  top = io.Folder.open_to_read(".").subfolder(path)
  names: List<Text> = [""] + top.walk(enter: _ => true).map(entry => entry.name)
  names.map(name => {
    found = metadata(if name == "" { path } else { "{path}/{name}" })
    held = match found.kind {
      :file => top.read(name)
      :link => file_details.link_target_in(top, name)
      else => []
    }

    owner = "{found.user}:{found.group}"
    "{name} {found.kind} {found.mode.to_radix(8, 4)} {owner} {found.modified} {held.utf8_lossy()}"
  })
}
