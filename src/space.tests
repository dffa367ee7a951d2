// Measures snapshots whose files have several names, as after a tool has merged their duplicates.
import file_details
import io
import system { FakeDisk }
import unix { Metadata }

with Fs, Disk, FileInfo, FileControl = FakeDisk.new()

table Stored | size: Size {
  small      | 512
  medium     | 5000
  large      | 20_000
}

table Home | path: Str {
  top      | "snapshot"
  inner    | "snapshot/sub"
  outside  | "other"
}

// Gives each stored file a name in each of its homes, and no other.
fn disk_with(names: [(Stored, Home)]) -> io.Folder {
  top = io.Folder.open_to_edit(".")
  for home in Home.all { top.make_folders(home.path) }
  for file in Stored.all { top.save(file.name, "x".repeat(file.size)) }
  for index, (file, home) in names {
    file_details.make_hard_link_in(top, file.name, "{home.path}/{index}")
  }

  for file in Stored.all { top.remove(file.name) }
  top
}

// The bytes that a folder and all that's below it take, with each stored file counted once.
fn bytes_in(folder: io.Folder) -> Int {
  var found: List<Metadata> = [file_details.metadata_of(folder)]
  for entry in folder.walk(enter: _ => true) {
    found.push(file_details.metadata_in(folder, entry.name) else panic("it was just listed"))
  }

  Map.of(found, entry => (entry.inode, entry.blocks * 512)).values().sum()
}

test "a file whose names are all in one snapshot counts toward ALONE, once" {
  top = disk_with([(:large, :top), (:large, :inner), (:large, :inner)])
  usage = measure(top, "snapshot")
  expect usage.files == 3 and usage.alone == usage.total and 20_000 <= usage.total < 40_000
}

test "a snapshot that loses an entry while it's measured gets no figures" {
  top = disk_with([(:large, :top)])
  Fs.list.answer_next(:ok(["0", "deleted", "sub"]))
  expect measure(top, "snapshot") fails io.Error { reason: :missing, .. }
}

test "ALONE is what deleting the snapshot frees, wherever its files have names" (
  names: List<(Stored, Home)>,
) {
  top = disk_with(names)
  usage = measure(top, "snapshot")
  expect usage.files == names.count(((_, home)) => home is not :outside)
  expect usage.total == bytes_in(top.subfolder("snapshot"))

  before = bytes_in(top)
  top.remove_tree("snapshot")
  expect usage.alone == before - bytes_in(top)
}
