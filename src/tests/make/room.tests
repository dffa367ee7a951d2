// Continues an interrupted run on a disk that has little room.
import file_details
import io
import system { FileTime }
import unix { FileControl }
import server/scenarios { kill, run_command, set_disk_fault, start_command, wait, write_file }
import ../helpers/commands { finished, make, snapshot_of }
import ../helpers/faults { kill_make_at, set_free_bytes }
import ../helpers/files { describe, metadata, unfinished }
import ../helpers/scenes { with_files }

test "a file that filled the store takes no room once it's deleted" with scenarios {
  with_files([("work/docs/notes", "v1")], () => {
    _ = make()
    (count, size) = each((1, 50_000), (40, 1000))
    for number in 0..count { write_file("work/video/{number}", "f".repeat(size)) }
    set_free_bytes(20_000)
    expect run_command("make work store").stderr.contains("the disk is full")

    io.Folder.open_to_edit(".").remove_tree("work/video")
    io.make_folders("work/video")
    write_file("work/docs/report", "r".repeat(2000))
    set_free_bytes(0)
    expect describe(make()) == describe("work")
  })
}

table Place | path: Str {
  early     | "b"
  inner     | "sub/c"
  deep      | "sub/deep/d"
  late      | "z"
}

// Every version of a file has the same time, so that only its size and bytes tell them apart.
table Version | byte: u8 | size: Size {
  first       | 'f'      | 4000
  same_size   | 's'      | 4000
  zeros       | 0        | 4000
  large       | 'l'      | 12_000
}

type Form = file(Version) | unreadable(Version) | missing | folder | link

fn shape(place: Place, form: Form) {
  work = io.Folder.open_to_edit("work")
  work.remove_tree(place.path)
  match form {
    :file(version) | :unreadable(version) => {
      write_file("work/{place.path}", List.filled(version.size, version.byte))
      mode = if form is :file(_) { 0o644 } else { 0 }
      file_details.set_metadata(work, place.path, mode: mode, modified: FileTime.from_seconds(1))
    }
    :missing => {}
    :folder => write_file("work/{place.path}/inner", "i".repeat(4000))
    :link => file_details.make_symlink_below(work, place.path, "nowhere")
  }
}

// Returns the readable files below a folder, with their bytes.
fn files_in(folder: Str) -> Map<Text, List<u8>> {
  top = io.Folder.open_to_read(".")
  if not top.exists(folder) { return Map() }
  paths = top
    .walk(folder, enter: _ => true)
    .filter(entry => entry.stat.kind is :file)
    .map(entry => entry.name)
    .filter(path => metadata("{folder}/{path}").mode != 0)
  Map.of(paths, path => (path, top.read("{folder}/{path}")))
}

// Zeros are left as a hole.
fn room_for(contents: [u8]) -> Int {
  if contents.has(0) { 0 } else { contents.size }
}

// Enough for a few files' records, and less than any of the files.
const room_for_records = 1500

type Interruption = disk_full(after: Kilobytes) | kill(after: Progress)
type Kilobytes = Int where 0 <= it <= 30
type Progress = Int where 100 <= it <= 450

test "a run fits if its snapshot does, whatever was left, and it continues all that it can" (
  before: [Form; 4],
  interruption: Interruption,
  after: [Form?; 4],
  is_at_rest: Bool,
) with scenarios {
  with_files([], () => {
    io.make_folders("work/sub/deep")
    for place in Place.all { shape(place, :file(:first)) }
    earlier = make()
    for at, place in Place.all { shape(place, before[at]) }
    if is_at_rest { wait(1h) }
    match interruption {
      :disk_full(kilobytes) => {
        set_free_bytes(kilobytes * 1000)
        _ = run_command("make work store")
        set_free_bytes(1_000_000)
      }
      :kill(operation) => kill_make_at(operation)
    }

    if not io.exists("store/.linksnap-unfinished") { return }
    for at, place in Place.all {
      if after[at] is some(form) { shape(place, form) }
    }

    write_file("work/a", "a".repeat(12_000))  // This needs its room before any leftover is reached.
    (wanted, shared, left) = (files_in("work"), files_in(earlier), files_in(unfinished))
    unshared = wanted.filter((path, contents) => shared.get(path) != contents)
    var needed = unshared.map((_, contents) => room_for(contents)).sum() + room_for_records

    // The simulated disk only makes a hole that it would have room for, though it takes none.
    if unshared.any((_, contents) => contents.has(0)) { needed += Version.zeros.size }
    held = left
      .map((path, contents) => {
        if metadata("{unfinished}/{path}").links == 1 { room_for(contents) } else { 0 }
      })
      .sum()

    usable = unshared.count((path, contents) => {
      left.get(path) == contents
        and metadata("{unfinished}/{path}").modified == metadata("work/{path}").modified
        and io.exists("store/.linksnap/progress/intact")
    })

    set_free_bytes(max(needed - held, 0))
    result = run_command("make work store")
    expect result.exit_code is 0 | 3 and files_in(snapshot_of(result.stdout)) == wanted
    expect result.stdout.contains(": {unshared.size - usable} copied")
  })
}

test "the records of leftovers that have gone take no room from the next run" with scenarios {
  with_files([("work/kept", "kept")], () => {
    for number in 0..40 { write_file("work/video/{number}", "") }
    write_file("work/y", "")
    write_file("work/z", "")
    wait(1h)

    // It's killed after a checkpoint, and as if it had saved the snapshot's record too.
    set_disk_fault(:stalled("work/y"))
    _ = start_command("make work store")
    wait(20s)
    set_disk_fault(:stalled("work/z"))
    wait(1s)
    kill()
    set_disk_fault(:ok)
    write_file("store/.linksnap/captures/2027-03-01T100000Z", "r".repeat(4000))

    io.Folder.open_to_edit(".").remove_tree("work/video")
    write_file("work/a", "a".repeat(5000))
    set_free_bytes(0)
    expect run_command("make work store").stdout.ends_with(" 2 continued (0 compared)\n")
    expect describe(finished()[0]) == describe("work")
  })
}

test "a disk that's too full to try an ACL doesn't stop a run that has yet to make room"
    with scenarios {
  with_files([("work/a", "one")], () => {
    write_file("{unfinished}/film", "the start of a film")
    FileControl.set_attribute.answer_next(:failed(:full))
    expect describe(make()) == describe("work")
  })
}
