// Plays generated histories of a folder, and checks every snapshot against what the folder held.
import file_details
import io
import server/scenarios { run_command, wait, write_file }
import ../helpers/commands { check_changed, check_unchanged, finished, make }
import ../helpers/faults { Operation, kill_make_at }
import ../helpers/files { bytes_held, describe, is_shared, rewrite_keeping_time }
import ../helpers/scenes { with_files }

table Place | path: Str {
  top       | "a"
  inner     | "sub/b"
  deep      | "sub/deep/c"
}

type Step =
  | write(Place, blocks: Blocks)
  | edit_keeping_time(Place, Letter)
  | set_private(Place, Bool)
  | remove(Place)
  | rest
  | snapshot
  | snapshot_if_changed
  | killed_snapshot(operation: Operation)

type Blocks = Int where 1 <= it <= 3
type Letter = x | y

fn check_sharing(earlier: Str, later: Str) {
  later_lines = describe(later)
  for line in describe(earlier) {
    [path, "file", ..] = line.split(' ').list() else continue
    if later_lines.has(line) { expect is_shared(earlier, later, path) }
  }
}

fn check_listing() {
  rows = run_command("list store --bytes").stdout.lines().map(line => Text(line))
  paths = finished()
  expect rows.size == 1 + paths.size
  for index, path in paths {
    [_, _, files, total, alone] = rows[1 + index].words().list() else panic("a row has five cells")
    expect files.to_int() == describe(path).count(line => line.split(' ').get(1) == "file")
    expect total.to_int() == bytes_held([path])
    expect alone.to_int() == bytes_held(paths) - bytes_held(paths.filter(other => other != path))
  }
}

test "each snapshot stays as the folder was, shares what it can, and is measured exactly" (
  steps: List<Step>,
) with scenarios {
  set_time_limit(120s)  // Each snapshot is listed after each step, so a long history is slow.
  with_files([("work/fixed", "never changes")], () => {
    work = io.Folder.open_to_edit("work")
    var expected = Map<Text, List<Text>>()
    for step in steps + [:snapshot] {
      match step {
        :write(place, blocks) => write_file("work/{place.path}", "w".repeat(blocks * 512))
        :edit_keeping_time(place, letter) => if work.exists(place.path) {
          rewrite_keeping_time("work/{place.path}", letter.name)
        }
        :set_private(place, is_private) => if work.exists(place.path) {
          file_details.set_metadata(work, place.path, mode: if is_private { 0o600 } else { 0o644 })
        }
        :remove(place) => if work.exists(place.path) { work.remove(place.path) }
        :rest => wait(1m)
        :snapshot => _ = make()
        :snapshot_if_changed => if expected.keys().last() is some(last)
            and describe(last) == describe("work")
            and not io.exists("store/.linksnap-unfinished") {
          check_unchanged(last)
        } else {
          _ = check_changed()
        }
        :killed_snapshot(operation) => kill_make_at(operation)
      }

      if step is :snapshot | :snapshot_if_changed | :killed_snapshot(_) {
        for path in finished() { _ = expected.get_or_insert(path, describe("work")) }
      }
    }

    paths = finished()
    expect paths == expected.keys()
    for path, lines in expected { expect describe(path) == lines }
    for index in 1..paths.size { check_sharing(paths[index - 1], paths[index]) }
    check_listing()
  })
}
