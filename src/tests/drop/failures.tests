// Drops snapshots while things go wrong.
import file_details
import io
import unix { FileControl }
import server/scenarios { power_loss, run_command, set_disk_fault, write_file }
import ../helpers/commands { finished, make, name_of }
import ../helpers/faults { drop_operations, run_failing_each_call, set_free_bytes, stop_at_each }
import ../helpers/files { bytes_held, describe }
import ../helpers/scenes { with_files }

// Plays a scene with three snapshots that share files. It's passed a command that drops the first
// two, and what each of the three holds, by its path.
fn with_snapshots(scene: fn(Str, Map<Text, List<Text>>)) {
  with_files([("work/sub/b", "two")], () => {
    file_details.chmod("work/sub", 0o555)
    write_file("work/a", "old")
    var paths: List<Text> = [make(), make()]
    write_file("work/a", "new")
    paths.push(make())
    going = paths[..2].map(path => name_of(path)).join(" ")
    scene("drop --store store --bytes {going}", Map.of(paths, path => (path, describe(path))))
  })
}

// Checks that whatever is listed as complete is whole, and that the next run clears up the rest.
fn check_recovery(wanted: Map<Text, List<Text>>) {
  staying = wanted.keys()[2]
  expect finished().has(staying)
  for path in finished() { expect describe(path) == wanted.get(path) }

  left = io.list_names("store").filter(name => name != ".linksnap" and "store/{name}" != staying)
  if not left.is_empty() {
    expect run_command("drop --store store {left.join(" ")}").exit_code == 0
  }

  expect io.list_names("store").size == 2 and describe(staying) == wanted.get(staying)
}

test "whatever fails, no partly deleted snapshot is listed as complete" with scenarios {
  with_snapshots((command, wanted) => {
    result = simulate(() => run_command(command))
    power_loss()
    if result.exit_code == 0 { expect io.list_names("store").size == 2 }
    check_recovery(wanted)
  })
}

test "a killed drop, and then any failure of the one that carries on, harms no listed snapshot"
    with scenarios {
  with_snapshots((_, wanted) => {
    // This is what a kill leaves if it comes just after the rename.
    path = wanted.keys()[0]
    io.Folder.open_to_edit(".").rename(path, "{path}.dropping", durable: false)
    _ = simulate(() => run_command("drop --store {path.replace("/", " ")}.dropping"))
    power_loss()
    check_recovery(wanted)
  })
}

test "a kill or a power cut at any point of a drop harms no listed snapshot" with scenarios {
  with_snapshots((command, wanted) => {
    stop_at_each(drop_operations, command)
    check_recovery(wanted)
  })
}

test "whichever one call to the disk fails, what's reported as freed has come back" with scenarios {
  with_snapshots((command, wanted) => {
    held = bytes_held(["store"])
    result = run_failing_each_call(drop_operations, command)
    freed = held - bytes_held(["store"])
    expect result.stdout.ends_with(" {finished().size} kept, {freed} freed\n")
      or result.stdout == "" and freed == 0
    expect result.exit_code == if result.stdout.contains("2 dropped") { 0 } else { 1 }
    check_recovery(wanted)
  })
}

test "a drop works on a full disk, with or without the records" with scenarios {
  with_snapshots((command, wanted) => {
    if each(false, true) { io.remove_tree("store/.linksnap") }
    set_free_bytes(0)
    set_disk_fault(:full, optional: true)
    result = run_command(command)
    expect result.exit_code == 0 and result.stderr == "" and finished() == wanted.keys()[2..]
  })
}

test "a snapshot that there's no room to rename is tried again after the others" with scenarios {
  with_snapshots((command, wanted) => {
    refusals = each(1, 3)
    for _ in 0..refusals { FileControl.rename_new_in.answer_next(:failed(:full)) }
    result = run_command(command)
    if refusals == 1 {
      expect result.exit_code == 0 and result.stderr == "" and finished().size == 1
    } else {
      expect result.exit_code == 1 and result.stdout.contains("1 dropped, 2 kept")
    }

    check_recovery(wanted)
  })
}
