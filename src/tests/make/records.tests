// Runs main on stores whose records can't be read.
import file_details
import io
import server/scenarios { main_host, run_command, wait, write_file }
import ../helpers/commands { check_unchanged, counts_of_make, hourly, make, name_of, snapshot_of }
import ../helpers/files { describe, make_unfinished }
import ../helpers/scenes { with_files }

// Makes a snapshot that has to ignore a record, and one more that has nothing to report. Returns
// what the first printed.
fn make_ignoring() -> Text {
  result = run_command("make work store")
  expect result.exit_code == 0 and result.stderr.starts_with("linksnap: ignored ")
  expect describe(snapshot_of(result.stdout)) == describe("work")
  expect describe(make()) == describe("work")
  result.stdout
}

test "a folder in place of a record of captures is ignored" with scenarios {
  with_files(
    [
      ("work/a", "new\n"),
      ("store/2020-01-01T000000Z/a", "old\n"),
      ("store/.linksnap/captures/2020-01-01T000000Z/x", "x"),
    ],
    () => { _ = make_ignoring() },
  )
}

test "a folder in place of a checkpoint is ignored" with scenarios {
  with_files(
    [
      ("work/a", "new\n"),
      ("store/.linksnap-unfinished/a", "old\n"),
      ("store/.linksnap/progress/intact", ""),
      ("store/.linksnap/progress/1/x", "x"),
    ],
    () => { _ = make_ignoring() },
  )
}

test "a store that can't be locked fails the run" with scenarios {
  with_files([("work/a", "new\n"), ("store/.linksnap", "not a folder\n")], () => {
    result = run_command("make work store")
    expect result.exit_code == 1 and result.stdout == "" and result.stderr.contains(".linksnap")
  })
}

// What's found in place of a record, or of a folder of them.
type Obstacle = closed_file | closed_folder | holds_closed_folder | pipe | link | broken_link

fn obstruct(name: Str, obstacle: Obstacle) {
  top = io.Folder.open_to_edit(".")
  path = "store/.linksnap/{name}"
  top.remove_tree(path)
  match obstacle {
    :closed_file => {
      write_file(path, "x")
      file_details.set_metadata(top, path, mode: 0)
    }
    :closed_folder => {
      write_file("{path}/x", "x")
      file_details.set_metadata(top, path, mode: 0)
    }
    :holds_closed_folder => {
      write_file("{path}/1/x", "x")
      file_details.set_metadata(top, "{path}/1", mode: 0)
    }
    :pipe => {
      file_details.make_pipe("pipe", 0o644)
      top.rename("pipe", path)
    }
    :link => file_details.make_symlink_below(top, path, "{"../".repeat(path.count("/"))}work")
    :broken_link => file_details.make_symlink_below(top, path, "nowhere")
  }
}

// Plays a scene in which one snapshot has been made, of a file at rest. It's passed that one's
// name.
fn with_one_recorded_file(scene: fn(Str)) {
  with_files([("work/a", "one")], () => {
    wait(1h)
    source = describe("work")
    scene(name_of(make()))
    expect describe("work") == source
  })
}

test "whatever keeps the captures from being read, files are compared instead" with scenarios {
  with_one_recorded_file(last => {
    obstacle = each(Obstacle.all)
    is_whole_folder = obstacle is not :holds_closed_folder and each(false, true)
    obstruct(if is_whole_folder { "captures" } else { "captures/{last}" }, obstacle)
    expect make_ignoring().ends_with(": 0 copied (0 B), 1 linked (1 compared)\n")
  })
}

test "an idle run ignores captures that it can't read, and replaces them" with scenarios {
  with_one_recorded_file(last => {
    obstacle = each(Obstacle.all)
    is_whole_folder = obstacle is not :holds_closed_folder and each(false, true)
    obstruct(if is_whole_folder { "captures" } else { "captures/{last}" }, obstacle)
    result = run_command(hourly)
    expect result.exit_code == 0 and result.stdout == "{last}: unchanged\n"
    expect result.stderr.starts_with("linksnap: ignored ")
    expect counts_of_make() == "0 copied (0 B), 1 linked (0 compared)"
  })
}

test "an idle run reports a damaged record once, even if it has no captures to put there"
    with scenarios {
  with_files([("work/a", "fresh")], () => {
    last = name_of(make())
    write_file("store/.linksnap/captures/{last}", "damaged")
    expect run_command(hourly).stderr.starts_with("linksnap: ignored ")
    check_unchanged(last)
  })
}

test "whatever keeps a run's progress from being read, it's continued" with scenarios {
  with_one_recorded_file(last => {
    make_unfinished("store/{last}")
    name = each("progress/1", "progress/intact", "progress")
    obstruct(name, each(Obstacle.all))

    // Without the mark, a failed sync may have damaged the leftovers.
    expect make_ignoring()
      .contains(if name == "progress/1" { "1 continued (1 compared)" } else { "1 copied" })
  })
}

test "a folder of records that can be listed but not entered is ignored" with scenarios {
  with_one_recorded_file(_ => {
    path = "store/.linksnap/{each("captures", "progress")}"
    file_details.set_metadata(io.Folder.open_to_edit("."), path, mode: each(0o600, 0o444))
    _ = make_ignoring()
  })
}

test "nothing that's in the way of a new record fails a run" with scenarios {
  with_one_recorded_file(_ => {
    obstruct(
      each("captures/2027-03-01T100001Z", "progress/1", "progress/intact"),
      each(Obstacle.all),
    )
    expect make() == "store/2027-03-01T100001Z"
    expect counts_of_make() == "0 copied (0 B), 1 linked (0 compared)"
  })
}

test "a record that can't even be removed is reported, and fails no run" with scenarios {
  with_one_recorded_file(last => {
    write_file("store/.linksnap/progress/1", "x")
    stuck: List<Text> = ["store/.linksnap/captures/{last}", "store/.linksnap/progress/1"]
    main_host().edit_disk(disk => { disk.denied = stuck })
    result = run_command("make work store")
    expect result.exit_code == 0 and result.stdout.ends_with("1 linked (1 compared)\n")
    expect result.stderr.contains("ignored") and result.stderr.contains("couldn't tidy up")
    expect counts_of_make() == "0 copied (0 B), 1 linked (0 compared)"
  })
}
