// Entries that are renamed, replaced or removed while their folder is being copied.
import file_details
import io
import system { Fs }
import server/scenarios {
  CommandResult, read_file, set_disk_fault, start_command, wait, write_file,
}
import ../helpers/commands { finished, make }
import ../helpers/faults { make_held_at, make_operations, make_while, run_paused_at_each }
import ../helpers/files { describe, metadata }
import ../helpers/scenes { with_source }

test "an entry that's replaced or renamed meanwhile is kept in one form or the other"
    with scenarios {
  with_source(() => {
    path = make_while(() => {
      io.rename("work/a", "work/z")
      io.remove_tree("work/sub")
      write_file("work/sub", "a file")
    })

    expect read_file("{path}/a") == "one" or read_file("{path}/z") == "one"
    expect read_file("{path}/sub") == "a file" or metadata("{path}/sub").kind is :folder
  })
}

test "a file that's renamed meanwhile is kept, even if another takes its old name" with scenarios {
  with_source(() => {
    write_file("work/log", "the day's entries")
    path = make_while(() => {
      io.rename("work/log", "work/log.1")
      write_file("work/log", "")
    })

    expect read_file("{path}/log") == "the day's entries"
      or read_file("{path}/log.1") == "the day's entries"
  })
}

// Runs a snapshot, and replaces `folder` with the folder new as the run gets to work/sub/b.
fn make_while_replacing(folder: Path) -> CommandResult {
  make_held_at("work/sub/b", () => {
    io.rename(folder, "old")
    io.rename("new", folder)
    io.remove_tree("old")
  })
}

test "a folder that's replaced meanwhile is copied again" with scenarios {
  with_source(() => {
    for name in ["a", "b", "c"] {
      write_file("work/sub/{name}", "old")
      write_file("new/{name}", "new")
    }

    result = make_while_replacing("work/sub")
    expect io.list_names("store/2027-03-01T090000Z/sub") == ["a", "b", "c"]
    expect describe("{finished()[0]}/sub") == describe("work/sub")
    expect result
      == CommandResult { stdout: "2027-03-01T090000Z: 4 copied (12 B), 0 linked (0 compared)\n" }
  })
}

test "a source that's replaced meanwhile fails the run, and the next one continues it"
    with scenarios {
  with_source(() => {
    write_file("new/a", "one")
    write_file("new/sub/b", "two")
    result = make_while_replacing("work")
    expect result.exit_code == 1 and result.stderr.starts_with("linksnap: \"work\": ")
    expect finished().is_empty()
    expect describe(make()) == describe("work")
  })
}

test "a file and a symbolic link that swap places meanwhile are tried again" with scenarios {
  with_source(() => {
    io.remove_tree("work/sub")
    file_details.make_symlink("target", at: "work/link")
    path = make_while(() => {
      io.rename("work/a", "work/aside")
      io.rename("work/link", "work/a")
      io.rename("work/aside", "work/link")
    })

    for name in ["a", "link"] {
      expect metadata("{path}/{name}").kind is :link or read_file("{path}/{name}") == "one"
    }
  })
}

test "a file that becomes a pipe meanwhile is skipped, and the snapshot is still complete"
    with scenarios {
  with_source(() => {
    (result, _) = run_paused_at_each(make_operations, "make work store", () => {
      io.remove("work/a")
      file_details.make_pipe("work/a", 0o644)
    })

    expect result.exit_code == 0
    if result.stderr.contains("skipped the pipe") {
      expect io.list_names("store/2027-03-01T090000Z") == ["sub"]
    } else {
      expect read_file("store/2027-03-01T090000Z/a") == "one"
    }
  })
}

test "a file that's missing for a moment, as an editor saves it, is kept" with scenarios {
  with_source(() => {
    set_disk_fault(:stalled("work/a"))
    write_file("work/notes", "old")
    process = start_command("make work store")
    wait(1s)
    io.rename("work/notes", "work/notes~")
    set_disk_fault(:stalled("work/sub/b"))
    wait(1s)
    write_file("work/notes", "new")
    io.remove("work/notes~")
    set_disk_fault(:ok)
    expect process.wait_for_exit(1m) == 0
    expect read_file("{finished()[0]}/notes") == "new"
  })
}

test "a file is kept even if the name that it had for a moment has gone too" with scenarios {
  with_source(() => {
    // The run misses the file, then lists notes~ in its place, and is held up until that has gone.
    set_disk_fault(:stalled("work/a"))
    write_file("work/notes", "old")
    process = start_command("make work store")
    wait(1s)
    io.rename("work/notes", "work/notes~")
    write_file("work/b", "new too")
    set_disk_fault(:stalled("work/b"))
    wait(1s)
    write_file("work/notes", "new")
    io.remove("work/notes~")
    set_disk_fault(:ok)
    expect process.wait_for_exit(1m) == 0
    expect read_file("{finished()[0]}/notes") == "new"
  })
}

test "a snapshot is partial if a name has gone and its folder can't be listed again"
    with scenarios {
  with_source(() => {
    set_disk_fault(:stalled("work/a"))
    write_file("work/notes", "old")
    write_file("work/z", "last")
    process = start_command("make work store")
    wait(1s)
    io.rename("work/notes", "work/renamed")
    set_disk_fault(:stalled("work/z"))
    wait(1s)
    Fs.list.answer_next(:failed(:other))
    set_disk_fault(:ok)
    expect process.wait_for_exit(1m) == 3
    expect process.stderr().contains("left out \"work\"") and finished().is_empty()
  })
}

test "a name that's in all five listings and is never found is left out" with scenarios {
  with_source(() => {
    set_disk_fault(:stalled("work/a"))
    write_file("work/notes", "out of reach")
    write_file("work/z", "last")
    names = io.list_names("work")
    process = start_command("make work store")
    wait(1s)
    io.remove("work/notes")
    set_disk_fault(:stalled("work/z"))
    wait(1s)
    listings = each(4, 5)
    for _ in 1..listings { Fs.list.answer_next(:ok(names)) }
    set_disk_fault(:ok)
    if listings == 4 {
      expect process.wait_for_exit(1m) == 0
    } else {
      expect process.wait_for_exit(1m) == 3 and finished().is_empty()
      expect process.stderr() == "linksnap: left out \"work/notes\": no such file or folder\n"
    }
  })
}
