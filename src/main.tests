// These tests run the real main on a simulated machine.
import file_details
import io
import sim
import system { Disk, FileTime, Fs, FsError }
import unix { FileControl, FileInfo, Process }
import server/scenarios {
  CommandResult, main_host, move_clock, power_loss, read_file, run_command, set_disk_fault,
  start_command, wait, write_file,
}
import ./tests/helpers/commands { counts_of_make, finished, make, name_of, snapshot_of }
import ./tests/helpers/faults {
  kill_make_at, make_held_at, make_operations, make_while, run_failing_each_call,
  run_paused_at_each, set_free_bytes,
}
import ./tests/helpers/files {
  describe, is_shared, metadata, rewrite_in_same_tick, rewrite_keeping_time, unfinished,
}
import ./tests/helpers/scenes { with_source }

test "a snapshot is an ordinary folder, with the source's bytes, modes and times" with scenarios {
  with_source(() => {
    write_file("work/holes", concat([
      List.filled(300_000, u8(0)),
      "x",
      List.filled(300_000, u8(0)),
    ]))
    write_file("work/blank", "")
    io.make_folders("work/empty")
    file_details.make_symlink("a", at: "work/link")
    file_details.set_times("work/a", FileTime.from_seconds(-5, 7), FileTime.from_seconds(0))
    file_details.chmod("work/a", 0o4711)
    file_details.chown("work/a", 7, 8)
    file_details.chmod("work/sub", 0o555)

    expect run_command("make work store") == CommandResult {
      stdout: "2027-03-01T090000Z: 4 copied (585.9 KiB), 0 linked (0 compared)\n",
    }

    expect describe("store/2027-03-01T090000Z") == describe("work")
  })
}

test "an unchanged file is shared, and any change leaves the earlier copy alone" with scenarios {
  with_source(() => {
    wait(each(0s, 1h))
    first = make()
    before = describe(first)
    match each(0..6) {
      0 => write_file("work/a", "longer")
      1 => rewrite_keeping_time("work/a", "uno")
      2 => file_details.chmod("work/a", 0o600)
      3 => file_details.chown("work/a", none, 8)
      4 => file_details.set_times("work/a", FileTime.from_seconds(1), FileTime.from_seconds(1))
      else => {
        io.remove("work/a")
        write_file("work/a/inner", "one")
      }
    }

    second = make()
    expect describe(first) == before and describe(second) == describe("work")
    expect is_shared(first, second, "sub/b") and not is_shared(first, second, "a")
  })
}

test "a copy that someone has edited in the last snapshot isn't shared" with scenarios {
  with_source(() => {
    wait(each(0s, 1h))
    first = make()
    top = io.Folder.open_to_edit(".")
    match each(0..4) {
      0 => top.open_to_write("{first}/a").write_at(0, "eno")
      1 => rewrite_keeping_time("{first}/a", "longer")
      2 => file_details.set_metadata(top, "{first}/a", mode: 0o666)
      else => file_details.set_metadata(top, "{first}/a", user: 7)
    }

    edited = describe(first)
    expect describe(make()) == describe("work") and describe(first) == edited
  })
}

test "a file that was restored by a link gets a copy of its own, which later edits leave alone"
    with scenarios {
  with_source(() => {
    first = make()
    top = io.Folder.open_to_edit(".")
    top.remove("work/a")
    file_details.make_hard_link_in(top, "{first}/a", "work/a")
    if each(false, true) {
      top.make_folders("store/.linksnap-unfinished")
      file_details.make_hard_link_in(top, "{first}/a", "store/.linksnap-unfinished/a")
    }

    wait(each(0s, 1h))
    second = make()
    expect is_shared(second, make(), "a")
    top.open_to_write("work/a").write_at(0, "uno")
    expect top.read_text("{second}/a") == "one"
  })
}

test "a file that can't be linked is copied" with scenarios {
  with_source(() => {
    wait(each(0s, 1h))
    _ = make()
    reason = each(FsError.invalid, :denied, :missing)
    for _ in 0..4 { FileControl.link_in.answer_next(:failed(reason)) }
    expect describe(make()) == describe("work")
  })
}

test "an earlier snapshot that can't be read doesn't stop a new one" with scenarios {
  with_source(() => {
    first = make()
    part = each("", "/sub")
    file_details.set_metadata(io.Folder.open_to_edit("."), "{first}{part}", mode: 0)
    result = run_command("make work store")
    expect result.exit_code == 0 and result.stderr.contains("can't use an earlier copy")
    expect describe("store/2027-03-01T090001Z") == describe("work")
  })
}

test "whichever one call to the disk fails, no snapshot is harmed or wrongly called complete"
    with scenarios {
  with_source(() => {
    first = make()
    before = describe(first)
    rewrite_in_same_tick("work/a", "uno")
    file_details.make_symlink("a", at: "work/link")
    source = describe("work")

    result = run_failing_each_call(make_operations, "make work store")
    expect describe(first) == before and describe("work") == source
    if result.exit_code == 0 { expect finished().size == 2 }
    if result.exit_code == 3 { expect finished() == [first] }

    // An earlier copy that can't be read is only reported.
    if result.stderr.contains("{first}/") { expect result.exit_code == 0 }

    _ = make()
    for path in finished() { expect path == first or describe(path) == source }
  })
}

test "an edit in the same tick as the last capture is found, however much later" with scenarios {
  with_source(() => {
    write_file("work/a", "uno")
    wait(each(0s, 2900ms))
    first = make()
    rewrite_in_same_tick("work/a", "ein")
    wait(each(0s, 48h))
    second = make()
    expect read_file("{first}/a") == "uno" and read_file("{second}/a") == "ein"
  })
}

// Files are read in pieces of this size.
const piece = 128 * 1024

test "an edit of one byte in the same tick is found anywhere in a large file" with scenarios {
  size = each(2 * piece, 2 * piece + 1)
  at = each(0, piece - 1, piece, piece + 1, size - 2, size - 1)
  (before, after) = ("o".repeat(size), "o".repeat(at) + "n" + "o".repeat(size - at - 1))
  with_source(() => {
    write_file("work/a", before)
    first = make()
    rewrite_in_same_tick("work/a", after)
    second = make()
    expect read_file("{first}/a") == before and read_file("{second}/a") == after
    expect is_shared(second, make(), "a")
  })
}

test "a fresh file is compared until it has been captured once at rest" with scenarios {
  with_source(() => {
    wait(1h)
    write_file("work/a", "uno")
    expect counts_of_make() == "2 copied (6 B), 0 linked (0 compared)"
    wait(1h)
    expect counts_of_make() == "0 copied (0 B), 2 linked (1 compared)"
    expect counts_of_make() == "0 copied (0 B), 2 linked (0 compared)"
    expect io.list_names("store/.linksnap/captures").size == 1
  })
}

test "a file that was open for writing is compared, since a map can change it unseen"
    with scenarios {
  with_source(() => {
    wait(1h)
    writer = io.open_to_write("work/a")
    _ = make()
    rewrite_in_same_tick("work/a", "uno")
    (take writer).close()
    expect read_file("{make()}/a") == "uno"
  })
}

test "no lease is taken on a file that has just been written" with scenarios {
  with_source(() => {
    _ = make()
    expect FileInfo.has_writer_in never called
  })
}

test "without the last snapshot's captures, files are compared and still shared" with scenarios {
  with_source(() => {
    wait(1h)
    _ = make()
    last = make()
    captures = "store/.linksnap/captures/{name_of(last)}"
    match each(0..3) {
      0 => io.Folder.open_to_edit(".").remove_tree(last)
      1 => io.remove_tree("store/.linksnap")
      else => write_file(captures, "damaged")
    }

    expect counts_of_make() == "0 copied (0 B), 2 linked (2 compared)"
  })
}

test "without any captures, files are shared with the latest snapshot" with scenarios {
  with_source(() => {
    _ = make()
    write_file("work/a", "changed")
    last = make()
    io.remove_tree("store/.linksnap")
    expect is_shared(last, make(), "a")
  })
}

test "after the clock is set back, files are shared with the snapshot that was made last"
    with scenarios {
  with_source(() => {
    _ = make()
    move_clock(-48h)
    write_file("work/a", "changed")
    second = make()
    expect is_shared(second, make(), "a")
  })
}

test "a file that changes at any point of its copy is kept whole, old or new" with scenarios {
  // The change covers two pieces, and may leave the one before them alone.
  start = "s".repeat(each(0, piece))
  (before, after) = (start + "o".repeat(140_000), start + "n".repeat(140_000))
  with_source(() => {
    io.remove_tree("work/sub")
    write_file("work/a", before)
    is_fresh = each(false, true)
    if not is_fresh { wait(1h) }

    path = make_while(() => {
      if is_fresh {
        rewrite_in_same_tick("work/a", after)
      } else {
        rewrite_keeping_time("work/a", after)
      }
    })

    kept = read_file("{path}/a")
    expect kept == before or kept == after
    expect read_file("{make()}/a") == read_file("work/a")
  })
}

test "an entry that's replaced or renamed meanwhile is kept in one form or the other"
    with scenarios {
  with_source(() => {
    path = make_while(() => {
      io.rename("work/a", "work/z")
      io.remove_tree("work/sub")
      write_file("work/sub", "a file")
    })

    expect read_file("{path}/a") == "one" or read_file("{path}/z") == "one"
    expect read_file("{path}/sub") == "a file" or metadata("{path}/sub").kind is :folder
  })
}

test "a file that's renamed meanwhile is kept, even if another takes its old name" with scenarios {
  with_source(() => {
    write_file("work/log", "the day's entries")
    path = make_while(() => {
      io.rename("work/log", "work/log.1")
      write_file("work/log", "")
    })

    expect read_file("{path}/log") == "the day's entries"
      or read_file("{path}/log.1") == "the day's entries"
  })
}

test "a folder that's moved into one that's done is in the snapshot" with scenarios {
  with_source(() => {
    io.make_folders("work/archive")
    write_file("work/media/film", "film")
    for number in 0..50 { write_file("work/projects/acme/{number}", "x") }

    result = make_held_at("work/media/film", () => {
      io.rename("work/projects/acme", "work/archive/acme")
    })

    expect result
      == CommandResult { stdout: "2027-03-01T090000Z: 53 copied (60 B), 0 linked (0 compared)\n" }
    expect describe(finished()[0]) == describe("work")
  })
}

test "what the last look adds is shared, and its folder gets its mode and time back"
    with scenarios {
  with_source(() => {
    write_file("work/sub/project/c", "three")
    wait(1h)
    first = make()
    write_file("work/z", "last")
    io.rename("work/sub/project", "aside")
    result = make_held_at("work/z", () => {
      io.rename("aside", "work/sub/project")
      file_details.chmod("work/sub", 0o555)
    })

    expect result.stdout.ends_with("Z: 1 copied (4 B), 3 linked (0 compared)\n")
    expect describe(finished()[1]) == describe("work")
    expect is_shared(first, finished()[1], "sub/project/c")
  })
}

test "the last look reports nothing twice, and adds a file that has taken a pipe's name"
    with scenarios {
  with_source(() => {
    file_details.chmod("work/a", 0)
    file_details.make_pipe("work/sub/p", 0o644)
    file_details.make_pipe("work/sub/q", 0o644)
    write_file("work/z", "last")
    result = make_held_at("work/z", () => io.rename("work/sub/b", "work/sub/q"))
    expect result == CommandResult {
      exit_code: 3,
      stdout: "2027-03-01T090000Z.partial: 3 copied (10 B), 0 linked (0 compared), 1 left out\n",
      stderr: """
        linksnap: left out "work/a": access is denied
        linksnap: skipped the pipe work/sub/p
        linksnap: skipped the pipe work/sub/q

        """,
    }

    expect io.list_names("store/2027-03-01T090000Z.partial/sub") == ["b", "q"]
  })
}

test "a folder that has gone by the last look stays, and one that can't be listed is reported once"
    with scenarios {
  with_source(() => {
    write_file("work/sub/deep/c", "three")
    write_file("work/z", "last")
    write_file("outside/deep/secret", "secret")
    before = describe("work/sub")
    change = each(0..4)
    result = make_held_at("work/z", () => {
      if change == 0 { file_details.chmod("work/sub", 0) } else { io.remove_tree("work/sub") }
      if change == 1 { write_file("work/sub", "a file") }
      if change == 2 { file_details.make_symlink("../outside", at: "work/sub") }
    })

    expect describe("{snapshot_of(result.stdout)}/sub") == before
    if change == 0 {
      expect result.exit_code == 3
      expect result.stderr == "linksnap: left out \"work/sub\": access is denied\n"
    } else {
      expect result.exit_code == 0 and result.stderr == ""
    }
  })
}

test "a folder that's private at either look keeps all its entries private" with scenarios {
  with_source(() => {
    (first_mode, last_mode) = each((0o700, 0o755), (0o755, 0o700))
    below = each("", "/sub")
    top = io.Folder.open_to_edit(".")
    write_file("work/z/last", "last")
    file_details.set_metadata(top, "work{below}", mode: first_mode)
    result = make_held_at("work/z/last", () => {
      // The top is listed again before this is copied, so only the last look finds what follows.
      write_file("work/late", "late")
      set_disk_fault(:stalled("work/late"))
      wait(1s)
      file_details.set_metadata(top, "work{below}", mode: last_mode)
      write_file("work{below}/new", "new")
    })

    expect result.exit_code == 0 and read_file("{finished()[0]}{below}/new") == "new"
    expect metadata("{finished()[0]}{below}").mode == 0o700
  })
}

test "a name that arrives after its folder's last look isn't chased" with scenarios {
  with_source(() => {
    write_file("work/z", "last")
    result = make_held_at("work/z", () => {
      write_file("work/sub/late", "late")
      set_disk_fault(:stalled("work/sub/late"))
      wait(1s)
      write_file("work/sub/too-late", "too late")
    })

    expect result.exit_code == 0
    expect io.list_names("store/2027-03-01T090000Z/sub") == ["b", "late"]
  })
}

// Runs a snapshot, and replaces `folder` with the folder new as the run gets to work/sub/b.
fn make_while_replacing(folder: Path) -> CommandResult {
  make_held_at("work/sub/b", () => {
    io.rename(folder, "old")
    io.rename("new", folder)
    io.remove_tree("old")
  })
}

test "a folder that's replaced meanwhile is copied again" with scenarios {
  with_source(() => {
    for name in ["a", "b", "c"] {
      write_file("work/sub/{name}", "old")
      write_file("new/{name}", "new")
    }

    result = make_while_replacing("work/sub")
    expect io.list_names("store/2027-03-01T090000Z/sub") == ["a", "b", "c"]
    expect describe("{finished()[0]}/sub") == describe("work/sub")
    expect result
      == CommandResult { stdout: "2027-03-01T090000Z: 4 copied (12 B), 0 linked (0 compared)\n" }
  })
}

test "a source that's replaced meanwhile fails the run, and the next one continues it"
    with scenarios {
  with_source(() => {
    write_file("new/a", "one")
    write_file("new/sub/b", "two")
    result = make_while_replacing("work")
    expect result.exit_code == 1 and result.stderr.starts_with("linksnap: \"work\": ")
    expect finished().is_empty()
    expect describe(make()) == describe("work")
  })
}

test "a file and a symbolic link that swap places meanwhile are tried again" with scenarios {
  with_source(() => {
    io.remove_tree("work/sub")
    file_details.make_symlink("target", at: "work/link")
    path = make_while(() => {
      io.rename("work/a", "work/aside")
      io.rename("work/link", "work/a")
      io.rename("work/aside", "work/link")
    })

    for name in ["a", "link"] {
      expect metadata("{path}/{name}").kind is :link or read_file("{path}/{name}") == "one"
    }
  })
}

test "a file that becomes a pipe meanwhile is skipped, and the snapshot is still complete"
    with scenarios {
  with_source(() => {
    (result, _) = run_paused_at_each(make_operations, "make work store", () => {
      io.remove("work/a")
      file_details.make_pipe("work/a", 0o644)
    })

    expect result.exit_code == 0
    if result.stderr.contains("skipped the pipe") {
      expect io.list_names("store/2027-03-01T090000Z") == ["sub"]
    } else {
      expect read_file("store/2027-03-01T090000Z/a") == "one"
    }
  })
}

test "a file that's missing for a moment, as an editor saves it, is kept" with scenarios {
  with_source(() => {
    set_disk_fault(:stalled("work/a"))
    write_file("work/notes", "old")
    process = start_command("make work store")
    wait(1s)
    io.rename("work/notes", "work/notes~")
    set_disk_fault(:stalled("work/sub/b"))
    wait(1s)
    write_file("work/notes", "new")
    io.remove("work/notes~")
    set_disk_fault(:ok)
    expect process.wait_for_exit(1m) == 0
    expect read_file("{finished()[0]}/notes") == "new"
  })
}

test "a file is kept even if the name that it had for a moment has gone too" with scenarios {
  with_source(() => {
    // The run misses the file, then lists notes~ in its place, and is held up until that has gone.
    set_disk_fault(:stalled("work/a"))
    write_file("work/notes", "old")
    process = start_command("make work store")
    wait(1s)
    io.rename("work/notes", "work/notes~")
    write_file("work/b", "new too")
    set_disk_fault(:stalled("work/b"))
    wait(1s)
    write_file("work/notes", "new")
    io.remove("work/notes~")
    set_disk_fault(:ok)
    expect process.wait_for_exit(1m) == 0
    expect read_file("{finished()[0]}/notes") == "new"
  })
}

test "a snapshot is partial if a name has gone and its folder can't be listed again"
    with scenarios {
  with_source(() => {
    set_disk_fault(:stalled("work/a"))
    write_file("work/notes", "old")
    write_file("work/z", "last")
    process = start_command("make work store")
    wait(1s)
    io.rename("work/notes", "work/renamed")
    set_disk_fault(:stalled("work/z"))
    wait(1s)
    Fs.list.answer_next(:failed(:other))
    set_disk_fault(:ok)
    expect process.wait_for_exit(1m) == 3
    expect process.stderr().contains("left out \"work\"") and finished().is_empty()
  })
}

test "a name that's in all five listings and is never found is left out" with scenarios {
  with_source(() => {
    set_disk_fault(:stalled("work/a"))
    write_file("work/notes", "out of reach")
    write_file("work/z", "last")
    names = io.list_names("work")
    process = start_command("make work store")
    wait(1s)
    io.remove("work/notes")
    set_disk_fault(:stalled("work/z"))
    wait(1s)
    listings = each(4, 5)
    for _ in 1..listings { Fs.list.answer_next(:ok(names)) }
    set_disk_fault(:ok)
    if listings == 4 {
      expect process.wait_for_exit(1m) == 0
    } else {
      expect process.wait_for_exit(1m) == 3 and finished().is_empty()
      expect process.stderr() == "linksnap: left out \"work/notes\": no such file or folder\n"
    }
  })
}

test "a file gets three seconds of tries, and then it's left out and the snapshot isn't complete"
    with scenarios {
  with_source(() => {
    // The file has been cut short each time that it's read.
    sim.set_max_delay(0ms)
    changes = each(60, 61)
    for _ in 0..changes { Disk.read_at.answer_next(:ok(0)) }

    if changes == 60 {
      began = Clock.monotonic()
      expect describe(make()) == describe("work")
      expect Clock.monotonic() - began >= 3s  // So a slow save has time to finish.
    } else {
      result = run_command("make work store")
      expect result.exit_code == 3 and result.stderr.contains("left out \"work/a\"")
      expect io.list_names("store/2027-03-01T090000Z.partial") == ["sub"]
      expect finished().is_empty()
    }
  })
}

test "what can't be read is left out, and the next snapshot shares the rest" with scenarios {
  with_source(() => {
    file_details.chmod("work/sub", 0)
    expect run_command("make work store") == CommandResult {
      exit_code: 3,
      stdout: "2027-03-01T090000Z.partial: 1 copied (3 B), 0 linked (0 compared), 1 left out\n",
      stderr: "linksnap: left out \"work/sub\": access is denied\n",
    }

    file_details.chmod("work/sub", 0o755)
    second = make()
    expect finished() == [second] and describe(second) == describe("work")
    expect is_shared("store/2027-03-01T090000Z.partial", second, "a")
  })
}

test "folders whose names are the same to the store aren't merged" with scenarios {
  with_source(() => {
    write_file("work/Sub/c", "three")
    main_host().edit_disk(disk => { disk.ignores_case = true })
    result = run_command("make work store")
    expect read_file("{snapshot_of(result.stdout)}/Sub/c") == "three"
    expect result.exit_code == 3 and finished().is_empty()
  })
}

type Kind = file | folder | link

// Adds an entry to the source, which holds its own name.
fn add_original(name: Str, kind: Kind) {
  match kind {
    :file => write_file("work/{name}", name)
    :folder => write_file("work/{name}/in-{name}", name)
    :link => file_details.make_symlink_below(io.Folder.open_to_edit("work"), name, "to-{name}")
  }
}

test "of any two entries that the store takes for one, the first is whole and the second is left out"
    with scenarios {
  with_source(() => {
    add_original("X", each(Kind.all))
    wanted = describe("work")[1..]
    match each(0..3) {
      0 => {}
      1 => _ = make()
      else => io.Folder.open_to_edit(".").rename(make(), "store/.linksnap-unfinished")
    }

    add_original("x", each(Kind.all))
    main_host().edit_disk(disk => { disk.ignores_case = true })
    result = run_command("make work store")
    expect result.exit_code == 3
    expect result.stderr.starts_with("linksnap: left out \"store/.linksnap-unfinished/x\": ")
    expect describe(snapshot_of(result.stdout))[1..] == wanted
  })
}

test "a killed snapshot is continued, and follows what has changed since" with scenarios {
  with_source(() => {
    write_file("work/sub/c", "three")
    wait(1h)
    first = make()
    before = describe(first)
    write_file("work/a", "changed")
    write_file("work/new/d", "four")
    file_details.chmod("work/new", 0o555)
    wait(1h)

    operation = each(1..=make_operations)
    kill_make_at(operation)
    earlier = finished()
    if operation == make_operations { expect earlier.size == 2 }
    for path in earlier { expect path == first or describe(path) == describe("work") }

    // The leftovers of sub/b and sub/c are other names for the first snapshot's files.
    file_details.chmod("work/sub/b", 0o600)
    rewrite_keeping_time("work/sub/c", "drei!")
    file_details.chmod("work/new", 0o755)
    io.remove_tree("work/new")
    if each(false, true) { write_file("work/new", "a file") }
    io.remove("work/a")
    write_file("work/a/inner", "a folder")

    expect describe(make()) == describe("work") and describe(first) == before
    expect not io.exists("store/.linksnap-unfinished")
  })
}

test "what was copied before the disk filled up isn't copied again" with scenarios {
  with_source(() => {
    write_file("work/z", "z".repeat(5000))
    set_free_bytes(1000)
    expect run_command("make work store").exit_code == 1
    expect finished().is_empty() and run_command("list store").stdout.contains("unfinished")

    set_free_bytes(1_000_000)
    expect counts_of_make() == "1 copied (4.9 KiB), 0 linked, 2 continued (2 compared)"
    expect describe(finished()[0]) == describe("work")
  })
}

test "a write that's only refused as its file is closed, as on NFS, fails the run" with scenarios {
  with_source(() => {
    set_disk_fault(:stalled("work/a"))
    process = start_command("make work store")
    wait(1s)
    Disk.close.answer_next(:failed(:full))
    set_disk_fault(:ok)
    expect process.wait_for_exit(1m) == 1
    expect process.stderr().contains(".linksnap-unfinished/a") and finished().is_empty()
  })
}

test "a leftover link is made again, and a leftover whose original goes meanwhile is dropped"
    with scenarios {
  with_source(() => {
    file_details.make_symlink("a", at: "work/link")
    write_file("store/.linksnap-unfinished/notes", "stale")
    file_details.make_symlink("stale", at: "store/.linksnap-unfinished/link")
    write_file("work/notes", "doomed")

    set_disk_fault(:stalled("work/a"))
    process = start_command("make work store")
    wait(1s)
    io.remove("work/notes")
    set_disk_fault(:ok)
    expect process.wait_for_exit(1m) == 0
    expect describe(finished()[0])[1..] == describe("work")[1..]  // The top's time has moved.
  })
}

test "a read-only unfinished tree is continued, and loses a file whose original is now a pipe"
    with scenarios {
  with_source(() => {
    write_file("store/.linksnap-unfinished/pipe", "stale")
    file_details.chmod("store/.linksnap-unfinished", 0o555)
    file_details.make_pipe("work/pipe", 0o644)
    expect counts_of_make() == "2 copied (6 B), 0 linked (0 compared)"
    expect io.list_names("store/2027-03-01T090000Z") == ["a", "sub"]
  })
}

// Runs a snapshot that takes so long over its first file that a checkpoint follows it.
fn make_slowly() -> Int? {
  set_disk_fault(:stalled("work/a"), optional: true)
  process = start_command("make work store")
  wait(20s)
  set_disk_fault(:ok)
  process.wait_for_exit(1h)
}

test "files from before a checkpoint are continued unread, unless they've changed" with scenarios {
  with_source(() => {
    write_file("work/z", "z".repeat(5000))
    io.sync_tree("work")
    wait(1h)
    set_free_bytes(1000)
    expect make_slowly() == 1
    set_free_bytes(1_000_000)

    match each(0..4) {
      0 => expect counts_of_make() == "1 copied (4.9 KiB), 0 linked, 2 continued (1 compared)"
      1 => {
        power_loss()
        expect counts_of_make() == "2 copied (4.9 KiB), 0 linked, 1 continued (0 compared)"
      }
      2 => {
        rewrite_keeping_time("work/a", "uno")
        expect counts_of_make() == "2 copied (4.9 KiB), 0 linked, 1 continued (1 compared)"
      }
      else => {
        rewrite_keeping_time("store/.linksnap-unfinished/a", "uno")
        expect counts_of_make() == "2 copied (4.9 KiB), 0 linked, 1 continued (1 compared)"
      }
    }

    expect describe(finished()[0]) == describe("work")
    expect io.list_names("store/.linksnap/progress").is_empty()
  })
}

test "whatever stops a first snapshot, the one that continues it survives a power cut"
    with scenarios {
  with_source(() => {
    write_file("work/large", "l".repeat(5000))
    io.sync_tree("work")
    wait(1h)
    _ = simulate(make_slowly)
    path = make()
    power_loss()
    expect describe(path) == describe("work")
  })
}

test "what a failed sync lost isn't kept, even if the records have been deleted" with scenarios {
  with_source(() => {
    write_file("work/large", "l".repeat(5000))
    io.sync_tree("work")
    wait(1h)
    _ = simulate(except: [:power_loss], () => run_command("make work store"))
    io.remove_tree("store/.linksnap")
    path = make()
    power_loss()
    expect describe(path) == describe("work")
  })
}

test "an ordinary user owns the copies of a colleague's files, and still shares them"
    with scenarios {
  with_source(() => {
    file_details.chown("work/a", 1001, 50)
    file_details.chmod("work/a", 0o4775)
    file_details.chown("work", 1000, 0)
    file_details.chmod("work", 0o555)
    io.make_folders("store")
    file_details.chown("store", 1000, 0)
    main_host().edit_disk(disk => { disk.user = 1000 })

    paths = [1, 2].map(_ => {
      Process.user.answer_next(1000)
      make()
    })

    kept = metadata("{paths[0]}/a")
    expect (kept.user, kept.group, kept.mode) == (1000, 0, 0o755)
    expect metadata(paths[0]).mode == 0o555 and is_shared(paths[0], paths[1], "a")
  })
}

test "what's private in the source is never open to others, even while it's copied" with scenarios {
  with_source(() => {
    file_details.chmod("work/a", 0o600)
    file_details.chmod("work/sub", 0o700)
    _ = make_while(() => {
      for name in [".linksnap", ".linksnap-unfinished/a", ".linksnap-unfinished/sub"] {
        if io.Folder.open_to_read(".").exists("store/{name}") {
          expect (metadata("store/{name}").mode & 0o77) == 0
        }
      }
    })
  })
}

test "a new store is private" with scenarios {
  with_source(() => {
    _ = make()
    expect metadata("store").mode == 0o700
  })
}

test "at every moment a new store is private, and an old one and those above have their usual modes"
    with scenarios {
  with_source(() => {
    old_mode: Int? = each(none, 0o775)
    if old_mode is some(mode) {
      io.make_folders("backups/team/store")
      file_details.chmod("backups/team/store", mode)
    }

    (result, _) = run_paused_at_each(make_operations, "make work backups/team/store", () => {
      if io.exists("backups/team/store") {
        expect metadata("backups/team/store").mode == (old_mode else 0o700)
      }
    })

    expect result.exit_code == 0 and result.stderr == ""
    expect ["backups", "backups/team", "backups/team/store"].map(path => metadata(path).mode)
      == [0o755, 0o755, old_mode else 0o700]
    expect describe("backups/team/store/2027-03-01T090000Z") == describe("work")
  })
}

test "snapshots that are made in the same second get different dates" with scenarios {
  with_source(() => {
    expect [make(), make()] == ["store/2027-03-01T090000Z", "store/2027-03-01T090001Z"]
    io.make_folders("store/2027-03-01T090002Z.partial")
    expect make() == "store/2027-03-01T090003Z"
  })
}

test "a store inside the source isn't copied, and a source inside the store is refused"
    with scenarios {
  with_source(() => {
    // The first run lists the source before it makes the store, so only the second meets that.
    for date in ["2027-03-01T090000Z", "2027-03-01T090001Z"] {
      expect run_command("make work work/store").exit_code == 0
      expect io.list_names("work/store/{date}") == ["a", "sub"]
    }

    before = describe("work")
    expect run_command(each("make work work", "make work/sub work")) == CommandResult {
      exit_code: 1,
      stderr: "linksnap: the source is the store, or is inside it\n",
    }

    expect describe("work") == before
  })
}

test "whatever fails, a snapshot that's listed as complete is whole, and the earlier one is as it was"
    with scenarios {
  with_source(() => {
    first = make()
    before = describe(first)
    write_file("work/a", "changed")
    write_file("work/new/c", "three")
    io.sync_tree("work")

    result = simulate(() => run_command("make work store"))
    if result.exit_code == 0 { expect finished().size == 2 }
    _ = make()
    expect describe(first) == before
    for path in finished() { expect path == first or describe(path) == describe("work") }
  })
}

test "a second run is refused while the first is at work" with scenarios {
  with_source(() => {
    (first, second) =
      run_paused_at_each(make_operations, "make work store", () => run_command("make work store"))

    busy = "linksnap: another run is making a snapshot in this store\n"
    expect first.exit_code == 0
    expect second is none or second?.exit_code == 0 or second?.stderr == busy
    expect finished().size == if second?.exit_code == 0 { 2 } else { 1 }
    for path in finished() { expect describe(path) == describe("work") }
  })
}

test "a run whose records are deleted never changes a snapshot that another run has made"
    with scenarios {
  with_source(() => {
    (_, seen) = run_paused_at_each(make_operations, "make work store", () => {
      io.remove_tree("store/.linksnap")
      _ = run_command("make work store")
      finished().map(path => (path, describe(path)))
    })

    for (path, lines) in seen else [] { expect describe(path) == lines }
    _ = make()
    for path in finished() { expect describe(path) == describe("work") }
  })
}

test "a listing has each snapshot's state, and nothing else in the store" with scenarios {
  with_source(() => {
    write_file("store/2027-01-06T060053Z.partial/a", "")
    write_file("store/2027-01-05T060053Z/a", "")
    write_file("store/.linksnap-unfinished/a", "")
    write_file("store/2027-01-04T060053Z", "a file")
    write_file("store/notes/a", "")
    expect run_command("list store").stdout == """
      SNAPSHOT                    STATE       FILES    TOTAL    ALONE
      2027-01-05T060053Z          complete        1  4.0 KiB  4.0 KiB
      2027-01-06T060053Z.partial  partial         1  4.0 KiB  4.0 KiB
      .linksnap-unfinished        unfinished      1  4.0 KiB  4.0 KiB

      """
  })
}

test "a snapshot that can't be measured gets no figures, and the rest are listed" with scenarios {
  with_source(() => {
    write_file("store/2027-01-05T060053Z/private/a", "")
    write_file("store/2027-01-06T060053Z/a", "")
    file_details.chmod("store/2027-01-05T060053Z/private", 0)
    result = run_command("list store --bytes")
    expect result.exit_code == 3 and result.stderr.contains("private\": access is denied")
    expect result.stdout == """
      SNAPSHOT            STATE     FILES  TOTAL  ALONE
      2027-01-05T060053Z  complete      ?      ?      ?
      2027-01-06T060053Z  complete      1   4096   4096

      """
  })
}

test "a listing during a run never calls the unfinished snapshot complete" with scenarios {
  with_source(() => {
    _ = make_while(() => {
      for path in finished() { expect describe(path) == describe("work") }
    })
  })
}

test "mistakes on the command line" with scenarios {
  with_source(() => {
    expect run_command("list x")
      == CommandResult { exit_code: 1, stderr: "linksnap: \"x\": no such file or folder\n" }
    expect run_command("make x store").exit_code == 1 and not io.exists("store")
    expect run_command("list").exit_code == 2
    expect run_command("--help").stdout.contains("usage")
  })
}
