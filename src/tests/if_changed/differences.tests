// What --if-changed takes for a change, and what an idle run records.
import file_details
import io
import system { FileTime }
import unix { Process }
import server/scenarios { CommandResult, main_host, move_clock, run_command, wait, write_file }
import ../helpers/acls { main_with_acls, main_with_acls_in_source, set_acl, shuts_one_out }
import ../helpers/commands {
  check_changed, check_unchanged, counts_of, counts_of_make, finished, hourly, make, name_of,
  snapshot_of,
}
import ../helpers/faults { set_free_bytes }
import ../helpers/files { describe, metadata, rewrite_in_same_tick, rewrite_keeping_time }
import ../helpers/scenes { with_files, with_source }

// Plays a scene with a source that has files, folders and a symbolic link.
fn with_every_kind(scene: fn()) {
  with_source(() => {
    io.make_folders("work/sub/empty")
    file_details.make_symlink("b", at: "work/sub/link")
    scene()
  })
}

// Plays a scene in which one snapshot has been made, of files that were fresh or at rest. It's
// passed that one's path.
fn with_snapshot_of_every_kind(scene: fn(Str)) {
  with_every_kind(() => {
    wait(each(0s, 1h))
    scene(make())
  })
}

// Makes a change, and puts back the modification times of these paths.
fn keeping_times<E>(paths: [Str], change: fn() fails E) {
  times = paths.map(path => metadata(path).modified)
  change()
  for at, path in paths {
    file_details.set_metadata(io.Folder.open_to_edit("."), path, modified: times[at])
  }
}

test "--if-changed adds a snapshot only after a change, and plain make always does" with scenarios {
  with_files([], () => {
    write_file("work/a", "one\n")
    write_file("work/sub/b", "two\n")
    write_file("store/2020-01-01T000000Z/gone", "old\n".repeat(1024))  // It takes 4 KiB.
    count = "drop --store store 2020-01-01T000000Z --dry-run"

    check_unchanged(check_changed())
    expect run_command(count).stdout
      == "drop 2020-01-01T000000Z\n1 dropped, 1 kept, 8.0 KiB freed (dry run)\n"

    write_file("work/sub/c", "three\n")
    expect run_command("make --if-changed work store")
      == CommandResult { stdout: "2027-03-01T090001Z: 1 copied (6 B), 2 linked (2 compared)\n" }
    _ = make()
    expect run_command(count).stdout
      == "drop 2020-01-01T000000Z\n1 dropped, 3 kept, 8.0 KiB freed (dry run)\n"
  })
}

test "--if-changed is refused where plain make is, and no other command takes it" with scenarios {
  with_snapshot_of_every_kind(_ => {
    (operands, has_lock) =
      each(("nowhere store", false), ("store store", false), ("work store", true))
    _lock = if has_lock { some(io.lock("store/")) } else { none }
    result = run_command("make {operands} --if-changed")
    expect result.exit_code == 1 and result == run_command("make {operands}")

    for command in ["list store", "prune --store store --last 1", "drop --store store x"] {
      refused = run_command("{command} --if-changed")
      expect refused.exit_code == 2 and refused.stdout == ""
      expect refused.stderr.contains("if-changed")
    }
  })
}

test "another mode, owner, group or time is a change, in any kind of entry or in its copy"
    with scenarios {
  with_snapshot_of_every_kind(first => {
    below = each("", "/a", "/sub", "/sub/b", "/sub/empty", "/sub/link")
    path = "{each("work", first)}{below}"
    top = io.Folder.open_to_edit(".")
    match each(0..if below == "/sub/link" { 3 } else { 4 }) {
      0 => file_details.set_metadata(top, path, user: 7)
      1 => file_details.set_metadata(top, path, group: 7)
      2 => file_details.set_metadata(top, path, modified: FileTime.from_seconds(5))
      else => file_details.set_metadata(top, path, mode: 0o750)
    }

    check_unchanged(check_changed())
  })
}

test "another name, content or target is a change, even if no modification time moves"
    with scenarios {
  with_snapshot_of_every_kind(_ => {
    change = each(0..10)
    keeping_times(["work/sub", "work/sub/link"], () => match change {
      0 => rewrite_keeping_time("work/sub/b", "dos")
      1 => write_file("work/sub/c", "")
      2 => io.make_folders("work/sub/c")
      3 => file_details.make_symlink("b", at: "work/sub/c")
      4 => io.remove("work/sub/b")
      5 => io.remove("work/sub/empty")
      6 => io.rename("work/sub/b", "work/sub/B")
      7 => {
        io.remove("work/sub/link")
        file_details.make_symlink("c", at: "work/sub/link")
      }
      8 => {
        io.remove("work/sub/link")
        write_file("work/sub/link", "b")
      }
      else => {
        io.remove("work/sub/b")
        file_details.make_pipe("work/sub/b", 0o644)
      }
    })

    result = run_command(hourly)
    expect result.exit_code == 0 and finished().size == 2
    expect describe(finished()[1]) == describe("work").filter(line => not line.contains(" pipe "))
    check_unchanged(finished()[1])
  })
}

test "an edit in the same tick as the capture is a change, however many idle runs came first"
    with scenarios {
  with_every_kind(() => {
    first = make()
    for _ in 0..each(0, 2) { check_unchanged(first) }
    rewrite_in_same_tick("work/a", "uno")
    wait(each(0s, 48h))
    _ = check_changed()
  })
}

test "what a snapshot doesn't keep isn't a change" with scenarios {
  with_snapshot_of_every_kind(first => {
    match each(0..4) {
      0 => keeping_times(["work/sub"], () => file_details.make_pipe("work/sub/pipe", 0o644))
      1 => rewrite_keeping_time("work/a", "one")
      2 => keeping_times(["work", "work/a"], () => io.save("work/a", "one"))
      else => io.remove_tree("store/.linksnap")
    }

    check_unchanged(first)
  })
}

test "a store inside the source isn't a change, even just after it's made" with scenarios {
  with_every_kind(() => {
    wait(1h)
    command = "make work {each("work/store", "work/sub/new/store")} --if-changed"
    expect run_command(command).stdout.starts_with("2027-03-01T100000Z: 2 copied")
    wait(1h)
    expect run_command(command) == CommandResult { stdout: "2027-03-01T100000Z: unchanged\n" }
  })
}

test "an owner that an ordinary user can't keep isn't a change" with scenarios {
  with_every_kind(() => {
    io.make_folders("store")
    file_details.chown("store", 1000, 0)
    main_host().edit_disk(disk => { disk.user = 1000 })
    Process.user.answer_next(1000)
    first = make()
    expect metadata("{first}/a").user == 1000 and metadata("work/a").user == 0
    Process.user.answer_next(1000)
    check_unchanged(first)
  })
}

test "--if-changed adds a snapshot after a partial one, and continues an unfinished one"
    with scenarios {
  with_snapshot_of_every_kind(first => {
    if each(false, true) {
      io.Folder.open_to_edit(".").rename(first, "{first}.partial")
    } else {
      io.make_folders("store/.linksnap-unfinished")
    }

    check_unchanged(check_changed())
    expect not io.exists("store/.linksnap-unfinished")
  })
}

test "if something can't be read, --if-changed adds a snapshot with plain make's messages"
    with scenarios {
  with_snapshot_of_every_kind(first => {
    twin = snapshot_of(run_command("make work twin").stdout, store: "twin")
    name = each("a", "sub")
    is_in_source = each(false, true)
    unreadable: List<Text> = if is_in_source {
      ["work/{name}"]
    } else {
      ["{first}/{name}", "{twin}/{name}"]
    }

    main_host().edit_disk(disk => { disk.denied = unreadable })

    result = run_command(hourly)
    plain = run_command("make work twin")
    expect result.exit_code == if is_in_source { 3 } else { 0 }
    expect counts_of(result.stdout) == counts_of(plain.stdout)
    expect result.stderr.contains(unreadable[0])
    expect result.stderr == plain.stderr.replace(twin, first)
  })
}

test "--if-changed gives a file that was restored by a link a copy of its own" with scenarios {
  with_snapshot_of_every_kind(first => {
    keeping_times(["work"], () => {
      io.remove("work/a")
      file_details.make_hard_link_in(io.Folder.open_to_edit("."), "{first}/a", "work/a")
    })

    check_unchanged(check_changed())
  })
}

test "--if-changed compares the source with the snapshot that make would share with"
    with scenarios {
  with_snapshot_of_every_kind(first => {
    move_clock(-48h)
    rewrite_keeping_time("work/a", "uno")
    second = check_changed()
    check_unchanged(second)

    expect run_command("drop --store {second.replace("/", " ")}").exit_code == 0
    rewrite_keeping_time("work/a", "one")
    check_unchanged(first)
  })
}

test "an idle run doesn't wait for a free date" with scenarios {
  with_snapshot_of_every_kind(_ => {
    began = Clock.monotonic()
    expect run_command(hourly).stdout.ends_with(": unchanged\n")
    expect Clock.monotonic() - began < 100ms
  })
}

test "what an idle run has compared at rest isn't compared again, and later edits still count"
    with scenarios {
  with_snapshot_of_every_kind(first => {
    rewrite_keeping_time("work/a", "one")
    if each(false, true) { io.remove_tree("store/.linksnap") }
    wait(1h)
    check_unchanged(first)

    // The next has nothing to record.
    record = "store/.linksnap/captures/{name_of(first)}"
    saved = metadata(record).changed
    wait(1h)
    check_unchanged(first)
    expect metadata(record).changed == saved

    if each(false, true) {
      expect counts_of_make() == "0 copied (0 B), 2 linked (0 compared)"
    } else {
      rewrite_keeping_time("work/a", "uno")
      _ = check_changed()
    }
  })
}

test "an idle run doesn't vouch for a file that's open for writing" with scenarios {
  with_every_kind(() => {
    first = make()
    wait(1h)
    writer = io.open_to_write("work/a")
    check_unchanged(first)
    rewrite_in_same_tick("work/a", "uno")
    (take writer).close()
    _ = check_changed()
  })
}

test "an idle run works on a full disk, and keeps the captures that it can't renew" with scenarios {
  with_every_kind(() => {
    wait(1h)
    first = make()
    rewrite_keeping_time("work/a", "one")
    wait(1h)
    set_free_bytes(0)
    result = run_command(hourly)
    expect result.exit_code == 0 and "store/{result.stdout}" == "{first}: unchanged\n"
    expect result.stderr.starts_with("linksnap: couldn't update the records: ")

    set_free_bytes(1_000_000)
    expect counts_of_make() == "0 copied (0 B), 2 linked (1 compared)"
  })
}

// Makes a snapshot of an entry with an ACL, and then changes only that ACL. Returns the snapshot's
// path.
fn make_and_change_acl() -> Text {
  write_file("work/sub/b", "two")
  (path, kind) = each(("work", "access"), ("work/sub", "default"), ("work/sub/b", "access"))
  set_acl(path, kind, shuts_one_out)
  first = make()
  check_unchanged(first)

  var shuts_another_out = copy shuts_one_out
  shuts_another_out[16] += 1
  set_acl(path, kind, shuts_another_out)
  first
}

test "another ACL counts as a change" with scenarios {
  scenarios.run(main_with_acls, autostart: false, () => {
    _ = make_and_change_acl()
    check_unchanged(check_changed())
  })
}

test "in a store without ACLs, another ACL doesn't count as a change" with scenarios {
  scenarios.run(main_with_acls_in_source, autostart: false, () => {
    check_unchanged(make_and_change_acl())
  })
}
