// Continues a run that was killed, lost power or filled the disk.
import file_details
import io
import server/scenarios { power_loss, run_command, set_disk_fault, start_command, wait, write_file }
import ../helpers/commands { check_beside_old_snapshot, counts_of_make, finished, make }
import ../helpers/faults { kill_make_at, make_operations, set_free_bytes }
import ../helpers/files { describe, rewrite_keeping_time, unfinished }
import ../helpers/scenes { with_files, with_source }

test "a killed snapshot is continued, and follows what has changed since" with scenarios {
  with_source(() => {
    write_file("work/sub/c", "three")
    wait(1h)
    first = make()
    before = describe(first)
    write_file("work/a", "changed")
    write_file("work/new/d", "four")
    file_details.chmod("work/new", 0o555)
    wait(1h)

    operation = each(1..=make_operations)
    kill_make_at(operation)
    earlier = finished()
    if operation == make_operations { expect earlier.size == 2 }
    for path in earlier { expect path == first or describe(path) == describe("work") }

    // The leftovers of sub/b and sub/c are other names for the first snapshot's files.
    file_details.chmod("work/sub/b", 0o600)
    rewrite_keeping_time("work/sub/c", "drei!")
    file_details.chmod("work/new", 0o755)
    io.remove_tree("work/new")
    if each(false, true) { write_file("work/new", "a file") }
    io.remove("work/a")
    write_file("work/a/inner", "a folder")

    expect describe(make()) == describe("work") and describe(first) == before
    expect not io.exists("store/.linksnap-unfinished")
  })
}

test "what was copied before the disk filled up isn't copied again" with scenarios {
  with_source(() => {
    write_file("work/z", "z".repeat(5000))
    set_free_bytes(1000)
    expect run_command("make work store").exit_code == 1
    expect finished().is_empty() and run_command("list store").stdout.contains("unfinished")

    set_free_bytes(1_000_000)
    expect counts_of_make() == "1 copied (4.9 KiB), 0 linked, 2 continued (2 compared)"
    expect describe(finished()[0]) == describe("work")
  })
}

test "a leftover link is made again, and a leftover whose original goes meanwhile is dropped"
    with scenarios {
  with_source(() => {
    file_details.make_symlink("a", at: "work/link")
    write_file("store/.linksnap-unfinished/notes", "stale")
    file_details.make_symlink("stale", at: "store/.linksnap-unfinished/link")
    write_file("work/notes", "doomed")

    set_disk_fault(:stalled("work/a"))
    process = start_command("make work store")
    wait(1s)
    io.remove("work/notes")
    set_disk_fault(:ok)
    expect process.wait_for_exit(1m) == 0
    expect describe(finished()[0])[1..] == describe("work")[1..]  // The top's time has moved.
  })
}

test "a read-only unfinished tree is continued, and loses a file whose original is now a pipe"
    with scenarios {
  with_source(() => {
    write_file("store/.linksnap-unfinished/pipe", "stale")
    file_details.chmod("store/.linksnap-unfinished", 0o555)
    file_details.make_pipe("work/pipe", 0o644)
    expect counts_of_make() == "2 copied (6 B), 0 linked (0 compared)"
    expect io.list_names("store/2027-03-01T090000Z") == ["a", "sub"]
  })
}

// Runs a snapshot that takes so long over its first file that a checkpoint follows it.
fn make_slowly() -> Int? {
  set_disk_fault(:stalled("work/a"), optional: true)
  process = start_command("make work store")
  wait(20s)
  set_disk_fault(:ok)
  process.wait_for_exit(1h)
}

test "files from before a checkpoint are continued unread, unless they've changed" with scenarios {
  with_source(() => {
    write_file("work/z", "z".repeat(5000))
    io.sync_tree("work")
    wait(1h)
    set_free_bytes(1000)
    expect make_slowly() == 1
    set_free_bytes(1_000_000)

    match each(0..4) {
      0 => expect counts_of_make() == "1 copied (4.9 KiB), 0 linked, 2 continued (1 compared)"
      1 => {
        power_loss()
        expect counts_of_make() == "2 copied (4.9 KiB), 0 linked, 1 continued (0 compared)"
      }
      2 => {
        rewrite_keeping_time("work/a", "uno")
        expect counts_of_make() == "2 copied (4.9 KiB), 0 linked, 1 continued (1 compared)"
      }
      else => {
        rewrite_keeping_time("store/.linksnap-unfinished/a", "uno")
        expect counts_of_make() == "2 copied (4.9 KiB), 0 linked, 1 continued (1 compared)"
      }
    }

    expect describe(finished()[0]) == describe("work")
    expect io.list_names("store/.linksnap/progress").is_empty()
  })
}

test "whatever stops a first snapshot, the one that continues it survives a power cut"
    with scenarios {
  with_source(() => {
    write_file("work/large", "l".repeat(5000))
    io.sync_tree("work")
    wait(1h)
    _ = simulate(make_slowly)
    path = make()
    power_loss()
    expect describe(path) == describe("work")
  })
}

test "what a failed sync lost isn't kept, even if the records have been deleted" with scenarios {
  with_source(() => {
    write_file("work/large", "l".repeat(5000))
    io.sync_tree("work")
    wait(1h)
    _ = simulate(except: [:power_loss], () => run_command("make work store"))
    io.remove_tree("store/.linksnap")
    path = make()
    power_loss()
    expect describe(path) == describe("work")
  })
}

test "drop refuses the unfinished snapshot, and make continues it" with scenarios {
  with_files(
    [
      ("work/docs/notes", "v2\n"),
      ("work/docs/report", "report\n"),
      ("work/video/clip", "clip\n"),
      ("work/plan/a", "a\n"),
      ("store/.linksnap-unfinished/docs/notes", "v1\n"),
      ("store/.linksnap-unfinished/video/film", "the start of a film"),
      ("store/.linksnap-unfinished/video/cuts/1", "1\n"),
      ("store/.linksnap-unfinished/plan", "was a file\n"),
    ],
    () => {
      // One block, as on a real disk.
      write_file("store/2020-01-01T000000Z/gone", "o".repeat(4096))
      result = run_command("drop --store store .linksnap-unfinished")
      expect result.exit_code == 1 and result.stdout == ""
      expect result.stderr.contains(".linksnap-unfinished")
      check_beside_old_snapshot()
    },
  )
}
