// Makes a snapshot while a file is being rewritten in place.
import io
import sim
import system { Disk }
import server/scenarios {
  HostProcess, read_file, run_command, set_disk_fault, start_command, wait, write_file,
}
import ../helpers/commands { finished, hourly, make, snapshot_of }
import ../helpers/faults { make_while }
import ../helpers/files {
  describe, make_unfinished, piece, rewrite_in_same_tick, rewrite_keeping_time,
}
import ../helpers/scenes { with_files, with_source }

// A file is known by its whole path once it's caught changing, which its name only is at the top.
const paths: List<Str> = ["a", "sub/deep/a"]

// Why the run first reads the file.
type Reading = to_copy | to_link | to_continue | to_skip_snapshot

// Puts a file in the source, and starts a run that's held up just before it reads that.
fn start_held_run(path: Str, contents: Str, reading: Reading) -> HostProcess {
  write_file("work/{path}", contents)
  if reading is not :to_copy {
    first = make()
    if reading is :to_continue { make_unfinished(first) }
  }

  set_disk_fault(:stalled("work/{path}"))
  process = start_command(if reading is :to_skip_snapshot { hourly } else { "make work store" })
  wait(1500ms)
  process
}

test "a file that's caught in a rewrite of a byte every 10 ms is kept once that's done"
    with scenarios {
  with_files([], () => {
    path = each(paths)
    process = start_held_run(path, "o".repeat(128), each(Reading.all))
    Disk.read_at.answer_next(:ok(0))  // So it's caught changing.
    set_disk_fault(:ok)
    file = io.Folder.open_to_edit("work").open_to_write(path)
    for at in 0..128 {
      file.write_at(at, "n")
      wait(10ms)
    }

    expect process.wait_for_exit(1m) == 0
    expect read_file("{snapshot_of(process.stdout())}/{path}") == "n".repeat(128)
  })
}

// Each turns a file of "o"s into one of "n"s, a byte at a time. A mapped one moves no timestamp.
table Writer   | writes: Size | pause: Duration | is_mapped: Bool {
  once         | 1            | 0s              | false
  brisk        | 20           | 100ms           | false
  hesitant     | 3            | 900ms           | false
  long         | 10           | 300ms           | false
  endless      | 30           | 200ms           | false
  endless_slow | 8            | 900ms           | false
  mapped       | 20           | 100ms           | true
  mapped_long  | 8            | 900ms           | true
}

fn Writer.write(self, path: Str, at: Size) {
  if @is_mapped {
    rewrite_in_same_tick("work/{path}", "n".repeat(at + 1) + "o".repeat(@writes - at - 1))
  } else {
    io.Folder.open_to_edit("work").open_to_write(path, durable: false).write_at(at, "n")
  }
}

// More file operations than a run makes between looking a file up and being done with it.
const file_operations = 45

test "a file whose rewrite begins while it's read is kept whole, or is left out if that goes on"
    with scenarios {
  set_time_limit(120s)
  with_files([], () => {
    (path, writer, reading) = (each(paths), each(Writer.all), each(Reading.all))
    (before, after) = ("o".repeat(writer.writes), "n".repeat(writer.writes))
    process = start_held_run(path, before, reading)
    reads = Disk.read_at.calls.size
    (_, first_write) = sim.pause_at_file_operation(
      each(1..=file_operations),
      1m,
      () => {
        set_disk_fault(:ok)
        wait(100ms)
      },
      _ => {
        // The calls include one that's held up here. A mapped write before the first can't be
        // caught.
        if Disk.read_at.calls.size - reads < if writer.is_mapped { 2 } else { 1 } { return none }
        writer.write(path, 0)
        some(Clock.monotonic())
      },
    )

    some(some(began)) = first_write else return
    for at in 1..writer.writes {
      wait(began + writer.pause * at - Clock.monotonic())
      writer.write(path, at)
    }

    duration = writer.pause * (writer.writes - 1)
    exit_code = process.wait_for_exit(max(4500ms - duration, 0s))
    kept = read_file("{snapshot_of(process.stdout())}/{path}")
    if exit_code == 3 {
      expect duration > 2s
        and kept is none
        and process.stderr().contains("left out \"work/{path}\"")
    } else {
      expect exit_code == 0 and (kept == before or kept == after and duration < 4s)
    }
  })
}

test "a file that's caught once costs a second, and other files wait for nothing" with scenarios {
  with_files([], () => {
    for name in ["a", "b", "c"] { write_file("work/{name}", "fresh") }
    _writer = io.open_to_write("work/c")
    is_caught = each(false, true)
    if is_caught { Disk.read_at.answer_next(:ok(0)) }
    began = Clock.monotonic()
    _ = make()
    expect (Clock.monotonic() - began).seconds() == if is_caught { 1 } else { 0 }
  })
}

test "a file that's caught once has to hold still for a second, whichever step caught it"
    with scenarios {
  with_files([], () => {
    sim.set_max_delay(0ms)
    process = start_held_run(each(paths), "fresh", each(Reading.all))
    Disk.read_at.answer_next(:ok(0))
    began = Clock.monotonic()
    set_disk_fault(:ok)
    expect process.wait_for_exit(1m) == 0 and (Clock.monotonic() - began).seconds() == 1
  })
}

test "a file that changes at any point of its copy is kept whole, old or new" with scenarios {
  // The change covers two pieces, and may leave the one before them alone.
  start = "s".repeat(each(0, piece))
  (before, after) = (start + "o".repeat(140_000), start + "n".repeat(140_000))
  with_source(() => {
    io.remove_tree("work/sub")
    write_file("work/a", before)
    is_fresh = each(false, true)
    if not is_fresh { wait(1h) }

    path = make_while(() => {
      if is_fresh {
        rewrite_in_same_tick("work/a", after)
      } else {
        rewrite_keeping_time("work/a", after)
      }
    })

    kept = read_file("{path}/a")
    expect kept == before or kept == after
    expect read_file("{make()}/a") == read_file("work/a")
  })
}

test "a file gets three seconds of tries, and then it's left out and the snapshot isn't complete"
    with scenarios {
  with_source(() => {
    // The file has been cut short each time that it's read.
    sim.set_max_delay(0ms)
    changes = each(60, 61)
    for _ in 0..changes { Disk.read_at.answer_next(:ok(0)) }

    if changes == 60 {
      began = Clock.monotonic()
      expect describe(make()) == describe("work")
      expect Clock.monotonic() - began >= 3s  // So a slow save has time to finish.
    } else {
      result = run_command("make work store")
      expect result.exit_code == 3 and result.stderr.contains("left out \"work/a\"")
      expect io.list_names("store/2027-03-01T090000Z.partial") == ["sub"]
      expect finished().is_empty()
    }
  })
}
