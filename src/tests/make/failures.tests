// Makes a snapshot on a disk whose calls fail.
import file_details
import io
import system { Disk }
import server/scenarios { run_command, set_disk_fault, start_command, wait, write_file }
import ../helpers/commands { finished, make }
import ../helpers/faults { make_operations, run_failing_each_call }
import ../helpers/files { describe, rewrite_in_same_tick }
import ../helpers/scenes { with_source }

test "whichever one call to the disk fails, no snapshot is harmed or wrongly called complete"
    with scenarios {
  with_source(() => {
    first = make()
    before = describe(first)
    rewrite_in_same_tick("work/a", "uno")
    file_details.make_symlink("a", at: "work/link")
    source = describe("work")

    result = run_failing_each_call(make_operations, "make work store")
    expect describe(first) == before and describe("work") == source
    if result.exit_code == 0 { expect finished().size == 2 }
    if result.exit_code == 3 { expect finished() == [first] }

    // An earlier copy that can't be read is only reported.
    if result.stderr.contains("{first}/") { expect result.exit_code == 0 }

    _ = make()
    for path in finished() { expect path == first or describe(path) == source }
  })
}

test "whatever fails, a snapshot that's listed as complete is whole, and the earlier one is as it was"
    with scenarios {
  with_source(() => {
    first = make()
    before = describe(first)
    write_file("work/a", "changed")
    write_file("work/new/c", "three")
    io.sync_tree("work")

    result = simulate(() => run_command("make work store"))
    if result.exit_code == 0 { expect finished().size == 2 }
    _ = make()
    expect describe(first) == before
    for path in finished() { expect path == first or describe(path) == describe("work") }
  })
}

test "a write that's only refused as its file is closed, as on NFS, fails the run" with scenarios {
  with_source(() => {
    set_disk_fault(:stalled("work/a"))
    process = start_command("make work store")
    wait(1s)
    Disk.close.answer_next(:failed(:full))
    set_disk_fault(:ok)
    expect process.wait_for_exit(1m) == 1
    expect process.stderr().contains(".linksnap-unfinished/a") and finished().is_empty()
  })
}
