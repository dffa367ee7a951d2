// Runs make with --if-changed while things go wrong, and beside other runs.
import io
import server/scenarios { power_loss, run_command, wait }
import ../helpers/commands {
  check_changed, check_unchanged, counts_of_make, describe_store, finished, hourly, make,
  snapshot_of,
}
import ../helpers/faults {
  idle_operations, kill_make_at, make_operations, run_failing_each_call, run_paused_at_each,
  stop_at_each,
}
import ../helpers/files { describe, rewrite_keeping_time }
import ../helpers/scenes { with_source }

// Plays a scene with one snapshot, and passes its path. The file a has since been written again
// with the same bytes, so an idle run has a capture to renew.
fn with_capture_to_renew(scene: fn(Str)) {
  with_source(() => {
    wait(1h)
    first = make()
    rewrite_keeping_time("work/a", "one")
    io.sync_tree("work")
    wait(1h)
    scene(first)
  })
}

test "whichever one call to the disk fails, a change isn't taken for none" with scenarios {
  with_capture_to_renew(first => {
    is_changed = each(false, true)
    if is_changed { rewrite_keeping_time("work/sub/b", "dos") }
    (before, kept) = (describe_store(), describe(first))

    result = run_failing_each_call(idle_operations, hourly, may_go_on: is_changed)
    if result.stdout.contains("unchanged") {
      expect not is_changed and result.exit_code == 0 and describe_store() == before
    } else if result.exit_code == 0 {
      expect describe(finished()[1]) == describe("work")
    }

    expect describe(first) == kept
  })
}

test "a kill or a power cut at any point of an idle run loses no snapshot or record"
    with scenarios {
  with_capture_to_renew(first => {
    before = describe_store()
    stop_at_each(idle_operations, hourly)
    expect describe_store() == before
    expect counts_of_make() is "0 copied (0 B), 2 linked (0 compared)"
      | "0 copied (0 B), 2 linked (1 compared)"
    expect finished()[0] == first and io.list_names("store/.linksnap/captures").size == 1
  })
}

test "a snapshot that an idle run has named survives a power cut" with scenarios {
  with_capture_to_renew(_ => {
    rewrite_keeping_time("work/a", "uno")
    io.sync_tree("work")
    kill_make_at(each(1..=make_operations))
    result = run_command(hourly)
    power_loss()
    expect result.exit_code == 0 and describe(snapshot_of(result.stdout)) == describe("work")
  })
}

test "an edit at any point of an idle run is kept by that run or the next" with scenarios {
  with_capture_to_renew(_ => {
    (result, edited) =
      run_paused_at_each(idle_operations, hourly, () => rewrite_keeping_time("work/a", "uno"))

    expect result.exit_code == 0 and result.stderr == ""
    if edited is not none and finished().size == 1 { _ = check_changed() }
    expect describe(finished()[finished().size - 1]) == describe("work")
  })
}

test "an idle run and another run keep each other out, and the listing never shows it"
    with scenarios {
  with_capture_to_renew(first => {
    listing = run_command("list store")
    other = each(hourly, "make work store", "prune --store store --last 1")
    (result, second) = run_paused_at_each(idle_operations, hourly, () => {
      expect run_command("list store") == listing
      is_at_work = not is_store_free()
      ran = run_command(other)
      if is_at_work {
        expect ran.exit_code == 1 and ran.stderr.contains("another run")
      }

      ran
    })

    last = if second?.stdout.contains("copied") == true { finished()[1] } else { first }
    expect result.exit_code == 0 and "store/{result.stdout}" == "{last}: unchanged\n"
    check_unchanged(last)
  })
}

fn is_store_free() -> Bool {
  _ = io.lock("store/.linksnap/", wait: 0s) catch io.Error { reason: :busy, .. } { return false }
  true
}
