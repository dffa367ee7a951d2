// Runs make with --if-changed while things go wrong, and beside other runs.
import io
import sim
import server/scenarios { kill, main_host, power_loss, run_command, wait }
import ./tests/helpers/commands {
  check_changed, check_unchanged, counts_of_make, describe_store, finished, hourly, last_operation,
  make,
}
import ./tests/helpers/files { describe, rewrite_keeping_time }
import ./tests/helpers/scenes { with_source }

// More file operations than an idle run in these tests makes.
const last_idle_operation = 130

// Plays a scene with one snapshot, and passes its path. The file a has since been written again
// with the same bytes, so an idle run has a capture to renew.
fn with_capture_to_renew(scene: fn(Str)) {
  with_source(() => {
    wait(1h)
    first = make()
    rewrite_keeping_time("work/a", "one")
    io.sync_tree("work")
    wait(1h)
    scene(first)
  })
}

test "whichever one call to the disk fails, a change isn't taken for none" with scenarios {
  with_capture_to_renew(first => {
    is_changed = each(false, true)
    if is_changed { rewrite_keeping_time("work/sub/b", "dos") }
    (before, kept) = (describe_store(), describe(first))

    call = each(0..=last_idle_operation)
    main_host().edit_disk(disk => { disk.failing_calls = [call] })
    result = run_command(hourly)
    main_host().edit_disk(disk => {
      // So all were tried.
      if call == last_idle_operation and not is_changed { expect not disk.failing_calls.is_empty() }
      disk.failing_calls = []
    })

    if result.stdout.contains("unchanged") {
      expect not is_changed and result.exit_code == 0 and describe_store() == before
    } else if result.exit_code == 0 {
      expect describe(finished()[1]) == describe("work")
    }

    expect describe(first) == kept
  })
}

test "a kill or a power cut at any point of an idle run loses no snapshot or record"
    with scenarios {
  with_capture_to_renew(first => {
    before = describe_store()
    operation = each(1..=last_idle_operation)
    is_power_cut = each(false, true)
    (_, stopped) = sim.pause_at_file_operation(
      operation,
      1m,
      () => run_command(hourly),
      _ => {
        if is_power_cut { power_loss() } else { kill() }
      },
    )

    if operation == last_idle_operation { expect stopped is none }  // So all were tried.
    expect describe_store() == before
    expect counts_of_make() is "0 copied (0 B), 2 linked (0 compared)"
      | "0 copied (0 B), 2 linked (1 compared)"
    expect finished()[0] == first and io.list_names("store/.linksnap/captures").size == 1
  })
}

test "a snapshot that an idle run has named survives a power cut" with scenarios {
  with_capture_to_renew(_ => {
    rewrite_keeping_time("work/a", "uno")
    io.sync_tree("work")
    _ = sim.pause_at_file_operation(
      each(1..=last_operation),
      1m,
      () => run_command("make work store"),
      _ => kill(),
    )
    result = run_command(hourly)
    power_loss()
    expect result.exit_code == 0
      and describe("store/{result.stdout.cut(':').0}") == describe("work")
  })
}

test "an edit at any point of an idle run is kept by that run or the next" with scenarios {
  with_capture_to_renew(_ => {
    (result, edited) = sim.pause_at_file_operation(
      each(1..=last_idle_operation),
      1m,
      () => run_command(hourly),
      _ => rewrite_keeping_time("work/a", "uno"),
    )

    expect result.exit_code == 0 and result.stderr == ""
    if edited is not none and finished().size == 1 { _ = check_changed() }
    expect describe(finished()[finished().size - 1]) == describe("work")
  })
}

test "an idle run and another run keep each other out, and the listing never shows it"
    with scenarios {
  with_capture_to_renew(first => {
    listing = run_command("list store")
    other = each(hourly, "make work store", "prune --store store --last 1")
    (result, second) = sim.pause_at_file_operation(
      each(1..=last_idle_operation),
      1m,
      () => run_command(hourly),
      _ => {
        expect run_command("list store") == listing
        is_at_work = not is_store_free()
        ran = run_command(other)
        if is_at_work {
          expect ran.exit_code == 1 and ran.stderr.contains("another run")
        }

        ran
      },
    )

    last = if second?.stdout.contains("copied") == true { finished()[1] } else { first }
    expect result.exit_code == 0 and "store/{result.stdout}" == "{last}: unchanged\n"
    check_unchanged(last)
  })
}

fn is_store_free() -> Bool {
  _ = io.lock("store/.linksnap/", wait: 0s) catch io.Error { reason: :busy, .. } { return false }
  true
}
