// Where a store may be, how its snapshots are dated, and two runs in it at once.
import io
import server/scenarios { CommandResult, run_command }
import ../helpers/commands { finished, make }
import ../helpers/faults { make_operations, run_paused_at_each }
import ../helpers/files { describe }
import ../helpers/scenes { with_source }

test "snapshots that are made in the same second get different dates" with scenarios {
  with_source(() => {
    expect [make(), make()] == ["store/2027-03-01T090000Z", "store/2027-03-01T090001Z"]
    io.make_folders("store/2027-03-01T090002Z.partial")
    expect make() == "store/2027-03-01T090003Z"
  })
}

test "a store inside the source isn't copied, and a source inside the store is refused"
    with scenarios {
  with_source(() => {
    // The first run lists the source before it makes the store, so only the second meets that.
    for date in ["2027-03-01T090000Z", "2027-03-01T090001Z"] {
      expect run_command("make work work/store").exit_code == 0
      expect io.list_names("work/store/{date}") == ["a", "sub"]
    }

    before = describe("work")
    expect run_command(each("make work work", "make work/sub work")) == CommandResult {
      exit_code: 1,
      stderr: "linksnap: the source is the store, or is inside it\n",
    }

    expect describe("work") == before
  })
}

test "a second run is refused while the first is at work" with scenarios {
  with_source(() => {
    (first, second) =
      run_paused_at_each(make_operations, "make work store", () => run_command("make work store"))

    busy = "linksnap: another run is making a snapshot in this store\n"
    expect first.exit_code == 0
    expect second is none or second?.exit_code == 0 or second?.stderr == busy
    expect finished().size == if second?.exit_code == 0 { 2 } else { 1 }
    for path in finished() { expect describe(path) == describe("work") }
  })
}

test "a run whose records are deleted never changes a snapshot that another run has made"
    with scenarios {
  with_source(() => {
    (_, seen) = run_paused_at_each(make_operations, "make work store", () => {
      io.remove_tree("store/.linksnap")
      _ = run_command("make work store")
      finished().map(path => (path, describe(path)))
    })

    for (path, lines) in seen else [] { expect describe(path) == lines }
    _ = make()
    for path in finished() { expect describe(path) == describe("work") }
  })
}
