// Runs main on stores whose records can't be read.
import server/scenarios { run_command }
import ./helpers { describe, make }
import ./main

// Makes a snapshot that has to ignore a record, and one more that has nothing to report. Returns
// what the first printed.
fn make_ignoring() -> Text {
  result = run_command("make work store")
  expect result.exit_code == 0 and result.stderr.starts_with("linksnap: ignored ")
  expect describe("store/{result.stdout.cut(':').0}") == describe("work")
  expect describe(make()) == describe("work")
  result.stdout
}

test "a folder in place of a record of captures is ignored" with scenarios {
  scenarios.run(
    main.main,
    autostart: false,
    files: [
      ("work/a", "new\n"),
      ("store/2020-01-01T000000Z/a", "old\n"),
      ("store/.linksnap/captures/2020-01-01T000000Z/x", "x"),
    ],
    () => { _ = make_ignoring() },
  )
}

test "a folder in place of a checkpoint is ignored" with scenarios {
  scenarios.run(
    main.main,
    autostart: false,
    files: [
      ("work/a", "new\n"),
      ("store/.linksnap-unfinished/a", "old\n"),
      ("store/.linksnap/progress/intact", ""),
      ("store/.linksnap/progress/1/x", "x"),
    ],
    () => { _ = make_ignoring() },
  )
}

test "a store that can't be locked fails the run" with scenarios {
  scenarios.run(
    main.main,
    autostart: false,
    files: [("work/a", "new\n"), ("store/.linksnap", "not a folder\n")],
    () => {
      result = run_command("make work store")
      expect result.exit_code == 1 and result.stdout == "" and result.stderr.contains(".linksnap")
    },
  )
}
