// Deletes from the unfinished tree while a run is filling it.
import io
import server/scenarios { CommandResult, write_file }
import ./helpers { describe, finished, make, make_held_at }
import ./main

const tree: Str = "store/.linksnap-unfinished"

test "a run whose tree has lost a file fails, and the next one is whole" with scenarios {
  scenarios.run(main.main, autostart: false, files: [("work/a", "one")], () => {
    first = make()
    write_file("work/z", "last")
    result = make_held_at("work/z", () => io.Folder.open_to_edit(".").remove("{tree}/a"))
    expect result
      == CommandResult { exit_code: 1, stderr: "linksnap: \"{tree}/a\": no such file or folder\n" }
    expect finished() == [first]
    expect describe(make()) == describe("work")
  })
}
