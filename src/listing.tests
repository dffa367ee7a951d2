// Runs main on stores that have snapshots on their way out.
import io
import server/scenarios { CommandResult, run_command, write_file }
import ./helpers { describe, is_shared, make }
import ./main

fn with_source(scene: fn()) {
  scenarios.run(main.main, autostart: false, files: [("work/a", "one")], scene)
}

test "a dropping snapshot is listed in order of name" with scenarios {
  with_source(() => {
    write_file("store/2027-01-01T090000Z/a", "")
    write_file("store/2027-01-02T090000Z.dropping/a", "")
    write_file("store/2027-01-03T090000Z.partial.dropping/a", "")
    write_file("store/2027-01-04T090000Z.partial/a", "")
    write_file("store/2027-01-05T090000Z.dropping", "a file")
    write_file("store/notes.dropping/a", "")
    write_file("store/.linksnap-unfinished/a", "")
    expect run_command("list store --bytes") == CommandResult {
      stdout: """
        SNAPSHOT                             STATE       FILES  TOTAL  ALONE
        2027-01-01T090000Z                   complete        1   4096   4096
        2027-01-02T090000Z.dropping          dropping        1   4096   4096
        2027-01-03T090000Z.partial.dropping  dropping        1   4096   4096
        2027-01-04T090000Z.partial           partial         1   4096   4096
        .linksnap-unfinished                 unfinished      1   4096   4096

        """,
    }
  })
}

test "make ignores a dropping snapshot, and shares with the newest that's left" with scenarios {
  with_source(() => {
    first = make()
    write_file("work/b", "two")
    second = make()
    dropping = "{second}.dropping"
    io.Folder.open_to_edit(".").rename(second, dropping)
    before = describe(dropping)

    third = make()
    expect is_shared(first, third, "a") and not is_shared(dropping, third, "b")
    expect describe(dropping) == before
  })
}
