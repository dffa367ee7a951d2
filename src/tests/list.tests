// Runs main on stores that have snapshots on their way out.
import io
import server/scenarios { CommandResult, main_host, run_command, write_file }
import ./helpers/commands { make }
import ./helpers/faults { list_operations, run_paused_at_each }
import ./helpers/files { describe, is_shared, unfinished }
import ./helpers/scenes { with_source }

test "a dropping snapshot is listed in order of name" with scenarios {
  with_source(() => {
    write_file("store/2027-01-01T090000Z/a", "")
    write_file("store/2027-01-02T090000Z.dropping/a", "")
    write_file("store/2027-01-03T090000Z.partial.dropping/a", "")
    write_file("store/2027-01-04T090000Z.partial/a", "")
    write_file("store/2027-01-05T090000Z.dropping", "a file")
    write_file("store/notes.dropping/a", "")
    write_file("store/.linksnap-unfinished/a", "")
    expect run_command("list store --bytes") == CommandResult {
      stdout: """
        SNAPSHOT                             STATE       FILES  TOTAL  ALONE
        2027-01-01T090000Z                   complete        1   4096   4096
        2027-01-02T090000Z.dropping          dropping        1   4096   4096
        2027-01-03T090000Z.partial.dropping  dropping        1   4096   4096
        2027-01-04T090000Z.partial           partial         1   4096   4096
        .linksnap-unfinished                 unfinished      1   4096   4096

        """,
    }
  })
}

test "make ignores a dropping snapshot, and shares with the newest that's left" with scenarios {
  with_source(() => {
    first = make()
    write_file("work/b", "two")
    second = make()
    dropping = "{second}.dropping"
    io.Folder.open_to_edit(".").rename(second, dropping)
    before = describe(dropping)

    third = make()
    expect is_shared(first, third, "a") and not is_shared(dropping, third, "b")
    expect describe(dropping) == before
  })
}

test "a snapshot that's dropped during a listing is never shown as complete with files missing"
    with scenarios {
  with_source(() => {
    going = "2027-01-01T090000Z{each("", ".partial")}"
    for path in ["{going}/a", "{going}/sub/b", "{going}/z", "2027-01-02T090000Z/a"] {
      write_file("store/{path}", "")
    }

    // The drop may get stuck halfway.
    stuck: List<Text> = if each(false, true) { ["store/{going}.dropping/z"] } else { [] }
    (result, _) = run_paused_at_each(list_operations, "list store", () => {
      main_host().edit_disk(disk => { disk.denied = stuck })
      _ = run_command("drop --store store {going}")
      main_host().edit_disk(disk => { disk.denied = [] })
    })

    expect result.exit_code == 0 and result.stderr == ""
    for row in result.stdout.lines().map(line => line.words().list()) {
      if row[0] == going { expect row[2] == "3" }
    }
  })
}

test "a dropping snapshot that loses files during a listing still gets figures" with scenarios {
  with_source(() => {
    dropping = "2027-01-01T090000Z.dropping"
    for path in ["a", "sub/b"] { write_file("store/{dropping}/{path}", "") }
    (result, _) = run_paused_at_each(
      list_operations,
      "list store",
      () => run_command("drop --store store {dropping}"),
    )

    expect result.exit_code == 0 and result.stderr == ""
  })
}
