// Lists stores, also while snapshots are being made or dropped.
import file_details
import server/scenarios { CommandResult, main_host, run_command, write_file }
import ./helpers/commands { finished }
import ./helpers/faults { list_operations, make_while, run_paused_at_each }
import ./helpers/files { describe, unfinished }
import ./helpers/scenes { with_source }

test "a listing has each snapshot's state, and nothing else in the store" with scenarios {
  with_source(() => {
    write_file("store/2027-01-06T060053Z.partial/a", "")
    write_file("store/2027-01-05T060053Z/a", "")
    write_file("store/.linksnap-unfinished/a", "")
    write_file("store/2027-01-04T060053Z", "a file")
    write_file("store/notes/a", "")
    expect run_command("list store").stdout == """
      SNAPSHOT                    STATE       FILES    TOTAL    ALONE
      2027-01-05T060053Z          complete        1  4.0 KiB  4.0 KiB
      2027-01-06T060053Z.partial  partial         1  4.0 KiB  4.0 KiB
      .linksnap-unfinished        unfinished      1  4.0 KiB  4.0 KiB

      """
  })
}

test "a snapshot that can't be measured gets no figures, and the rest are listed" with scenarios {
  with_source(() => {
    write_file("store/2027-01-05T060053Z/private/a", "")
    write_file("store/2027-01-06T060053Z/a", "")
    file_details.chmod("store/2027-01-05T060053Z/private", 0)
    result = run_command("list store --bytes")
    expect result.exit_code == 3 and result.stderr.contains("private\": access is denied")
    expect result.stdout == """
      SNAPSHOT            STATE     FILES  TOTAL  ALONE
      2027-01-05T060053Z  complete      ?      ?      ?
      2027-01-06T060053Z  complete      1   4096   4096

      """
  })
}

test "a listing during a run never calls the unfinished snapshot complete" with scenarios {
  with_source(() => {
    _ = make_while(() => {
      for path in finished() { expect describe(path) == describe("work") }
    })
  })
}

test "a dropping snapshot is listed in order of name" with scenarios {
  with_source(() => {
    write_file("store/2027-01-01T090000Z/a", "")
    write_file("store/2027-01-02T090000Z.dropping/a", "")
    write_file("store/2027-01-03T090000Z.partial.dropping/a", "")
    write_file("store/2027-01-04T090000Z.partial/a", "")
    write_file("store/2027-01-05T090000Z.dropping", "a file")
    write_file("store/notes.dropping/a", "")
    write_file("store/.linksnap-unfinished/a", "")
    expect run_command("list store --bytes") == CommandResult {
      stdout: """
        SNAPSHOT                             STATE       FILES  TOTAL  ALONE
        2027-01-01T090000Z                   complete        1   4096   4096
        2027-01-02T090000Z.dropping          dropping        1   4096   4096
        2027-01-03T090000Z.partial.dropping  dropping        1   4096   4096
        2027-01-04T090000Z.partial           partial         1   4096   4096
        .linksnap-unfinished                 unfinished      1   4096   4096

        """,
    }
  })
}

test "a snapshot that's dropped during a listing is never shown as complete with files missing"
    with scenarios {
  with_source(() => {
    going = "2027-01-01T090000Z{each("", ".partial")}"
    for path in ["{going}/a", "{going}/sub/b", "{going}/z", "2027-01-02T090000Z/a"] {
      write_file("store/{path}", "")
    }

    // The drop may get stuck halfway.
    stuck: List<Text> = if each(false, true) { ["store/{going}.dropping/z"] } else { [] }
    (result, _) = run_paused_at_each(list_operations, "list store", () => {
      main_host().edit_disk(disk => { disk.denied = stuck })
      _ = run_command("drop --store store {going}")
      main_host().edit_disk(disk => { disk.denied = [] })
    })

    expect result.exit_code == 0 and result.stderr == ""
    for row in result.stdout.lines().map(line => line.words().list()) {
      if row[0] == going { expect row[2] == "3" }
    }
  })
}

test "a dropping snapshot that loses files during a listing still gets figures" with scenarios {
  with_source(() => {
    dropping = "2027-01-01T090000Z.dropping"
    for path in ["a", "sub/b"] { write_file("store/{dropping}/{path}", "") }
    (result, _) = run_paused_at_each(
      list_operations,
      "list store",
      () => run_command("drop --store store {dropping}"),
    )

    expect result.exit_code == 0 and result.stderr == ""
  })
}
