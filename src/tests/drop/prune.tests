// Runs main to prune stores.
import file_details
import io
import server/scenarios { CommandResult, move_clock, run_command, write_file }
import ../helpers/commands { check_dry_and_real, counts_of_make, finished, make }
import ../helpers/files { describe, unfinished }
import ../helpers/scenes { with_store }

test "each rule of prune counts separately, and other things in the store are left alone"
    with scenarios {
  folders = [
    "2026-10-15T090000Z", "2026-11-02T090000Z", "2026-11-30T090000Z", "2026-12-27T235959Z",
    "2026-12-28T000000Z", "2026-12-31T090000Z", "2027-01-03T090000Z", "2027-01-03T180000Z",
    "2026-01-01T000000Z-release", ".linksnap-unfinished",
  ]

  with_store(folders, () => {
    command = "prune --store store --last 1 --daily 2 --weekly 2 --monthly 3"
    lines = """
      drop 2026-10-15T090000Z
      drop 2026-11-02T090000Z
      keep 2026-11-30T090000Z monthly
      keep 2026-12-27T235959Z weekly
      drop 2026-12-28T000000Z
      keep 2026-12-31T090000Z daily, monthly
      drop 2027-01-03T090000Z
      keep 2027-01-03T180000Z last, daily, weekly, monthly
      4 dropped, 4 kept,
      """

    expect run_command("{command} --dry-run")
      == CommandResult { stdout: "{lines} 32.0 KiB freed (dry run)\n" }
    expect check_dry_and_real(command) == "{lines} 32768 freed\n"
    expect io.exists("store/2026-01-01T000000Z-release/a")
    expect run_command("list store") == CommandResult {
      stdout: """
        SNAPSHOT              STATE       FILES    TOTAL    ALONE
        2026-11-30T090000Z    complete        1  8.0 KiB  8.0 KiB
        2026-12-27T235959Z    complete        1  8.0 KiB  8.0 KiB
        2026-12-31T090000Z    complete        1  8.0 KiB  8.0 KiB
        2027-01-03T180000Z    complete        1  8.0 KiB  8.0 KiB
        .linksnap-unfinished  unfinished      1  8.0 KiB  8.0 KiB

        """,
    }
  })
}

test "a partial snapshot displaces no complete one, and a dropping one always goes" with scenarios {
  folders = [
    "2026-12-30T090000Z", "2026-12-31T090000Z.dropping", "2027-01-01T090000Z", "2027-01-02T090000Z",
    "2027-01-03T090000Z.partial", "2027-01-04T090000Z.partial", "2027-01-05T090000Z.partial",
  ]

  with_store(folders, () => {
    expect run_command("list store") == CommandResult {
      stdout: """
        SNAPSHOT                     STATE     FILES    TOTAL    ALONE
        2026-12-30T090000Z           complete      1  8.0 KiB  8.0 KiB
        2026-12-31T090000Z.dropping  dropping      1  8.0 KiB  8.0 KiB
        2027-01-01T090000Z           complete      1  8.0 KiB  8.0 KiB
        2027-01-02T090000Z           complete      1  8.0 KiB  8.0 KiB
        2027-01-03T090000Z.partial   partial       1  8.0 KiB  8.0 KiB
        2027-01-04T090000Z.partial   partial       1  8.0 KiB  8.0 KiB
        2027-01-05T090000Z.partial   partial       1  8.0 KiB  8.0 KiB

        """,
    }

    expect run_command("prune --store store --daily 2") == CommandResult {
      stdout: """
        drop 2026-12-30T090000Z
        drop 2026-12-31T090000Z.dropping
        keep 2027-01-01T090000Z daily
        keep 2027-01-02T090000Z daily
        drop 2027-01-03T090000Z.partial
        keep 2027-01-04T090000Z.partial daily
        keep 2027-01-05T090000Z.partial daily
        3 dropped, 4 kept, 24.0 KiB freed

        """,
    }

    drop = "drop --store store 2027-01-01T090000Z"
    (other, complaint) = each(("2027-01-02T090000Z", "complete"), ("../store", "../store"))
    refused = run_command("{drop} {other}")
    expect refused.exit_code == 1 and refused.stdout == "" and refused.stderr.contains(complaint)
    expect run_command("{drop} 2027-01-04T090000Z.partial 2027-01-01T090000Z") == CommandResult {
      stdout: """
        drop 2027-01-01T090000Z
        drop 2027-01-04T090000Z.partial
        2 dropped, 2 kept, 16.0 KiB freed

        """,
    }
  })
}

test "the snapshot that make would share with stays, though the clock was set back" with scenarios {
  with_store([], () => {
    _ = [make(), make()]
    move_clock(-48h)
    write_file("work/a", "changed")
    _ = make()
    records = describe("store/.linksnap")
    expect check_dry_and_real("prune --store store --last 1") == """
      keep 2027-02-27T090001Z base
      drop 2027-03-01T090000Z
      keep 2027-03-01T090001Z last
      1 dropped, 2 kept, 8192 freed

      """

    expect describe("store/.linksnap") == records
    expect counts_of_make().starts_with("0 copied (0 B), 2 linked")
  })
}

test "records that can't be read are reported, and don't stop a prune" with scenarios {
  with_store([], () => {
    paths = [make(), make()]
    records = each("store/.linksnap", "store/.linksnap/captures")
    file_details.set_metadata(io.Folder.open_to_edit("."), records, mode: 0)
    result = run_command("prune --store store --last 1")
    expect result.exit_code == 0 and finished() == paths[1..]
    expect result.stderr == "linksnap: ignored \"{records}\": access is denied\n"
  })
}

test "a store is pruned only if list shows something in it" with scenarios {
  with_store(["notes"], () => {
    before = describe("store")
    expect run_command("prune --last 1 --store {each("store", "missing")}").exit_code == 1
    expect describe("store") == before and not io.exists("missing")

    write_file("store/.linksnap-unfinished/a", "")
    expect run_command("prune --store store --last 1")
      == CommandResult { stdout: "0 dropped, 0 kept, 0 B freed\n" }
  })
}

test "a wrong command line deletes nothing" with scenarios {
  with_store(["2027-01-01T090000Z", "2027-01-02T090000Z"], () => {
    rule = "--{each("last", "daily", "weekly", "monthly")} {each("0", "-1", "1.5", "x", "''", "")}"
    for command in [
      "prune --store store {rule}",
      "prune --store store --last 1 {rule}",
      "prune --store store",
      "prune --last 1",
      "drop --store store",
      "drop 2027-01-01T090000Z",
    ] {
      result = run_command(command)
      expect result.exit_code == 2 and result.stdout == ""
    }

    expect finished().size == 2
  })
}

test "the later of two counts applies, and the snapshot that has a record stays" with scenarios {
  with_store(["2026-01-01T090000Z", "2026-01-02T090000Z", "2026-01-03T090000Z"], () => {
    write_file("store/.linksnap/captures/2026-01-01T090000Z", "x")
    expect run_command("prune --store store --last 3 --last 1") == CommandResult {
      stdout: """
        keep 2026-01-01T090000Z base
        drop 2026-01-02T090000Z
        keep 2026-01-03T090000Z last
        1 dropped, 2 kept, 8.0 KiB freed

        """,
    }
  })
}
