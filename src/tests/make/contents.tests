// What a snapshot keeps of a source that holds still, and what it leaves out.
import file_details
import io
import system { FileTime }
import unix { Process }
import server/scenarios { CommandResult, main_host, run_command, write_file }
import ../helpers/commands { check_beside_old_snapshot, finished, make }
import ../helpers/files { describe, is_shared, metadata }
import ../helpers/scenes { with_files, with_source }

test "a snapshot is an ordinary folder, with the source's bytes, modes and times" with scenarios {
  with_source(() => {
    write_file("work/holes", concat([
      List.filled(300_000, u8(0)),
      "x",
      List.filled(300_000, u8(0)),
    ]))
    write_file("work/blank", "")
    io.make_folders("work/empty")
    file_details.make_symlink("a", at: "work/link")
    file_details.set_times("work/a", FileTime.from_seconds(-5, 7), FileTime.from_seconds(0))
    file_details.chmod("work/a", 0o4711)
    file_details.chown("work/a", 7, 8)
    file_details.chmod("work/sub", 0o555)

    expect run_command("make work store") == CommandResult {
      stdout: "2027-03-01T090000Z: 4 copied (585.9 KiB), 0 linked (0 compared)\n",
    }

    expect describe("store/2027-03-01T090000Z") == describe("work")
  })
}

test "what can't be read is left out, and the next snapshot shares the rest" with scenarios {
  with_source(() => {
    file_details.chmod("work/sub", 0)
    expect run_command("make work store") == CommandResult {
      exit_code: 3,
      stdout: "2027-03-01T090000Z.partial: 1 copied (3 B), 0 linked (0 compared), 1 left out\n",
      stderr: "linksnap: left out \"work/sub\": access is denied\n",
    }

    file_details.chmod("work/sub", 0o755)
    second = make()
    expect finished() == [second] and describe(second) == describe("work")
    expect is_shared("store/2027-03-01T090000Z.partial", second, "a")
  })
}

test "an ordinary user owns the copies of a colleague's files, and still shares them"
    with scenarios {
  with_source(() => {
    file_details.chown("work/a", 1001, 50)
    file_details.chmod("work/a", 0o4775)
    file_details.chown("work", 1000, 0)
    file_details.chmod("work", 0o555)
    io.make_folders("store")
    file_details.chown("store", 1000, 0)
    main_host().edit_disk(disk => { disk.user = 1000 })

    paths = [1, 2].map(_ => {
      Process.user.answer_next(1000)
      make()
    })

    kept = metadata("{paths[0]}/a")
    expect (kept.user, kept.group, kept.mode) == (1000, 0, 0o755)
    expect metadata(paths[0]).mode == 0o555 and is_shared(paths[0], paths[1], "a")
  })
}

test "the longest names are kept in a store that takes them" with scenarios {
  with_files([], () => {
    for path in ["a", "m".repeat(255), "{"n".repeat(255)}/b", "z"] {
      write_file("work/{path}", "x")
    }

    write_file("store/2020-01-01T000000Z/gone", "o".repeat(4096))
    check_beside_old_snapshot()
  })
}
