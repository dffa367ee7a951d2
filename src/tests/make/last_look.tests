// Changes to a folder that has already been copied, which only the last look can find.
import file_details
import io
import server/scenarios { CommandResult, read_file, set_disk_fault, wait, write_file }
import ../helpers/commands { finished, make, snapshot_of }
import ../helpers/faults { make_held_at }
import ../helpers/files { describe, is_shared, metadata }
import ../helpers/scenes { with_source }

test "a folder that's moved into one that's done is in the snapshot" with scenarios {
  with_source(() => {
    io.make_folders("work/archive")
    write_file("work/media/film", "film")
    for number in 0..50 { write_file("work/projects/acme/{number}", "x") }

    result = make_held_at("work/media/film", () => {
      io.rename("work/projects/acme", "work/archive/acme")
    })

    expect result
      == CommandResult { stdout: "2027-03-01T090000Z: 53 copied (60 B), 0 linked (0 compared)\n" }
    expect describe(finished()[0]) == describe("work")
  })
}

test "what the last look adds is shared, and its folder gets its mode and time back"
    with scenarios {
  with_source(() => {
    write_file("work/sub/project/c", "three")
    wait(1h)
    first = make()
    write_file("work/z", "last")
    io.rename("work/sub/project", "aside")
    result = make_held_at("work/z", () => {
      io.rename("aside", "work/sub/project")
      file_details.chmod("work/sub", 0o555)
    })

    expect result.stdout.ends_with("Z: 1 copied (4 B), 3 linked (0 compared)\n")
    expect describe(finished()[1]) == describe("work")
    expect is_shared(first, finished()[1], "sub/project/c")
  })
}

test "the last look reports nothing twice, and adds a file that has taken a pipe's name"
    with scenarios {
  with_source(() => {
    file_details.chmod("work/a", 0)
    file_details.make_pipe("work/sub/p", 0o644)
    file_details.make_pipe("work/sub/q", 0o644)
    write_file("work/z", "last")
    result = make_held_at("work/z", () => io.rename("work/sub/b", "work/sub/q"))
    expect result == CommandResult {
      exit_code: 3,
      stdout: "2027-03-01T090000Z.partial: 3 copied (10 B), 0 linked (0 compared), 1 left out\n",
      stderr: """
        linksnap: left out "work/a": access is denied
        linksnap: skipped the pipe work/sub/p
        linksnap: skipped the pipe work/sub/q

        """,
    }

    expect io.list_names("store/2027-03-01T090000Z.partial/sub") == ["b", "q"]
  })
}

test "a folder that has gone by the last look stays, and one that can't be listed is reported once"
    with scenarios {
  with_source(() => {
    write_file("work/sub/deep/c", "three")
    write_file("work/z", "last")
    write_file("outside/deep/secret", "secret")
    before = describe("work/sub")
    change = each(0..4)
    result = make_held_at("work/z", () => {
      if change == 0 { file_details.chmod("work/sub", 0) } else { io.remove_tree("work/sub") }
      if change == 1 { write_file("work/sub", "a file") }
      if change == 2 { file_details.make_symlink("../outside", at: "work/sub") }
    })

    expect describe("{snapshot_of(result.stdout)}/sub") == before
    if change == 0 {
      expect result.exit_code == 3
      expect result.stderr == "linksnap: left out \"work/sub\": access is denied\n"
    } else {
      expect result.exit_code == 0 and result.stderr == ""
    }
  })
}

test "a folder that's private at either look keeps all its entries private" with scenarios {
  with_source(() => {
    (first_mode, last_mode) = each((0o700, 0o755), (0o755, 0o700))
    below = each("", "/sub")
    top = io.Folder.open_to_edit(".")
    write_file("work/z/last", "last")
    file_details.set_metadata(top, "work{below}", mode: first_mode)
    result = make_held_at("work/z/last", () => {
      // The top is listed again before this is copied, so only the last look finds what follows.
      write_file("work/late", "late")
      set_disk_fault(:stalled("work/late"))
      wait(1s)
      file_details.set_metadata(top, "work{below}", mode: last_mode)
      write_file("work{below}/new", "new")
    })

    expect result.exit_code == 0 and read_file("{finished()[0]}{below}/new") == "new"
    expect metadata("{finished()[0]}{below}").mode == 0o700
  })
}

test "a name that arrives after its folder's last look isn't chased" with scenarios {
  with_source(() => {
    write_file("work/z", "last")
    result = make_held_at("work/z", () => {
      write_file("work/sub/late", "late")
      set_disk_fault(:stalled("work/sub/late"))
      wait(1s)
      write_file("work/sub/too-late", "too late")
    })

    expect result.exit_code == 0
    expect io.list_names("store/2027-03-01T090000Z/sub") == ["b", "late"]
  })
}
