// Which files a snapshot shares, and with which earlier one.
import file_details
import io
import system { FileTime, FsError }
import unix { FileControl }
import server/scenarios { move_clock, run_command, wait, write_file }
import ../helpers/commands { counts_of_make, make, name_of }
import ../helpers/files { describe, is_shared, rewrite_keeping_time }
import ../helpers/scenes { with_source }

test "an unchanged file is shared, and any change leaves the earlier copy alone" with scenarios {
  with_source(() => {
    wait(each(0s, 1h))
    first = make()
    before = describe(first)
    match each(0..6) {
      0 => write_file("work/a", "longer")
      1 => rewrite_keeping_time("work/a", "uno")
      2 => file_details.chmod("work/a", 0o600)
      3 => file_details.chown("work/a", none, 8)
      4 => file_details.set_times("work/a", FileTime.from_seconds(1), FileTime.from_seconds(1))
      else => {
        io.remove("work/a")
        write_file("work/a/inner", "one")
      }
    }

    second = make()
    expect describe(first) == before and describe(second) == describe("work")
    expect is_shared(first, second, "sub/b") and not is_shared(first, second, "a")
  })
}

test "a copy that someone has edited in the last snapshot isn't shared" with scenarios {
  with_source(() => {
    wait(each(0s, 1h))
    first = make()
    top = io.Folder.open_to_edit(".")
    match each(0..4) {
      0 => top.open_to_write("{first}/a").write_at(0, "eno")
      1 => rewrite_keeping_time("{first}/a", "longer")
      2 => file_details.set_metadata(top, "{first}/a", mode: 0o666)
      else => file_details.set_metadata(top, "{first}/a", user: 7)
    }

    edited = describe(first)
    expect describe(make()) == describe("work") and describe(first) == edited
  })
}

test "a file that was restored by a link gets a copy of its own, which later edits leave alone"
    with scenarios {
  with_source(() => {
    first = make()
    top = io.Folder.open_to_edit(".")
    top.remove("work/a")
    file_details.make_hard_link_in(top, "{first}/a", "work/a")
    if each(false, true) {
      top.make_folders("store/.linksnap-unfinished")
      file_details.make_hard_link_in(top, "{first}/a", "store/.linksnap-unfinished/a")
    }

    wait(each(0s, 1h))
    second = make()
    expect is_shared(second, make(), "a")
    top.open_to_write("work/a").write_at(0, "uno")
    expect top.read_text("{second}/a") == "one"
  })
}

test "a file that can't be linked is copied" with scenarios {
  with_source(() => {
    wait(each(0s, 1h))
    _ = make()
    reason = each(FsError.invalid, :denied, :missing)
    for _ in 0..4 { FileControl.link_in.answer_next(:failed(reason)) }
    expect describe(make()) == describe("work")
  })
}

test "an earlier snapshot that can't be read doesn't stop a new one" with scenarios {
  with_source(() => {
    first = make()
    part = each("", "/sub")
    file_details.set_metadata(io.Folder.open_to_edit("."), "{first}{part}", mode: 0)
    result = run_command("make work store")
    expect result.exit_code == 0 and result.stderr.contains("can't use an earlier copy")
    expect describe("store/2027-03-01T090001Z") == describe("work")
  })
}

test "without the last snapshot's captures, files are compared and still shared" with scenarios {
  with_source(() => {
    wait(1h)
    _ = make()
    last = make()
    captures = "store/.linksnap/captures/{name_of(last)}"
    match each(0..3) {
      0 => io.Folder.open_to_edit(".").remove_tree(last)
      1 => io.remove_tree("store/.linksnap")
      else => write_file(captures, "damaged")
    }

    expect counts_of_make() == "0 copied (0 B), 2 linked (2 compared)"
  })
}

test "without any captures, files are shared with the latest snapshot" with scenarios {
  with_source(() => {
    _ = make()
    write_file("work/a", "changed")
    last = make()
    io.remove_tree("store/.linksnap")
    expect is_shared(last, make(), "a")
  })
}

test "after the clock is set back, files are shared with the snapshot that was made last"
    with scenarios {
  with_source(() => {
    _ = make()
    move_clock(-48h)
    write_file("work/a", "changed")
    second = make()
    expect is_shared(second, make(), "a")
  })
}

test "make ignores a dropping snapshot, and shares with the newest that's left" with scenarios {
  with_source(() => {
    first = make()
    write_file("work/b", "two")
    second = make()
    dropping = "{second}.dropping"
    io.Folder.open_to_edit(".").rename(second, dropping)
    before = describe(dropping)

    third = make()
    expect is_shared(first, third, "a") and not is_shared(dropping, third, "b")
    expect describe(dropping) == before
  })
}
