// Who can get at a store and its copies. ACLs are tried here only where they can't be kept as they
// are, which test/acls.py can't arrange on a real disk.
import bytes
import file_details
import io
import unix { Process }
import server/scenarios { main_host, wait, write_file }
import /src/store { Captures }
import ../helpers/acls { acl_of, main_with_acls, main_with_acls_in_source, set_acl, shuts_one_out }
import ../helpers/commands { counts_of_make, finished, make, name_of }
import ../helpers/faults { make_operations, make_while, run_paused_at_each }
import ../helpers/files { describe, metadata }
import ../helpers/scenes { with_source }

test "in a store without ACLs, the copy of what has one is private, and is still shared"
    with scenarios {
  scenarios.run(main_with_acls_in_source, autostart: false, () => {
    write_file("work/a", "one")
    write_file("work/sub/b", "two")
    set_acl("work/a", "access", shuts_one_out)
    set_acl("work/sub", each("access", "default"), shuts_one_out)
    expect counts_of_make() == "2 copied (6 B), 0 linked (0 compared)"
    wait(1h)
    expect counts_of_make() == "0 copied (0 B), 2 linked (2 compared)"
    expect counts_of_make() == "0 copied (0 B), 2 linked (0 compared)"
    expect finished().size == 3
    for path in finished() {
      expect ["a", "sub", "sub/b"].map(name => metadata("{path}/{name}").mode)
        == [0o600, 0o700, 0o644]
    }
  })
}

test "a colleague's file keeps its ACL if it keeps its group, and is otherwise private"
    with scenarios {
  scenarios.run(main_with_acls, autostart: false, files: [("work/a", "one")], () => {
    group = each(0, 50)
    file_details.chmod("work/a", 0o055)
    file_details.chown("work/a", 1001, group)
    set_acl("work/a", "access", shuts_one_out)
    io.make_folders("store")
    file_details.chown("store", 1000, 0)
    main_host().edit_disk(disk => { disk.user = 1000 })

    wait(each(0s, 1h))
    for counts in ["1 copied", "0 copied"] {
      Process.user.answer_next(1000)
      expect counts_of_make().starts_with(counts)
    }

    kept = "{finished()[1]}/a"
    if group == 0 {
      expect metadata(kept).mode == 0o455 and acl_of(kept) == shuts_one_out
    } else {
      expect metadata(kept).mode == 0o400 and acl_of(kept).is_empty()
    }
  })
}

test "a copy that lacks its ACL is made again, though its record is from before ACLs were kept"
    with scenarios {
  scenarios.run(
    main_with_acls,
    autostart: false,
    files: [("work/a", "one"), ("work/b", "two")],
    () => {
      set_acl("work/a", "access", shuts_one_out)
      wait(1h)
      first = make()
      set_acl("{first}/a", "access", [])
      record = "store/.linksnap/captures/{name_of(first)}"
      var captures = bytes.try_decode<Captures>(io.Folder.open_to_read(".").read(record))
        else panic("it was just saved")
      for path in ["a", "b"] { captures.by_path[path].acl = none }
      write_file(record, bytes.encode(captures))

      expect counts_of_make() == "1 copied (3 B), 1 linked (0 compared)"
      expect acl_of("{finished()[1]}/a") == shuts_one_out and acl_of("{first}/a").is_empty()
    },
  )
}

test "what's private in the source is never open to others, even while it's copied" with scenarios {
  with_source(() => {
    file_details.chmod("work/a", 0o600)
    file_details.chmod("work/sub", 0o700)
    _ = make_while(() => {
      for name in [".linksnap", ".linksnap-unfinished/a", ".linksnap-unfinished/sub"] {
        if io.Folder.open_to_read(".").exists("store/{name}") {
          expect (metadata("store/{name}").mode & 0o77) == 0
        }
      }
    })
  })
}

test "a new store is private" with scenarios {
  with_source(() => {
    _ = make()
    expect metadata("store").mode == 0o700
  })
}

test "at every moment a new store is private, and an old one and those above have their usual modes"
    with scenarios {
  with_source(() => {
    old_mode: Int? = each(none, 0o775)
    if old_mode is some(mode) {
      io.make_folders("backups/team/store")
      file_details.chmod("backups/team/store", mode)
    }

    (result, _) = run_paused_at_each(make_operations, "make work backups/team/store", () => {
      if io.exists("backups/team/store") {
        expect metadata("backups/team/store").mode == (old_mode else 0o700)
      }
    })

    expect result.exit_code == 0 and result.stderr == ""
    expect ["backups", "backups/team", "backups/team/store"].map(path => metadata(path).mode)
      == [0o755, 0o755, old_mode else 0o700]
    expect describe("backups/team/store/2027-03-01T090000Z") == describe("work")
  })
}
