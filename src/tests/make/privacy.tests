// Runs main where an ACL can't be kept as it is, which test/acls.py can't arrange on a real disk.
import bytes
import file_details
import io
import unix { Process }
import server/scenarios { main_host, wait, write_file }
import /src/store { Captures }
import ../helpers/acls { acl_of, main_with_acls, main_with_acls_in_source, set_acl, shuts_one_out }
import ../helpers/commands {
  check_changed, check_unchanged, counts_of_make, finished, make, name_of,
}
import ../helpers/files { metadata }

test "in a store without ACLs, the copy of what has one is private, and is still shared"
    with scenarios {
  scenarios.run(main_with_acls_in_source, autostart: false, () => {
    write_file("work/a", "one")
    write_file("work/sub/b", "two")
    set_acl("work/a", "access", shuts_one_out)
    set_acl("work/sub", each("access", "default"), shuts_one_out)
    expect counts_of_make() == "2 copied (6 B), 0 linked (0 compared)"
    wait(1h)
    expect counts_of_make() == "0 copied (0 B), 2 linked (2 compared)"
    expect counts_of_make() == "0 copied (0 B), 2 linked (0 compared)"
    expect finished().size == 3
    for path in finished() {
      expect ["a", "sub", "sub/b"].map(name => metadata("{path}/{name}").mode)
        == [0o600, 0o700, 0o644]
    }
  })
}

// Makes a snapshot of an entry with an ACL, and then changes only that ACL. Returns the snapshot's
// path.
fn make_and_change_acl() -> Text {
  write_file("work/sub/b", "two")
  (path, kind) = each(("work", "access"), ("work/sub", "default"), ("work/sub/b", "access"))
  set_acl(path, kind, shuts_one_out)
  first = make()
  check_unchanged(first)

  var shuts_another_out = copy shuts_one_out
  shuts_another_out[16] += 1
  set_acl(path, kind, shuts_another_out)
  first
}

test "another ACL counts as a change" with scenarios {
  scenarios.run(main_with_acls, autostart: false, () => {
    _ = make_and_change_acl()
    check_unchanged(check_changed())
  })
}

test "in a store without ACLs, another ACL doesn't count as a change" with scenarios {
  scenarios.run(main_with_acls_in_source, autostart: false, () => {
    check_unchanged(make_and_change_acl())
  })
}

test "a colleague's file keeps its ACL if it keeps its group, and is otherwise private"
    with scenarios {
  scenarios.run(main_with_acls, autostart: false, files: [("work/a", "one")], () => {
    group = each(0, 50)
    file_details.chmod("work/a", 0o055)
    file_details.chown("work/a", 1001, group)
    set_acl("work/a", "access", shuts_one_out)
    io.make_folders("store")
    file_details.chown("store", 1000, 0)
    main_host().edit_disk(disk => { disk.user = 1000 })

    wait(each(0s, 1h))
    for counts in ["1 copied", "0 copied"] {
      Process.user.answer_next(1000)
      expect counts_of_make().starts_with(counts)
    }

    kept = "{finished()[1]}/a"
    if group == 0 {
      expect metadata(kept).mode == 0o455 and acl_of(kept) == shuts_one_out
    } else {
      expect metadata(kept).mode == 0o400 and acl_of(kept).is_empty()
    }
  })
}

test "a copy that lacks its ACL is made again, though its record is from before ACLs were kept"
    with scenarios {
  scenarios.run(
    main_with_acls,
    autostart: false,
    files: [("work/a", "one"), ("work/b", "two")],
    () => {
      set_acl("work/a", "access", shuts_one_out)
      wait(1h)
      first = make()
      set_acl("{first}/a", "access", [])
      record = "store/.linksnap/captures/{name_of(first)}"
      var captures = bytes.try_decode<Captures>(io.Folder.open_to_read(".").read(record))
        else panic("it was just saved")
      for path in ["a", "b"] { captures.by_path[path].acl = none }
      write_file(record, bytes.encode(captures))

      expect counts_of_make() == "1 copied (3 B), 1 linked (0 compared)"
      expect acl_of("{finished()[1]}/a") == shuts_one_out and acl_of("{first}/a").is_empty()
    },
  )
}
