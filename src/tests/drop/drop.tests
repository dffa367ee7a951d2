// Runs main to drop snapshots.
import file_details
import io
import unix { FileIdentity, FileInfo }
import server/scenarios { CommandResult, main_host, run_command, write_file }
import ../helpers/commands { check_dry_and_real, check_refused, finished, make, name_of }
import ../helpers/faults { make_operations, run_paused_at_each }
import ../helpers/files { bytes_held, describe, is_shared, unfinished }
import ../helpers/scenes { with_store }

const first = "2027-01-01T090000Z"
const second = "2027-01-02T090000Z"
const third = "2027-01-03T090000Z"

test "drop deletes each named snapshot once, and always the dropping ones" with scenarios {
  with_store([first, "{second}.dropping", second, "{third}.partial", "2027-01-04T090000Z"], () => {
    also = each("", second, "{second}.dropping")
    expect run_command("drop --store store {third}.partial {second} {also}") == CommandResult {
      stdout: """
        drop {second}
        drop {second}.dropping
        drop {third}.partial
        3 dropped, 2 kept, 24.0 KiB freed

        """,
    }

    expect io.list_names("store") == [first, "2027-01-04T090000Z"]
  })
}

test "drop deletes nothing if a name isn't a finished or dropping snapshot's" with scenarios {
  others: List<Str> = [".linksnap-unfinished", "{first}-release", "notes.dropping"]
  with_store([first, second, "{second}.dropping", "{second}.partial"] + others, () => {
    write_file("store/{third}", "a file")
    file_details.make_symlink_below(io.Folder.open_to_edit("store"), "{third}.partial", first)
    before = describe("store")
    name =
      each(others + [third, "{third}.partial", "{first}.dropping", "{first}/a", "../store", "."])
    result = run_command("drop --store store {second} {name} {each("", "--dry-run")}")
    expect result.exit_code == 1 and result.stdout == "" and result.stderr.contains(name)
    expect describe("store") == before
  })
}

test "drop leaves a complete snapshot, if there is one" with scenarios {
  with_store([first, second, "{third}.partial", "{third}.dropping"], () => {
    before = describe("store")
    expect run_command("drop --store store {first} {second}")
      == CommandResult { exit_code: 1, stderr: "linksnap: that would leave no complete snapshot\n" }

    expect describe("store") == before
    for name in [first, second] { io.remove_tree("store/{name}") }
    expect run_command("drop --store store {third}.partial --bytes").stdout
      .ends_with("2 dropped, 0 kept, 16384 freed\n")
  })
}

test "drop doesn't create a missing store, or change one that has nothing to list" with scenarios {
  with_store(["{first}-release"], () => {
    before = describe("store")
    result = run_command("drop {first} --store {each("store", "missing")} {each("", "--dry-run")}")
    expect result.exit_code == 1 and result.stdout == ""
    expect describe("store") == before and not io.exists("missing")
  })
}

test "after the last snapshot is dropped, make shares with the newest that's left" with scenarios {
  with_store([], () => {
    _ = make()
    write_file("work/a", "changed")
    middle = make()
    expect run_command("drop --store store {name_of(make())}").exit_code == 0
    expect is_shared(middle, make(), "a")
  })
}

test "drop empties closed folders, follows no link, and leaves what stays as it was"
    with scenarios {
  with_store([], () => {
    file_details.chmod("work/sub/b", 0o400)
    going = make()
    staying = make()
    top = io.Folder.open_to_edit(".")
    write_file("{going}/sub/own", "own")
    file_details.make_symlink_below(top, "{going}/link", "../../{staying}/sub")
    file_details.set_metadata(top, "{staying}/sub", mode: 0o555)
    mode = each(0o555, 0o400, 0o300, 0)
    held = bytes_held(["store"])
    for path in ["{going}/sub", going] { file_details.set_metadata(top, path, mode: mode) }
    before = describe(staying)

    result = run_command("drop --store store --bytes {name_of(going)}")
    expect result.exit_code == 0 and finished() == [staying] and describe(staying) == before
    expect result.stdout.ends_with(" {held - bytes_held(["store"])} freed\n")
  })
}

test "what can't be deleted is reported, and the rest still goes" with scenarios {
  with_store([first, second, third], () => {
    write_file("store/{first}/z", "z".repeat(4096))
    main_host().edit_disk(disk => { disk.denied = ["store/{first}.dropping/a"] })
    expect run_command("drop --store store {first} {second}") == CommandResult {
      exit_code: 1,
      stdout: "drop {second}\n1 dropped, 1 kept, 12.0 KiB freed\n",
      stderr: "linksnap: couldn't delete \"store/{first}.dropping/a\": access is denied\n",
    }

    main_host().edit_disk(disk => { disk.denied = [] })
    expect run_command("drop --store store {first}.dropping").stdout
      == "drop {first}.dropping\n1 dropped, 1 kept, 8.0 KiB freed\n"
  })
}

test "a snapshot whose dropping name is taken by something else stays whole" with scenarios {
  with_store([first, second], () => {
    write_file("store/{first}.dropping", "not a snapshot")
    before = describe("store")
    result = run_command("drop --store store {first}")
    expect result.exit_code == 1 and result.stdout == "0 dropped, 2 kept, 0 B freed\n"
    expect describe("store") == before
  })
}

test "only one run works in a store at a time, even if it has no records" with scenarios {
  with_store([first, second], () => {
    dropping = "drop --store store {first}"
    other = "drop --store store {second}"
    making = "make work store"
    (paused, meanwhile) = each((dropping, other), (dropping, making), (making, dropping))
    (one, seen) = run_paused_at_each(make_operations, paused, () => {
      is_under_way = io.exists("store/.linksnap-unfinished") or io.exists("store/{first}.dropping")
      if is_under_way { io.remove_tree("store/.linksnap") }
      result = run_command(meanwhile)
      if is_under_way {
        expect result == CommandResult {
          exit_code: 1,
          stderr: "linksnap: another run is at work in this store\n",
        }
      }

      result
    })

    // Two drops never take the last complete snapshots between them.
    if meanwhile == other {
      expect finished().size == 1 and (one.exit_code == 0) != (seen?.exit_code == 0)
    }
  })
}

test "a make that holds only the records' lock keeps a drop out" with scenarios {
  with_store([first, second, ".linksnap"], () => {
    _lock = io.lock("store/.linksnap/")
    result = run_command("drop --store store {first}")
    expect result.exit_code == 1 and result.stderr.contains("another run") and finished().size == 2
  })
}

table Home   | folder: Str {
  first      | "2027-01-01T090000Z"
  deep       | "2027-01-01T090000Z/sub"
  partial    | "2027-01-02T090000Z.partial"
  dropping   | "2027-01-02T090000Z.dropping"
  staying    | "2027-01-03T090000Z"
  renamed    | "2027-01-03T090000Z-release"
  unfinished | ".linksnap-unfinished"
}

type Film = short | long

test "what's freed is what comes back, wherever the files have names" (names: List<(Film, Home)>)
    with scenarios {
  with_store(Home.all.map(home => home.folder), () => {
    top = io.Folder.open_to_edit("store")
    for film in Film.all {
      top.save(film.name, "f".repeat(if film is :long { 9000 } else { 1 }))
    }

    for index, (film, home) in names {
      file_details.make_hard_link_in(top, film.name, "{home.folder}/{index}")
    }

    for film in Film.all { top.remove(film.name) }
    staying = [Home.staying, Home.renamed, Home.unfinished].map(home => "store/{home.folder}")
    before = staying.map(path => describe(path))
    _ = check_dry_and_real("drop --store store {first} {second}.partial")
    expect staying.map(path => describe(path)) == before
  })
}

test "a dry run that can't read a folder gives no size" with scenarios {
  with_store([first, "{first}/closed", second], () => {
    file_details.set_metadata(io.Folder.open_to_edit("store"), "{first}/closed", mode: 0)
    expect run_command("drop --store store {first} --dry-run") == CommandResult {
      exit_code: 3,
      stdout: "drop {first}\n1 dropped, 1 kept, ? freed (dry run)\n",
      stderr: "linksnap: couldn't measure \"store/{first}/closed\": access is denied\n",
    }
  })
}

test "a dry run works during any other run, and holds none up" with scenarios {
  with_store([first, "{first}/sub", "{second}.dropping", second, third], () => {
    dry = "drop --store store {second} --dry-run"
    other = each("drop --store store {first}", "make work store")
    (paused, meanwhile) = each((dry, other), (other, dry))
    (one, _) = run_paused_at_each(make_operations, paused, () => {
      expect run_command(meanwhile).exit_code == 0
    })

    expect one.exit_code == 0 and one.stderr == ""
  })
}

test "a disk that's mounted in a snapshot is left alone" with scenarios {
  with_store([first, "{first}/disk", second], () => {
    before = describe("store/{first}/disk")
    if each(false, true) {
      main_host().edit_disk(disk => disk.mount("store/{first}/disk"))
    } else {
      // A bind mount has the store's device. Each folder is compared with the one above it.
      for mount in [1, 1, 1, 2, 1, 1, 1, 2] {
        FileInfo.id_of.answer_next(:ok(FileIdentity { mount, created: none }))
      }
    }

    expect run_command("drop --store store {first} --dry-run").stdout.contains("? freed")
    result = run_command("drop --store store {first}")
    expect result.exit_code == 1 and result.stdout == "0 dropped, 1 kept, 4.0 KiB freed\n"
    expect result.stderr.starts_with("linksnap: couldn't delete \"store/{first}.dropping/disk\"")
    expect describe("store/{first}.dropping/disk") == before
  })
}

test "files and impossible dates aren't snapshots, and a refused command deletes nothing"
    with scenarios {
  with_store([first, "{second}.partial.dropping", "2027-02-30T090000Z"], () => {
    write_file("store/{first}/sub/b", "b".repeat(4096))
    write_file("store/{third}", "a file, not a snapshot")
    partial = "2027-01-04T090000Z.partial"
    write_file("store/{partial}/empty", "")
    expect run_command("list store --bytes") == CommandResult {
      stdout: """
        SNAPSHOT                             STATE     FILES  TOTAL  ALONE
        2027-01-01T090000Z                   complete      2  16384  16384
        2027-01-02T090000Z.partial.dropping  dropping      1   8192   8192
        2027-01-04T090000Z.partial           partial       1   4096   4096

        """,
    }

    check_refused("prune --store store --daily 0", 2, "daily")
    check_refused("drop --store store {partial} {third}", 1, third)
    expect run_command("drop --store store {partial} --bytes") == CommandResult {
      stdout: "drop {second}.partial.dropping\ndrop {partial}\n2 dropped, 1 kept, 12288 freed\n",
    }

    check_refused("make store/{first}/sub store", 1, "inside")
  })
}

test "once every partial snapshot is dropped, a renamed one doesn't make a store to prune"
    with scenarios {
  with_store(["{first}.partial", "{second}.partial", "{third}-release"], () => {
    expect run_command("drop --store store {second}.partial {first}.partial") == CommandResult {
      stdout: "drop {first}.partial\ndrop {second}.partial\n2 dropped, 0 kept, 16.0 KiB freed\n",
    }

    check_refused("prune --store store --last 1", 1, "snapshots")
  })
}
