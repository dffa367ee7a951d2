// Makes generated changes to the source in the middle of a run, and checks what the snapshot holds.
import io
import server/scenarios { read_file, write_file }
import ../helpers/commands { finished, make }
import ../helpers/faults { Operation, make_held_at, run_paused_at }
import ../helpers/files { describe }
import ../helpers/scenes { with_files }

table Place | path: Str {
  top       | "a"
  inner     | "sub/b"
  deep      | "sub/deep/c"
  last_deep | "sub/deep/d"
  last      | "z"
}

table Home | path: Str       | prefix: Str {
  top      | "work"          | ""
  inner    | "work/sub"      | "sub/"
  deep     | "work/sub/deep" | "sub/deep/"
}

// What becomes of a folder that has been replaced.
type Fate = kept | emptied | deleted

// After each of these, every Place still has a file.
type Change = save_over(Place) | rotate(Place) | replace(Home, Fate)

fn apply(change: Change, number: Int) {
  top = io.Folder.open_to_edit(".")
  match change {
    :save_over(place) => top.save("work/{place.path}", "new")
    :rotate(place) => {
      top.rename("work/{place.path}", "work/{place.path}.{number}")
      top.save("work/{place.path}", "new")
    }
    :replace(home, fate) => {
      aside = "old-{number}"
      top.rename(home.path, aside)
      top.make_folders(Home.deep.path)
      for place in Place.all {
        below = place.path.strip_prefix(home.prefix) else continue
        top.save("work/{place.path}", "new")
        if fate is :emptied { top.remove("{aside}/{below}") }
      }

      if fate is :deleted { top.remove_tree(aside) }
    }
  }
}

test "a path that has a file all through a run has one in its snapshot" (
  changes: List<Change>,
  operation: Operation,
) with scenarios {
  with_files([], () => {
    for place in Place.all { write_file("work/{place.path}", "old") }
    (result, _) = run_paused_at(operation, "make work store", () => {
      for number, change in changes { apply(change, number) }
    })

    // Only the loss of the source itself may cost the snapshot.
    may_fail = changes.any(change => change is :replace(:top, _))
    expect result.exit_code == 0 or may_fail and result.exit_code == 1
    expect finished().size == if result.exit_code == 0 { 1 } else { 0 }
    for path in finished() {
      for place in Place.all {
        expect read_file("{path}/{place.path}") is some("old" | "new")
      }
    }

    expect describe(make()) == describe("work")
  })
}

// Each number picks among the entries or the folders that the source has by then.
data Move { entry: u8, folder: u8 }

fn move_to_new_name(move: Move, name: Str) {
  work = io.Folder.open_to_edit("work")
  entries = work.walk(enter: _ => true)
  from = entries[Int(move.entry) % entries.size].name
  folders = entries.filter(entry => entry.stat.kind is :folder).map(entry => "{entry.name}/")
  prefixes: List<Text> = [""] + folders.filter(prefix => not prefix.starts_with("{from}/"))
  work.rename(from, "{prefixes[Int(move.folder) % prefixes.size]}{name}")
}

test "whatever is moved while a file is being copied is in the snapshot at its new path" (
  moves: List<Move>,
  held: Place,
) with scenarios {
  with_files([], () => {
    for place in Place.all { write_file("work/{place.path}", place.name) }
    io.make_folders("work/archive/old")
    io.make_folders("work/waiting")
    result = make_held_at("work/{held.path}", () => {
      for number, move in moves { move_to_new_name(move, "moved-{number}") }
    })

    expect result.exit_code == 0 and result.stderr == ""
    kept = describe(finished()[0])
    for line in describe("work") {
      // A folder's time may be from before something left it.
      (path, rest) = line.cut_text(" folder ")
      expect kept.has(line)
        or rest is not none and kept.any(other => other.starts_with("{path} folder "))
    }

    expect result.stdout.contains(": {kept.count(line => line.contains(" file "))} copied")
  })
}
