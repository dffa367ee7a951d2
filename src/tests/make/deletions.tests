// Deletes from the unfinished tree while a run is filling it.
import file_details
import io
import server/scenarios { CommandResult, set_disk_fault, wait, write_file }
import ../helpers/commands { finished, make }
import ../helpers/faults { make_held_at, make_operations, run_paused_at_each }
import ../helpers/files { describe, unfinished }
import ../helpers/scenes { with_source }

test "a run whose tree has lost a file fails, and the next one is whole" with scenarios {
  with_source(() => {
    first = make()
    write_file("work/z", "last")
    result = make_held_at("work/z", () => io.Folder.open_to_edit(".").remove("{unfinished}/a"))
    expect result == CommandResult {
      exit_code: 1,
      stderr: "linksnap: \"{unfinished}/a\": no such file or folder\n",
    }

    expect finished() == [first]
    expect describe(make()) == describe("work")
  })
}

type Loss = entry(Text) | whole_tree | replaced_tree

fn cause(loss: Loss) {
  top = io.Folder.open_to_edit(".")
  if not top.exists(unfinished) { return }
  match loss {
    :entry(path) => top.remove_tree("{unfinished}/{path}")
    :whole_tree => top.remove_tree(unfinished)
    :replaced_tree => {
      top.rename(unfinished, "aside")
      top.make_folders(unfinished)
    }
  }
}

test "whatever the tree loses before its record is saved, a complete snapshot is whole"
    with scenarios {
  set_time_limit(120s)
  with_source(() => {
    io.make_folders("work/sub/empty")
    file_details.make_symlink("a", at: "work/link")
    path = each("a", "link", "sub", "sub/b", "sub/empty", "")
    loss: Loss = if path == "" { each(Loss.whole_tree, :replaced_tree) } else { :entry(path) }

    (result, _) = run_paused_at_each(make_operations, "make work store", () => {
      // After that there's only the check and the rename, and README.md gives those as the limit.
      if not io.exists("store/.linksnap/captures/2027-03-01T090000Z") { cause(loss) }
    })

    expect (result.exit_code, finished().size) is (0, 1) | (1, 0)
    for kept in finished() { expect describe(kept) == describe("work") }
  })
}

test "a run fails if its tree loses what the last look added" with scenarios {
  with_source(() => {
    write_file("work/z", "last")
    result = make_held_at("work/z", () => {
      for path in ["early", "folder/inner", "late"] { write_file("work/sub/{path}", path) }
      set_disk_fault(:stalled("work/sub/late"))
      wait(1s)
      cause(:entry(each("sub/early", "sub/folder", "sub/folder/inner")))
    })

    expect result.exit_code == 1 and finished().is_empty()
  })
}
