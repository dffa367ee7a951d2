// Deletes from the unfinished tree while a run is filling it.
import file_details
import io
import sim
import server/scenarios { CommandResult, run_command, set_disk_fault, wait, write_file }
import ./tests/helpers/commands { finished, last_operation, make, make_held_at }
import ./tests/helpers/files { describe }
import ./tests/helpers/scenes { with_source }

const tree: Str = "store/.linksnap-unfinished"

test "a run whose tree has lost a file fails, and the next one is whole" with scenarios {
  with_source(() => {
    first = make()
    write_file("work/z", "last")
    result = make_held_at("work/z", () => io.Folder.open_to_edit(".").remove("{tree}/a"))
    expect result
      == CommandResult { exit_code: 1, stderr: "linksnap: \"{tree}/a\": no such file or folder\n" }
    expect finished() == [first]
    expect describe(make()) == describe("work")
  })
}

type Loss = entry(Text) | whole_tree | replaced_tree

fn cause(loss: Loss) {
  top = io.Folder.open_to_edit(".")
  if not top.exists(tree) { return }
  match loss {
    :entry(path) => top.remove_tree("{tree}/{path}")
    :whole_tree => top.remove_tree(tree)
    :replaced_tree => {
      top.rename(tree, "aside")
      top.make_folders(tree)
    }
  }
}

test "whatever the tree loses before its record is saved, a complete snapshot is whole"
    with scenarios {
  set_time_limit(120s)
  with_source(() => {
    io.make_folders("work/sub/empty")
    file_details.make_symlink("a", at: "work/link")
    path = each("a", "link", "sub", "sub/b", "sub/empty", "")
    loss: Loss = if path == "" { each(Loss.whole_tree, :replaced_tree) } else { :entry(path) }

    operation = each(1..=last_operation)
    (result, paused) = sim.pause_at_file_operation(
      operation,
      1m,
      () => run_command("make work store"),
      _ => {
        // After that there's only the check and the rename, and README.md gives those as the limit.
        if not io.exists("store/.linksnap/captures/2027-03-01T090000Z") { cause(loss) }
      },
    )

    if operation == last_operation { expect paused is none }  // So all were tried.
    expect (result.exit_code, finished().size) is (0, 1) | (1, 0)
    for kept in finished() { expect describe(kept) == describe("work") }
  })
}

test "a run fails if its tree loses what the last look added" with scenarios {
  with_source(() => {
    write_file("work/z", "last")
    result = make_held_at("work/z", () => {
      for path in ["early", "folder/inner", "late"] { write_file("work/sub/{path}", path) }
      set_disk_fault(:stalled("work/sub/late"))
      wait(1s)
      cause(:entry(each("sub/early", "sub/folder", "sub/folder/inner")))
    })

    expect result.exit_code == 1 and finished().is_empty()
  })
}
