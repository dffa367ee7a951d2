// Edits that a file's timestamps don't show, and when a file is compared to find them.
import io
import unix { FileInfo }
import server/scenarios { read_file, wait, write_file }
import ../helpers/commands { counts_of_make, make }
import ../helpers/files { is_shared, piece, rewrite_in_same_tick }
import ../helpers/scenes { with_source }

test "an edit in the same tick as the last capture is found, however much later" with scenarios {
  with_source(() => {
    write_file("work/a", "uno")
    wait(each(0s, 2900ms))
    first = make()
    rewrite_in_same_tick("work/a", "ein")
    wait(each(0s, 48h))
    second = make()
    expect read_file("{first}/a") == "uno" and read_file("{second}/a") == "ein"
  })
}

test "an edit of one byte in the same tick is found anywhere in a large file" with scenarios {
  size = each(2 * piece, 2 * piece + 1)
  at = each(0, piece - 1, piece, piece + 1, size - 2, size - 1)
  (before, after) = ("o".repeat(size), "o".repeat(at) + "n" + "o".repeat(size - at - 1))
  with_source(() => {
    write_file("work/a", before)
    first = make()
    rewrite_in_same_tick("work/a", after)
    second = make()
    expect read_file("{first}/a") == before and read_file("{second}/a") == after
    expect is_shared(second, make(), "a")
  })
}

test "a fresh file is compared until it has been captured once at rest" with scenarios {
  with_source(() => {
    wait(1h)
    write_file("work/a", "uno")
    expect counts_of_make() == "2 copied (6 B), 0 linked (0 compared)"
    wait(1h)
    expect counts_of_make() == "0 copied (0 B), 2 linked (1 compared)"
    expect counts_of_make() == "0 copied (0 B), 2 linked (0 compared)"
    expect io.list_names("store/.linksnap/captures").size == 1
  })
}

test "a file that was open for writing is compared, since a map can change it unseen"
    with scenarios {
  with_source(() => {
    wait(1h)
    writer = io.open_to_write("work/a")
    _ = make()
    rewrite_in_same_tick("work/a", "uno")
    (take writer).close()
    expect read_file("{make()}/a") == "uno"
  })
}

test "no lease is taken on a file that has just been written" with scenarios {
  with_source(() => {
    _ = make()
    expect FileInfo.has_writer_in never called
  })
}
