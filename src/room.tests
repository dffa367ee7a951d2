// Continues an interrupted run on a disk that has little room.
import io
import server/scenarios { main_host, run_command, write_file }
import ./helpers { describe, make }
import ./main

test "a file that filled the store takes no room once it's deleted" with scenarios {
  scenarios.run(main.main, autostart: false, files: [("work/docs/notes", "v1")], () => {
    _ = make()
    (count, size) = each((1, 50_000), (40, 1000))
    for number in 0..count { write_file("work/video/{number}", "f".repeat(size)) }
    main_host().edit_disk(disk => { disk.free_bytes = 20_000 })
    expect run_command("make work store").stderr.contains("the disk is full")

    io.Folder.open_to_edit(".").remove_tree("work/video")
    io.make_folders("work/video")
    write_file("work/docs/report", "r".repeat(2000))
    main_host().edit_disk(disk => { disk.free_bytes = 0 })
    expect describe(make()) == describe("work")
  })
}
