// Helpers that set up a simulated machine, with the program installed, and play a scene on it.
import server/scenarios { write_file }
import /src/main

pub fn with_files(files: [(Str, [u8])], scene: fn()) {
  scenarios.run(main.main, autostart: false, files: files, scene)
}

// Plays a scene with the usual source, and no store yet.
pub fn with_source(scene: fn()) {
  with_files([("work/a", "one"), ("work/sub/b", "two")], scene)
}

// Plays a scene in a store that has these folders, each with one file. A folder takes 4 KiB, and
// so does its file, as on most real disks.
pub fn with_store(folders: [Str], scene: fn()) {
  with_source(() => {
    for name in folders { write_file("store/{name}/a", "a".repeat(4096)) }
    scene()
  })
}
