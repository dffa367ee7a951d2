// The paths at which a run has caught a file changing. For the rest of that run, a file that's read
// at one of them has to hold still, and whatever changes there gets more tries.
import ./troubles { Trouble }

pub type Watchlist { paths: Set<Text> }

pub fn Watchlist.new() -> Watchlist { Watchlist { paths: Set() } }

// Every trouble that may come from reading a file has to be passed to this.
pub fn Watchlist.note(edit self, trouble: Trouble) {
  // Nothing comes off the list.
  claim every path in old @paths { @paths.has(path) }

  if trouble.origin is :source_file(path) and trouble.is_change() { @paths.add(path) }
}

pub fn Watchlist.has(self, path: Str) -> Bool {
  claim result == @paths.has(path)

  @paths.has(path)
}
