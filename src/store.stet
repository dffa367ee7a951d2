// The folder that holds the snapshots. Its bookkeeping is in a private folder inside it.
import io
import tasks
import ./listing
import ./names { Snapshot, State }
import ./tree

const books_name = ".linksnap"

pub type Refusal = in_use | holds_source

Refusal is Shown {
  fn text(self) -> LogLine {
    match self {
      :in_use => "another run is making a snapshot in this store"
      :holds_source => "the source is the store, or is inside it"
    }
  }
}

// A store in which only this run is making a snapshot.
pub type Store { pub readonly top: io.Folder, lock: io.Lock }

// Makes the store if it's missing.
pub fn Store.open(path: Path, source: Path) -> Store {
  if io.is_within(source, path) { fail Refusal.holds_source }

  top = io.Folder.open_or_create(path)
  top.make_folders(books_name, mode: 0o700)
  books = top.subfolder(books_name)
  lock = books.lock(wait: 0s) catch io.Error { reason: :busy, .. } { fail Refusal.in_use }
  Store { top, lock }
}

// Returns the snapshot that the next one shares its files with.
pub fn Store.last_snapshot(self) -> Snapshot? { listing.finished_in(@top.list()).last() }

// Returns the date for a new snapshot. If one already has this second, it waits for the next.
pub fn Store.free_date(self) -> Text {
  loop {
    date = names.date_of(Clock.now())
    if State.all.all(state => not @top.exists(Snapshot { date, state }.name())) { return date }
    _ = tasks.sleep(100ms)
  }
}

// Opens the tree in which the next snapshot is built.
pub fn Store.begin(self) -> io.Folder {
  tree.remove(@top, names.unfinished)
  tree.open_folder(@top, names.unfinished)
}

// Gives the unfinished tree its name, once all of it is on the disk.
pub fn Store.publish(self, snapshot: Snapshot) {
  @top.sync_tree(names.unfinished)
  @top.rename_new(names.unfinished, snapshot.name())
}
