// The folder that holds the snapshots. Its bookkeeping is in a private folder inside it, and only
// saves time: without it, files are compared by content.
//
//     .linksnap/captures/NAME   how each file of the last snapshot, NAME, was captured
//     .linksnap/progress/       how far the unfinished snapshot has got
import bytes { Bytes }
import file_details
import io
import system { Setting }
import tasks
import unix { Metadata }
import ./books
import ./listing
import ./names { Snapshot, State }
import ./plans { Contents }
import ./progress { Progress }
import ./stamps { Capture }
import ./stored
import ./tree

const captures_name = "captures"
const progress_name = "progress"

// The capture of each file in a snapshot, by its path there.
pub data Captures { by_path: Map<Text, Capture> = Map() }

Captures is Bytes { is_saved = true }

pub type Refusal = in_use | locked | holds_source | no_snapshots

Refusal is Shown {
  fn text(self) -> LogLine {
    match self {
      :in_use => "another run is making a snapshot in this store"
      :locked => "another run is at work in this store"
      :holds_source => "the source is the store, or is inside it"
      :no_snapshots => "this store has no snapshots"
    }
  }
}

// A store in which only this run is making a snapshot.
pub type Store {
  top: io.Folder,
  private: books.Folder,
  captures: books.Folder,
  locks: List<io.Lock>,
}

// This is the lock that keeps dropping apart from all other work, since it needs no room on the
// disk and outlasts the records. Runs of `make` share it, and keep each other out by the records'
// lock.
fn lock_top(top: io.Folder, is_shared: Bool) -> io.Lock {
  top.lock(wait: 0s, shared: is_shared) catch io.Error { reason: :busy, .. } { fail Refusal.locked }
}

fn lock_records(private: books.Folder) -> io.Lock {
  private.lock() catch io.Error { reason: :busy, .. } { fail Refusal.in_use }
}

// A private folder above the source doesn't protect the copies, so a new store is private.
fn create(location: Setting) {
  claim before file_details.make_folder(_, mode, _) { mode == 0o700 }

  // allow(over-limits): check can't trace the parent's path, but the runtime lets the folders above
  // $2 be made, as test/files.sh shows. No note silences this warning, and the wider
  // limits that it suggests would let the program write beside the store.
  io.make_folders("{location.parent_folder()}")

  // Another run may have just made it.
  file_details.make_folder("{location}", 0o700) catch io.Error { reason: :exists, .. } {}
}

// Makes the store if it's missing.
pub fn Store.open(location: Setting, source: Path) -> Store {
  path: Path = "{location}"
  if io.is_within(source, path) { fail Refusal.holds_source }

  if not io.exists(path) { create(location) }
  top = io.Folder.open_to_edit(path)
  io.sync_parent(path)  // Whoever made it may not have got that far.
  var locks: List<io.Lock> = [lock_top(top, is_shared: true)]
  private = books.open(top)
  locks.push(lock_records(private))
  Store { top, private, captures: private.make_or_replace_subfolder(captures_name), locks }
}

pub fn Store.metadata(self) -> Metadata { file_details.metadata_of(@top) }

// The snapshot that the next one shares its files with. `top` is none if it can't be opened.
pub data Last { snapshot: Snapshot?, top: stored.Folder?, captures: Captures }

pub fn Store.open_last_snapshot(self) -> Last {
  // One snapshot's captures never vouch for another's files.
  claim before Store.captures_of(_, snapshot) { stored.open_or_warn(_, snapshot) returned _ }

  last = last_among(listing.finished_in(@top.list()), @captures.list_names())
    else return Last { snapshot: none, top: none, captures: Captures {} }
  Last { snapshot: last, top: stored.open_or_warn(@top, last), captures: @captures_of(last) }
}

// Returns the snapshot that the next one shares its files with. That's the one that has captures,
// which needn't have the latest date if the clock has been set back.
fn last_among(snapshots: [Snapshot], captured: [Text]) -> Snapshot? {
  snapshots.last_where(snapshot => captured.has(snapshot.name())) else snapshots.last()
}

fn Store.captures_of(self, snapshot: Snapshot) -> Captures {
  claim before books.Folder.read(_, name) { snapshot.is_named(name) }

  saved = @captures.read(snapshot.name()) else return Captures {}
  bytes.try_decode<Captures>(saved) else {
    Log.line("linksnap: ignored {@captures.name_of(snapshot.name())}, which is damaged")
    return Captures {}
  }
}

pub fn Store.has_unfinished(self) -> Bool { @top.exists(names.unfinished) }

// Whether a new snapshot could keep ACLs. It's tried on a folder that no other command reads, since
// starting a tree would show in the listing.
pub fn Store.try_acls(self) -> Bool { @private.make_or_replace_subfolder(progress_name).try_acls() }

// Returns the date for a new snapshot. If one already has that second, it waits for the next.
pub fn Store.free_date(self, began: Moment) -> Text {
  var date = names.date_of(began)
  loop {
    if State.all.all(state => not @top.exists(Snapshot { date, state }.name())) { return date }
    _ = tasks.sleep(100ms)
    date = names.date_of(Clock.now())
  }
}

// Opens the tree in which the next snapshot is built, with all that an interrupted run left in it.
// `base` is the snapshot that it shares with.
pub fn Store.begin(self, base: Snapshot?) -> (tree.Folder, Progress) {
  // A tree that an earlier run left is never vouched for afresh.
  claim before progress.start(_) { io.Folder.exists(_, names.unfinished) returned false }

  notes = @private.make_or_replace_subfolder(progress_name)
  if not @top.exists(names.unfinished) { progress.start(notes) }
  new = tree.open(@top) catch io.Error { reason: :busy, .. } { fail Refusal.in_use }

  // An interrupted run may have saved the record of a snapshot that it never named.
  base_name = base.map(snapshot => snapshot.name())
  @captures.tidy_up(kept: base_name)

  @top.sync()  // A checkpoint syncs what's in the tree, but not the tree's own name.
  (new, Progress.load(notes, @top.subfolder(names.unfinished)))
}

// Ends a run that adds no snapshot. Without the `renewed` captures, each idle run would compare the
// same files again.
pub fn Store.keep_last(self, snapshot: Snapshot, recorded: Captures, renewed: Captures) {
  @top.sync()  // The run that made the snapshot may have been killed before it synced the name.
  @renew_captures(snapshot, recorded, renewed) catch e {
    Log.line("linksnap: couldn't update the records: {e}")
  }

  @captures.tidy_up(kept: snapshot.name())
}

fn Store.renew_captures(self, snapshot: Snapshot, recorded: Captures, renewed: Captures) {
  if recorded.by_path.is_empty() {
    // This also clears away a record that was ignored.
    @captures.remove_and_save(snapshot.name(), bytes.encode(renewed))
  } else if not renewed.by_path.is_empty() {
    var merged = copy recorded
    for path, capture in renewed.by_path { merged.by_path[path] = capture }
    @captures.save_atomically(snapshot.name(), bytes.encode(merged))
  }
}

// Gives the unfinished tree its name, once all of it is on the disk.
pub fn Store.publish(
  self,
  snapshot: Snapshot,
  new: tree.Folder,
  added: [tree.Added],
  captures: Captures,
  progress: Progress,
) {
  claim before io.Folder.rename_new(_, _, _, _, _) { io.Folder.sync_tree returned _ }

  // The tree is checked for losses, and that comes after the steps that may take long.
  claim before io.Folder.rename_new(_, _, _, _, _) { tree.Folder.check_whole returned _ }
  claim before tree.Folder.check_whole(_, _, checked) {
    checked == added
      and io.Folder.sync_tree returned _
      and any books.Folder.remove_and_save(_, name, _, _) returned _ { snapshot.is_named(name) }
  }

  // Only the unfinished tree is ever renamed, and it can't replace anything.
  claim before io.Folder.rename_new(_, from, to, is_durable, into) {
    from == names.unfinished and to == snapshot.name() and is_durable and into is none
  }

  claim if succeeds { io.Folder.rename_new returned _ }

  progress.sync()
  @captures.remove_and_save(snapshot.name(), bytes.encode(captures))
  new.check_whole(@top, added)
  @top.rename_new(names.unfinished, snapshot.name())

  progress.discard()
  @captures.tidy_up(kept: snapshot.name())
}

// A store that's opened to drop snapshots. Nothing is made in it, since its disk may be full.
pub type Existing { pub readonly top: io.Folder, private: books.Folder?, locks: List<io.Lock> }

// Takes no lock, so it works at any time.
pub fn Existing.open_to_read(path: Path) -> Existing {
  top = io.Folder.open_to_read(path)
  private = books.find(top)
  Existing { top, private, locks: [] }
}

// Keeps every other run out, for as long as the result lasts.
pub fn Existing.open_alone(path: Path) -> Existing {
  top = io.Folder.open_to_edit(path)
  var locks: List<io.Lock> = [lock_top(top, is_shared: false)]

  // An older version's `make` takes only this one.
  private = books.find(top)
  if private is some(records) { locks.push(lock_records(records)) }
  Existing { top, private, locks }
}

// Fails if `list` would show nothing, since the folder may not be a store at all.
pub fn Existing.contents(self) -> Contents {
  entries = @top.list()
  contents = Contents {
    finished: listing.finished_in(entries),
    dropping: listing.dropping_in(entries),
  }

  has_unfinished = entries.any(entry => entry.name == names.unfinished)
  if contents.finished.is_empty() and contents.dropping.is_empty() and not has_unfinished {
    fail Refusal.no_snapshots
  }

  contents
}

// Returns the one of these that the next `make` would share with.
pub fn Existing.last_snapshot(self, finished: [Snapshot]) -> Snapshot? {
  captured = if @private is some(private) { private.names_in(captures_name) } else { [] }
  last_among(finished, captured)
}
