// Makes a snapshot, by walking the source and the new tree side by side. It goes through open
// folders and follows no link, so nothing that's swapped meanwhile can lead it out of either.
part sweep

import io
import system { FileKind, Setting }
import tasks
import unix { FileControl, Metadata, Process }
import ./acls { Acls }
import ./attributes { Account, Attributes }
import ./books
import ./changes { Setup }
import ./names { Snapshot }
import ./progress { Progress }
import ./source { Trouble }
import ./stamps { Capture }
import ./store { Captures, Last, Store }
import ./stored { Holder }
import ./tree { Added, Draft }

// How long to wait before each new try at a folder or a link that was caught changing.
const retry_delays = [20ms, 200ms, 500ms, 1s]

// A file that was caught changing is tried again at this interval, until this much time has passed.
const file_retry_delay = 50ms
const file_retry_time = 3s

// A folder's temporary files may never stop coming and going, so there has to be a limit.
const max_extra_listings = 4

// Counts of files. `continued` ones were copied by an interrupted run. `compared` is how many of
// those and the linked ones had to be compared by content.
pub data Tally {
  copied: Int = 0,
  copied_bytes: Int = 0,
  linked: Int = 0,
  continued: Int = 0,
  compared: Int = 0,
  left_out: Int = 0,
}

// An `unchanged` run has added no snapshot, and names the last one.
pub type Summary = made(Snapshot, Tally) | unchanged(Snapshot)

// One folder: in the source, in the new tree, and in the last snapshot if that has it.
type Level {
  prefix: Text,  // its path below the top, such as "a/b/"
  source: source.Folder,
  new: tree.Folder,
  earlier: stored.Folder?,
  leftovers: Set<Text>,  // the names that an interrupted run left in `new`
}

fn Level.of(
  prefix: Str,
  take source: source.Folder,
  take new: tree.Folder,
  take earlier: stored.Folder?,
) -> Level {
  leftovers = Set.of(new.list_names())
  Level { prefix, source, new, earlier, leftovers }
}

fn Level.below(self, name: Str) -> Level {
  Level.of("{@prefix}{name}/", @source.subfolder(name), @new.subfolder(name), @earlier_below(name))
}

fn Level.earlier_below(self, path: Str) -> stored.Folder? {
  if @earlier is some(earlier) { earlier.subfolder(path) } else { none }
}

fn Level.current_names(self) -> List<Text> { @source.current_names() }

// Removes the leftover of this name, if there is one.
fn Level.clear(self, name: Str) {
  if @leftovers.has(name) { @new.remove(name) }
}

// Returns false if the earlier file can't be linked, and has to be copied.
fn Level.link(self, name: Str, earlier: stored.Folder) -> Bool {
  @clear(name)
  @new.add_hard_link(name, earlier)
}

// A folder that has been copied, and is waiting for the last look.
type Filled {
  prefix: Text,
  original: Metadata,  // the folder that had this path at the latest look
  given: Attributes,  // these are no more open than it was at any look
  handled: List<Text>?,  // the names that were added, skipped or left out, if it could be listed
  has_arrivals: Bool = false,  // whether the last look found others
}

fn Filled.path(self) -> Text { @prefix.trim_suffix("/") }

type Run {
  account: Account,
  store_top: Metadata,
  store_has_acls: Bool,
  last_captures: Captures,
  progress: Progress,
  caught: Set<Text>,  // the paths of the files that have been caught changing
  captures: Captures = Captures {},
  tally: Tally = Tally {},
  filled: List<Filled> = [],
  added: List<Added> = [],
  skipped: Set<Text> = Set(),  // the paths of pipes, sockets and devices
}

pub fn make(source_path: Path, store_path: Setting, only_if_changed: Bool) -> Summary {
  // A snapshot is named partial exactly when something was left out.
  claim before Store.publish(_, snapshot, _, _, _, _) {
    Run.fill_folder returned _
      and Run.take_last_look returned _
      and (snapshot.state is :partial) == Run.leave_out called
  }

  claim if succeeds and result is :made(made, _) {
    Store.publish(_, made) returned _ and (made.state is :partial) == Run.leave_out called
  }

  // A snapshot is skipped only on request, and then no tree is started or named.
  claim if succeeds and result is :unchanged(same) {
    only_if_changed
      and find_unchanged returned some(same)
      and Store.begin never called
      and Store.publish never called
  }

  claim if succeeds and find_unchanged returned some(_) { result is :unchanged(_) }
  claim if not only_if_changed { find_unchanged never called }
  claim before find_unchanged(_, _, _, _, _) { Store.open returned _ }

  // Room is made before any is taken.
  claim before Run.fill_folder(_, _) { Run.sweep returned _ }

  // Nothing gets around the claims that these functions make.
  claim never uses tree.Folder.add_hard_link except [Run.link_unread, Run.read_file]
  claim never uses Draft.create except [copy_file, tree.Folder.takes_acls_of]
  claim never uses source.File.check_holds_still except [Run.read_file]
  claim never uses io.Folder.rename_new except [Store.publish]
  claim never uses tree.open except [Store.begin]

  // Once the tree has its name it's an earlier snapshot, so it's left alone.
  claim never uses files except [
    files.read,
    Store.open,
    find_unchanged,
    Store.begin,
    tree.Folder.try_acls,
    Run.sweep,
    Run.fill_folder,
    Run.take_last_look,
    tree.Folder.finish,
    Store.publish,
  ]
  claim before tree.Folder.try_acls(_) { Store.publish never called }
  claim before Run.sweep(_, _) { Store.publish never called }
  claim before Run.fill_folder(_, _) { Store.publish never called }
  claim before Run.take_last_look(_, _, _) { Store.publish never called }
  claim before tree.Folder.finish(_, _) { Store.publish never called }

  var source_top = source.open_top(source_path)
  store = Store.open(store_path, source: source_path)
  began = Clock.now()
  last = store.open_last_snapshot()
  var caught = Set<Text>()
  if only_if_changed {
    if find_unchanged(source_path, source_top, store, last, edit caught) is some(same) {
      return :unchanged(same)
    }

    // The top may have changed meanwhile, if only by gaining the store.
    source_top.refresh() catch trouble { fail trouble.cause }
  }

  date = store.free_date(began)
  Last { snapshot: base, top: earlier, captures: last_captures } = take last
  store_top = store.metadata()
  (new, progress) = store.begin(base)
  store_has_acls = new.try_acls()
  var run = Run {
    account: current_account(),
    store_top,
    store_has_acls,
    last_captures,
    progress,
    caught,
  }

  var top = Level.of("", source_top, new, earlier)
  run.sweep(edit top)
  var filled = run.fill_folder(top)
  run.take_last_look(edit top, edit filled)

  // Until now the top has kept everyone out of the tree.
  given = run.narrow(filled.given, top.source) catch trouble { fail trouble.cause }
  source.check_top(source_path, top.source)
  _ = run.finish_folder(top.new, given, top.source.name_of(""))

  snapshot = Snapshot { date, state: if run.tally.left_out == 0 { :complete } else { :partial } }
  store.publish(snapshot, top.new, run.added, run.captures, run.progress)
  :made(snapshot, run.tally)
}

// Returns the last snapshot, if there's no need for a new one.
fn find_unchanged(
  source_path: Path,
  top: source.Folder,
  store: Store,
  last: Last,
  edit caught: Set<Text>,
) -> Snapshot? {
  claim if succeeds and result is some(same) {
    last.snapshot == same
      and same.state is :complete
      and io.Folder.exists(_, names.unfinished) returned false
      and changes.compare returned :unchanged(_)
  }

  claim if succeeds and changes.compare returned :unchanged(_) { result is not none }

  // It writes nowhere but in the records.
  claim never uses files except [
    files.read,
    io.Folder.sync,
    books.Folder.subfolder,
    books.Folder.try_acls,
    books.Folder.save,
    books.Folder.update,
    books.Folder.remove,
  ]

  snapshot = try last.snapshot
  some(earlier) = last.top else return none
  if snapshot.state is :partial or store.has_unfinished() { return none }

  setup = Setup {
    account: current_account(),
    store_top: store.metadata(),
    store_has_acls: store.try_acls(),
  }

  :unchanged(renewed) =
    changes.compare(top, earlier, last.captures, setup, edit caught) else return none
  source.check_top(source_path, top)
  store.keep_last(snapshot, last.captures, renewed)
  snapshot
}

fn current_account() -> Account {
  claim if succeeds {
    Process.user returned result.user
      and Process.group returned result.group
      and Process.groups returned :ok(result.other_groups)
  }

  other_groups = match Process.groups() {
    :ok(groups) => groups
    :failed(reason) => fail io.Error { path: "this user's groups", reason }
  }

  Account { user: Process.user(), group: Process.group(), other_groups }
}

fn Run.attributes_for(self, original: Metadata, acls: Acls) -> Attributes {
  // The user can get into their copy of someone else's folder.
  claim if original.kind is :folder and result.user != original.user {
    (result.mode & 0o500) == 0o500
  }

  @account.for_copy(attributes.of(original, acls), original.kind is :folder, @store_has_acls)
}

// Whether a try at this entry has gone through: it was added, skipped or found to have gone.
spec fn is_dealt_with(level: Level, name: Str) -> Bool {
  any Run.try_entry(_, folder, tried) returned _ { folder.prefix == level.prefix and tried == name }
}

// Whether such a try found the entry.
spec fn is_found(level: Level, name: Str) -> Bool {
  any Run.try_entry(_, folder, tried) returned :added | :skipped {
    folder.prefix == level.prefix and tried == name
  }
}

// Whether the folder itself had gone when it was listed again.
spec fn is_deleted(level: Level) -> Bool {
  any Level.current_names(folder) failed trouble {
    folder.prefix == level.prefix and trouble.cause.reason is :missing
  }
}

// Whether the folder was listed again, and no longer had this name.
spec fn is_unlisted(level: Level, name: Str) -> Bool {
  is_deleted(level)
    or any Level.current_names(folder) returned names {
      folder.prefix == level.prefix and not names.has(name)
    }
}

// Whether the folder was listed again, and each new name in that listing is dealt with.
spec fn is_caught_up(level: Level) -> Bool {
  is_deleted(level)
    or any Level.current_names(folder) returned names {
      folder.prefix == level.prefix
        and every name in names { level.source.names.has(name) or is_dealt_with(level, name) }
    }
}

// Leaves the copy private.
fn Run.fill_folder(edit self, level: Level) -> Filled fails io.Error {
  claim @tally.left_out == old @tally.left_out + Run.leave_out.calls.size

  // No name is passed over in silence.
  claim if succeeds and Run.leave_out never called {
    every name in level.source.names { is_dealt_with(level, name) }
  }

  // Nor is one that a file was given meanwhile.
  claim if succeeds and Run.leave_out never called { is_caught_up(level) }

  // A name is only taken to have been deleted if a listing agrees.
  claim if succeeds and Run.leave_out never called {
    every name in level.source.names { is_found(level, name) or is_unlisted(level, name) }
  }

  for name in level.leftovers.difference(Set.of(level.source.names)) { level.clear(name) }

  gone = @add_entries(level, level.source.names)
  Filled {
    prefix: level.prefix,
    original: level.source.metadata,
    given: @attributes_for(level.source.metadata, level.source.acls),
    handled: @look_again(level, gone),
  }
}

// Returns the names that had gone from the source.
fn Run.add_entries(edit self, level: Level, names: [Text]) -> Set<Text> fails io.Error {
  claim @tally.left_out == old @tally.left_out + Run.leave_out.calls.size
  claim if succeeds and Run.leave_out never called {
    every name in names {
      is_dealt_with(level, name) and (result.has(name) or is_found(level, name))
    }
  }

  var added = List<Text>(), gone = Set<Text>()
  for name in names {
    match @add_entry(level, name) {
      :added => added.push(name)
      :gone => {
        level.clear(name)
        gone.add(name)
      }
      :skipped | :left_out => {}
    }
  }

  if not added.is_empty() { @added.push(Added { prefix: level.prefix, entries: added }) }
  gone
}

// A file may have been renamed, even if its old name is in use again, and one that had gone may be
// back, as when an editor saves it. So this lists the folder again and adds what's new, until it
// misses nothing. `missed` has the names in the first listing that had gone.
//
// Returns the names that were added, skipped or left out, or none if the folder itself was left
// out.
fn Run.look_again(edit self, level: Level, missed: Set<Text>) -> List<Text>? fails io.Error {
  claim @tally.left_out == old @tally.left_out + Run.leave_out.calls.size
  claim if succeeds and Run.leave_out never called { is_caught_up(level) }
  claim if succeeds and Run.leave_out never called {
    every name in missed { is_found(level, name) or is_unlisted(level, name) }
  }

  var handled = Set.of(level.source.names).difference(missed)
  var always_missed = copy missed
  for round in 0..max_extra_listings {
    invariant every name in always_missed { not handled.has(name) }
    invariant if Run.leave_out never called {
      every name in missed {
        always_missed.has(name) or is_found(level, name) or is_unlisted(level, name)
      }
    }

    invariant if Run.leave_out never called {
      every name in handled { level.source.names.has(name) or is_dealt_with(level, name) }
    }

    invariant if round > 0 and Run.leave_out never called { is_caught_up(level) }

    current_names = level.current_names() catch trouble {
      if trouble.cause.reason is :missing { return handled.keys() }
      @leave_out("{trouble.cause}")
      return none
    }

    new_names = current_names.filter(name => not handled.has(name))
    gone = @add_entries(level, new_names)
    if gone.is_empty() { return handled.keys() + new_names }
    handled.add_all(Set.of(new_names).difference(gone))
    always_missed = always_missed.intersection(gone)
  }

  // A share can list a name that it can't find, as when its encoding is wrong.
  for name in always_missed { @leave_out("{level.source.trouble(name, :missing).cause}") }
  handled.union(always_missed).keys()
}

// A folder may have been closed while its entries were captured, and then been given secrets. So
// this looks at it afterward, and lets in only those who get in both by `given` and now.
fn Run.narrow(self, given: Attributes, folder: source.Folder) -> Attributes {
  (metadata, acls) = folder.current_metadata_and_acls()
  given.no_more_open_than(@attributes_for(metadata, acls))
}

// Something may have been moved into a folder that was done. So this looks at each folder once
// more, apart from those that it adds itself. The top has to stay private until it returns.
fn Run.take_last_look(edit self, edit top: Level, edit filled_top: Filled) fails io.Error {
  claim @tally.left_out == old @tally.left_out + Run.leave_out.calls.size

  // Each folder comes just after those below it.
  var folders = replace(edit @filled, [])
  var out_of_reach: Text? = none
  @revisit_top(edit top, edit filled_top) catch Trouble(trouble) {
    @report_unless_gone(trouble)
    out_of_reach = ""
  }

  for edit filled in reverse folders {
    if out_of_reach is some(prefix) and filled.prefix.starts_with(prefix) { continue }
    @revisit(top, edit filled) catch Trouble(trouble) {
      @report_unless_gone(trouble)
      out_of_reach = filled.prefix
    }
  }

  // What has been added may be kept private by any folder above it.
  var latest = ""
  for filled in folders {
    if filled.has_arrivals or latest.starts_with(filled.prefix) {
      @finish_again(top, filled)
      latest = filled.prefix
    }
  }
}

fn Run.report_unless_gone(edit self, trouble: Trouble) {
  if trouble.cause.reason is not :missing | :not_folder | :link { @leave_out("{trouble.cause}") }
}

fn Run.revisit_top(edit self, edit top: Level, edit filled: Filled) fails Trouble | io.Error {
  claim @tally.left_out == old @tally.left_out + Run.leave_out.calls.size

  if filled.handled is none { return }
  top.source.refresh()
  top.leftovers = Set()
  @add_arrivals(top, @look_at(top.source, edit filled))
}

// Most folders have gained no names, and then their copies aren't opened.
fn Run.revisit(edit self, top: Level, edit filled: Filled) fails Trouble | io.Error {
  claim @tally.left_out == old @tally.left_out + Run.leave_out.calls.size

  if filled.handled is none { return }
  path = filled.path()
  folder = top.source.subfolder(path)
  arrivals = @look_at(folder, edit filled)
  if arrivals.is_empty() { return }

  level = Level {
    prefix: filled.prefix,
    source: folder,
    new: top.new.reopen(path),
    earlier: top.earlier_below(path),
    leftovers: Set(),
  }

  @add_arrivals(level, arrivals)
}

// Notes how a folder is at the last look, and returns the names that have to be added to it.
fn Run.look_at(self, folder: source.Folder, edit filled: Filled) -> List<Text> {
  arrivals = @arrivals_in(folder, filled)
  current = @attributes_for(folder.metadata, folder.acls)
  filled.original = folder.metadata
  filled.has_arrivals = not arrivals.is_empty()
  filled.given = if filled.has_arrivals {
    current.no_more_open_than(filled.given)
  } else {
    filled.given.no_more_open_than(current)
  }

  arrivals
}

// Returns the names that a folder has gained, and those that were skipped, which may be files now.
fn Run.arrivals_in(self, folder: source.Folder, filled: Filled) -> List<Text> {
  claim if not folder.metadata.is_same_file(@store_top) {
    every name in folder.names { filled.handled?.has(name) == true or result.has(name) }
  }

  if folder.metadata.is_same_file(@store_top) { return [] }
  handled = Set.of(filled.handled else [])
  folder.names.filter(name => not handled.has(name) or @skipped.has("{filled.prefix}{name}"))
}

fn Run.add_arrivals(edit self, level: Level, arrivals: [Text]) fails io.Error {
  claim if succeeds and Run.leave_out never called {
    every name in arrivals { is_dealt_with(level, name) }
  }

  _ = @add_entries(level, arrivals)
}

// Finishes the copy of a folder in or below which the last look has added something.
fn Run.finish_again(edit self, top: Level, filled: Filled) fails io.Error {
  given = {
    folder = top.source.subfolder(filled.path())
    if folder.metadata.is_same_file(filled.original) {
      @narrow(filled.given, folder)
    } else {
      filled.given.owner_only()
    }
  } catch trouble {
    @report_unless_gone(trouble)
    filled.given.owner_only()
  }

  _ = @finish_folder(top.new.enter(filled.prefix), given, top.source.name_of(filled.path()))
}

fn Run.leave_out(edit self, what: LogLine) {
  Log.line("linksnap: left out {what}")
  @tally.left_out += 1
}

fn Run.leave_out_acl(edit self, original: Str) {
  @leave_out("the ACL of {original}: the store refused it, so that copy is private")
}

// Gives a folder's copy its attributes, and returns those that it got.
fn Run.finish_folder(edit self, new: tree.Folder, wanted: Attributes, original: Str) -> Attributes {
  claim @tally.left_out == old @tally.left_out + Run.leave_out.calls.size
  claim if succeeds and Run.leave_out never called { tree.Folder.finish(_, wanted) returned true }

  if new.finish(wanted) { return wanted }
  @leave_out_acl(original)
  wanted.owner_only()
}

fn Run.skip(edit self, level: Level, name: Str, kind: FileKind) {
  path = "{level.prefix}{name}"
  if @skipped.has(path) { return }
  Log.line("linksnap: skipped the {kind} {level.source.name_of(name)}")
  @skipped.add(path)
}

type Outcome = added | skipped | gone | left_out

// Adds an entry to the new tree, and starts again if it's caught changing.
fn Run.add_entry(edit self, level: Level, name: Str) -> Outcome fails io.Error {
  claim @tally.left_out == old @tally.left_out + Run.leave_out.calls.size
  claim if succeeds { is_dealt_with(level, name) or Run.leave_out called }
  claim if succeeds and result is not :gone { is_found(level, name) or Run.leave_out called }

  // A store that ignores case may take this name for that of an entry that has just been added.
  if not level.leftovers.has(name) and level.new.kind_of(name) is not none {
    @leave_out("{level.new.error(name, :exists)}")
    return :left_out
  }

  tally_before = @tally
  (filled_before, added_before) = (@filled.size, @added.size)
  var retries: Size = 0, first_failure: MonotonicTime? = none
  loop {
    trouble = {
      return @try_entry(level, name)
    } catch failure {
      match failure {
        Trouble(caught) => caught
        // A deep tree can run out of open files on the store's side as well as on the source's.
        io.Error(cause) => if cause.reason is :too_many { Trouble { cause } } else { fail cause }
      }
    }

    level.new.remove(name)
    @tally = Tally { ..tally_before, left_out: @tally.left_out }
    @filled.truncate(filled_before)
    @added.truncate(added_before)
    now = Clock.monotonic()
    since = first_failure else now
    first_failure = since
    is_file = @caught.has("{level.prefix}{name}")
    delay = retry_delay(trouble, is_file, retries, now - since) else {
      @leave_out("{trouble.cause}")
      return :left_out
    }

    _ = tasks.sleep(delay)
    retries += 1
  }
}

// Returns how long to wait before another try at an entry, or none if it's to be left out.
// `elapsed` is the time since the first try failed.
fn retry_delay(trouble: Trouble, is_file: Bool, retries: Size, elapsed: Duration) -> Duration? {
  claim (result is not none)
    == (trouble.is_change() and if is_file { elapsed < 3s } else { retries + 1 < 5 })

  if not trouble.is_change() { return none }
  if not is_file { return retry_delays.get(retries) }
  if elapsed < file_retry_time { file_retry_delay } else { none }
}

spec fn is_filled(prefix: Str) -> Bool {
  any Run.fill_folder(_, level) returned _ { level.prefix == prefix }
}

fn Run.try_entry(edit self, level: Level, name: Str) -> Outcome fails Trouble | io.Error {
  claim @tally.left_out == old @tally.left_out + Run.leave_out.calls.size

  // Whatever is put in the tree is reported as added, so it will be checked for.
  claim if succeeds and result is not :added {
    Run.add_file never called
      and Run.fill_folder never called
      and tree.Folder.add_symlink never called
  }

  // Only what has gone, the store itself, and pipes, sockets and devices aren't added.
  claim if succeeds {
    any source.Folder.look_up(_, asked) returned looked_up {
      asked == name and match looked_up {
        none => result is :gone
        some(found) => match found.kind {
          :file => Run.add_file(_, _, name, found) returned _
          :folder => found.is_same_file(@store_top) or is_filled("{level.prefix}{name}/")
          :link => tree.Folder.add_symlink(_, name) returned _
          else => true
        }
      }
    }
  }

  found = level.source.look_up(name) else return :gone
  if level.leftovers.has(name) and not can_continue(level.new.kind_of(name), found.kind) {
    level.clear(name)
  }

  match found.kind {
    :file => @add_file(level, name, found) catch Trouble(trouble) {
      if trouble.is_change() { @caught.add("{level.prefix}{name}") }
      fail trouble
    }
    :folder if found.is_same_file(@store_top) => {
      level.clear(name)
      return :skipped
    }
    :folder => {
      below = level.below(name)
      var filled = @fill_folder(below)
      filled.given = @narrow(filled.given, below.source)

      // It may have been moved into a private folder, and been given secrets there.
      if not level.source.still_has(name, below.source) { filled.given = filled.given.owner_only() }
      filled.given = @finish_folder(below.new, filled.given, level.source.name_of(name))
      @filled.push(filled)
    }
    :link => {
      target = level.source.link_target(name)
      level.new.add_symlink(name, target, @attributes_for(found, Acls {}))
    }
    :pipe | :socket | :char_device | :block_device | :unknown => {
      @skip(level, name, found.kind)
      return :skipped
    }
  }

  :added
}

fn can_continue(leftover: FileKind?, original: FileKind) -> Bool {
  leftover == original and original is :file | :folder
}

fn Run.add_file(edit self, level: Level, name: Str, found: Metadata) {
  // The next run will judge the file by the capture of the bytes that this one kept.
  claim if succeeds {
    @captures.by_path.get("{level.prefix}{name}") is some(recorded)
      and (Run.link_unread returned some(recorded)
        or Run.continue_unread returned some(recorded)
        or Run.read_file returned recorded)
  }

  // It's this file's own path and timestamps that decide whether it needs reading.
  claim before Run.link_unread(_, _, asked, path, judged) {
    asked == name and path == "{level.prefix}{name}" and judged == found
  }

  claim before Run.continue_unread(_, _, asked, path, judged) {
    asked == name and path == "{level.prefix}{name}" and judged == found
  }

  claim before Progress.add(_, path, capture, _) {
    path == "{level.prefix}{name}" and Run.read_file returned capture
  }

  path = "{level.prefix}{name}"
  if @link_unread(level, name, path, found) is some(capture) {
    @captures.by_path[path] = capture
    @tally.linked += 1
  } else if @continue_unread(level, name, path, found) is some(capture) {
    @captures.by_path[path] = capture
    @tally.continued += 1
  } else {
    capture = @read_file(level, name)
    @captures.by_path[path] = capture
    @progress.add(path, capture, stamps.of(level.new.metadata_of(name)))
  }
}

// Whether the store was found to have a file of this name that isn't the original itself. Sharing
// the original would let the next edit of it change the snapshot.
spec fn is_kept_apart(name: Str, original: Metadata) -> Bool {
  any stored.lookalike(_, asked, _, _) returned some(kept) {
    asked == name and (kept.device, kept.inode) != (original.device, original.inode)
  }
}

// Whether a capture is the recorded one, with the file's ACL filled in.
spec fn is_carried_over(capture: Capture, recorded: Capture) -> Bool {
  any source.Folder.acls_of(_, _, given) returned acls {
    given == recorded and capture == Capture { ..recorded, acl: acls.access }
  }
}

// Links the last snapshot's copy, if the timestamps prove that it's current. Returns its capture.
fn Run.link_unread(self, level: Level, name: Str, path: Str, found: Metadata) -> Capture? {
  claim before tree.Folder.add_hard_link(_, linked, _) {
    @last_captures.by_path.get(path) is some(last)
      and last.proves_unchanged(stamps.of(found))
      and linked == name
      and is_kept_apart(name, found)
      and any source.Folder.acls_of(_, asked, _) returned acls {
        asked == name
          and stored.lookalike(_, name, found, @attributes_for(found, acls)) returned some(_)
      }
  }

  claim if succeeds and result is some(capture) {
    @last_captures.by_path.get(path) is some(last)
      and tree.Folder.add_hard_link returned true
      and is_carried_over(capture, last)
  }

  some(earlier) = level.earlier else return none
  capture = try @last_captures.by_path.get(path)
  if not capture.proves_unchanged(stamps.of(found)) { return none }
  acls = level.source.acls_of(name, capture)
  _ = try stored.lookalike(earlier, name, found, @attributes_for(found, acls))
  if level.link(name, earlier) { Capture { ..capture, acl: acls.access } } else { none }
}

// Returns the capture of an interrupted run's copy, if the timestamps prove that it's current.
fn Run.continue_unread(self, level: Level, name: Str, path: Str, found: Metadata) -> Capture? {
  claim if succeeds and result is some(capture) { capture.proves_unchanged(stamps.of(found)) }
  claim if succeeds and result is some(capture) {
    is_kept_apart(name, found)
      and any source.Folder.acls_of(_, asked, _) returned acls {
        asked == name
          and stored.lookalike(_, name, found, @attributes_for(found, acls)) returned some(_)
      }
      and any Progress.capture_of(_, asked, _) returned some(noted) {
        asked == path and is_carried_over(capture, noted)
      }
  }

  if not level.leftovers.has(name) { return none }
  leftover = try level.new.look_up(name)
  capture = try @progress.capture_of(path, stamps.of(leftover))
  if not capture.proves_unchanged(stamps.of(found)) { return none }
  acls = level.source.acls_of(name, capture)
  _ = try stored.lookalike(level.new, name, found, @attributes_for(found, acls))
  Capture { ..capture, acl: acls.access }
}

// Adds a file whose timestamps prove nothing, by comparing it or else copying it.
fn Run.read_file(edit self, level: Level, name: Str) -> Capture {
  claim before tree.Folder.add_hard_link(_, linked, _) {
    linked == name and is_copy<stored.Folder>(_, name) returned true
  }

  // A leftover that a failed sync may have damaged isn't so much as compared.
  claim before is_copy<tree.Folder>(_, _, _, _) { not old @progress.may_have_lost_bytes }

  // It's only copied if the last snapshot has no exact copy of it that can be linked.
  claim before copy_file(_, _, _, _) {
    level.earlier is none
      or is_copy<stored.Folder>(_, name) returned false
      or tree.Folder.add_hard_link returned false and FileControl.link_in returned :failed(_)
  }

  // It's never reported as added unless it was linked, found in place or copied.
  claim if succeeds {
    tree.Folder.add_hard_link(_, name) returned true
      or is_copy<tree.Folder>(_, name) returned true
      or copy_file(_, _, name) returned _
  }

  claim if succeeds { last source.File.check_stamp returned _ }

  // One that has been caught changing is only kept if it has held still since, and no other waits.
  claim if succeeds {
    (old @caught).has("{level.prefix}{name}") == source.File.check_holds_still returned _
  }

  claim before copy_file(_, _, _, _) { source.File.check_holds_still never called }

  // A copy that lacks its ACL is reported.
  claim if succeeds {
    after copy_file(_, _, _, _) returned false { Run.leave_out called }
  }

  // The file is opened once, so its capture begins before any of its bytes are read.
  claim source.Folder.open.calls.size == 1
  claim if succeeds {
    any source.Folder.open(_, asked) returned file { asked == name and result == file.capture }
  }

  original = level.source.open(name, is_watched: @caught.has("{level.prefix}{name}"))
  full = @attributes_for(original.metadata, original.acls)
  var has_acl = not is_refused_again(level, name, original, full)
  wanted = if has_acl { full } else { full.owner_only() }
  if level.earlier is some(earlier)
      and is_copy(earlier, name, original, wanted)
      and level.link(name, earlier) {
    @tally.linked += 1
    @tally.compared += 1
  } else if level.leftovers.has(name)
      and not @progress.may_have_lost_bytes
      and is_copy(level.new, name, original, wanted) {
    @tally.continued += 1
    @tally.compared += 1
  } else {
    level.clear(name)
    if not copy_file(original, level.new, name, wanted) { has_acl = false }
    @tally.copied += 1
    @tally.copied_bytes += original.metadata.size
  }

  if original.is_watched { original.check_holds_still(level.new.open(name)) }
  if not has_acl { @leave_out_acl(level.source.name_of(name)) }
  original.capture
}

// Whether a file seems to have been kept without its ACL before, and the store still refuses that.
// Then the private copy will do, and the file isn't paid for again.
fn is_refused_again(level: Level, name: Str, original: source.File, full: Attributes) -> Bool {
  if full.acls.is_empty() { return false }
  private = full.owner_only()
  has_private_copy = level.earlier is some(earlier)
      and stored.lookalike(earlier, name, original.metadata, private) is not none
    or level.leftovers.has(name)
      and stored.lookalike(level.new, name, original.metadata, private) is not none
  has_private_copy and not level.new.takes_acls_of(full)
}

// Whether `folder` has an exact copy of the original. Fails with a Trouble if that changes
// meanwhile.
fn is_copy<H: Holder>(folder: H, name: Str, original: source.File, wanted: Attributes) -> Bool {
  claim if succeeds {
    result
      == (stored.lookalike(_, name, original.metadata, wanted) returned some(_)
        and source.File.matches returned true)
  }

  claim if succeeds and result { is_kept_apart(name, original.metadata) }
  claim if succeeds and result {
    after source.File.matches(_, _) returned _ { source.File.check_stamp returned _ }
  }

  if stored.lookalike(folder, name, original.metadata, wanted) is none { return false }
  if not stored.matches(folder, name, original) { return false }
  original.check_stamp()
  true
}

// Returns false if the store refused its ACL. Fails with a Trouble if the original changes
// meanwhile.
fn copy_file(original: source.File, folder: tree.Folder, name: Str, wanted: Attributes) -> Bool {
  claim if succeeds {
    Draft.finish(_, original.metadata.size, wanted) returned result
  }

  claim if succeeds and not original.capture.is_settled() { source.File.matches returned true }
  claim if succeeds {
    source.File.copy_into returned _
      and after source.File.copy_into(_, _) returned _ { source.File.check_stamp returned _ }
  }

  claim if succeeds {
    after source.File.matches(_, _) returned _ { source.File.check_stamp returned _ }
  }

  draft = Draft.create(folder, name)
  original.copy_into(draft)
  has_acl = draft.finish(original.metadata.size, wanted)

  // A fresh file can be written or closed without its stamp moving, so it has to read the same
  // twice.
  if not original.capture.is_settled() {
    if not original.matches(folder.open(name)) { fail original.changed() }
    original.check_attributes()
  }

  original.check_stamp()
  has_acl
}
