// Makes a snapshot. A run sweeps away the leftovers that it can't use, walks the source and keeps
// each file, takes a last look at every folder, and then gives the tree its name.
part making/level, making/sweep, making/walk, making/keeping, making/last_look

import io
import system { FileKind, Setting }
import unix { FileControl, Metadata }
import ./acls { AclOutcome, Acls }
import ./allowance { Allowance }
import ./attributes { Attributes }
import ./books
import ./changes
import ./names { Snapshot }
import ./prefixes { Prefix }
import ./progress { Progress }
import ./retries { Retries }
import ./setup { Setup }
import ./source
import ./stamps { Capture }
import ./store { Captures, Last, Store }
import ./stored { Holder }
import ./tree { Added, Draft }
import ./troubles { Trouble }
import ./watchlist { Watchlist }

// Counts of files. `continued` ones were copied by an interrupted run. `compared` is how many of
// those and the linked ones had to be compared by content.
pub data Tally {
  copied: Int = 0,
  copied_bytes: Int = 0,
  linked: Int = 0,
  continued: Int = 0,
  compared: Int = 0,
  left_out: Int = 0,
}

// An `unchanged` run has added no snapshot, and names the last one.
pub type Summary = made(Snapshot, Tally) | unchanged(Snapshot)

type Run {
  setup: Setup,
  last_captures: Captures,
  progress: Progress,
  watchlist: Watchlist,
  captures: Captures = Captures {},
  tally: Tally = Tally {},
  added: List<Added> = [],
  skipped: Set<Text> = Set(),  // the paths of pipes, sockets and devices
}

pub fn make(source_path: Path, store_path: Setting, only_if_changed: Bool) -> Summary {
  // A snapshot is named partial exactly when something was left out.
  claim before Store.publish(_, snapshot, _, _, _, _) {
    Run.fill_folder returned _
      and Run.take_last_look returned _
      and (snapshot.state is :partial) == Run.leave_out called
  }

  claim if succeeds and result is :made(made, _) {
    Store.publish(_, made) returned _ and (made.state is :partial) == Run.leave_out called
  }

  // A snapshot is skipped only on request, and then no tree is started or named.
  claim if succeeds and result is :unchanged(same) {
    only_if_changed
      and check_need returned :unneeded(same)
      and Store.begin never called
      and Store.publish never called
  }

  claim if succeeds and check_need returned :unneeded(_) { result is :unchanged(_) }
  claim if not only_if_changed { check_need never called }
  claim before check_need(_, _, _, _) { Store.open returned _ }

  // Room is made before any is taken.
  claim before Run.fill_folder(_, _) { Run.sweep returned _ }

  // Nothing gets around the claims that these functions make.
  claim never uses tree.Folder.add_hard_link except [Run.link_unread, Run.read_file]
  claim never uses Draft.create except [copy_file, tree.Folder.try_acls_of]
  claim never uses source.File.check_holds_still except [Run.read_file]
  claim never uses io.Folder.rename_new except [Store.publish]
  claim never uses tree.open except [Store.begin]

  // Once the tree has its name it's an earlier snapshot, so it's left alone.
  claim never uses files except [
    files.read,
    Store.open,
    check_need,
    Store.begin,
    tree.Folder.try_acls,
    Run.sweep,
    Run.fill_folder,
    Run.take_last_look,
    tree.Folder.finish,
    Store.publish,
  ]
  claim before tree.Folder.try_acls(_) { Store.publish never called }
  claim before Run.sweep(_, _) { Store.publish never called }
  claim before Run.fill_folder(_, _) { Store.publish never called }
  claim before Run.take_last_look(_, _, _) { Store.publish never called }
  claim before tree.Folder.finish(_, _) { Store.publish never called }

  var source_top = source.open_top(source_path)
  store = Store.open(store_path, source: source_path)
  began = Clock.now()
  last = store.open_last_snapshot()
  var watchlist = Watchlist.new()
  if only_if_changed {
    match check_need(source_path, source_top, store, last) {
      :unneeded(same) => return :unchanged(same)
      :needed(some(trouble)) => watchlist.note(trouble)
      :needed(none) => {}
    }

    // The top may have changed meanwhile, if only by gaining the store.
    source_top.refresh() catch trouble { fail trouble.cause }
  }

  date = store.free_date(began)
  Last { snapshot: base, top: earlier, captures: last_captures } = take last
  store_top = store.metadata()
  (new, progress) = store.begin(base)
  setup = Setup.new(store_top, store_has_acls: new.try_acls())
  var run = Run { setup, last_captures, progress, watchlist }

  var top = Level.of(source_top, new, earlier)
  run.sweep(edit top)
  var filled = run.fill_folder(top)
  run.take_last_look(edit top, edit filled)

  // Until now the top has kept everyone out of the tree.
  filled.allowance.look_at(run.setup, top.source) catch trouble { fail trouble.cause }
  source.check_top(source_path, top.source)
  _ = run.finish_folder(top.new, filled.allowance.attributes, top.source.name_of(""))

  snapshot = Snapshot { date, state: if run.tally.left_out == 0 { :complete } else { :partial } }
  store.publish(snapshot, top.new, run.added, run.captures, run.progress)
  :made(snapshot, run.tally)
}

// Whether --if-changed has to add a snapshot.
type Need =
  | needed(Trouble?)    // with the trouble that ended the comparison, if one did
  | unneeded(Snapshot)  // the last one, which a new one would be no different from

fn check_need(source_path: Path, top: source.Folder, store: Store, last: Last) -> Need {
  claim if succeeds and result is :unneeded(same) {
    last.snapshot == same
      and same.state is :complete
      and io.Folder.exists(_, names.unfinished) returned false
      and changes.compare returned :unchanged(_)
  }

  claim if succeeds and changes.compare returned :unchanged(_) { result is :unneeded(_) }

  // It writes nowhere but in the records.
  claim never uses files except [
    files.read,
    io.Folder.sync,
    books.Folder.make_or_replace_subfolder,
    books.Folder.try_acls,
    books.Folder.remove_and_save,
    books.Folder.save_atomically,
    books.Folder.remove,
  ]

  snapshot = last.snapshot else return :needed(none)
  some(earlier) = last.top else return :needed(none)
  if snapshot.state is :partial or store.has_unfinished() { return :needed(none) }

  setup = Setup.new(store.metadata(), store_has_acls: store.try_acls())
  match changes.compare(top, earlier, last.captures, setup) {
    :changed(trouble) => :needed(trouble)
    :unchanged(renewed) => {
      source.check_top(source_path, top)
      store.keep_last(snapshot, last.captures, renewed)
      :unneeded(snapshot)
    }
  }
}

fn Run.leave_out(edit self, what: LogLine) {
  Log.line("linksnap: left out {what}")
  @tally.left_out += 1
}

fn Run.leave_out_acl(edit self, original: Str) {
  @leave_out("the ACL of {original}: the store refused it, so that copy is private")
}
