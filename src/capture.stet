// Makes a snapshot, by walking the source and the new tree side by side. It goes through open
// folders and follows no link, so nothing that's swapped meanwhile can lead it out of either.
import file_details
import io
import system
import unix { Metadata, Process }
import ./attributes { Account, Attributes }
import ./contents
import ./names { Snapshot }
import ./stamps { Capture }
import ./store { Captures, Store }
import ./stored
import ./tree { Draft }

// Counts of files. `compared` is how many of the linked ones had to be compared by content.
pub data Tally { copied: Int = 0, copied_bytes: Int = 0, linked: Int = 0, compared: Int = 0 }

pub data Summary { snapshot: Snapshot, tally: Tally }

// One folder: in the source, in the new tree, and in the last snapshot if that has it. `prefix`
// is its path below the top, such as "a/b/".
type Level { prefix: Text, source: io.Folder, new: io.Folder, earlier: io.Folder? }

fn Level.below(self, name: Str) -> Level {
  Level {
    prefix: "{@prefix}{name}/",
    source: @source.subfolder(name),
    new: tree.open_folder(@new, name),
    earlier: stored.subfolder(@earlier, name),
  }
}

type Run {
  account: Account,
  store_top: Metadata,
  last_captures: Captures,
  captures: Captures = Captures {},
  tally: Tally = Tally {},
}

pub fn make(source_path: Path, store_path: Path) -> Summary {
  source = io.Folder.open_to_read(source_path)
  store = Store.open(store_path, source: source_path)
  date = store.free_date()
  (earlier, last_captures) = open_last_snapshot(store)
  store_top = file_details.metadata_of(store.top)
  var run = Run { account: current_account(), store_top, last_captures }
  top = Level { prefix: "", source, new: store.begin(), earlier }
  run.fill_folder(top)

  snapshot = Snapshot { date, state: :complete }
  store.publish(snapshot, run.captures)
  Summary { snapshot, tally: run.tally }
}

fn open_last_snapshot(store: Store) -> (io.Folder?, Captures) {
  last = store.last_snapshot() else return (none, Captures {})
  (store.top.subfolder(last.name()), store.captures_of(last))
}

fn current_account() -> Account {
  other_groups = match Process.groups() {
    :ok(groups) => groups
    :failed(reason) => fail io.Error { path: "this user's groups", reason }
  }

  Account { user: Process.user(), group: Process.group(), other_groups }
}

fn Run.attributes_for(self, original: Metadata) -> Attributes {
  @account.for_copy(attributes.of(original), is_folder: original.kind is :folder)
}

fn Run.fill_folder(edit self, level: Level) {
  for name in level.source.list_names() { @add_entry(level, name) }
  tree.finish_folder(level.new, @attributes_for(file_details.metadata_of(level.source)))
}

fn Run.add_entry(edit self, level: Level, name: Str) {
  found = file_details.metadata_in(level.source, name) else return
  match found.kind {
    :file => @add_file(level, name, found)
    :folder if found.is_same_file(@store_top) => {}
    :folder => @fill_folder(level.below(name))
    :link => {
      target = file_details.link_target_in(level.source, name)
      tree.add_symlink(level.new, name, target, @attributes_for(found))
    }
    :pipe | :socket | :char_device | :block_device | :unknown => {
      Log.line("linksnap: skipped the {found.kind} {level.source.name_of(name)}")
    }
  }
}

fn Run.add_file(edit self, level: Level, name: Str, found: Metadata) {
  path = "{level.prefix}{name}"
  if @last_captures.by_path.get(path) is some(capture)
      and capture.proves_unchanged(stamps.of(found))
      and level.earlier is some(earlier)
      and stored.lookalike(earlier, name, found.size, @attributes_for(found)) is not none
      and tree.add_hard_link(level.new, name, earlier) {
    @captures.by_path[path] = capture
    @tally.linked += 1
  } else {
    @captures.by_path[path] = @read_file(level, name)
  }
}

// Adds a file whose timestamps prove nothing, by comparing it or else copying it.
fn Run.read_file(edit self, level: Level, name: Str) -> Capture {
  began = Clock.now()
  had_writer = level.source.is_open_for_writing(name) == true
  file = level.source.open(name)
  original = file_details.metadata_of(file)
  capture = Capture { stamp: stamps.of(original), began, had_writer }
  wanted = @attributes_for(original)
  if level.earlier is some(earlier)
      and stored.lookalike(earlier, name, original.size, wanted) is not none
      and contents.matches(earlier, name, file, original.size)
      and tree.add_hard_link(level.new, name, earlier) {
    @tally.linked += 1
    @tally.compared += 1
    return capture
  }

  draft = Draft.create(level.new, name)
  contents.copy_into(draft, file, original.size)
  draft.finish(original.size, wanted)
  @tally.copied += 1
  @tally.copied_bytes += original.size
  capture
}
