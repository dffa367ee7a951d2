// The command line, and what each command prints.
import cli
import file_details
import io
import printf
import system { Setting }
import ./books
import ./making
import ./eraser
import ./listing
import ./plans { Kept, Request }
import ./retention { Count, Rules }
import ./thinning { Outcome }
import ./tree

// These are the only ways in which the program changes anything on a disk. None of them can change
// what's in a snapshot that stays.
claim never uses files except [
  files.read,

  // In the unfinished tree
  tree.open,
  tree.Folder.make_subfolder_to_fill,
  tree.Folder.reopen_to_fill,
  tree.Folder.try_acls,
  tree.Folder.finish,
  tree.Folder.remove,
  tree.Folder.add_hard_link,
  tree.Folder.add_symlink,
  tree.Draft.create,
  tree.Draft.write_at,
  tree.Draft.finish,

  // In the store's private folder
  books.open,
  books.Folder.make_or_replace_subfolder,
  books.Folder.lock,
  books.Folder.try_acls,
  books.Folder.remove_and_save,
  books.Folder.save_atomically,
  books.Folder.remove,

  // To make and lock the store, and to rename a snapshot
  io.make_folders,
  file_details.make_folder,
  io.sync_parent,
  io.Folder.open_to_edit,
  io.Folder.lock,
  io.Folder.sync,
  io.Folder.sync_tree,
  io.Folder.rename_new,

  // In a snapshot that's being dropped
  eraser.Eraser.erase,
]

// Makes dated copies of a folder, which share the files that haven't changed.
data Options { command: Command }

type Command =
  | make(source: cli.File, store: cli.File, MakeOptions)  // add a snapshot of SOURCE to STORE
  | list(store: cli.File, ListOptions)  // list the snapshots, and the space that each alone holds
  | prune(PruneOptions)  // delete the snapshots that no rule keeps
  | drop(names: Names, DropOptions)  // delete the snapshots that have these names

data MakeOptions {
  if_changed: Bool,  // add none if it would be no different from the last one
}

data ListOptions {
  bytes: Bool,  // print exact sizes
}

data PruneOptions {
  store: cli.File,  // the folder that has the snapshots
  last: Count?,     // keep the N newest snapshots
  daily: Count?,    // keep the newest of each of the N latest days that have one
  weekly: Count?,   // the same for weeks, from Monday to Sunday
  monthly: Count?,  // the same for calendar months
  dry_run: Bool,    // say what would go, and change nothing
  bytes: Bool,      // print the exact size
}
  where (last else daily else weekly else monthly) is not none,
    "give at least one of --last, --daily, --weekly and --monthly"

type Names = List<Text> where it.size > 0

data DropOptions {
  store: cli.File,  // the folder that has the snapshots
  dry_run: Bool,    // say what would go, and change nothing
  bytes: Bool,      // print the exact size
}

Options is cli.Cli { command as "COMMAND" }
MakeOptions is cli.Cli
ListOptions is cli.Cli
PruneOptions is cli.Cli { store as "--store STORE" }
DropOptions is cli.Cli { store as "--store STORE" }

fn PruneOptions.rules(self) -> Rules {
  Rules { last: @last, daily: @daily, weekly: @weekly, monthly: @monthly }
}

fn describe_tally(tally: making.Tally) -> Text {
  var text = "{tally.copied} copied ({printf.format_size(tally.copied_bytes, :binary)})"
  text += ", {tally.linked} linked"
  if tally.continued > 0 { text += ", {tally.continued} continued" }
  text += " ({tally.compared} compared)"
  if tally.left_out > 0 { text += ", {tally.left_out} left out" }
  text
}

fn run_make(source: Path, store_path: Setting, options: MakeOptions) -> u8 {
  claim if succeeds {
    result == if making.Run.leave_out called { 3 } else { 0 }
  }

  claim never uses eraser.Eraser.erase

  match making.make(source, store_path, only_if_changed: options.if_changed) {
    :made(snapshot, tally) => {
      io.write_stdout("{snapshot.name()}: {describe_tally(tally)}\n")
      if snapshot.state is :partial { 3 } else { 0 }
    }
    :unchanged(snapshot) => {
      io.write_stdout("{snapshot.name()}: unchanged\n")
      0
    }
  }
}

fn run_list(store: Path, options: ListOptions) -> u8 {
  claim never uses files except [files.read]

  rows = listing.rows_of(io.Folder.open_to_read(store))
  io.write_stdout(listing.table_of(rows, in_bytes: options.bytes))
  if rows.any(row => row.usage is none) { 3 } else { 0 }
}

fn describe_reasons(kept: Kept) -> Text {
  if kept.rules.is_empty() { "base" } else { kept.rules.map(rule => rule.name).join(", ") }
}

fn describe_outcome(outcome: Outcome, is_dry_run: Bool, in_bytes: Bool) -> Text {
  var by_name: List<(Text, Text)> = outcome.dropped.map(name => (name, "drop {name}\n"))
  for kept in outcome.kept {
    name = kept.snapshot.name()
    by_name.push((name, "keep {name} {describe_reasons(kept)}\n"))
  }

  lines = by_name.sorted().map(((_, line)) => line).join("")
  freed: Text = if outcome.freed is some(bytes) { listing.size_text(bytes, in_bytes) } else { "?" }
  ending = if is_dry_run { " (dry run)" } else { "" }
  "{lines}{outcome.dropped.size} dropped, {outcome.left} kept, {freed} freed{ending}\n"
}

// Prints only at the end, so output that goes to the full disk doesn't stop it from making room.
fn run_thinning(store: Path, request: Request, is_dry_run: Bool, in_bytes: Bool) -> u8 {
  claim never uses files except [files.read, thinning.carry_out]
  claim if is_dry_run { thinning.carry_out never called }

  outcome = if is_dry_run {
    thinning.dry_run(store, request)
  } else {
    thinning.carry_out(store, request)
  }

  io.write_stdout(describe_outcome(outcome, is_dry_run, in_bytes))
  if outcome.has_failed { 1 } else if outcome.freed is none { 3 } else { 0 }
}

fn run(command: Command) -> u8 {
  match command {
    :make(source, store, options) => run_make(source.path(), store.setting(), options)
    :list(store, options) => run_list(store.path(), options)
    :prune(options) => run_thinning(
      options.store.path(),
      :prune(options.rules()),
      is_dry_run: options.dry_run,
      in_bytes: options.bytes,
    )
    :drop(names, options) => run_thinning(
      options.store.path(),
      :drop(names),
      is_dry_run: options.dry_run,
      in_bytes: options.bytes,
    )
  }
}

pub fn main() -> u8 {
  options = cli.read<Options>("linksnap") catch e { return cli.report(e) }
  run(options.command) catch e { io.report(1, "linksnap: {e}") }
}
