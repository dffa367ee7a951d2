// The command line, and what each command prints.
import cli
import file_details
import io
import printf
import system { Setting }
import ./books
import ./capture
import ./listing
import ./tree

// These are the only ways in which the program changes anything on a disk. None of them can change
// what's in an earlier snapshot.
claim never uses files except [
  files.read,

  // In the unfinished tree
  tree.open,
  tree.Folder.subfolder,
  tree.Folder.set_private,
  tree.Folder.try_acls,
  tree.Folder.finish,
  tree.Folder.remove,
  tree.Folder.add_hard_link,
  tree.Folder.add_symlink,
  tree.Draft.create,
  tree.Draft.write_at,
  tree.Draft.finish,

  // In the store's private folder
  books.open,
  books.Folder.subfolder,
  books.Folder.lock,
  books.Folder.save,
  books.Folder.remove,

  // To make the store, and to publish a snapshot
  io.make_folders,
  file_details.make_folder,
  io.sync_parent,
  io.Folder.open_to_edit,
  io.Folder.sync,
  io.Folder.sync_tree,
  io.Folder.rename_new,
]

// Makes dated copies of a folder, which share the files that haven't changed.
data Options { command: Command }

type Command =
  | make(source: cli.File, store: cli.File)  // add a snapshot of SOURCE to STORE
  | list(store: cli.File, ListOptions)  // list the snapshots, and the space that each alone holds

data ListOptions {
  bytes: Bool,  // print exact sizes
}

Options is cli.Cli { command as "COMMAND" }
ListOptions is cli.Cli

fn describe_tally(tally: capture.Tally) -> Text {
  var text = "{tally.copied} copied ({printf.format_size(tally.copied_bytes, :binary)})"
  text += ", {tally.linked} linked"
  if tally.continued > 0 { text += ", {tally.continued} continued" }
  text += " ({tally.compared} compared)"
  if tally.left_out > 0 { text += ", {tally.left_out} left out" }
  text
}

fn run_make(source: Path, store_path: Setting) -> u8 {
  claim if succeeds {
    result == if capture.Run.leave_out called { 3 } else { 0 }
  }

  summary = capture.make(source, store_path)
  io.write_stdout("{summary.snapshot.name()}: {describe_tally(summary.tally)}\n")
  if summary.snapshot.state is :partial { 3 } else { 0 }
}

fn run_list(store: Path, options: ListOptions) -> u8 {
  claim never uses files except [files.read]

  rows = listing.rows_of(io.Folder.open_to_read(store))
  io.write_stdout(listing.table_of(rows, in_bytes: options.bytes))
  if rows.any(row => row.usage is none) { 3 } else { 0 }
}

fn run(command: Command) -> u8 {
  match command {
    :make(source, store) => run_make(source.path(), store.setting())
    :list(store, options) => run_list(store.path(), options)
  }
}

pub fn main() -> u8 {
  options = cli.read<Options>("linksnap") catch e { return cli.report(e) }
  run(options.command) catch e { io.report(1, "linksnap: {e}") }
}
