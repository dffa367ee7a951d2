// The command line, and what each command prints.
import cli
import io
import ./listing

// Makes dated copies of a folder, which share the files that haven't changed.
data Options { command: Command }

type Command =
  | list(store: cli.File)  // list the snapshots in STORE

Options is cli.Cli { command as "COMMAND" }

fn list(store: Path) -> u8 {
  io.write_stdout(listing.table_of(io.Folder.open_to_read(store)))
  0
}

fn run(command: Command) -> u8 {
  match command {
    :list(store) => list(store.path())
  }
}

fn main() -> u8 {
  options = cli.read<Options>("linksnap") catch e { return cli.report(e) }
  run(options.command) catch e { io.report(1, "linksnap: {e}") }
}
