// Holds a folder's three versions open together, for each stage of a run.
part of making

// One folder: in the source, in the new tree, and in the last snapshot if that has it.
type Level {
  source: source.Folder,
  new: tree.Folder,
  earlier: stored.Folder?,
  leftovers: Set<Text>,  // the names that an interrupted run left in `new`
}

fn Level.of(
  take source: source.Folder,
  take new: tree.Folder,
  take earlier: stored.Folder?,
) -> Level {
  leftovers = Set.of(new.list_names())
  Level { source, new, earlier, leftovers }
}

fn Level.below(self, name: Str) -> Level {
  claim if succeeds { result.source.prefix == @source.prefix.below(name) }

  Level.of(@source.subfolder(name), @new.make_subfolder_to_fill(name), @earlier_below(name))
}

// Lists the source's folder again, to add more to a copy that has been filled and is still open.
fn Level.refresh(edit self) {
  @source.refresh()
  @leftovers = Set()
}

// Opens the copy of a subfolder that has been filled, to add more to it. Call this on the top.
fn Level.reopen(self, take folder: source.Folder) -> Level {
  path = folder.prefix.path()
  Level {
    source: folder,
    new: @new.reopen_to_fill(path),
    earlier: @earlier_below(path),
    leftovers: Set(),
  }
}

fn Level.earlier_below(self, path: Str) -> stored.Folder? {
  if @earlier is some(earlier) { earlier.subfolder_or_warn(path) } else { none }
}

fn Level.current_names(self) -> List<Text> { @source.current_names() }

// Removes the leftover of this name, if there is one.
fn Level.clear(self, name: Str) {
  if @leftovers.has(name) { @new.remove(name) }
}

// Returns false if the earlier file can't be linked, and has to be copied.
fn Level.link(self, name: Str) -> Bool {
  some(earlier) = @earlier else return false
  @clear(name)
  @new.add_hard_link(name, earlier)
}
