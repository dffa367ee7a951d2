// Once the whole source has been copied, this adds what has come into the folders meanwhile.
part of making

// A folder that has been copied, and is waiting for the last look.
type Filled {
  prefix: Prefix,
  allowance: Allowance,
  handled: List<Text>?,  // the names that were added, skipped or left out, if it could be listed
  has_arrivals: Bool = false,  // whether the last look found others
}

// Something may have been moved into a folder that was done. So this looks at each folder once
// more, apart from those that it adds itself. The top has to stay private until it returns.
fn Run.take_last_look(edit self, edit top: Level, edit filled_top: Filled) fails io.Error {
  claim @tally.left_out == old @tally.left_out + Run.leave_out.calls.size

  // Each folder comes just after those below it.
  var folders = replace(edit @filled, [])
  var out_of_reach: Prefix? = none
  @revisit_top(edit top, edit filled_top) catch Trouble(trouble) {
    @report_unless_gone(trouble)
    out_of_reach = Prefix.top()
  }

  for edit filled in reverse folders {
    if out_of_reach is some(prefix) and prefix.path_to(filled.prefix) is not none { continue }
    @revisit(top, edit filled) catch Trouble(trouble) {
      @report_unless_gone(trouble)
      out_of_reach = filled.prefix
    }
  }

  // What has been added may be kept private by any folder above it.
  var latest = Prefix.top()
  for edit filled in folders {
    if filled.has_arrivals or filled.prefix.path_to(latest) is not none {
      @finish_again(top, edit filled)
      latest = filled.prefix
    }
  }
}

fn Run.report_unless_gone(edit self, trouble: Trouble) {
  if trouble.cause.reason is not :missing | :not_folder | :link { @leave_out("{trouble.cause}") }
}

fn Run.revisit_top(edit self, edit top: Level, edit filled: Filled) fails Trouble | io.Error {
  claim @tally.left_out == old @tally.left_out + Run.leave_out.calls.size

  if filled.handled is none { return }
  top.source.refresh()
  top.leftovers = Set()
  @add_arrivals(top, @look_at(top.source, edit filled))
}

// Most folders have gained no names, and then their copies aren't opened.
fn Run.revisit(edit self, top: Level, edit filled: Filled) fails Trouble | io.Error {
  claim @tally.left_out == old @tally.left_out + Run.leave_out.calls.size

  if filled.handled is none { return }
  path = filled.prefix.path()
  folder = top.source.folder_at(filled.prefix)
  arrivals = @look_at(folder, edit filled)
  if arrivals.is_empty() { return }

  level = Level {
    source: folder,
    new: top.new.reopen(path),
    earlier: top.earlier_below(path),
    leftovers: Set(),
  }

  @add_arrivals(level, arrivals)
}

// Notes how a folder is at the last look, and returns the names that have to be added to it.
fn Run.look_at(self, folder: source.Folder, edit filled: Filled) -> List<Text> {
  arrivals = @arrivals_in(folder, filled)
  filled.has_arrivals = not arrivals.is_empty()
  filled.allowance.note_last_look(@setup, folder, filled.has_arrivals)
  arrivals
}

// Returns the names that a folder has gained, and those that were skipped, which may be files now.
fn Run.arrivals_in(self, folder: source.Folder, filled: Filled) -> List<Text> {
  claim if not folder.metadata.is_same_file(@setup.store_top) {
    every name in folder.names { filled.handled?.has(name) == true or result.has(name) }
  }

  if @setup.is_store(folder.metadata) { return [] }
  handled = Set.of(filled.handled else [])
  folder.names.filter(name => not handled.has(name) or @skipped.has(folder.path_of(name)))
}

fn Run.add_arrivals(edit self, level: Level, arrivals: [Text]) fails io.Error {
  claim if succeeds and Run.leave_out never called {
    every name in arrivals { is_dealt_with(level, name) }
  }

  _ = @add_entries(level, arrivals)
}

// Finishes the copy of a folder in or below which the last look has added something.
fn Run.finish_again(edit self, top: Level, edit filled: Filled) fails io.Error {
  filled.allowance.look_after_arrivals(@setup, top.source, filled.prefix) catch trouble {
    @report_unless_gone(trouble)
  }

  path = filled.prefix.path()
  _ = @finish_folder(top.new.enter(path), filled.allowance.attributes, top.source.name_of(path))
}
