// Once the whole source has been copied, this adds what has come into the folders meanwhile.
part of making

// A folder that has been copied, and is waiting for the last look.
type Filled {
  prefix: Prefix,
  allowance: Allowance,
  handled: List<Text>?,  // the names that were added, skipped or left out, if it could be listed
  subfolders: List<Filled>,  // in the order in which they were copied
  has_arrivals: Bool = false,  // whether the last look found names that weren't handled
}

// Something may have been moved into a folder that was done. So this looks at each folder once
// more, apart from those that it adds itself. The top has to stay private until it returns.
fn Run.take_last_look(edit self, edit top: Level, edit filled_top: Filled) fails io.Error {
  claim @tally.left_out == old @tally.left_out + Run.leave_out.calls.size

  @revisit_all(edit top, edit filled_top)
  _ = @finish_subfolders_again(top, edit filled_top)
}

// Revisits a folder and then those below it, unless it can't be reached.
fn Run.revisit_all(edit self, edit top: Level, edit filled: Filled) fails io.Error {
  claim @tally.left_out == old @tally.left_out + Run.leave_out.calls.size

  @revisit(edit top, edit filled) catch Trouble(trouble) {
    @report_unless_gone(trouble)
    return
  }

  for edit subfolder in reverse filled.subfolders { @revisit_all(edit top, edit subfolder) }
}

fn Run.revisit(edit self, edit top: Level, edit filled: Filled) fails Trouble | io.Error {
  claim @tally.left_out == old @tally.left_out + Run.leave_out.calls.size

  if filled.handled is none { return }
  if filled.prefix == Prefix.top() {
    top.refresh()  // It's still open.
    @add_arrivals(top, @note_look(top.source, edit filled))
  } else {
    folder = top.source.folder_at(filled.prefix)
    arrivals = @note_look(folder, edit filled)

    // Most folders have gained no names, and then their copies aren't opened.
    if not arrivals.is_empty() { @add_arrivals(top.reopen(folder), arrivals) }
  }
}

// Notes how a folder is at the last look, and returns the names that have to be added to it.
fn Run.note_look(self, folder: source.Folder, edit filled: Filled) -> List<Text> {
  arrivals = @arrivals_in(folder, filled)
  filled.has_arrivals = not arrivals.is_empty()
  filled.allowance.note_last_look(@setup, folder, filled.has_arrivals)
  arrivals
}

// Returns the names that a folder has gained, and those that were skipped, which may be files now.
fn Run.arrivals_in(self, folder: source.Folder, filled: Filled) -> List<Text> {
  claim if not folder.metadata.is_same_file(@setup.store_top) {
    every name in folder.names { filled.handled?.has(name) == true or result.has(name) }
  }

  if @setup.is_store(folder.metadata) { return [] }
  handled = Set.of(filled.handled else [])
  folder.names.filter(name => not handled.has(name) or @skipped.has(folder.path_of(name)))
}

fn Run.add_arrivals(edit self, level: Level, arrivals: [Text]) fails io.Error {
  claim if succeeds and Run.leave_out never called {
    every name in arrivals { is_dealt_with(level, name) }
  }

  var not_revisited = List<Filled>()
  _ = @add_entries(level, arrivals, edit not_revisited)
}

// What has been added may be kept private by any folder above it, so each of those is looked at and
// finished again, from the bottom up. Returns whether anything was added in or below this one.
fn Run.finish_subfolders_again(edit self, top: Level, edit filled: Filled) -> Bool fails io.Error {
  claim @tally.left_out == old @tally.left_out + Run.leave_out.calls.size

  var has_gained = filled.has_arrivals
  for edit subfolder in filled.subfolders {
    if @finish_subfolders_again(top, edit subfolder) {
      @finish_again(top, edit subfolder)
      has_gained = true
    }
  }

  has_gained
}

fn Run.finish_again(edit self, top: Level, edit filled: Filled) fails io.Error {
  filled.allowance.look_after_arrivals(@setup, top.source, filled.prefix) catch trouble {
    @report_unless_gone(trouble)
  }

  path = filled.prefix.path()
  _ = @finish_folder(top.new.subfolder(path), filled.allowance.attributes, top.source.name_of(path))
}

fn Run.report_unless_gone(edit self, trouble: Trouble) {
  if trouble.cause.reason is not :missing | :not_folder | :link { @leave_out("{trouble.cause}") }
}
