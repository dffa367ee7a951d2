// Fills the tree, by walking it and the source side by side. It goes through open folders and
// follows no link, so nothing that's swapped meanwhile can lead it out of either.
part of making

// A folder's temporary files may never stop coming and going, so there has to be a limit.
const max_extra_listings = 4

// Whether a try at this entry has gone through: it was added, skipped or found to have gone.
spec fn is_dealt_with(level: Level, name: Str) -> Bool {
  any Run.try_entry(_, folder, tried, _) returned _ {
    folder.source.prefix == level.source.prefix and tried == name
  }
}

// Whether such a try found the entry.
spec fn is_found(level: Level, name: Str) -> Bool {
  any Run.try_entry(_, folder, tried, _) returned :added | :skipped {
    folder.source.prefix == level.source.prefix and tried == name
  }
}

// Whether the folder itself had gone when it was listed again.
spec fn is_deleted(level: Level) -> Bool {
  any Level.current_names(folder) failed trouble {
    folder.source.prefix == level.source.prefix and trouble.cause.reason is :missing
  }
}

// Whether the folder was listed again, and no longer had this name.
spec fn is_unlisted(level: Level, name: Str) -> Bool {
  is_deleted(level)
    or any Level.current_names(folder) returned names {
      folder.source.prefix == level.source.prefix and not names.has(name)
    }
}

// Whether the folder was listed again, and each new name in that listing is dealt with.
spec fn is_caught_up(level: Level) -> Bool {
  is_deleted(level)
    or any Level.current_names(folder) returned names {
      folder.source.prefix == level.source.prefix
        and every name in names { level.source.names.has(name) or is_dealt_with(level, name) }
    }
}

// Leaves the copy private.
fn Run.fill_folder(edit self, level: Level) -> Filled fails io.Error {
  claim @tally.left_out == old @tally.left_out + Run.leave_out.calls.size

  // No name is passed over in silence.
  claim if succeeds and Run.leave_out never called {
    every name in level.source.names { is_dealt_with(level, name) }
  }

  // Nor is one that a file was given meanwhile.
  claim if succeeds and Run.leave_out never called { is_caught_up(level) }

  // A name is only taken to have been deleted if a listing agrees.
  claim if succeeds and Run.leave_out never called {
    every name in level.source.names { is_found(level, name) or is_unlisted(level, name) }
  }

  for name in level.leftovers.difference(Set.of(level.source.names)) { level.clear(name) }

  var subfolders = List<Filled>()
  gone = @add_entries(level, level.source.names, edit subfolders)
  handled = @list_again(level, gone, edit subfolders)
  Filled {
    prefix: level.source.prefix,
    allowance: Allowance(@setup, level.source),
    handled,
    subfolders,
  }
}

// Returns the names that had gone from the source. Each folder that's added goes in `subfolders`.
fn Run.add_entries(
  edit self,
  level: Level,
  names: [Text],
  edit subfolders: List<Filled>,
) -> Set<Text> fails io.Error {
  claim @tally.left_out == old @tally.left_out + Run.leave_out.calls.size
  claim if succeeds and Run.leave_out never called {
    every name in names {
      is_dealt_with(level, name) and (result.has(name) or is_found(level, name))
    }
  }

  var added = List<Text>(), gone = Set<Text>()
  for name in names {
    match @add_entry(level, name, edit subfolders) {
      :added => added.push(name)
      :gone => {
        level.clear(name)
        gone.add(name)
      }
      :skipped | :left_out => {}
    }
  }

  if not added.is_empty() {
    @added.push(Added { prefix: level.source.prefix, entries: added })
  }

  gone
}

// A file may have been renamed, even if its old name is in use again, and one that had gone may be
// back, as when an editor saves it. So this lists the folder again and adds what's new, until it
// misses nothing. `missed` has the names in the first listing that had gone.
//
// Returns the names that were added, skipped or left out, or none if the folder itself was left
// out.
fn Run.list_again(
  edit self,
  level: Level,
  missed: Set<Text>,
  edit subfolders: List<Filled>,
) -> List<Text>? fails io.Error {
  claim @tally.left_out == old @tally.left_out + Run.leave_out.calls.size
  claim if succeeds and Run.leave_out never called { is_caught_up(level) }
  claim if succeeds and Run.leave_out never called {
    every name in missed { is_found(level, name) or is_unlisted(level, name) }
  }

  var handled = Set.of(level.source.names).difference(missed)
  var always_missed = copy missed
  for round in 0..max_extra_listings {
    invariant every name in always_missed { not handled.has(name) }
    invariant if Run.leave_out never called {
      every name in missed {
        always_missed.has(name) or is_found(level, name) or is_unlisted(level, name)
      }
    }

    invariant if Run.leave_out never called {
      every name in handled { level.source.names.has(name) or is_dealt_with(level, name) }
    }

    invariant if round > 0 and Run.leave_out never called { is_caught_up(level) }

    current_names = level.current_names() catch trouble {
      if trouble.cause.reason is :missing { return handled.keys() }
      @leave_out("{trouble.cause}")
      return none
    }

    new_names = current_names.filter(name => not handled.has(name))
    gone = @add_entries(level, new_names, edit subfolders)
    if gone.is_empty() { return handled.keys() + new_names }
    handled.add_all(Set.of(new_names).difference(gone))
    always_missed = always_missed.intersection(gone)
  }

  // A share can list a name that it can't find, as when its encoding is wrong.
  for name in always_missed { @leave_out("{level.source.trouble(name, :missing).cause}") }
  handled.union(always_missed).keys()
}

// Gives a folder's copy its attributes, and reports it if its ACLs are refused.
fn Run.finish_folder(edit self, new: tree.Folder, wanted: Attributes, original: Str) -> AclOutcome {
  claim @tally.left_out == old @tally.left_out + Run.leave_out.calls.size
  claim if succeeds and Run.leave_out never called {
    tree.Folder.finish(_, wanted) returned :acls_kept
  }

  outcome = new.finish(wanted)
  if outcome is :acls_refused { @leave_out_acl(original) }
  outcome
}

fn Run.skip(edit self, level: Level, name: Str, kind: FileKind) {
  path = level.source.path_of(name)
  if @skipped.has(path) { return }
  Log.line("linksnap: skipped the {kind} {level.source.name_of(name)}")
  @skipped.add(path)
}

type Outcome = added | skipped | gone | left_out

// Adds an entry to the new tree, and starts again if it's caught changing.
fn Run.add_entry(edit self, level: Level, name: Str, edit subfolders: List<Filled>) -> Outcome
    fails io.Error {
  claim @tally.left_out == old @tally.left_out + Run.leave_out.calls.size
  claim if succeeds { is_dealt_with(level, name) or Run.leave_out called }
  claim if succeeds and result is not :gone { is_found(level, name) or Run.leave_out called }

  // A store that ignores case may take this name for that of an entry that has just been added.
  if not level.leftovers.has(name) and level.new.kind_of(name) is not none {
    @leave_out("{level.new.error(name, :exists)}")
    return :left_out
  }

  tally_before = @tally
  added_before = @added.size
  var retries = Retries.new()
  loop {
    trouble = {
      return @try_entry(level, name, edit subfolders)
    } catch failure {
      match failure {
        Trouble(caught) => caught
        // A deep tree can run out of open files on the store's side as well as on the source's.
        io.Error(cause) => if cause.reason is :too_many {
          Trouble { cause, origin: :store }
        } else {
          fail cause
        }
      }
    }

    level.new.remove(name)
    @tally = Tally { ..tally_before, left_out: @tally.left_out }
    @added.truncate(added_before)
    @watchlist.note(trouble)
    if not retries.wait_for_next(trouble, is_watched: @watchlist.has(level.source.path_of(name))) {
      @leave_out("{trouble.cause}")
      return :left_out
    }
  }
}

spec fn is_filled(prefix: Prefix) -> Bool {
  any Run.fill_folder(_, level) returned _ { level.source.prefix == prefix }
}

fn Run.try_entry(edit self, level: Level, name: Str, edit subfolders: List<Filled>) -> Outcome
    fails Trouble | io.Error {
  claim @tally.left_out == old @tally.left_out + Run.leave_out.calls.size

  // Whatever is put in the tree is reported as added, so it will be checked for.
  claim if succeeds and result is not :added {
    Run.add_file never called
      and Run.fill_folder never called
      and tree.Folder.add_symlink never called
  }

  // Only what has gone, the store itself, and pipes, sockets and devices aren't added.
  claim if succeeds {
    any source.Folder.look_up(_, asked) returned looked_up {
      asked == name and match looked_up {
        none => result is :gone
        some(found) => match found.kind {
          :file => Run.add_file(_, _, name, found) returned _
          :folder =>
            found.is_same_file(@setup.store_top) or is_filled(level.source.prefix.below(name))
          :link => tree.Folder.add_symlink(_, name) returned _
          else => true
        }
      }
    }
  }

  found = level.source.look_up(name) else return :gone
  if level.leftovers.has(name) and not is_reusable_kind(level.new.kind_of(name), found.kind) {
    level.clear(name)
  }

  match found.kind {
    :file => @add_file(level, name, found)
    :folder if @setup.is_store(found) => {
      level.clear(name)
      return :skipped
    }
    :folder => {
      below = level.below(name)
      var filled = @fill_folder(below)
      filled.allowance.look_after_filling(@setup, level.source, name, below.source)
      acls = @finish_folder(below.new, filled.allowance.attributes, level.source.name_of(name))
      filled.allowance.note_finished(acls)
      subfolders.push(filled)
    }
    :link => {
      target = level.source.link_target(name)
      level.new.add_symlink(name, target, @setup.attributes_for(found, Acls {}))
    }
    :pipe | :socket | :char_device | :block_device | :unknown => {
      @skip(level, name, found.kind)
      return :skipped
    }
  }

  :added
}

fn is_reusable_kind(leftover: FileKind?, original: FileKind) -> Bool {
  leftover == original and original is :file | :folder
}
