// Before a run adds anything, this removes what an interrupted one left that it can't use. That
// may be holding the room that an entry earlier in the walk needs.
part of making

fn Run.sweep(edit self, edit top: Level) fails io.Error {
  claim @tally == old @tally

  var kept = Set<Text>()
  @sweep_folder(top, edit kept)
  @progress.keep_only(kept)
  top.leftovers = Set.of(top.new.list_names())
}

// Adds the paths of the files that stay to `kept`.
fn Run.sweep_folder(edit self, level: Level, edit kept: Set<Text>) fails io.Error {
  claim @tally == old @tally

  listed = Set.of(level.source.names)
  for name in level.leftovers {
    // What can't be read now is reported when its turn comes.
    is_usable = listed.has(name)
      and (@sweep_entry(level, name, edit kept) catch failure {
        match failure {
          Trouble(trouble) => @watchlist.note(trouble)
          io.Error(cause) => if cause.reason is not :too_many { fail cause }
        }

        false
      })

    if not is_usable { level.clear(name) }
  }
}

// Returns false if all of this leftover has to go.
fn Run.sweep_entry(edit self, level: Level, name: Str, edit kept: Set<Text>) -> Bool
    fails Trouble | io.Error {
  claim @tally == old @tally

  found = level.source.look_up(name) else return false
  leftover = level.new.look_up(name) else return false
  if not is_reusable_kind(leftover.kind, found.kind) or @setup.is_store(found) { return false }
  if found.kind is :folder {
    @sweep_folder(level.below(name), edit kept)
    return true
  }

  // A file that has another name takes no room of its own.
  is_usable = leftover.links > 1 or @would_continue(level, name, found)
  if is_usable { kept.add(level.source.path_of(name)) }
  is_usable
}
