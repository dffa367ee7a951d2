// Keeps one file: links the last snapshot's copy, continues a leftover, or makes a new copy.
part of making

fn Run.add_file(edit self, level: Level, name: Str, found: Metadata) {
  // The next run will judge the file by the capture of the bytes that this one kept.
  claim if succeeds {
    @captures.by_path.get(level.source.path_of(name)) is some(recorded)
      and (Run.link_unread returned some(recorded)
        or Run.continue_unread returned some(recorded)
        or Run.read_file returned recorded)
  }

  // It's this file's own path and timestamps that decide whether it needs reading.
  claim before Run.link_unread(_, _, asked, path, judged) {
    asked == name and path == level.source.path_of(name) and judged == found
  }

  claim before Run.continue_unread(_, _, asked, path, judged) {
    asked == name and path == level.source.path_of(name) and judged == found
  }

  claim before Progress.add(_, path, capture, _) {
    path == level.source.path_of(name) and Run.read_file returned capture
  }

  path = level.source.path_of(name)
  if @link_unread(level, name, path, found) is some(capture) {
    @captures.by_path[path] = capture
    @tally.linked += 1
  } else if @continue_unread(level, name, path, found) is some(capture) {
    @captures.by_path[path] = capture
    @tally.continued += 1
  } else {
    capture = @read_file(level, name)
    @captures.by_path[path] = capture
    @progress.add(path, capture, stamps.of(level.new.metadata_of(name)))
  }
}

// Whether the store was found to have a file of this name that isn't the original itself. Sharing
// the original would let the next edit of it change the snapshot.
spec fn is_kept_apart(name: Str, original: Metadata) -> Bool {
  any stored.lookalike_or_warn(_, asked, _, _) returned some(kept) {
    asked == name and (kept.device, kept.inode) != (original.device, original.inode)
  }
}

// Whether that file has the size and the attributes that a new copy would.
spec fn has_wanted_copy(setup: Setup, name: Str, original: Metadata) -> Bool {
  any source.Folder.acls_of(_, asked, _) returned acls {
    asked == name
      and stored.lookalike_or_warn(
        _,
        name,
        original,
        setup.attributes_for(original, acls),
      ) returned some(_)
  }
}

// Whether a capture is the recorded one, with the file's ACL filled in.
spec fn is_carried_over(capture: Capture, recorded: Capture) -> Bool {
  any source.Folder.acls_of(_, _, given) returned acls {
    given == recorded and capture == Capture { ..recorded, acl: acls.access }
  }
}

// Links the last snapshot's copy, if the timestamps prove that it's current. Returns its capture.
fn Run.link_unread(self, level: Level, name: Str, path: Str, found: Metadata) -> Capture? {
  claim before tree.Folder.add_hard_link(_, linked, _) {
    @last_captures.by_path.get(path) is some(last)
      and last.proves_unchanged(stamps.of(found))
      and linked == name
      and is_kept_apart(name, found)
      and has_wanted_copy(@setup, name, found)
  }

  claim if succeeds and result is some(capture) {
    @last_captures.by_path.get(path) is some(last)
      and tree.Folder.add_hard_link returned true
      and is_carried_over(capture, last)
  }

  some(earlier) = level.earlier else return none
  capture = try @last_captures.by_path.get(path)
  if not capture.proves_unchanged(stamps.of(found)) { return none }
  acls = level.source.acls_of(name, capture)
  _ = try stored.lookalike_or_warn(earlier, name, found, @setup.attributes_for(found, acls))
  if level.link(name) { Capture { ..capture, acl: acls.access } } else { none }
}

// Returns the capture of an interrupted run's copy, if the timestamps prove that it's current.
fn Run.continue_unread(self, level: Level, name: Str, path: Str, found: Metadata) -> Capture? {
  claim if succeeds and result is some(capture) { capture.proves_unchanged(stamps.of(found)) }
  claim if succeeds and result is some(capture) {
    is_kept_apart(name, found)
      and has_wanted_copy(@setup, name, found)
      and any Progress.capture_of(_, asked, _) returned some(noted) {
        asked == path and is_carried_over(capture, noted)
      }
  }

  if not level.leftovers.has(name) { return none }
  leftover = try level.new.look_up(name)
  capture = try @progress.capture_of(path, stamps.of(leftover))
  if not capture.proves_unchanged(stamps.of(found)) { return none }
  acls = level.source.acls_of(name, capture)
  _ = try stored.lookalike_or_warn(level.new, name, found, @setup.attributes_for(found, acls))
  Capture { ..capture, acl: acls.access }
}

// Adds a file whose timestamps prove nothing, by comparing it or else copying it.
fn Run.read_file(edit self, level: Level, name: Str) -> Capture {
  claim before tree.Folder.add_hard_link(_, linked, _) {
    linked == name and is_copy<stored.Folder>(_, name) returned true
  }

  // A leftover that a failed sync may have damaged isn't so much as compared.
  claim before is_copy<tree.Folder>(_, _, _, _) { not old @progress.may_have_lost_bytes }

  // It's only copied if the last snapshot has no exact copy of it that can be linked.
  claim before copy_file(_, _, _, _) {
    level.earlier is none
      or is_copy<stored.Folder>(_, name) returned false
      or tree.Folder.add_hard_link returned false and FileControl.link_in returned :failed(_)
  }

  // It's never reported as added unless it was linked, found in place or copied.
  claim if succeeds {
    tree.Folder.add_hard_link(_, name) returned true
      or is_copy<tree.Folder>(_, name) returned true
      or copy_file(_, _, name) returned _
  }

  claim if succeeds { last source.File.check_stamp returned _ }

  // One that has been caught changing is only kept if it has held still since, and no other waits.
  claim if succeeds {
    (old @watchlist).has(level.source.path_of(name)) == source.File.check_holds_still returned _
  }

  claim before copy_file(_, _, _, _) { source.File.check_holds_still never called }

  // A copy that lacks its ACL is reported.
  claim if succeeds {
    after copy_file(_, _, _, _) returned :acls_refused { Run.leave_out called }
  }

  // The file is opened once, so its capture begins before any of its bytes are read.
  claim source.Folder.open.calls.size == 1
  claim if succeeds {
    any source.Folder.open(_, asked) returned file { asked == name and result == file.capture }
  }

  original = level.source.open(name, is_watched: @watchlist.has(level.source.path_of(name)))
  full = @setup.attributes_for(original.metadata, original.acls)
  var outcome = expected_outcome(level, name, original, full)
  wanted = full.as_kept(outcome)
  way = choose_way(
    can_link: () => has_earlier_copy(level, name, original, wanted) and level.link(name),
    can_continue: () => @has_leftover_copy(level, name, original, wanted),
  )

  match way {
    :linked => @tally.linked += 1
    :continued => @tally.continued += 1
    :copied => {
      level.clear(name)
      if copy_file(original, level.new, name, wanted) is :acls_refused { outcome = :acls_refused }
      @tally.copied += 1
      @tally.copied_bytes += original.metadata.size
    }
  }

  if way is not :copied { @tally.compared += 1 }
  if original.is_watched { original.check_holds_still(level.new.open(name)) }
  if outcome is :acls_refused { @leave_out_acl(level.source.name_of(name)) }
  original.capture
}

// Whether the run would keep a leftover, and neither link an earlier copy nor make a new one. This
// changes nothing.
fn Run.would_continue(self, level: Level, name: Str, found: Metadata) -> Bool {
  if @continue_unread(level, name, level.source.path_of(name), found) is not none { return true }
  if not @may_compare_leftover(level, name) { return false }

  original = level.source.open(name)
  full = @setup.attributes_for(original.metadata, original.acls)

  // Finding out whether the store still refuses an ACL takes room, so either outcome will do.
  full.acls.possible_outcomes().any(outcome => {
    wanted = full.as_kept(outcome)

    // A leftover that's no use is ruled out first, which saves reading the earlier copy.
    @has_leftover_copy(level, name, original, wanted)
      and choose_way(
        can_link: () => has_earlier_copy(level, name, original, wanted),
        can_continue: () => true,
      ) is :continued
  })
}

type Way = linked | continued | copied

// Chooses how to keep a file that has to be read. It asks no more than it must, since an answer may
// take a comparison of all the file's bytes.
fn choose_way<E>(can_link: fn() -> Bool fails E, can_continue: fn() -> Bool fails E) -> Way {
  if can_link() { :linked } else if can_continue() { :continued } else { :copied }
}

fn has_earlier_copy(level: Level, name: Str, original: source.File, wanted: Attributes) -> Bool {
  level.earlier is some(earlier) and is_copy(earlier, name, original, wanted)
}

fn Run.has_leftover_copy(
  self,
  level: Level,
  name: Str,
  original: source.File,
  wanted: Attributes,
) -> Bool {
  @may_compare_leftover(level, name) and is_copy(level.new, name, original, wanted)
}

// After a failed sync, a leftover may read back well and yet not be on the disk.
fn Run.may_compare_leftover(self, level: Level, name: Str) -> Bool {
  level.leftovers.has(name) and not @progress.may_have_lost_bytes
}

// If a file seems to have been kept without its ACL before, this tries the ACL again. While the
// store still refuses it, the private copy will do, and the file isn't paid for again.
fn expected_outcome(
  level: Level,
  name: Str,
  original: source.File,
  full: Attributes,
) -> AclOutcome {
  if full.acls.is_empty() { return :acls_kept }
  private = full.as_kept(:acls_refused)
  has_private_copy = level.earlier is some(earlier)
      and stored.lookalike_or_warn(earlier, name, original.metadata, private) is not none
    or level.leftovers.has(name)
      and stored.lookalike_or_warn(level.new, name, original.metadata, private) is not none
  if has_private_copy { level.new.try_acls_of(full) } else { :acls_kept }
}

// Whether `folder` has an exact copy of the original. Fails with a Trouble if that changes
// meanwhile.
fn is_copy<H: Holder>(folder: H, name: Str, original: source.File, wanted: Attributes) -> Bool {
  claim if succeeds {
    result
      == (stored.lookalike_or_warn(_, name, original.metadata, wanted) returned some(_)
        and source.File.matches returned true)
  }

  claim if succeeds and result { is_kept_apart(name, original.metadata) }
  claim if succeeds and result {
    after source.File.matches(_, _) returned _ { source.File.check_stamp returned _ }
  }

  if stored.lookalike_or_warn(folder, name, original.metadata, wanted) is none { return false }
  if not stored.matches_or_warn(folder, name, original) { return false }
  original.check_stamp()
  true
}

// Fails with a Trouble if the original changes meanwhile.
fn copy_file(
  original: source.File,
  folder: tree.Folder,
  name: Str,
  wanted: Attributes,
) -> AclOutcome {
  claim if succeeds {
    Draft.finish(_, original.metadata.size, wanted) returned result
  }

  claim if succeeds and not original.capture.is_settled() { source.File.matches returned true }
  claim if succeeds {
    source.File.copy_into returned _
      and after source.File.copy_into(_, _) returned _ { source.File.check_stamp returned _ }
  }

  claim if succeeds {
    after source.File.matches(_, _) returned _ { source.File.check_stamp returned _ }
  }

  draft = Draft.create(folder, name)
  original.copy_into(draft)
  outcome = draft.finish(original.metadata.size, wanted)

  // A fresh file can be written or closed without its stamp moving, so it has to read the same
  // twice.
  if not original.capture.is_settled() {
    if not original.matches(folder.open(name)) { fail original.trouble(:changed) }
    original.check_attributes()
  }

  original.check_stamp()
  outcome
}
