// Finds out whether a new snapshot would differ from the last one, by walking that and the source
// side by side. It stops at the first difference, and only reads.
import io
import unix { Metadata }
import ./acls { Acls }
import ./prefixes { Prefix }
import ./setup { Setup }
import ./source
import ./stamps
import ./store { Captures }
import ./stored
import ./troubles { Trouble }

type Check { setup: Setup, captures: read Captures, renewed: Captures = Captures {} }

pub type Verdict =
  | changed(Trouble?)             // with the trouble that ended the walk, if one did
  | unchanged(renewed: Captures)  // of the files that had to be compared, and needn't be next time

// Whatever can't be read counts as a change. It isn't reported here, since making the snapshot
// will do that.
pub fn compare(
  top: source.Folder,
  last: stored.Folder,
  captures: Captures,
  setup: Setup,
) -> Verdict {
  claim never uses files except [files.read]
  claim if result is :unchanged(_) { is_matched_folder(top.prefix) }

  var check = Check { setup, captures }
  is_same = check.is_same_folder(top, last) catch failure {
    return :changed(if failure is Trouble(trouble) { trouble } else { none })
  }

  if is_same { :unchanged(check.renewed) } else { :changed(none) }
}

spec fn is_matched_folder(prefix: Prefix) -> Bool {
  any Check.is_same_folder(_, asked, _) returned true { asked.prefix == prefix }
}

// Whether this name was looked up, and either isn't copied or was found to be the same.
spec fn is_accounted_for(setup: Setup, prefix: Prefix, name: Str) -> Bool {
  any source.Folder.look_up(_, asked) returned some(found) {
    asked == name and match found.kind {
      :file => any Check.is_same_file(_, folder, _, compared, judged) returned true {
        folder.prefix == prefix and compared == name and judged == found
      }
      :link => Check.is_same_link(_, _, _, name, found) returned true
      :folder => found.is_same_file(setup.store_top) or is_matched_folder(prefix.below(name))
      else => true
    }
  }
}

fn Check.is_same_folder(edit self, original: source.Folder, kept: stored.Folder) -> Bool
    fails Trouble | io.Error {
  claim @setup == old @setup
  claim if succeeds and result {
    any stored.Folder.attributes(_) returned found {
      found == @setup.attributes_for(original.metadata, original.acls)
    }
  }

  // No name is passed over, and the copy has none that the original lacks.
  claim if succeeds and result {
    every name in original.names { is_accounted_for(@setup, original.prefix, name) }
  }

  claim if succeeds and result {
    last stored.Folder.list_names returned kept_names
      and every name in kept_names { original.names.has(name) }
  }

  if kept.attributes() != @setup.attributes_for(original.metadata, original.acls) { return false }

  var copied = List<Text>()
  for name in original.names {
    invariant every known in copied { original.names.has(known) }

    found = original.look_up(name) else return false
    if not @setup.is_copied(found) { continue }
    is_same = match found.kind {
      :folder => @is_same_folder(original.subfolder(name), kept.subfolder(name))
      :link => @is_same_link(original, kept, name, found)
      else => @is_same_file(original, kept, name, found)
    }

    if not is_same { return false }
    copied.push(name)
  }

  kept.list_names() == copied
}

// A symbolic link has no mode or ACL of its own.
fn Check.is_same_link(
  self,
  original: source.Folder,
  kept: stored.Folder,
  name: Str,
  found: Metadata,
) -> Bool {
  link = kept.look_up(name) else return false
  wanted = @setup.attributes_for(found, Acls {})
  link.kind is :link
    and (link.modified, link.user, link.group) == (wanted.modified, wanted.user, wanted.group)
    and kept.link_target(name) == original.link_target(name)
}

spec fn has_lookalike(setup: Setup, name: Str, original: Metadata, acls: Acls) -> Bool {
  stored.lookalike(_, name, original, setup.attributes_for(original, acls)) returned some(_)
}

fn Check.is_same_file(
  edit self,
  original: source.Folder,
  kept: stored.Folder,
  name: Str,
  found: Metadata,
) -> Bool {
  // The bytes go unread only if the file's own capture vouches for them.
  claim if succeeds and result {
    (old @captures.by_path.get(original.path_of(name))) is some(recorded)
        and recorded.proves_unchanged(stamps.of(found))
      or source.File.matches returned true and source.File.check_stamp returned _
  }

  // The copy has the size and the attributes that a new one would.
  claim if succeeds and result {
    any source.Folder.acls_of(_, asked, _) returned acls {
      asked == name and has_lookalike(@setup, name, found, acls)
    }
      or any source.Folder.open(_, asked) returned opened {
        asked == name and has_lookalike(@setup, name, opened.metadata, opened.acls)
      }
  }

  // The next run is only given the capture of bytes that have matched.
  claim identical(@renewed, old @renewed)
    or source.File.matches returned true and any source.Folder.open(_, asked) returned opened {
      asked == name and @renewed.by_path.get(original.path_of(name)) == opened.capture
    }

  path = original.path_of(name)
  if @captures.by_path.get(path) is some(capture) and capture.proves_unchanged(stamps.of(found)) {
    wanted = @setup.attributes_for(found, original.acls_of(name, capture))
    return stored.lookalike(kept, name, found, wanted) is not none
  }

  file = original.open(name)
  wanted = @setup.attributes_for(file.metadata, file.acls)
  if stored.lookalike(kept, name, file.metadata, wanted) is none { return false }
  if not file.matches(kept.open(name)) { return false }
  file.check_stamp()
  if file.capture.is_settled() { @renewed.by_path[path] = file.capture }
  true
}
