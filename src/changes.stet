// Finds out whether a new snapshot would differ from the last one, by walking that and the source
// side by side. It stops at the first difference, and only reads.
import io
import unix { Metadata }
import ./acls { Acls }
import ./attributes { Account, Attributes }
import ./source
import ./stamps
import ./store { Captures }
import ./stored

// What decides the copies that a new snapshot would have.
pub data Setup { account: Account, store_top: Metadata, store_has_acls: Bool }

type Check { setup: Setup, captures: read Captures, renewed: Captures = Captures {} }

// `renewed` has captures for the files that had to be compared, and needn't be next time.
pub type Verdict = changed | unchanged(renewed: Captures)

// Whatever can't be read counts as a change. It isn't reported here, since making the snapshot
// will do that.
pub fn compare(
  top: source.Folder,
  last: stored.Folder,
  captures: Captures,
  setup: Setup,
) -> Verdict {
  var check = Check { setup, captures }
  is_same = check.is_same_folder("", top, last) catch _ { false }
  if is_same { :unchanged(check.renewed) } else { :changed }
}

fn Setup.attributes_for(self, original: Metadata, acls: Acls) -> Attributes {
  @account.for_copy(attributes.of(original, acls), original.kind is :folder, @store_has_acls)
}

fn Setup.is_copied(self, found: Metadata) -> Bool {
  match found.kind {
    :file | :link => true
    :folder => not found.is_same_file(@store_top)
    :pipe | :socket | :char_device | :block_device | :unknown => false
  }
}

// `prefix` is the folder's path below the top, such as "a/b/".
fn Check.is_same_folder(
  edit self,
  prefix: Str,
  original: source.Folder,
  kept: stored.Folder,
) -> Bool fails source.Trouble | io.Error {
  if kept.attributes() != @setup.attributes_for(original.metadata, original.acls) { return false }

  var copied = List<Text>()
  for name in original.names {
    found = original.look_up(name) else return false
    if not @setup.is_copied(found) { continue }
    is_same = match found.kind {
      :folder => @is_same_folder("{prefix}{name}/", original.subfolder(name), kept.enter(name))
      :link => @is_same_link(original, kept, name, found)
      else => @is_same_file("{prefix}{name}", original, kept, name, found)
    }

    if not is_same { return false }
    copied.push(name)
  }

  kept.list_names() == copied
}

// A symbolic link has no mode or ACL of its own.
fn Check.is_same_link(
  self,
  original: source.Folder,
  kept: stored.Folder,
  name: Str,
  found: Metadata,
) -> Bool {
  link = kept.look_up(name) else return false
  wanted = @setup.attributes_for(found, Acls {})
  link.kind is :link
    and (link.modified, link.user, link.group) == (wanted.modified, wanted.user, wanted.group)
    and kept.link_target(name) == original.link_target(name)
}

fn Check.is_same_file(
  edit self,
  path: Str,
  original: source.Folder,
  kept: stored.Folder,
  name: Str,
  found: Metadata,
) -> Bool {
  if @captures.by_path.get(path) is some(capture) and capture.proves_unchanged(stamps.of(found)) {
    wanted = @setup.attributes_for(found, original.acls_of(name, capture))
    return stored.find_lookalike(kept, name, found, wanted) is not none
  }

  file = original.open(name)
  wanted = @setup.attributes_for(file.metadata, file.acls)
  if stored.find_lookalike(kept, name, file.metadata, wanted) is none { return false }
  if not file.matches(kept.open(name)) { return false }
  file.check_stamp()
  if file.capture.is_settled() { @renewed.by_path[path] = file.capture }
  true
}
