// Decides how open a folder's copy may be. A folder may be closed while its entries are captured,
// and then be given secrets. So a run looks at it several times, and others get only what they had
// at every look. The steps are in the order in which a run takes them.
import unix { Metadata }
import ./acls { AclOutcome }
import ./attributes { Attributes }
import ./prefixes { Prefix }
import ./setup { Setup }
import ./source

pub type Allowance {
  pub readonly attributes: Attributes,
  original: Metadata,  // the folder that had this path when the run last listed it
}

// The first look is from when the folder was opened, before anything in it was captured.
pub fn Allowance.new(setup: Setup, folder: source.Folder) -> Allowance {
  attributes = setup.attributes_for(folder.metadata, folder.acls)
  Allowance { attributes, original: folder.metadata }
}

// Takes the look that follows the filling of a subfolder. If that has been moved, it may have gone
// into a private folder, and been given secrets there.
pub fn Allowance.look_after_filling(
  edit self,
  setup: Setup,
  parent: source.Folder,
  name: Str,
  folder: source.Folder,
) {
  @look_at(setup, folder)
  if not parent.still_has(name, folder) { @close() }
}

// A copy whose ACLs were refused stays private, whatever the later looks find.
pub fn Allowance.note_finished(edit self, outcome: AclOutcome) {
  @attributes = @attributes.as_kept(outcome)
}

// Takes in a folder that has just been opened for the last look.
pub fn Allowance.note_last_look(
  edit self,
  setup: Setup,
  folder: source.Folder,
  has_arrivals: Bool,
) {
  // Either way it's no more open than both, but it has the time, the owner and the default ACL of
  // the first. Those should be from when the copy's names were listed.
  current = setup.attributes_for(folder.metadata, folder.acls)
  @attributes = if has_arrivals {
    current.no_more_open_than(@attributes)
  } else {
    @attributes.no_more_open_than(current)
  }

  @original = folder.metadata
}

// Takes the look that follows what the last look added in or below a subfolder. If that can't be
// found where it was, its copy is private, even when this fails.
pub fn Allowance.look_after_arrivals(edit self, setup: Setup, top: source.Folder, prefix: Prefix) {
  {
    folder = top.folder_at(prefix)
    if folder.metadata.is_same_file(@original) { @look_at(setup, folder) } else { @close() }
  } catch trouble {
    @close()
    fail trouble
  }
}

// Takes a look at an open folder. For the top, this is the only one that follows what was added,
// since its copy is private until the run ends, and the run fails if it has been moved.
pub fn Allowance.look_at(edit self, setup: Setup, folder: source.Folder) {
  (metadata, acls) = folder.current_metadata_and_acls()
  @attributes = @attributes.no_more_open_than(setup.attributes_for(metadata, acls))
}

fn Allowance.close(edit self) { @attributes = @attributes.owner_only() }
