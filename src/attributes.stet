// Decides what mode, ACLs, time and owner a copy gets.
import system { FileTime }
import unix { Metadata }
import ./acls { AclOutcome, Acls }

pub type Mode = Int where 0 <= it <= 0o7777
pub type Id = Int where 0 <= it < 0xffff_ffff

// All the names of a stored file have these in common, so a file can be shared only if they match.
pub data Attributes { mode: Mode, acls: Acls, modified: FileTime, user: Id, group: Id }

pub fn of(metadata: Metadata, acls: Acls) -> Attributes {
  claim result.mode == metadata.mode and result.modified == metadata.modified
  claim result.user == metadata.user and result.group == metadata.group and result.acls == acls

  Attributes {
    mode: metadata.mode,
    acls,
    modified: metadata.modified,
    user: metadata.user,
    group: metadata.group,
  }
}

pub spec fn Attributes.is_private(self) -> Bool { (@mode & 0o77) == 0 and @acls == Acls {} }

pub fn Attributes.owner_only(self) -> Attributes {
  claim result.is_private()

  Attributes { ..self, mode: @mode & 0o7700, acls: Acls {} }
}

// Returns what a copy that was to have these attributes ends up with. Without its ACLs, its mode
// could let in people whom they keep out.
pub fn Attributes.as_kept(self, outcome: AclOutcome) -> Attributes {
  claim if outcome is :acls_kept { result == self } else { result.is_private() }

  if outcome is :acls_kept { self } else { @owner_only() }
}

// Narrows a folder's attributes, for a copy that may have entries from when they were `other`.
pub fn Attributes.no_more_open_than(self, other: Attributes) -> Attributes {
  claim if self == Attributes { ..other, modified: @modified } { result == self }
  claim (result.mode & 0o77 & ~(@mode & other.mode)) == 0
  claim result.is_private()
    or result.group == other.group and result.acls.access == other.acls.access
  claim result.is_private() or result.group == @group and result.acls == @acls

  if @group != other.group or @acls.access != other.acls.access { return @owner_only() }
  Attributes { ..copy self, mode: @mode & (other.mode | 0o7700) }
}

// Whoever runs the program.
pub data Account { user: Id, group: Id, other_groups: List<Int> = [] }

const set_user_id = 0o4000
const set_group_id = 0o2000

// Returns the original's attributes, as far as this account can give them to a file in the store.
pub fn Account.for_copy(
  self,
  original: Attributes,
  is_folder: Bool,
  store_has_acls: Bool,
) -> Attributes {
  claim result.modified == original.modified
  claim if store_has_acls or original.acls == Acls {} {
    if @user == 0 or original.user == @user and original.group == @group { result == original }
  }

  // A copy has exactly its original's ACLs, or if it can't, it's open to its owner alone.
  claim if original.acls == Acls {} or store_has_acls and result.group == original.group {
    result.acls == original.acls
  } else {
    result.is_private()
  }

  // An ordinary user only asks for an owner and a group that they may give.
  claim if @user != 0 {
    result.user == @user and (result.group == @group or @other_groups.has(result.group))
  }

  // A program never comes to run as someone else.
  claim if result.user != original.user { (result.mode & 0o4000) == 0 }
  claim if result.group != original.group { (result.mode & 0o2000) == 0 }

  // Nobody but the copy's owner gets a permission bit that they didn't have.
  claim (result.mode & 0o7077 & ~original.mode) == 0
  claim if result.group != original.group { ((result.mode >> 3) & 0o7 & ~original.mode) == 0 }

  var kept = original
  if @user != 0 and original.user != @user {
    kept.user = @user

    // This account could read the original, and has to be able to read its own copy.
    kept.mode = (kept.mode & ~set_user_id) | if is_folder { 0o500 } else { 0o400 }
  }

  if @user != 0 and original.group != @group and not @other_groups.has(original.group) {
    kept.group = @group

    // People move between the group and the others, so both get only what both had.
    common = (kept.mode >> 3) & kept.mode & 0o7
    kept.mode = (kept.mode & ~(set_group_id | 0o77)) | (common << 3) | common
  }

  can_keep_acls = store_has_acls and kept.group == original.group
  if can_keep_acls or original.acls.is_empty() { kept } else { kept.owner_only() }
}

test "a copy keeps the owner and the group where it can, and is no more open where it can't" {
  has_acls = each(false, true)
  ann = Account { user: 1000, group: 1000, other_groups: [50] }
  own = Attributes {
    mode: 0o6750,
    acls: Acls {},
    modified: FileTime.from_seconds(5),
    user: 1000,
    group: 50,
  }

  expect ann.for_copy(own, is_folder: false, store_has_acls: has_acls) == own

  colleagues = Attributes { ..own, user: 1001 }
  expect ann.for_copy(colleagues, is_folder: false, store_has_acls: has_acls)
    == Attributes { ..own, mode: 0o2750 }
  expect Account { user: 0, group: 0 }.for_copy(
    colleagues,
    is_folder: false,
    store_has_acls: has_acls,
  ) == colleagues

  strangers = Attributes { ..own, mode: 0o2075, user: 7, group: 7 }
  expect ann.for_copy(strangers, is_folder: true, store_has_acls: has_acls)
    == Attributes { ..own, mode: 0o555, group: 1000 }
}
