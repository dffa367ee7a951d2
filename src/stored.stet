// Looks at the copies that are already in the store. The functions that end in `or_warn` report one
// that can't be read, and pass over it, so that a damaged snapshot doesn't stop new ones.
import file_details
import io
import system
import unix { FileControl, FileInfo, Metadata }
import ./acls { Acls }
import ./attributes { Attributes }
import ./names { Snapshot }
import ./source

// A folder that has copies in it: one of an earlier snapshot, or of the unfinished tree.
pub trait Holder {
  look_up(self, name: Str) -> Metadata? fails io.Error
  acls_of(self, name: Str) -> Acls fails io.Error
  open(self, name: Str) -> io.File fails io.Error
}

// A folder in an earlier snapshot. Other modules can't get at the folder itself, so all that can be
// done with one is to read it, and to give its files more names.
pub type Folder { opened: io.Folder }

// Whether a call that names an entry failed because the store can't have such a one, as when the
// name is too long or has bytes that it doesn't allow.
pub fn is_unfit(failure: io.Error) -> Bool {
  failure.reason is :invalid or FileInfo.take_cause(failure.reason)?.name() is some("EILSEQ")
}

pub Folder is Holder {
  fn look_up(self, name: Str) -> Metadata? {
    file_details.metadata_in(@opened, name) catch e {
      if is_unfit(e) { none } else { fail e }
    }
  }

  fn acls_of(self, name: Str) -> Acls { acls.of_file_in(@opened, name) }
  fn open(self, name: Str) -> io.File { @opened.open(name) }
}

fn warn(failure: io.Error) { Log.line("linksnap: can't use an earlier copy: {failure}") }

pub fn open_or_warn(store: io.Folder, snapshot: Snapshot) -> Folder? {
  open_folder_or_warn(store, snapshot.name())
}

// Returns none if there's no such folder, and warns too if there's one that can't be opened.
pub fn Folder.subfolder_or_warn(self, name: Str) -> Folder? { open_folder_or_warn(@opened, name) }

pub fn Folder.subfolder(self, name: Str) -> Folder { Folder { opened: @opened.subfolder(name) } }

pub fn Folder.list_names(self) -> List<Text> { @opened.list_names() }

pub fn Folder.attributes(self) -> Attributes {
  attributes.of(file_details.metadata_of(@opened), acls.of_folder(@opened))
}

pub fn Folder.link_target(self, name: Str) -> List<u8> {
  file_details.link_target_in(@opened, name)
}

fn open_folder_or_warn(parent: io.Folder, name: Str) -> Folder? {
  opened = parent.subfolder(name) catch e {
    if e.reason is not :missing | :not_folder | :link { warn(e) }
    return none
  }

  Folder { opened }
}

// Gives a file the same name in `target`. Returns false if it can't have another, as when it has as
// many as the disk allows, or has just been deleted.
pub fn Folder.link_into(self, target: io.Folder, name: Str) -> Bool {
  claim never uses files except [FileControl.link_in]
  claim if succeeds { result == FileControl.link_in returned :done }
  claim if succeeds and not result { FileControl.link_in returned :failed(_) }

  raw_name = system.raw_name_bytes(name)
  match FileControl.link_in(@opened.handle, raw_name, target.handle, raw_name) {
    :done => true
    :failed(:invalid | :denied | :missing) => false
    :failed(reason) => fail target.error(name, reason)
  }
}

spec fn is_lookalike(found: Metadata, name: Str, original: Metadata, wanted: Attributes) -> Bool {
  found.kind is :file
    and found.size == original.size
    and any acls.of_file_in(_, asked) returned its_acls {
      asked == name and attributes.of(found, its_acls) == wanted
    }
}

// Returns the file of this name, if it differs from the one that's wanted in its bytes at most.
// It may be the original itself, if that was restored by a link, and then it's no use as a copy.
pub fn lookalike(
  folder: any Holder,
  name: Str,
  original: Metadata,
  wanted: Attributes,
) -> Metadata? {
  claim if succeeds and result is some(found) { is_lookalike(found, name, original, wanted) }

  found = try folder.look_up(name)
  if found.is_same_file(original) { return none }
  is_alike = found.kind is :file
    and found.size == original.size
    and attributes.of(found, wanted.acls) == wanted
    and folder.acls_of(name) == wanted.acls
  if is_alike { found } else { none }
}

// Like `lookalike`, but if the file can't be read, it warns and returns none.
pub fn lookalike_or_warn(
  folder: any Holder,
  name: Str,
  original: Metadata,
  wanted: Attributes,
) -> Metadata? {
  claim if result is some(found) { is_lookalike(found, name, original, wanted) }

  lookalike(folder, name, original, wanted) catch e {
    warn(e)
    none
  }
}

// Compares a lookalike with the original by content.
pub fn matches_or_warn(folder: any Holder, name: Str, original: source.File) -> Bool {
  original.matches(folder.open(name)) catch io.Error(failure) {
    warn(failure)
    false
  }
}
