// Reads the source, which others may be changing. Below the top, a failure here is a Trouble.
import file_details
import io
import system { FsError }
import tasks
import unix { Metadata }
import ./acls { Acls }
import ./attributes
import ./prefixes { Prefix }
import ./stamps { Capture }
import ./tree { Draft }
import ./troubles { Trouble }

const piece_size = 128 * 1024

// How long a file that has been caught changing has to hold still, and how often that's checked.
const still_time = 1s
const watch_interval = 50ms

fn reading<T: Owned>(read: fn() -> T fails io.Error) -> T fails Trouble {
  read() catch cause { fail Trouble { cause, origin: :source } }
}

// Names the file in its Trouble, so that a change puts it on the watchlist.
fn reading_file<T: Owned>(path: Str, read: fn() -> T fails io.Error) -> T fails Trouble {
  read() catch cause { fail Trouble { cause, origin: :source_file(path) } }
}

// With an ACL, a mode's group bits are its mask. So a mode from one moment and ACLs from another
// could let in people whom the original never did. One change meanwhile only costs a second
// reading.
fn metadata_and_acls(
  opened: any file_details.Opened,
  path: Str,
  read_acls: fn() -> Acls fails io.Error,
) -> (Metadata, Acls) {
  for _ in 0..2 {
    before = read_acls()
    metadata = file_details.metadata_of(opened)
    if read_acls() == before { return (metadata, before) }
  }

  fail io.Error { path, reason: :changed }
}

// A folder in the source, with its metadata, ACLs and names from when it was opened.
pub type Folder {
  opened: io.Folder,
  pub readonly prefix: Prefix,
  pub readonly metadata: Metadata,
  pub readonly acls: Acls,
  pub readonly names: List<Text>,
}

fn Folder.of(take opened: io.Folder, take prefix: Prefix) -> Folder {
  claim if succeeds { io.Folder.list_names returned result.names }

  (metadata, found_acls) = metadata_and_acls(opened, opened.name, () => acls.of_folder(opened))
  names = opened.list_names()
  Folder { opened, prefix, metadata, acls: found_acls, names }
}

// Without the top there's nothing to keep, so its failure isn't a Trouble.
pub fn open_top(path: Path) -> Folder {
  claim if succeeds { result.prefix == Prefix.top() }

  Folder.of(io.Folder.open_to_read(path), Prefix.top())
}

// Fails unless `path` still leads to the folder that `open_top` returned.
pub fn check_top(path: Path, top: Folder) {
  if file_details.metadata(path, follow: true)?.is_same_file(top.metadata) != true {
    fail io.error(path, :changed)
  }
}

pub fn Folder.subfolder(self, name: Str) -> Folder {
  claim if succeeds { result.prefix == @prefix.below(name) }

  reading(() => Folder.of(@opened.subfolder(name), @prefix.below(name)))
}

// Opens whichever subfolder has this prefix now. Call this on the top.
pub fn Folder.folder_at(self, prefix: Prefix) -> Folder {
  reading(() => Folder.of(@opened.subfolder(prefix.path()), prefix))
}

pub fn Folder.current_metadata_and_acls(self) -> (Metadata, Acls) {
  reading(() => metadata_and_acls(@opened, @opened.name, () => acls.of_folder(@opened)))
}

// Reads the metadata, the ACLs and the names again.
pub fn Folder.refresh(edit self) {
  (@metadata, @acls) = @current_metadata_and_acls()
  @names = @current_names()
}

// Whether an open subfolder still has its name. Fails if something else has taken that, since
// what's missing from the old one may be in the new.
pub fn Folder.still_has(self, name: Str, subfolder: Folder) -> Bool {
  current = @look_up(name) else return false
  if not current.is_same_file(subfolder.metadata) { fail @trouble(name, :changed) }
  true
}

// Returns an entry's path below the top, as the records have it.
pub fn Folder.path_of(self, name: Str) -> Text {
  claim result == "{@prefix.text}{name}"

  @prefix.path_of(name)
}

// Returns what a message calls an entry, which begins with the source as it was given.
pub fn Folder.name_of(self, name: Str) -> Text { @opened.name_of(name) }

pub fn Folder.trouble(self, name: Str, reason: FsError) -> Trouble {
  Trouble { cause: @opened.error(name, reason), origin: :source }
}

pub fn Folder.current_names(self) -> List<Text> { reading(() => @opened.list_names()) }

pub fn Folder.look_up(self, name: Str) -> Metadata? {
  // An entry that can't be looked at isn't taken to have gone.
  claim if succeeds { file_details.metadata_in(_, name) returned result }

  reading(() => file_details.metadata_in(@opened, name))
}

pub fn Folder.link_target(self, name: Str) -> List<u8> {
  reading(() => file_details.link_target_in(@opened, name))
}

// A file in the source that's being captured. It's watched if it has been caught changing before.
pub type File {
  opened: io.File,
  path: Text,
  pub readonly metadata: Metadata,
  pub readonly acls: Acls,
  pub readonly capture: Capture,
  pub readonly is_watched: Bool,
}

pub fn Folder.open(self, name: Str, is_watched: Bool = false) -> File {
  claim if succeeds { result.is_watched == is_watched }

  // The time is read first, so any write that the stamp misses comes after `began`.
  claim before Clock.now() { file_details.metadata_of never called }
  claim if succeeds { Clock.now returned result.capture.began }
  claim if succeeds {
    last file_details.metadata_of returned found
      and result.metadata == found
      and result.capture.stamp == stamps.of(found)
  }

  // A capture is only trusted if the system was asked about writers, and didn't report one.
  claim if succeeds and result.capture.is_settled() {
    last io.Folder.is_open_for_writing(_, name) returned answer and answer != true
  }

  path = @path_of(name)
  began = Clock.now()
  opened = reading_file(path, () => @opened.open(name))
  (metadata, found_acls) = reading_file(path, () => {
    metadata_and_acls(opened, opened.name, () => acls.of_file(opened))
  })

  var capture = Capture {
    stamp: stamps.of(metadata),
    began,
    had_writer: false,
    acl: found_acls.access,
  }

  // Asking takes a lease for an instant, which can turn away a writer that won't wait. So a fresh
  // file, which is likely to be in use and will be compared anyway, is left alone.
  if capture.is_settled() {
    capture.had_writer = reading_file(path, () => @opened.is_open_for_writing(name)) == true
  }

  File { opened, path, metadata, acls: found_acls, capture, is_watched }
}

// Returns the ACLs of a file that hasn't changed since this capture.
pub fn Folder.acls_of(self, name: Str, capture: Capture) -> Acls {
  if capture.acl is some(access) { return Acls { access } }
  file = @open(name)
  if file.capture.stamp != capture.stamp { fail file.trouble(:changed) }
  file.acls
}

pub fn File.trouble(self, reason: FsError) -> Trouble {
  Trouble { cause: @opened.error(reason), origin: :source_file(@path) }
}

// Fails if the stamp has moved since the file was opened.
pub fn File.check_stamp(self) {
  claim succeeds
    == any file_details.metadata_of(_) returned now { stamps.of(now) == @capture.stamp }

  current = reading_file(@path, () => file_details.metadata_of(@opened))
  if stamps.of(current) != @capture.stamp { fail @trouble(:changed) }
}

// Fails if the file has other attributes than when it was opened.
pub fn File.check_attributes(self) {
  (metadata, found_acls) = reading_file(@path, () => {
    metadata_and_acls(@opened, @opened.name, () => acls.of_file(@opened))
  })

  if attributes.of(metadata, found_acls) != attributes.of(@metadata, @acls) {
    fail @trouble(:changed)
  }
}

// Whether the file had the size of `contents` when it was opened, and each read has agreed with it.
spec fn File.holds(self, contents: [u8]) -> Bool {
  contents.size == @metadata.size and io.holds(@opened.name, contents)
}

fn File.piece_at(self, at: Size) -> List<u8> {
  // Reading the rest of a large file in vain would use up the time that it has to come to rest.
  if @is_watched { @check_stamp() }
  size = min(piece_size, @metadata.size - at)
  reading_file(@path, () => @opened.read_exact(at, size)) else fail @trouble(:changed)
}

spec fn is_written(position: Int) -> Bool {
  any Draft.write_at(_, at, piece) returned _ { at <= position < at + piece.size }
}

pub fn File.copy_into(self, draft: Draft) {
  // Each piece goes where it came from, and no byte is left out.
  claim before Draft.write_at(_, at, piece) {
    every contents: List<u8> {
      if @holds(contents) { appears_at(contents, piece, at) }
    }
  }

  claim if succeeds {
    every position in 0..@metadata.size { is_written(position) }
  }

  for at in 0..@metadata.size by piece_size { draft.write_at(at, @piece_at(at)) }
}

// Compares the file's bytes with those of a copy that has the same size.
pub fn File.matches(self, other: io.File) -> Bool {
  // A difference is found wherever it is, and none is found in an exact copy.
  claim never uses files except [files.read]
  claim every ours: List<u8>, theirs: List<u8> {
    if succeeds and @holds(ours) and io.holds(other.name, theirs) and theirs.size == ours.size {
      result == (ours == theirs)
    }
  }

  for at in 0..@metadata.size by piece_size {
    invariant every ours: List<u8>, theirs: List<u8> {
      if @holds(ours) and io.holds(other.name, theirs) and theirs.size == ours.size {
        every before in 0..min(at, ours.size) { ours[before] == theirs[before] }
      }
    }

    piece = @piece_at(at)
    if other.read_exact(at, piece.size) != piece { return false }
  }

  true
}

// Waits for a second, and fails unless the file is then still the same as the copy that was `kept`.
// The bytes are compared too, since a write needn't move the stamp.
pub fn File.check_holds_still(self, kept: io.File) {
  claim before File.matches(_, _) {
    any Clock.monotonic() returned first {
      any Clock.monotonic() returned later { later - first >= 1s }
    }
  }

  claim if succeeds {
    File.matches returned true
      and after File.matches(_, _) returned _ { File.check_stamp returned _ }
  }

  began = Clock.monotonic()
  while Clock.monotonic() - began < still_time {
    if tasks.sleep(watch_interval) is not :woke { fail @trouble(:canceled) }

    @check_stamp()
  }

  if not @matches(kept) { fail @trouble(:changed) }
  @check_stamp()
}
