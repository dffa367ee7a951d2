// Every change to the tree of an unfinished snapshot.
//
// A file in that tree may be another name for one in an earlier snapshot. So only a Draft, which is
// always a new file, is ever written or given attributes. Any other file can only lose its name.
// Folders are never shared. Nothing here is synced.
import file_details
import io
import system { FileKind, FsError }
import unix { FileControl, Metadata }
import ./acls { AclOutcome, Acls }
import ./attributes { Attributes }
import ./names
import ./prefixes { Prefix }
import ./stored { Holder }
import ./troubles { Trouble }

// A folder in the unfinished tree. The only way to get one is down from `open`, so nothing here can
// be given a folder of an earlier snapshot or of the source.
pub type Folder { opened: io.Folder, lock: io.Lock? = none }

// Opens the top of a store's unfinished tree, and makes it if it's missing. Fails with :busy if
// another run has it.
//
// The store's own lock is lost if its records are deleted. This one lasts as long as the result,
// and stops another run from publishing the tree while this one can still change it.
pub fn open(store: io.Folder) -> Folder {
  claim never uses files except [files.read, make_folder, io.Folder.lock, Folder.prepare_to_fill]
  claim before make_folder(_, name) { name == names.unfinished }
  claim before io.Folder.subfolder(_, name) { name == names.unfinished }
  claim before Folder.prepare_to_fill(_) { io.Folder.lock returned _ }

  make_folder(store, names.unfinished)
  opened = store.subfolder(names.unfinished)
  lock = opened.lock(wait: 0s)
  top = Folder { opened, lock }

  // The other run may have published it just before it let go.
  if not top.is_tree_of(store) { fail top.error("", :busy) }

  top.prepare_to_fill()
  top
}

// Whether this folder still has the unfinished tree's name.
fn Folder.is_tree_of(self, store: io.Folder) -> Bool {
  named = file_details.metadata_in(store, names.unfinished)
  named?.is_same_file(file_details.metadata_of(@opened)) == true
}

// Names that a run has put in one folder.
pub data Added { prefix: Prefix, entries: List<Text> }

// Fails unless this is still the store's tree, and has all that was added. No lock stops `rm`.
pub fn Folder.check_whole(self, store: io.Folder, added: [Added]) {
  claim never uses files except [files.read]

  _ = @check_batches(Prefix.top(), added)
  if not @is_tree_of(store) { fail @error("", :changed) }
}

// Checks the last batches, as long as they're in or below this folder, and returns how many are
// left. A folder's batch comes after those below it, so none has to be looked up from the top.
fn Folder.check_batches(self, prefix: Prefix, added: [Added]) -> Size {
  claim if succeeds { result <= added.size }

  var left: Size = added.size
  while added[..left].last() is some(batch) and prefix.path_to(batch.prefix) is some(path) {
    if batch.prefix == prefix {
      @check_has(batch.entries)
      left -= 1
    } else {
      left = @subfolder(path).check_batches(batch.prefix, added[..left])
    }
  }

  left
}

fn Folder.check_has(self, entries: [Text]) {
  listed = Set.of(@list_names())
  for name in entries {
    // A disk may list a name in another spelling than it was given.
    if not listed.has(name) and not @opened.exists(name) { fail @error(name, :missing) }
  }
}

// Opens a folder that's already there, and leaves it as it is.
pub fn Folder.subfolder(self, path: Str) -> Folder { Folder { opened: @opened.subfolder(path) } }

// Runs a call that makes an entry. If the store can't have that one, the rest of the run goes on.
fn making_entry<T: Owned>(make: fn() -> T fails io.Error) -> T fails Trouble | io.Error {
  make() catch cause {
    if stored.is_unfit(cause) { fail Trouble { cause, origin: :store } }
    fail cause
  }
}

// Opens a folder to be filled, and makes it if it's missing. It's private until `finish`.
pub fn Folder.make_subfolder_to_fill(self, name: Str) -> Folder {
  claim never uses files except [files.read, make_folder, Folder.reopen_to_fill]

  making_entry(() => make_folder(@opened, name))
  @reopen_to_fill(name)
}

// Like `make_subfolder_to_fill`, for one that's already there.
pub fn Folder.reopen_to_fill(self, path: Str) -> Folder {
  claim never uses files except [files.read, Folder.prepare_to_fill]

  folder = Folder { opened: @opened.subfolder(path) }
  folder.prepare_to_fill()
  folder
}

fn make_folder(parent: io.Folder, name: Str) {
  claim never uses files except [io.Folder.make_folders]

  parent.make_folders(name, mode: 0o700, durable: false)
}

// Undoes an earlier `finish`, after which the folder may be read-only or open to others, or have a
// default ACL that's too large for a new folder to inherit.
fn Folder.prepare_to_fill(self) {
  file_details.set_metadata(@opened, mode: 0o700)
  acls.remove_default(@opened)
}

pub fn Folder.list_names(self) -> List<Text> { @opened.list_names() }

pub fn Folder.error(self, name: Str, reason: FsError) -> io.Error { @opened.error(name, reason) }

pub fn Folder.kind_of(self, name: Str) -> FileKind? {
  @opened.stat(name)?.kind catch e {
    if stored.is_unfit(e) { none } else { fail e }
  }
}

// Fails if the name is missing.
pub fn Folder.metadata_of(self, name: Str) -> Metadata {
  @look_up(name) else fail @opened.error(name, :missing)
}

pub Folder is Holder {
  fn look_up(self, name: Str) -> Metadata? { file_details.metadata_in(@opened, name) }
  fn acls_of(self, name: Str) -> Acls { acls.of_file_in(@opened, name) }
  fn open(self, name: Str) -> io.File { @opened.open(name) }
}

// Whether the store's disk has ACLs. Call this only while the folder is private.
pub fn Folder.try_acls(self) -> Bool {
  claim never uses files except [acls.try_on]

  acls.try_on(@opened)
}

spec fn is_owner_set(wanted: Attributes) -> Bool {
  any file_details.set_metadata(_, path, _, _, _, user, group) returned _ {
    path == "" and user == wanted.user and group == wanted.group
  }
}

// Without its ACLs, a copy lets in only its owner.
spec fn is_applied(wanted: Attributes, outcome: AclOutcome) -> Bool {
  is_owner_set(wanted)
    and any file_details.set_metadata(_, path, mode, modified, _, _, _) returned _ {
      path == ""
        and mode == (if outcome is :acls_kept { wanted.mode } else { wanted.mode & 0o7700 })
        and modified == wanted.modified
    }
}

// Call this last, since adding a name to a folder changes its time.
pub fn Folder.finish(self, wanted: Attributes) -> AclOutcome {
  claim never uses files except [set_owner, Acls.give_to_folder, set_mode_and_time]
  claim if succeeds {
    is_applied(wanted, result) and Acls.give_to_folder(wanted.acls) returned result
  }

  // An ACL never applies to the wrong group, and a mode never opens up an inherited ACL.
  claim before Acls.give_to_folder(_, _) { is_owner_set(wanted) }
  claim before set_mode_and_time(_, _) { Acls.give_to_folder returned _ }

  set_owner(@opened, wanted)
  outcome = wanted.acls.give_to_folder(@opened)
  set_mode_and_time(@opened, wanted.as_kept(outcome))
  outcome
}

fn set_owner(target: any file_details.Opened, wanted: Attributes) {
  file_details.set_metadata(target, user: wanted.user, group: wanted.group)
}

fn set_mode_and_time(target: any file_details.Opened, wanted: Attributes) {
  file_details.set_metadata(target, mode: wanted.mode, modified: wanted.modified)
}

// Removes a name and all that's below it. Unlike `remove_tree`, it gets into read-only folders.
pub fn Folder.remove(self, name: Str) {
  // A file that's on its way out isn't emptied or made writable, since it may have other names.
  claim never uses files except [files.read, Folder.reopen_to_fill, io.Folder.remove]

  kind = @kind_of(name) else return
  if kind is :folder {
    folder = @reopen_to_fill(name)
    for inner in folder.list_names() { folder.remove(inner) }
  }

  @opened.remove(name, durable: false)
}

// Gives a file in an earlier snapshot another name, in this folder. Returns false if that file
// can't have one.
pub fn Folder.add_hard_link(self, name: Str, earlier: stored.Folder) -> Bool {
  claim never uses files except [stored.Folder.link_into]

  earlier.link_into(@opened, name)
}

// Makes a symbolic link that holds exactly `target`, wherever that leads.
pub fn Folder.add_symlink(self, name: Str, target: [u8], wanted: Attributes) {
  claim if succeeds { FileControl.any_link_in(target) returned :done }

  // If the name is taken, what has it keeps its attributes.
  claim never uses files except [files.read, FileControl.any_link_in, file_details.set_metadata]
  claim before file_details.set_metadata(_, path, _, _, _, _, _) {
    path == name and FileControl.any_link_in returned :done
  }

  making_entry(() => {
    if FileControl.any_link_in(target, @opened.handle, system.raw_name_bytes(name))
        is :failed(reason) {
      fail @opened.error(name, reason)
    }
  })

  file_details.set_metadata(
    @opened,
    name,
    modified: wanted.modified,
    user: wanted.user,
    group: wanted.group,
  )
}

// Finds out whether a file here can have these ACLs, by giving them to an empty one.
pub fn Folder.try_acls_of(self, wanted: Attributes) -> AclOutcome {
  name = ".linksnap-{Random.below(1 << 62)}"
  outcome = Draft.create(self, name).finish(0, wanted)
  @remove(name)
  outcome
}

// A file that this run has created, and that has no other name.
pub type Draft { file: io.File }

// Fails if the name is taken.
pub fn Draft.create(parent: Folder, name: Str) -> Draft {
  claim never uses files except [files.read, io.Folder.create_new]

  Draft { file: making_entry(() => parent.opened.create_new(name, replacing: none, mode: 0o600)) }
}

// A piece that's all zeros is left as a hole, so a sparse file stays small.
pub fn Draft.write_at(self, at: Size, piece: [u8]) {
  claim if succeeds {
    io.File.write_at(_, at, piece) returned _ or every byte in piece { byte == 0 }
  }

  if piece.any(byte => byte != 0) { @file.write_at(at, piece) }
}

pub fn Draft.finish(take self, size: Size, wanted: Attributes) -> AclOutcome {
  claim if succeeds {
    io.File.size returned size or io.File.resize(_, size) returned _
  }

  claim if succeeds {
    is_applied(wanted, result) and Acls.give_to_file(wanted.acls) returned result
  }

  // The order matters, as it does for a folder.
  claim before Acls.give_to_file(_, _) { is_owner_set(wanted) }
  claim before set_mode_and_time(_, _) { Acls.give_to_file returned _ }

  // Some network disks report a failed write only when the file is closed.
  claim if succeeds { io.File.close returned _ }

  if @file.size() != size { @file.resize(size) }  // It ends in a hole.
  set_owner(@file, wanted)
  outcome = wanted.acls.give_to_file(@file)
  set_mode_and_time(@file, wanted.as_kept(outcome))
  (take @file).close()
  outcome
}
