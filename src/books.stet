// The private folder in a store that has its bookkeeping. The records only save time, so one that
// can't be read is reported and ignored.
import io
import system
import unix { Machine }
import ./acls

const top_name = ".linksnap"

// That folder, or one inside it. The only way to get one is down from `open` or `find`, so nothing
// that's saved or removed here can be in a snapshot.
pub type Folder { opened: io.Folder }

// Makes the folder if it's missing.
pub fn open(store: io.Folder) -> Folder {
  claim never uses files except [io.Folder.make_folders, io.Folder.subfolder]
  claim before io.Folder.make_folders(_, name, _, _) { name == ".linksnap" }
  claim before io.Folder.subfolder(_, name) { name == ".linksnap" }

  store.make_folders(top_name, mode: 0o700)
  Folder { opened: store.subfolder(top_name) }
}

// Like `open`, but makes nothing. Returns none if the folder is missing or can't be read.
pub fn find(store: io.Folder) -> Folder? { find_in(store, top_name) }

fn find_in(parent: io.Folder, name: Str) -> Folder? {
  opened = parent.subfolder(name) catch e {
    if e.reason is not :missing { ignore(e) }
    return none
  }

  Folder { opened }
}

fn ignore(failure: io.Error) { Log.line("linksnap: ignored {failure}") }

// Makes the folder if it's missing, and replaces it if it can't be read.
pub fn Folder.make_or_replace_subfolder(self, name: Str) -> Folder {
  _ = @opened.subfolder(name).list_names() catch e {
    if e.reason is not :missing {
      ignore(e)
      @remove(name)
    }
  }

  @opened.make_folders(name)
  Folder { opened: @opened.subfolder(name) }
}

// Fails with :busy if another run holds the lock.
pub fn Folder.lock(self) -> io.Lock { @opened.lock(wait: 0s) }

// Whether the store's disk has ACLs. This leaves the folder private.
pub fn Folder.try_acls(self) -> Bool {
  claim never uses files except [acls.try_on]

  acls.try_on(@opened)
}

pub fn Folder.name_of(self, name: Str) -> Text { @opened.name_of(name) }

pub fn Folder.list_names(self) -> List<Text> {
  @opened.list_names() catch e {
    ignore(e)
    []
  }
}

// Lists a subfolder without making or mending it. There are no names if it's missing or unreadable.
pub fn Folder.names_in(self, name: Str) -> List<Text> {
  if find_in(@opened, name) is some(folder) { folder.list_names() } else { [] }
}

// Returns none if the record is missing or can't be read.
pub fn Folder.read(self, name: Str) -> List<u8>? {
  // Running out of memory can't be caught, and a damaged record may have any size.
  room = if Machine.memory() is :ok(memory) { memory.total } else { system.no_limit }
  some(@opened.read(name, max_bytes: room)) catch e {
    if e.reason is not :missing { ignore(e) }
    none
  }
}

// Replaces whatever has this name, even a folder. If this fails or is interrupted, that may be
// gone.
pub fn Folder.remove_and_save(self, name: Str, contents: [u8], durable: Bool = true) {
  @remove(name)
  @opened.save(name, contents, durable: durable)
}

// Replaces a record that has been read, which stays if this fails or is interrupted.
pub fn Folder.save_atomically(self, name: Str, contents: [u8]) { @opened.save(name, contents) }

// A folder that can't be emptied is moved out of the way, to a name that's never read.
pub fn Folder.remove(self, name: Str) {
  @opened.remove_tree(name, durable: false) catch e {
    @opened.rename(name, "discarded-{Random.below(1 << 62)}", durable: false) catch _ { fail e }
  }
}

// Removes every record but `kept`. A later run tries again with any that won't go.
pub fn Folder.tidy_up(self, kept: Str? = none) {
  for name in @list_names() {
    if name == kept { continue }
    @remove(name) catch e { Log.line("linksnap: couldn't tidy up: {e}") }
  }
}
