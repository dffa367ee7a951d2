// The private folder in a store that has its bookkeeping.
import io

const top_name = ".linksnap"

// That folder, or one inside it. The only way to get one is down from `open`, so nothing that's
// saved or removed here can be in a snapshot.
pub type Folder { opened: io.Folder }

// Makes the folder if it's missing.
pub fn open(store: io.Folder) -> Folder {
  claim never uses files except [io.Folder.make_folders, io.Folder.subfolder]
  claim before io.Folder.make_folders(_, name, _, _) { name == ".linksnap" }
  claim before io.Folder.subfolder(_, name) { name == ".linksnap" }

  store.make_folders(top_name, mode: 0o700)
  Folder { opened: store.subfolder(top_name) }
}

// Makes the folder if it's missing.
pub fn Folder.subfolder(self, name: Str) -> Folder {
  @opened.make_folders(name)
  Folder { opened: @opened.subfolder(name) }
}

// Fails with :busy if another run holds the lock.
pub fn Folder.lock(self) -> io.Lock { @opened.lock(wait: 0s) }

pub fn Folder.name_of(self, name: Str) -> Text { @opened.name_of(name) }

pub fn Folder.list_names(self) -> List<Text> { @opened.list_names() }

pub fn Folder.exists(self, name: Str) -> Bool { @opened.exists(name) }

pub fn Folder.read(self, name: Str) -> List<u8> { @opened.read(name) }

pub fn Folder.save(self, name: Str, contents: [u8], durable: Bool = true) {
  @opened.save(name, contents, durable: durable)
}

pub fn Folder.remove(self, name: Str) { @opened.remove(name, durable: false) }
