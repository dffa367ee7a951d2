// What an interrupted run leaves for the next one, so that it knows which files in the unfinished
// tree it can keep. Each checkpoint syncs the tree, and then saves notes on the files that were
// read since the last, in a file that's named by its number.
import bytes { Bytes }
import io
import ./books
import ./stamps { Capture, Stamp }

// If a sync fails, the bytes that it lost still read back, and a later sync succeeds without saving
// them, so comparing a file shows nothing. This file says that no sync of the tree has failed. It's
// taken away during each one, and so records that have been deleted don't vouch for the tree.
const intact_mark = "intact"

const checkpoint_interval = 10s

// `stored` is the stamp of the copy. It keeps the note from applying to a file that a later run put
// at the same path.
data Note { path: Text, capture: Capture, stored: Stamp }
data Checkpoint { notes: List<Note> = [] }

Checkpoint is Bytes { is_saved = true }

pub type Progress {
  folder: books.Folder,
  tree: io.Folder,
  pub readonly may_have_lost_bytes: Bool,
  inherited: Map<Text, Note>,
  unsaved: Checkpoint = Checkpoint {},
  last_number: Int,
  due: MonotonicTime,
}

// Reads the notes in `folder`, which are about the unfinished `tree`.
pub fn Progress.load(take folder: books.Folder, take tree: io.Folder) -> Progress {
  numbers = folder.list_names().filter_map(name => name.to_int()).sorted()
  var inherited = Map<Text, Note>()
  for number in numbers {
    saved = folder.read("{number}") else continue
    checkpoint = bytes.try_decode<Checkpoint>(saved) else {
      Log.line("linksnap: ignored {folder.name_of("{number}")}, which is damaged")
      continue
    }

    for note in checkpoint.notes { inherited[note.path] = note }
  }

  may_have_lost_bytes = folder.read(intact_mark) is none
  due = Clock.monotonic() + checkpoint_interval
  Progress { folder, tree, may_have_lost_bytes, inherited, last_number: numbers.last() else 0, due }
}

// Returns how an earlier run captured the leftover at `path`, if it's known to be on the disk.
pub fn Progress.capture_of(self, path: Str, leftover: Stamp) -> Capture? {
  note = try @inherited.get(path)
  if note.stored == leftover { note.capture } else { none }
}

// Frees the room of all notes but the latest on each of these paths.
pub fn Progress.keep_only(edit self, paths: Set<Text>) {
  @inherited.retain((path, _) => paths.has(path))
  @folder.tidy_up(kept: intact_mark)
  if @inherited.is_empty() { return }

  @last_number += 1
  @folder.remove_and_save("{@last_number}", bytes.encode(Checkpoint { notes: @inherited.values() }))
}

// Notes a file that's finished, and makes a checkpoint if one is due.
pub fn Progress.add(edit self, path: Str, capture: Capture, stored: Stamp) {
  // Notes are saved only once their files are on the disk.
  claim before io.Folder.save(_, _, _, _, _) { io.Folder.sync_tree returned _ }

  @unsaved.notes.push(Note { path, capture, stored })
  began = Clock.monotonic()
  if began < @due { return }

  @sync()
  @last_number += 1
  @folder.remove_and_save("{@last_number}", bytes.encode(@unsaved))
  @unsaved = Checkpoint {}

  // Where syncs are slow, they take no more than a fifth of the time.
  ended = Clock.monotonic()
  @due = ended + max(checkpoint_interval, (ended - began) * 4)
}

// Makes the unfinished tree durable.
pub fn Progress.sync(self) {
  // The mark is away during the sync. It isn't put back after a failure, in this run or an earlier
  // one, since the files that lost bytes may still be in the tree.
  claim before io.Folder.sync_tree(_, _) { books.Folder.remove(_, intact_mark) returned _ }
  claim before books.Folder.remove_and_save(_, _, _, _) {
    io.Folder.sync_tree returned _ and not @may_have_lost_bytes
  }

  // A power cut may bring the mark back, but then what reads back is what's really on the disk.
  @folder.remove(intact_mark)
  @tree.sync_tree()
  if not @may_have_lost_bytes { @folder.remove_and_save(intact_mark, "", durable: false) }
}

// Call this only once the tree has been published.
pub fn Progress.discard(self) { @folder.tidy_up() }

// Call this only when there's no unfinished tree, before making one.
pub fn start(folder: books.Folder) {
  folder.tidy_up()
  folder.remove_and_save(intact_mark, "")
}
