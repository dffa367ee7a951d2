// A Trouble concerns one entry, which is tried again or left out while the run goes on. A plain
// io.Error comes from the store or the source's top, and usually ends the run.
import io

pub type Origin =
  | source_file(path: Text)  // opening or reading the file that has this path below the top
  | source                   // any other reading of the source
  | store                    // the entry can be read, but the store can't take it

pub data Trouble { cause: io.Error, origin: Origin }

// Whether the entry was written, removed or replaced while it was being read. Reading a link that
// has become something else is `invalid`.
pub fn Trouble.is_change(self) -> Bool {
  @origin is not :store
    and @cause.reason is :changed | :missing | :link | :is_folder | :not_folder | :not_file
      | :invalid
}
