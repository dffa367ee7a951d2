// A Trouble concerns one entry, which is tried again or left out while the run goes on. A plain
// io.Error comes from the store or the source's top, and usually ends the run.
import io

// In the store, it's an entry that can be read but that the store can't take.
pub type Origin = source | store

pub data Trouble { cause: io.Error, origin: Origin }

// Whether the entry was written, removed or replaced while it was being read. Reading a link that
// has become something else is `invalid`.
pub fn Trouble.is_change(self) -> Bool {
  @origin is not :store
    and @cause.reason is :changed | :missing | :link | :is_folder | :not_folder | :not_file
      | :invalid
}
