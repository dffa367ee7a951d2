// Reads the bytes of a file in the source.
import io
import ./stored
import ./tree { Draft }

const piece_size = 128 * 1024

// Returns the piece at this offset, of a file that should have `size` bytes.
fn piece_at(file: io.File, at: Size, size: Size) -> List<u8> {
  file.read_exact(at, min(piece_size, size - at)) else fail file.error(:changed)
}

pub fn copy_into(draft: Draft, file: io.File, size: Size) {
  for at in 0..size by piece_size { draft.write_at(at, piece_at(file, at, size)) }
}

// Returns true if the copy that's called `name` in `folder` starts with the file's `size` bytes.
pub fn matches(folder: io.Folder, name: Str, file: io.File, size: Size) -> Bool {
  {
    other = folder.open(name)
    for at in 0..size by piece_size {
      piece = piece_at(file, at, size)
      if other.read_exact(at, piece.size) != piece { return false }
    }

    true
  } catch io.Error(failure) {
    stored.warn(failure)
    false
  }
}
