// Reads the bytes of a file in the source.
import io
import ./tree { Draft }

const piece_size = 128 * 1024

// Calls `use` with each piece of the file's first `size` bytes, and its offset.
fn each_piece<E>(file: io.File, size: Size, use: fn(Size, [u8]) fails E | io.Error) {
  for at in 0..size by piece_size {
    piece = file.read_exact(at, min(piece_size, size - at)) else fail file.error(:changed)
    use(at, piece)
  }
}

pub fn copy_into(draft: Draft, file: io.File, size: Size) {
  each_piece(file, size, (at, piece) => draft.write_at(at, piece))
}
