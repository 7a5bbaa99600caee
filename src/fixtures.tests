// The folder that several modules' tests fill, on whichever fake disk they provide.
import file_details
import io
import ./filling { Filling }
import ./finished_file
import ./samples { layout_of, piece_of }
import ./shelf { Shelf }

// Each file has three pieces, of which the last is short.
pub const size = 10_000

pub fn home() -> Shelf { Shelf { folder: "home" } }

// Starts a file, and stores just these pieces.
pub fn fill(pieces: [Int], name: Str = "a") -> Filling {
  _ = home().take_over()
  var begun = Filling.begin(home(), name, layout_of(size))
  for index in pieces { _ = begun.store(piece_of(size, index)) }
  begun
}

// Leaves the file "a" in finished/, with all its pieces.
pub fn fill_and_finish() {
  _ = fill([0, 1, 2])
  finished_file.replace_with_partial(home(), "a")
}

// Damages piece 1, and leaves the file's size and time alone.
pub fn rot(path: Path) {
  modified = io.stat(path)?.modified else panic("no file")
  io.open_to_write(path).write_at(5000, [0])
  file_details.set_times(path, modified, modified)
}
