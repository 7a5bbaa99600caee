// Finds out which pieces of a file can be trusted, and changes nothing.
import io
import ./inventory { Inventory, Layout, digest_of }
import ./record { Mark, Stamp }
import ./shelf { Shelf }

pub type Place = partial | finished

// - `inventory`: the recorded pieces that are still there.
// - `lost`: how many recorded pieces aren't.
// - `doubtful`: a piece that was being written. It may read back and yet not be on disk.
// - `is_at_rest`: the file is just as its record says, with no work cut short.
pub data Survey {
  place: Place,
  file: io.File,
  inventory: Inventory,
  lost: Int = 0,
  doubtful: Mark? = none,
  is_at_rest: Bool,
}

// Returns none if there's no file, or no record to say what it holds. The pieces are only read if
// the file may have been written since its last stamp, or if `rereads` asks for that.
pub fn survey(shelf: Shelf, name: Str, rereads: Bool) -> Survey? {
  claim never uses files except [files.read]

  log = io.read(shelf.record(name)) catch io.Error { reason: :missing, .. } { return none }
  recorded = try record.decode(log)
  (place, file) = try open(shelf, name)
  is_untouched = recorded.stamp == Stamp.of(file.stat())
  if is_untouched and not rereads {
    return Survey { place, file, inventory: recorded.inventory, is_at_rest: true }
  }

  var intact = Inventory(recorded.inventory.layout)
  for index, digest in recorded.inventory.digests {
    if read_piece(file, intact.layout, Mark { index, digest }) is not none {
      intact.add(index, digest)
    }
  }

  lost = recorded.inventory.digests.size - intact.digests.size
  is_at_rest = is_untouched and lost == 0
  Survey { place, file, inventory: intact, lost, doubtful: recorded.doubtful, is_at_rest }
}

// Looks in the order that a file moves, so that it finds one that a fetch is finishing.
fn open(shelf: Shelf, name: Str) -> (Place, io.File)? {
  if open_if_there(shelf.partial(name)) is some(file) { return (:partial, file) }
  (:finished, try open_if_there(shelf.finished(name)))
}

fn open_if_there(path: Path) -> io.File? {
  io.open(path) catch io.Error { reason: :missing, .. } { return none }
}

// Returns a piece's bytes, if they're the ones that were fetched.
pub fn read_piece(file: io.File, layout: Layout, mark: Mark) -> List<u8>? {
  claim if succeeds and result is some(bytes) { digest_of(bytes) == mark.digest }

  range = layout.range_of(mark.index)
  bytes = try file.read_exact(range.start, range.size())
  if digest_of(bytes) == mark.digest { bytes } else { none }
}
