// Finds out which pieces of a file can be trusted, and changes nothing.
import io
import ./finished_file
import ./inventory { Digest, Inventory, Layout, digest_of }
import ./partial_file
import ./record { Mark, Record, Stamp }
import ./shelf { Shelf, open_if_there }

pub type Place = partial | finished

pub fn Place.path(self, shelf: Shelf, name: Str) -> Path {
  match self {
    :partial => shelf.partial(name)
    :finished => shelf.finished(name)
  }
}

// - `inventory`: the recorded pieces that are still there.
// - `lost`: how many recorded pieces aren't.
// - `doubtful`: a piece that was being written. It may read back and yet not be on disk.
// - `stamp`: how the file looked before any piece was read.
// - `is_at_rest`: the file is just as its record says, with no work cut short.
// - `has_hidden_damage`: pieces are lost, and yet the file has the stamp that its record vouches
//   for.
pub data Survey {
  place: Place,
  file: io.File,
  inventory: Inventory,
  lost: Int = 0,
  doubtful: Mark? = none,
  stamp: Stamp,
  is_at_rest: Bool,
  has_hidden_damage: Bool = false,
}

// Returns none if there's no file, or no record to say what it holds. The pieces are only read if
// the file may have been written since its last stamp, or if `recheck` asks for that.
pub fn survey(shelf: Shelf, name: Str, recheck: Bool) -> Survey? {
  claim never uses files except [files.read]
  claim before io.read(path, _) { path == shelf.record(name) }
  claim before record.decode(log) {
    any io.read(_, _) returned saved { saved == log }
  }

  claim if succeeds and result is some(found) {
    found.file.name == match found.place {
      :partial => shelf.partial(name).display()
      :finished => shelf.finished(name).display()
    }
  }

  claim if succeeds and result is some(found) {
    any record.decode(_) returned some(recorded) { is_borne_out(found, recorded, recheck) }
  }

  log = io.read(shelf.record(name)) catch io.Error { reason: :missing, .. } { return none }
  recorded = try record.decode(log)

  // This looks in the order that a file moves, so that it finds one that a fetch is finishing.
  partial = partial_file.open_to_read(shelf, name)
    else return examine(:finished, try open_if_there(shelf.finished(name)), recorded, recheck)

  finished_file.find_intact(shelf, name, recorded)
    else examine(:partial, partial, recorded, recheck)
}

// Compares one open file with its record.
pub fn examine(place: Place, take file: io.File, recorded: Record, recheck: Bool) -> Survey {
  claim if succeeds {
    result.place == place
      and result.file.name == file.name
      and is_borne_out(result, recorded, recheck)
  }

  stamp = Stamp.of(file.stat())
  is_untouched = recorded.stamp == stamp
  if is_untouched and not recheck {
    return Survey { place, file, inventory: recorded.inventory, stamp, is_at_rest: true }
  }

  var intact = Inventory(recorded.inventory.layout)
  for index, digest in recorded.inventory.digests {
    invariant every kept, kept_digest in intact.digests {
      recorded.inventory.digests.get(kept) == kept_digest
        and was_read_back(file, recorded.inventory.layout, kept, kept_digest)
    }

    if read_piece(file, intact.layout, Mark { index, digest }) is not none {
      intact.add(index, digest)
    }
  }

  lost = recorded.inventory.digests.size - intact.digests.size
  Survey {
    place,
    file,
    inventory: intact,
    lost,
    doubtful: recorded.doubtful,
    stamp,
    is_at_rest: is_untouched and lost == 0,
    has_hidden_damage: is_untouched and lost > 0,
  }
}

// A survey of this file has found just these pieces.
pub spec fn was_surveyed(shelf: Shelf, name: Str, recheck: Bool, inventory: Inventory) -> Bool {
  any survey(shelf: place, name: file, recheck: again) returned some(found) {
    place == shelf and file == name and again == recheck and identical(found.inventory, inventory)
  }
}

// A piece is trusted only if it's recorded, and either it was read back or its file is unchanged.
spec fn is_borne_out(found: Survey, recorded: Record, recheck: Bool) -> Bool {
  is_unchanged = any io.File.stat(file) returned stat {
    file.name == found.file.name
      and recorded.stamp is some(stamp)
      and stamp.size == stat.size
      and stamp.modified == stat.modified
  }

  found.inventory.layout == recorded.inventory.layout
    and (is_unchanged or not found.is_at_rest)
    and every index, digest in found.inventory.digests {
      recorded.inventory.digests.get(index) == digest
        and ((is_unchanged and not recheck)
          or was_read_back(found.file, found.inventory.layout, index, digest))
    }
}

spec fn was_read_back(file: io.File, layout: Layout, index: Int, digest: Digest) -> Bool {
  any io.File.read_exact(source, at, _) returned some(bytes) {
    source.name == file.name and at == index * layout.piece_size and digest_of(bytes) == digest
  }
}

// Returns a piece's bytes, if they're the ones that were fetched.
pub fn read_piece(file: io.File, layout: Layout, mark: Mark) -> List<u8>? {
  claim if succeeds and result is some(bytes) { digest_of(bytes) == mark.digest }
  claim if succeeds and result is not none { was_read_back(file, layout, mark.index, mark.digest) }

  range = layout.range_of(mark.index)
  bytes = try file.read_exact(range.start, range.size())
  if digest_of(bytes) == mark.digest { bytes } else { none }
}
