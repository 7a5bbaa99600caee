// Puts a file back in order after a kill, a failed write or someone else's change.
//
// Reading a piece back doesn't show that it's on disk. After a failed sync it may be only in
// memory, and even writing it again in the same place may not save it. So whatever isn't recorded
// is turned back into a hole, and a doubtful piece that passes its check is stored like a new one.
import file_details
import io
import ./filling { Filling }
import ./finished_file
import ./inventory { Digest, Inventory, Layout, digest_of }
import ./partial_file
import ./record { Mark }
import ./record_file
import ./shelf { Shelf }
import ./source { Answer }
import ./survey { Survey, read_piece, was_surveyed }

// `filling` is none if the file is in finished/.
pub data Recovered { inventory: Inventory, filling: Filling? }

// Returns none if nothing is known of the file.
pub fn recover(shelf: Shelf, name: Str, recheck: Bool) -> Recovered? {
  claim if succeeds and result is some(recovered) {
    if recovered.filling is some(resumed) {
      resumed.fills(shelf, name, recovered.inventory)
    } else {
      recovered.inventory.is_complete()
    }
  }

  // Apart from a piece that's stored afresh, it goes on with just what the survey found.
  claim before Filling.resume(_, _, inventory) { was_surveyed(shelf, name, recheck, inventory) }
  claim before record_file.renew(_, _, _, inventory, _) {
    was_surveyed(shelf, name, recheck, inventory)
  }

  claim if succeeds and result is some(recovered) and recovered.filling is none {
    was_surveyed(shelf, name, recheck, recovered.inventory)
  }

  partial_file.complete_move(shelf, name)
  found = try survey.survey(shelf, name, recheck)
  if found.place is :finished and found.inventory.is_complete() {
    finished_file.keep(shelf, name, found)
    return Recovered { inventory: found.inventory, filling: none }
  }

  record_file.correct(shelf, name, found)  // This comes first, since mending may be cut short.
  if found.lost > 0 {
    Log.line("{name}: {found.lost} of its stored pieces changed, and will be fetched again")
  }

  rescued = read_doubtful(found)
  keep_only_inventory(shelf, name, found)
  finished_file.set_aside_if_damaged(shelf, name, found)
  var inventory = copy found.inventory, resumed = Filling.resume(shelf, name, inventory)
  if rescued is some(piece) {
    mark = resumed.store(piece) else panic("it was read from a piece's place")
    inventory.add(mark.index, mark.digest)
    Log.line("{name}: a doubtful piece was rechecked, and kept")
  } else if found.doubtful is not none {
    Log.line("{name}: a doubtful piece was rechecked, and will be fetched again")
  }

  Recovered { inventory, filling: resumed }
}

fn read_doubtful(found: Survey) -> Answer? {
  layout = found.inventory.layout
  mark = try found.doubtful
  bytes = try read_piece(found.file, layout, mark)
  Answer { edition: layout.edition, start: layout.range_of(mark.index).start, bytes }
}

// Leaves a file in partial/ that has the inventory's pieces, and holes everywhere else.
fn keep_only_inventory(shelf: Shelf, name: Str, found: Survey) {
  // Our next stamp would hide what someone else wrote while the pieces were read.
  stamp = partial_file.current_stamp(shelf, name)
  if found.place is :partial and stamp != found.stamp { fail found.file.error(:changed) }

  // A file that has a second name is the learner's too, so it's copied and not written.
  is_ours = found.place is :partial and file_details.metadata_of(found.file).links <= 1
  if is_ours and found.is_at_rest { return }
  if is_ours and found.inventory.digests.size == found.inventory.first_gap {
    cut_back(shelf, name, found.inventory)
  } else {
    copy_pieces(shelf, name, found) catch e {
      io.remove(shelf.scratch()) catch _ {}  // It may have filled the disk.
      fail e
    }
  }
}

// The usual case after a kill: all that's stored is at the beginning, so nothing has to be copied.
fn cut_back(shelf: Shelf, name: Str, inventory: Inventory) {
  file = partial_file.open_to_write(shelf, name)
  file.resize(inventory.unbroken_bytes())
  file.resize(inventory.layout.edition.size)
  file.sync()
}

fn copy_pieces(shelf: Shelf, name: Str, found: Survey) {
  claim before io.File.write_at(file, at, bytes) {
    file.name == shelf.scratch().display() and any index, digest in found.inventory.digests {
      at == index * found.inventory.layout.piece_size and digest_of(bytes) == digest
    }
  }

  // The old record still names these pieces, so they're on disk before the copy takes its place.
  claim before io.rename(from, to, durable) {
    from == shelf.scratch()
      and to == shelf.partial(name)
      and durable
      and (every index, digest in found.inventory.digests {
        was_copied(found.inventory.layout, index, digest)
      })
      and after io.File.write_at(file, _, _) returned _ {
        any io.File.sync(synced) returned _ { synced.name == file.name }
      }
  }

  layout = found.inventory.layout
  io.remove(shelf.scratch())
  fresh = io.create_new(shelf.scratch(), replacing: none)
  fresh.resize(layout.edition.size)
  for index, digest in found.inventory.digests {
    bytes =
      read_piece(found.file, layout, Mark { index, digest }) else fail found.file.error(:changed)
    fresh.write_at(layout.range_of(index).start, bytes)
  }

  fresh.sync()
  fresh.close()
  partial_file.replace_with_scratch(shelf, name)
}

spec fn was_copied(layout: Layout, index: Int, digest: Digest) -> Bool {
  any io.File.write_at(_, at, bytes) returned _ {
    at == index * layout.piece_size and digest_of(bytes) == digest
  }
}
