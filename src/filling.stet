// Fills a sparse file: starts it, writes its pieces, records each once it's on disk, and reads them
// all back before it's finished.
import io
import ./finished_file
import ./inventory { Inventory, Layout, digest_of }
import ./partial_file
import ./record { Encoder, Mark, Stamp }
import ./record_file
import ./shelf { Shelf }
import ./source { Answer }
import ./survey { Place, Survey }

// A file in partial/ that's ready for more pieces. Don't use it again after a failure.
// `pieces` are those that the file held when it was resumed, and those that were stored since.
pub type Filling {
  pub readonly shelf: Shelf,
  pub readonly name: Text,
  pub readonly layout: Layout,
  pub readonly pieces: ProofOnly<List<Int>>,
  encoder: Encoder,
  stamp: Stamp,
}

// This is the filling of that file, and it has the inventory's revision and just its pieces.
pub spec fn Filling.fills(self, shelf: Shelf, name: Str, inventory: Inventory) -> Bool {
  @shelf == shelf
    and @name == name
    and @layout == inventory.layout
    and every index: Int { @pieces.has(index) == inventory.digests.has(index) }
}

// Starts a revision in a new file that's all one hole, so nothing of another revision is in it.
pub fn Filling.begin(shelf: Shelf, name: Str, layout: Layout) -> Filling {
  claim if succeeds { result.fills(shelf, name, Inventory(layout)) }

  // The old record goes first, or a crash could leave it describing the new file.
  claim before io.create_new(created, _) {
    created == shelf.partial(name)
      and any io.remove(removed, _) returned _ { removed == shelf.record(name) }
  }

  claim before Filling.resume(_, _, _) {
    any io.create_new(created, _) returned _ { created == shelf.partial(name) }
  }

  finished_file.make_way_for_start(shelf, name)
  record_file.remove(shelf, name)
  partial_file.create(shelf, name, layout.edition.size)
  Filling.resume(shelf, name, Inventory(layout))
}

// Carries on with a file that's known to hold the inventory's pieces.
pub fn Filling.resume(shelf: Shelf, name: Str, inventory: Inventory) -> Filling {
  claim if succeeds { result.fills(shelf, name, inventory) }
  claim before record_file.renew(_, _, path, listed, _) {
    path == shelf.partial(name) and identical(listed, inventory)
  }

  (encoder, stamp) = record_file.renew(shelf, name, shelf.partial(name), inventory)
  Filling {
    shelf,
    name,
    layout: inventory.layout,
    pieces: proof_only(inventory.digests.keys()),
    encoder,
    stamp,
  }
}

// Returns the mark to add to the inventory, or none if the answer isn't one of this file's pieces.
// An answer from another revision never is.
pub fn Filling.store(edit self, answer: Answer) -> Mark? {
  claim @shelf == old @shelf and @name == old @name and @layout == old @layout
  claim if succeeds and result is some(mark) {
    @layout.has_piece(mark.index)
      and answer.edition == @layout.edition
      and mark.digest == digest_of(answer.bytes)
      and is_on_disk(old self, mark, answer.bytes)
      and @pieces == old @pieces + [mark.index]
  } else {
    @pieces == old @pieces
  }

  // A whole piece of this revision is never turned away.
  claim every index in 0..@layout.piece_count() {
    range = @layout.range_of(index)
    if succeeds
        and answer.edition == @layout.edition
        and answer.start == range.start
        and answer.bytes.size == range.size() {
      result?.index == index
    }
  }

  claim before io.File.write_at(_, at, bytes) {
    answer.edition == old @layout.edition and at == answer.start and bytes == answer.bytes
  }

  // A piece is recorded as stored only after all of it was written in its place, and then synced.
  claim before Encoder.line(_, entry) {
    if entry is :stored(mark) { is_on_disk(old self, mark, answer.bytes) }
  }

  // Once it's returned, the record of it outlasts a power cut.
  claim if succeeds and result is some(mark) {
    (any Encoder.line(_, entry) returned line {
      entry == :stored(mark) and any io.File.add(_, added) returned _ { added.starts_with(line) }
    })
      and after io.File.add(log, _) returned _ {
        log.name == @shelf.record(@name).display()
          and any io.File.sync(synced) returned _ { synced.name == log.name }
      }
  }

  if answer.edition != @layout.edition { return none }
  index = answer.start / @layout.piece_size
  if not @layout.has_piece(index) { return none }
  range = @layout.range_of(index)
  if range.start != answer.start or range.size() != answer.bytes.size { return none }

  file = partial_file.open_to_write(@shelf, @name)
  log = io.open_to_write(@shelf.record(@name), create: false)

  // Our next stamp would hide what someone else has written.
  if Stamp.of(file.stat()) != @stamp { fail file.error(:changed) }

  record_file.check_before_adding(log)

  // This line needs no sync: if it's lost, the piece is just fetched again.
  mark = Mark { index, digest: digest_of(answer.bytes) }
  log.add(@encoder.line(:writing(mark)))
  file.write_at(range.start, answer.bytes)
  file.sync()

  @stamp = Stamp.of(file.stat())
  log.add(@encoder.line(:stored(mark)) + @encoder.line(:at_rest(@stamp)))
  log.sync()
  @pieces = proof_only(@pieces + [mark.index])
  mark
}

// Moves the file to finished/, unless the learner has put an intact copy there.
pub fn Filling.finish(take self) {
  proved require every at in 0..@layout.edition.size { @pieces.has(at / @layout.piece_size) }
  claim before finished_file.replace_with_partial(shelf, name) { shelf == @shelf and name == @name }
  claim before finished_file.replace_with_partial(_, _) {
    was_found_whole(@shelf, @name, @layout, :partial)
  }

  claim before io.remove(_, _) { was_found_whole(@shelf, @name, @layout, :finished) }

  found = find_whole(@shelf, @name, @layout) else fail io.error(@shelf.partial(@name), :changed)
  match found.place {
    :partial => finished_file.replace_with_partial(@shelf, @name)
    :finished => finished_file.keep(@shelf, @name, found)
  }
}

// Reads a file back. Its stamp isn't enough, since that misses what someone else writes while we
// do.
fn find_whole(shelf: Shelf, name: Str, layout: Layout) -> Survey? {
  claim if succeeds and result is some(found) {
    found.inventory.is_complete() and was_found_whole(shelf, name, layout, found.place)
  }

  found = try survey.survey(shelf, name, recheck: true)
  record_file.correct(shelf, name, found)
  if found.inventory.layout == layout and found.inventory.is_complete() { found } else { none }
}

// Every piece was read back from the file in that place, and is what was fetched of this revision.
spec fn was_found_whole(shelf: Shelf, name: Str, layout: Layout, place: Place) -> Bool {
  any survey.survey(shelf: home, name: file, recheck: again) returned some(found) {
    home == shelf
      and file == name
      and again
      and found.place == place
      and found.inventory.layout == layout
      and found.inventory.is_complete()
  }
}

spec fn is_on_disk(filling: Filling, mark: Mark, piece: [u8]) -> Bool {
  name = filling.shelf.partial(filling.name).display()
  start = mark.index * filling.layout.piece_size
  piece.size == min(filling.layout.piece_size, filling.layout.edition.size - start)
    and any io.File.write_at(file, at, bytes) returned _ {
      file.name == name and at == start and bytes == piece
    }
    and after io.File.write_at(file, _, _) returned _ {
      any io.File.sync(synced) returned _ { synced.name == file.name }
    }
}
