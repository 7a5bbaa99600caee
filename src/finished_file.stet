// What becomes of a copy in finished/. The learner may have put it there or written in it, so it's
// never changed or deleted. It either stays and counts, or is moved to set-aside/.
//
// With no partial file beside it:
// - If it's found to have every piece, it stays (`keep`).
// - If not, the recorded pieces that it has are copied to partial/. It's then set aside if it lacks
//   any of them (`set_aside_if_damaged`), and otherwise waits beside that new partial file.
// - If its file is revised or has no record, it's set aside as that starts (`make_way_for_start`).
//
// Beside a partial file, it may be of the very revision that's being fetched. So it waits, and
// doesn't count, until the record has every piece to check it by (`find_intact`). Then it stays if
// it's intact (`keep`), and otherwise gives way to the partial file (`replace_with_partial`).
import io
import ./partial_file
import ./record { Record }
import ./record_file
import ./shelf { Shelf, open_if_there }
import ./survey { Survey }

// Judges a copy that's beside a partial file, as after a backup is restored. The record's stamp may
// be of either, so the pieces are read.
pub fn find_intact(shelf: Shelf, name: Str, recorded: Record) -> Survey? {
  if not recorded.inventory.is_complete() { return none }
  if io.stat_no_follow(shelf.finished(name))?.kind != :file { return none }
  file = try open_if_there(shelf.finished(name))
  found = survey.examine(:finished, file, recorded, recheck: true)
  if found.inventory.is_complete() { found } else { none }
}

// Has the record vouch for an intact finished file, and then removes any partial one.
pub fn keep(shelf: Shelf, name: Str, found: Survey) {
  proved require found.place is :finished and found.inventory.is_complete()
  claim before record_file.renew(_, _, path, listed, stamp) {
    path == shelf.finished(name) and identical(listed, found.inventory) and stamp == found.stamp
  }

  // The learner's copy may be only in memory, whatever its stamp.
  claim before io.remove(removed, _) {
    removed == shelf.partial(name)
      and any io.File.sync(synced) returned _ { synced.name == shelf.finished(name).display() }
  }

  has_partial = io.exists(shelf.partial(name))
  if has_partial or not found.is_at_rest {
    _ = record_file.renew(shelf, name, shelf.finished(name), found.inventory, found.stamp)
  }

  if has_partial { partial_file.remove(shelf, name) }
}

// Call this once the pieces that were found have been copied to partial/.
pub fn set_aside_if_damaged(shelf: Shelf, name: Str, found: Survey) {
  if found.place is :finished and found.lost > 0 { set_aside(shelf, name) }
}

// Call this before the file is started from nothing.
pub fn make_way_for_start(shelf: Shelf, name: Str) {
  if not io.exists(shelf.partial(name)) { set_aside(shelf, name) }
}

// It tries again if the learner puts another copy there between its two steps.
pub fn replace_with_partial(shelf: Shelf, name: Str) {
  loop {
    set_aside(shelf, name)
    partial_file.move_to_finished(shelf, name) catch io.Error { reason: :exists, .. } { continue }
    return
  }
}

// Moves a finished file out of the way, if there is one.
fn set_aside(shelf: Shelf, name: Str) {
  if not io.exists(shelf.finished(name)) { return }

  number = shelf.move_aside(shelf.finished(name), name)
  Log.line("{name}: the earlier copy is now in set-aside/{number}")
}
