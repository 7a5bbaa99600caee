import file_details
import system { FakeDisk }
import tasks
import ./fixtures { fill, fill_and_finish, home, rot, size }
import ./samples { contents, piece_of, piece_size }

with Fs, Disk, FileInfo, FileControl = FakeDisk.new()

fn recovered_pieces(recheck: Bool = false) -> List<Int> {
  (recover(home(), "a", recheck) else panic("nothing is known")).inventory.digests.keys().sorted()
}

// The file as it should be with just these pieces.
fn with_holes(pieces: [Int]) -> List<u8> {
  whole = contents(size)
  List.filled_by(size, at => if pieces.has(at / piece_size) { whole[at] } else { 0 })
}

// Leaves piece 1 doubtful.
fn fail_a_sync(stored: [Int]) {
  var begun = fill(stored)
  Fs.failing_syncs = 1
  expect begun.store(piece_of(size, 1)) fails io.Error { .. }
}

test "a doubtful piece that was only in memory is really on disk once it's kept" {
  stored: List<Int> = if each(false, true) { [0, 2] } else { [0] }
  fail_a_sync(stored)
  expect recovered_pieces() == (stored + [1]).sorted()
  Disk.restart(each(0..10))
  expect io.read("home/partial/a") == with_holes(stored + [1])
}

test "a doubtful piece that's torn becomes a hole again" {
  stored: List<Int> = if each(false, true) { [0, 2] } else { [0] }
  fail_a_sync(stored)
  io.open_to_write("home/partial/a").write_at(6000, [0])
  expect recovered_pieces() == stored
  expect io.read("home/partial/a") == with_holes(stored)
}

test "a power cut during recovery loses no stored piece" {
  stored: List<Int> = if each(false, true) { [0, 2] } else { [0] }
  fail_a_sync(stored)
  Disk.power_loss_after = each(0..30)
  _ = recover(home(), "a", false) catch _ {}
  Disk.restart(each(0..4))
  pieces = recovered_pieces()
  expect stored.all(index => pieces.has(index))
  expect io.read("home/partial/a") == with_holes(pieces)
}

test "whenever the power fails, a mended copy has the pieces that it was given" {
  fill_and_finish()
  _ = tasks.sleep(1s)
  io.open_to_write("home/finished/a").write_at(5000, "my notes")
  io.sync("home/finished/a")

  changes = each(0..=40)
  Disk.power_loss_after = changes
  _ = recover(home(), "a", false) catch _ { expect changes < 40 }
  Disk.restart(each(0..6))
  if io.exists("home/partial/a") { expect io.read("home/partial/a") == with_holes([0, 2]) }
  expect recovered_pieces() == [0, 2]
}

test "a mended copy has its full size, even without its last piece" {
  fill_and_finish()
  io.open_to_write("home/finished/a").resize(9000)
  expect recovered_pieces() == [0, 1]
  expect io.read("home/partial/a") == with_holes([0, 1])
}

test "a partial file that's at rest isn't written or copied" {
  _ = fill([0, 2])
  before = io.stat("home/partial/a")
  _ = tasks.sleep(1s)
  expect recovered_pieces() == [0, 2]
  expect io.stat("home/partial/a") == before
}

test "a piece that changes after its recheck isn't copied" {
  _ = fill([0, 2])
  found = survey.survey(home(), "a", true) else panic("nothing is known")
  io.open_to_write("home/partial/a").write_at(9000, "mine")
  expect copy_pieces(home(), "a", found) fails io.Error { reason: :changed, .. }
}

test "a finished file that was changed is set aside, and its good pieces are used again" {
  fill_and_finish()
  io.open_to_write("home/finished/a").write_at(5000, "my notes")
  changed = io.read("home/finished/a")
  expect recovered_pieces(recheck: true) == [0, 2]
  expect io.read("home/partial/a") == with_holes([0, 2])
  expect io.read("home/set-aside/1/a") == changed and not io.exists("home/finished/a")
}

test "a finished file that was only added to stays, and isn't read again" {
  fill_and_finish()
  io.open_to_write("home/finished/a").add("my notes")
  expect recovered_pieces() == [0, 1, 2]
  expect io.read("home/finished/a").ends_with("my notes")
  expect survey.survey(home(), "a", false)?.is_at_rest == true
}

test "an intact finished file stays and counts, whatever partial/ has under its name" {
  fill_and_finish()
  if each(false, true) { io.open_to_write("home/finished/a").add("my notes") }
  finished = io.read("home/finished/a")
  match each(0..5) {
    0 => file_details.make_hard_link("home/finished/a", "home/partial/a")
    1 => file_details.copy_with_times("home/finished/a", "home/partial/a")
    2 => io.save("home/partial/a", contents(size, seed: 1))
    3 => io.save("home/partial/a", "")
    else => io.save("home/partial/a", with_holes([0, 1, 2].filter(_ => each(false, true))))
  }

  recheck = each(false, true)
  found = survey.survey(home(), "a", recheck) else panic("nothing is known")
  expect found.place is :finished and found.inventory.is_complete()
  expect recovered_pieces(recheck) == [0, 1, 2]
  expect io.read("home/finished/a") == finished and not io.exists("home/partial/a")
}

test "a partial file isn't dropped for a finished one that lacks a piece" {
  stored: List<Int> = each([0], [0, 1, 2])
  _ = fill(stored)
  io.save("home/finished/a", each(with_holes([0, 1]), contents(size, seed: 1)))
  expect recovered_pieces() == stored
  expect io.read("home/partial/a") == with_holes(stored)
}

test "notes in a finished file are kept, wherever its move was cut short" {
  // Without them, as on NFS, a move makes a link and then removes the old name.
  Fs.supports_new_renames = each(false, true)
  _ = fill([0, 1, 2])
  changes = each(0..=8)
  Disk.power_loss_after = changes
  _ = finished_file.replace_with_partial(home(), "a") catch _ { expect changes < 8 }
  Disk.restart(each(0..4))
  if not io.exists("home/finished/a") { return }

  is_at_end = each(true, false)
  io.open_to_write("home/finished/a").write_at(if is_at_end { size } else { 9000 }, "my notes")
  noted = io.read("home/finished/a")
  expect recovered_pieces() == if is_at_end { [0, 1, 2] } else { [0, 1] }
  expect io.read(if is_at_end { "home/finished/a" } else { "home/set-aside/1/a" }) == noted
}

test "notes are kept when a file whose move was cut short is renamed" {
  _ = fill([0, 1, 2])
  file_details.make_hard_link("home/partial/a", "home/finished/a")
  io.open_to_write("home/finished/a").add("my notes")
  io.rename("home/finished/a", "home/finished/my answers")
  expect recovered_pieces() == [0, 1, 2]
  expect io.read("home/finished/my answers").ends_with("my notes")
}

test "a file that has a name outside partial/ is never changed, whatever state it's in" {
  stored: List<Int> = each([0], [0, 2], [0, 1, 2])
  if stored.has(1) or each(false, true) { _ = fill(stored) } else { fail_a_sync(stored) }
  places: List<Path> = ["home/finished/b", "home/set-aside/a", "mine"]
  mine = places[each(0..3)]
  file_details.make_hard_link("home/partial/a", mine)
  _ = tasks.sleep(1s)
  notes_at: Int? = each(none, 0, 5000, 9000, size)
  if notes_at is some(at) { io.open_to_write(mine).write_at(at, "my notes") }
  noted = io.read(mine)

  recovered = recover(home(), "a", each(false, true)) else panic("nothing is known")
  var resumed = recovered.filling else panic("it's in partial/")
  for index in 0..3 {
    if not recovered.inventory.digests.has(index) { _ = resumed.store(piece_of(size, index)) }
  }

  expect io.read(mine) == noted
  expect io.read("home/partial/a") == contents(size)
}

test "a change that's made while a partial file is rechecked stops the recovery" {
  stored: List<Int> = if each(false, true) { [0, 2] } else { [0] }
  if each(false, true) { fail_a_sync(stored) } else { _ = fill(stored) }
  found = survey.survey(home(), "a", true) else panic("nothing is known")
  _ = tasks.sleep(1s)  // A write in the same tick of the clock leaves the stamp alone.
  io.open_to_write("home/partial/a").write_at(0, "mine")
  expect keep_only_inventory(home(), "a", found) fails io.Error { reason: :changed, .. }
}

test "damage that a recheck found isn't forgotten when there's no room to mend it" {
  fill_and_finish()
  rot("home/finished/a")
  Fs.free_bytes = 2000
  expect recover(home(), "a", true) fails io.Error { reason: :full, .. }
  Fs.free_bytes = 1_000_000
  expect recovered_pieces() == [0, 2]
}

test "a copy that fills the disk doesn't leave it full" {
  fill_and_finish()
  rot("home/finished/a")
  Fs.free_bytes = 2000
  expect recover(home(), "a", true) fails io.Error { reason: :full, .. }
  expect not io.exists(home().scratch())
}

test "wherever a mending stops, nothing of it outlasts its failure or the next fetch's start" {
  fill_and_finish()
  rot("home/finished/a")
  changes = each(0..=50)
  is_killed = each(false, true)
  if is_killed { Disk.power_loss_after = changes } else { Fs.failing_changes = [changes] }
  _ = recover(home(), "a", true) catch _ { expect changes < 50 }
  if is_killed {
    Disk.restart(each(0..4))
    _ = home().take_over()
  }

  expect io.list_names("home/partial").all(name => name == "a")
}

test "a copy that's put back is on disk before the partial file is removed" {
  filled = fill([0, 1, 2])
  io.save("home/finished/a", contents(size), durable: false)
  if each(false, true) {
    modified = io.stat("home/partial/a")?.modified else panic("no file")
    file_details.set_times("home/finished/a", modified, modified)
  }

  if each(false, true) { _ = recovered_pieces() } else { filled.finish() }
  Disk.restart(each(0..10))
  expect io.read("home/finished/a") == contents(size) and not io.exists("home/partial/a")
}

test "a file of mine that takes a record's place while its pieces are read is set aside" {
  fill_and_finish()
  rot("home/finished/a")
  found = survey.survey(home(), "a", true) else panic("nothing is known")
  is_link = each(false, true)
  io.save(if is_link { "home/records/mine" } else { "home/records/a" }, "my recording")
  if is_link {
    io.remove("home/records/a")
    file_details.make_symlink("mine", "home/records/a")
  }

  record_file.correct(home(), "a", found)
  expect io.stat_no_follow("home/set-aside/1/a")?.kind == if is_link { :link } else { :file }
  expect io.read_text(if is_link { "home/records/mine" } else { "home/set-aside/1/a" })
    == "my recording"
  expect recovered_pieces() == [0, 2]
}

test "a link that appears while pieces are read is neither followed nor replaced" {
  stored: List<Int> = each([0], [0, 2], [0, 1, 2])
  if stored.has(1) { _ = fill(stored) } else { fail_a_sync(stored) }
  if stored.has(1) and each(false, true) { io.save("home/finished/a", contents(size)) }
  found = survey.survey(home(), "a", true) else panic("nothing is known")
  io.rename("home/partial/a", "home/partial/a.mp3")
  file_details.make_symlink("a.mp3", "home/partial/a")
  target = io.read("home/partial/a.mp3")

  if found.place is :finished {
    expect finished_file.keep(home(), "a", found) fails io.Error { reason: :link, .. }
  } else if found.inventory.is_complete() {
    expect finished_file.replace_with_partial(home(), "a") fails io.Error { reason: :link, .. }
  } else if each(false, true) {
    expect keep_only_inventory(home(), "a", found) fails io.Error { reason: :link, .. }
  } else {
    expect copy_pieces(home(), "a", found) fails io.Error { reason: :link, .. }
  }

  expect io.stat_no_follow("home/partial/a")?.kind == :link
  expect io.read("home/partial/a.mp3") == target
}
