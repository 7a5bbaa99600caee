import file_details
import system { FakeDisk }
import tasks
import ./fixtures { fill, home, rot, size }
import ./samples { contents, holding, piece_of, piece_size }

with Fs, Disk, FileInfo, FileControl = FakeDisk.new()

fn recorded() -> List<Int> {
  (record.decode(io.read("home/records/a")) else panic("no record")).inventory.digests.keys()
}

test "a piece goes in its place, and the rest stays a hole" {
  var filling = fill([])
  expect filling.store(piece_of(size, 2))?.index == 2
  expect io.read("home/partial/a") == List.filled(8192, u8(0)) + contents(size)[8192..]
  expect recorded() == [2]
}

test "an answer of another revision, place or length isn't stored" {
  var filling = fill([]), answer = piece_of(size, 1)
  match each(0..5) {
    0 => answer.edition.revision = "r2"
    1 => answer.edition.size += 1
    2 => answer.start += 1
    3 => answer.start = 3 * piece_size
    else => answer.bytes.truncate(100)
  }

  expect filling.store(answer) is none
  expect io.read("home/partial/a") == List.filled(size, u8(0)) and recorded() == []
}

test "whenever the power fails, each recorded piece is on disk" {
  var filling = fill([]), acknowledged = 0
  Disk.power_loss_after = each(0..=15)
  for index in 0..3 {
    _ = filling.store(piece_of(size, index)) catch _ { break }
    acknowledged += 1
  }

  Disk.restart(each(0..10))
  stored = recorded()
  expect stored.size >= acknowledged
  end = holding(size, stored).unbroken_bytes()
  expect io.read("home/partial/a")[..end] == contents(size)[..end]
}

test "a piece whose sync failed isn't recorded" {
  var filling = fill([])
  Fs.failing_syncs = 1
  expect filling.store(piece_of(size, 0)) fails io.Error { .. }
  expect recorded() == []
}

test "someone else's write stops the filling" {
  var filling = fill([])
  io.save("home/partial/a", "mine")
  expect filling.store(piece_of(size, 0)) fails io.Error { reason: :changed, .. }
}

test "so does a write that changes only the file's time, or only its size" {
  var filling = fill([])
  modified = io.stat("home/partial/a")?.modified else panic("no file")
  _ = tasks.sleep(1s)
  keeps_time = each(false, true)
  io.open_to_write("home/partial/a").write_at(if keeps_time { size } else { 0 }, "mine")
  if keeps_time { file_details.set_times("home/partial/a", modified, modified) }

  expect filling.store(piece_of(size, 1)) fails io.Error { reason: :changed, .. }
}

test "starting again keeps every file that was finished" {
  for notes in ["first", "second"] {
    _ = fill([])
    finished_file.replace_with_partial(home(), "a")
    io.save("home/finished/a", notes)
  }

  _ = fill([])
  expect io.read_text("home/set-aside/1/a") == "first"
  expect io.read_text("home/set-aside/2/a") == "second"
  expect not io.exists("home/finished/a")
}

test "a file with damage that kept its time isn't finished, and that piece stops being recorded" {
  filling = fill([0, 1, 2])
  rot("home/partial/a")
  expect filling.finish() fails io.Error { reason: :changed, .. }
  expect recorded() == [0, 2] and not io.exists("home/finished/a")
}
