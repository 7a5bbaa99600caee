import file_details
import system { FakeDisk }
import tasks
import ./samples { contents, holding, layout_of, piece_of, piece_size }

with Fs, Disk, FileInfo, FileControl = FakeDisk.new()

const size = 10_000

fn home() -> Shelf { Shelf { folder: "course" } }

fn begin() -> Filling {
  _ = home().take_over()
  Filling.begin(home(), "a", layout_of(size))
}

fn recorded() -> List<Int> {
  (record.decode(io.read("course/records/a")) else panic("no record")).inventory.digests.keys()
}

test "a piece goes in its place, and the rest stays a hole" {
  var filling = begin()
  expect filling.store(piece_of(size, 2))?.index == 2
  expect io.read("course/partial/a") == List.filled(8192, u8(0)) + contents(size)[8192..]
  expect recorded() == [2]
}

test "an answer of another revision, place or length isn't stored" {
  var filling = begin(), answer = piece_of(size, 1)
  match each(0..5) {
    0 => answer.edition.revision = "r2"
    1 => answer.edition.size += 1
    2 => answer.start += 1
    3 => answer.start = 3 * piece_size
    else => answer.bytes.truncate(100)
  }

  expect filling.store(answer) is none
  expect io.read("course/partial/a") == List.filled(size, u8(0)) and recorded() == []
}

test "whenever the power fails, each recorded piece is on disk" {
  var filling = begin(), acknowledged = 0
  Disk.power_loss_after = each(0..=15)
  for index in 0..3 {
    _ = filling.store(piece_of(size, index)) catch _ { break }
    acknowledged += 1
  }

  Disk.restart(each(0..10))
  stored = recorded()
  expect stored.size >= acknowledged
  end = holding(size, stored).unbroken_bytes()
  expect io.read("course/partial/a")[..end] == contents(size)[..end]
}

test "a piece whose sync failed isn't recorded" {
  var filling = begin()
  Fs.failing_syncs = 1
  expect filling.store(piece_of(size, 0)) fails io.Error { .. }
  expect recorded() == []
}

test "someone else's write stops the filling" {
  var filling = begin()
  io.save("course/partial/a", "mine")
  expect filling.store(piece_of(size, 0)) fails io.Error { reason: :changed, .. }
}

test "so does a write that changes only the file's time, or only its size" {
  var filling = begin()
  modified = io.stat("course/partial/a")?.modified else panic("no file")
  _ = tasks.sleep(1s)
  keeps_time = each(false, true)
  io.open_to_write("course/partial/a").write_at(if keeps_time { size } else { 0 }, "mine")
  if keeps_time {
    file_details.set_times("course/partial/a", modified, modified)
  }

  expect filling.store(piece_of(size, 1)) fails io.Error { reason: :changed, .. }
}

test "starting again keeps every file that was finished" {
  for notes in ["first", "second"] {
    _ = begin()
    home().finish("a")
    io.save("course/finished/a", notes)
  }

  _ = begin()
  expect io.read_text("course/set-aside/1/a") == "first"
  expect io.read_text("course/set-aside/2/a") == "second"
  expect not io.exists("course/finished/a")
}

test "a file with damage that kept its time isn't finished, and that piece stops being recorded" {
  var filling = begin()
  for index in 0..3 { _ = filling.store(piece_of(size, index)) }
  modified = io.stat("course/partial/a")?.modified else panic("no file")
  io.open_to_write("course/partial/a").write_at(5000, [0])
  file_details.set_times("course/partial/a", modified, modified)
  expect filling.finish() fails io.Error { reason: :changed, .. }
  expect recorded() == [0, 2] and not io.exists("course/finished/a")
}
