import file_details
import system { FakeDisk, FileTime }
import ./filling { Filling }
import ./fixtures { fill, home, rot, size }
import ./samples { piece_of }

with Fs, Disk, FileInfo, FileControl = FakeDisk.new()

fn look(recheck: Bool = false) -> Survey { survey(home(), "a", recheck) else panic("no survey") }

fn time_at(nanoseconds: Int) -> FileTime { FileTime.from_seconds(1_800_000_000, nanoseconds) }

test "a file at rest is trusted, wherever it is" {
  _ = fill([0, 1, 2])
  place = each(Place.all)
  if place is :finished { finished_file.replace_with_partial(home(), "a") }
  found = look()
  expect found.place == place and found.is_at_rest and found.inventory.is_complete()
}

test "nothing is trusted without both a file and a record" {
  _ = fill([0])
  match each(0..3) {
    0 => io.remove("home/partial/a")
    1 => io.remove("home/records/a")
    else => io.save("home/records/a", "noise")
  }

  expect survey(home(), "a", false) is none
}

test "a piece that reads back but was never synced is only doubtful" {
  var filling = fill([0])
  Fs.failing_syncs = 1
  expect filling.store(piece_of(size, 1)) fails io.Error { .. }
  found = look()
  expect found.inventory.unbroken_bytes() == 4096 and found.doubtful?.index == 1
  expect not found.is_at_rest
}

test "a file that was cut short keeps only its whole pieces" {
  _ = fill([0, 1, 2])
  io.open_to_write("home/partial/a").resize(5000)
  found = look()
  expect found.inventory.digests.keys() == [0] and found.lost == 2 and not found.is_at_rest
}

test "rereading finds damage that left the stamp alone" {
  _ = fill([0, 1, 2])
  rot("home/partial/a")
  expect look().lost == 0
  found = look(recheck: true)
  expect found.inventory.digests.keys() == [0, 2] and found.lost == 1 and not found.is_at_rest
}

test "a file that was cut short with its time kept isn't trusted" {
  _ = fill([0, 1, 2])
  place = each(Place.all)
  if place is :finished { finished_file.replace_with_partial(home(), "a") }
  path = if place is :finished { home().finished("a") } else { home().partial("a") }
  modified = io.stat(path)?.modified else panic("no file")
  io.open_to_write(path).resize(size - 1)
  file_details.set_times(path, modified, modified)
  found = look()
  expect found.inventory.digests.keys() == [0, 1] and found.lost == 1 and not found.is_at_rest
}

test "a change of a nanosecond, in either direction, has the pieces read again" {
  _ = fill([0, 1, 2])
  file_details.set_times("home/partial/a", time_at(5), time_at(5))
  _ = Filling.resume(home(), "a", look().inventory)
  io.open_to_write("home/partial/a").write_at(5000, [0])
  changed = time_at(each(4, 6))
  file_details.set_times("home/partial/a", changed, changed)
  expect look().inventory.digests.keys() == [0, 2]
}

test "a file that can't be read isn't taken for a missing one" {
  _ = fill([0])
  Fs.denied = [each("home/records/a", "home/partial/a")]
  expect survey(home(), "a", false) fails io.Error { reason: :denied, .. }
}
