import system { FakeDisk }
import ./fixtures { home }

with Fs, Disk, FileInfo, FileControl = FakeDisk.new()

test "a partial file isn't removed because another is finished" {
  _ = home().take_over()
  io.save("home/partial/a", "same")
  if each(false, true) { io.save("home/finished/a", "same") }
  complete_move(home(), "a")
  expect io.exists("home/partial/a")
}
