import system { FakeDisk }
import ./course { FileName }

with Fs, Disk, FileInfo, FileControl = FakeDisk.new()

fn home() -> Shelf { Shelf { folder: "home" } }

// The claims take for granted that these paths are different files.
test "writing the working files leaves the learner's alone" (name: FileName, other: FileName) {
  _ = home().take_over()
  for notes in ["first", "second"] {
    io.save(home().partial(name), notes)
    home().finish(name)
  }

  for path in [
    home().partial(name),
    home().record(name),
    home().partial(other),
    home().record(other),
    home().scratch(),
  ] {
    io.save(path, "work")
  }

  expect io.read_text("home/set-aside/1/{name}") == "first"
  expect io.read_text("home/finished/{name}") == "second"
}

test "a partial file isn't removed because another is finished" {
  _ = home().take_over()
  io.save("home/partial/a", "same")
  if each(false, true) { io.save("home/finished/a", "same") }
  home().complete_move("a")
  expect io.exists("home/partial/a")
}
