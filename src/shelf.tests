import system { FakeDisk }
import ./course { FileName }

with Fs, Disk, FileInfo, FileControl = FakeDisk.new()

fn home() -> Shelf { Shelf { folder: "home" } }

// The claims take for granted that these paths are different files.
test "writing the working files leaves the learner's alone" (name: FileName, other: FileName) {
  _ = home().take_over()
  for notes in ["first", "second"] {
    io.save(home().partial(name), notes)
    home().finish(name)
  }

  for path in [
    home().partial(name),
    home().record(name),
    home().partial(other),
    home().record(other),
    home().scratch(),
  ] {
    io.save(path, "work")
  }

  expect io.read_text("home/set-aside/1/{name}") == "first"
  expect io.read_text("home/finished/{name}") == "second"
}

test "a partial file isn't removed because another is finished" {
  _ = home().take_over()
  io.save("home/partial/a", "same")
  if each(false, true) { io.save("home/finished/a", "same") }
  home().complete_move("a")
  expect io.exists("home/partial/a")
}

test "a move that a killed run didn't sync never loses the file" {
  _ = home().take_over()
  io.make_folders("home/set-aside/1")
  moves: List<(Path, Path)> = [
    (home().partial("a"), home().finished("a")),
    (home().finished("a"), home().aside(1, "a")),
  ]
  (from, to) = moves[each(0, 1)]
  io.save(from, "my notes")
  io.rename_new(from, to, durable: false)

  changes = each(0..=20)
  Disk.power_loss_after = changes
  _ = home().take_over() catch _ { expect changes < 20 }
  Disk.restart(each(0..10))
  expect io.exists(to) or (io.exists(from) and changes < 20)
}

// The fake disk keeps a move whichever of its folders is synced, so the test above can't see this.
test "where a file goes is synced before where it came from" {
  _ = home().take_over()
  io.make_folders("home/set-aside/1")
  earlier = Disk.open.calls.size
  home().sync_moves()
  opened = Disk.open.calls[earlier..].filter_map(call => if call.args.at is :path(path) {
    path.display()
  } else {
    none
  })

  expect opened.last_items(4)
    == ["home/set-aside/1", "home/finished", "home/partial", "home/records"]
}

test "a record that a killed run removed doesn't come back" {
  _ = home().take_over()
  io.save(home().record("a"), "of an old revision")
  io.remove(home().record("a"), durable: false)
  _ = home().take_over()
  Disk.restart(0)
  expect not io.exists(home().record("a"))
}
