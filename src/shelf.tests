import file_details
import system { FakeDisk }
import ./course { FileName }
import ./finished_file
import ./fixtures { home }

with Fs, Disk, FileInfo, FileControl = FakeDisk.new()

// The claims take for granted that these paths are different files.
test "writing the working files leaves the learner's alone" (name: FileName, other: FileName) {
  _ = home().take_over()
  for notes in ["first", "second"] {
    io.save(home().partial(name), notes)
    finished_file.replace_with_partial(home(), name)
  }

  for path in [
    home().partial(name),
    home().record(name),
    home().partial(other),
    home().record(other),
    home().scratch(),
  ] {
    io.save(path, "work")
  }

  expect io.read_text("home/set-aside/1/{name}") == "first"
  expect io.read_text("home/finished/{name}") == "second"
}

// What may have a number in set-aside/, and whether the file "a" can go there.
table Occupant     | has_room: Bool {
  vacant           | true
  empty_folder     | true
  folder_with_b    | true
  folder_with_a    | false
  file             | false
  pipe             | false
  link_to_file     | false
  link_to_folder   | false
  link_that_leaves | false
  broken_link      | false
  link_to_itself   | false
}

fn Occupant.put_at(self, number: Int) {
  path: Path = "home/set-aside/{number}"
  match self {
    :vacant => {}
    :empty_folder => io.make_folders(path)
    :folder_with_a | :folder_with_b => {
      io.make_folders(path)
      io.save("{path}/{if self is :folder_with_a { "a" } else { "b" }}", "earlier")
    }
    :file => io.save(path, "my notes")
    :pipe => file_details.make_pipe(path, 0x180)
    :link_to_file => file_details.make_symlink("notes", path)
    :link_to_folder => file_details.make_symlink("mine", path)
    :link_that_leaves => file_details.make_symlink("../partial", path)
    :broken_link => file_details.make_symlink("gone", path)
    :link_to_itself => file_details.make_symlink(if number == 1 { "1" } else { "2" }, path)
  }
}

test "a file is set aside under the first number that has room, whatever holds the others" {
  _ = home().take_over()
  io.make_folders("home/set-aside/mine")
  io.save("home/set-aside/notes", "my notes")
  occupants = [each(Occupant.all), each(Occupant.all)]
  for position, occupant in occupants { occupant.put_at(position + 1) }
  skipped = occupants.find_where(occupant => occupant.has_room) else occupants.size
  before = io.list("home/set-aside")[..skipped]

  io.save("home/finished/a", "the lesson")
  finished_file.make_way_for_start(home(), "a")
  expect io.read_text("home/set-aside/{skipped + 1}/a") == "the lesson"
  expect not io.exists("home/finished/a")
  expect io.list("home/set-aside")[..skipped] == before
  expect io.list_names("home/set-aside/mine").is_empty()
}

test "a move that a killed run didn't sync never loses the file" {
  _ = home().take_over()
  io.make_folders("home/set-aside/1")
  moves: List<(Path, Path)> = [
    (home().partial("a"), home().finished("a")),
    (home().finished("a"), home().aside(1, "a")),
  ]
  (from, to) = moves[each(0, 1)]
  io.save(from, "my notes")
  io.rename_new(from, to, durable: false)

  changes = each(0..=20)
  Disk.power_loss_after = changes
  _ = home().take_over() catch _ { expect changes < 20 }
  Disk.restart(each(0..10))
  expect io.exists(to) or (io.exists(from) and changes < 20)
}

// The fake disk keeps a move whichever of its folders is synced, so the test above can't see this.
test "where a file goes is synced before where it came from" {
  _ = home().take_over()
  io.make_folders("home/set-aside/1")
  earlier = Disk.open.calls.size
  home().sync_moves()
  opened = Disk.open.calls[earlier..].filter_map(call => if call.args.at is :path(path) {
    path.display()
  } else {
    none
  })

  expect opened.last_items(4)
    == ["home/set-aside/1", "home/finished", "home/partial", "home/records"]
}

test "a record that a killed run removed doesn't come back" {
  _ = home().take_over()
  io.save(home().record("a"), "of an old revision")
  io.remove(home().record("a"), durable: false)
  _ = home().take_over()
  Disk.restart(0)
  expect not io.exists(home().record("a"))
}
