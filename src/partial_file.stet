// The steps that open, move or remove a file in partial/, each with its look for a symbolic link.
//
// The learner may put a link in a started file's place at any moment. One that stays in its folder
// would be followed by a read or a write, and yet be moved or removed by itself. So each step looks
// just before it acts, and fails if it finds one. Only the last two don't, and they say why.
import io
import ./record { Stamp }
import ./shelf { Shelf, open_if_there }

fn refuse_link(path: Path) {
  if io.stat_no_follow(path)?.kind == :link { fail io.error(path, :link) }
}

pub fn open_to_read(shelf: Shelf, name: Str) -> io.File? {
  refuse_link(shelf.partial(name))
  open_if_there(shelf.partial(name))
}

pub fn current_stamp(shelf: Shelf, name: Str) -> Stamp? {
  refuse_link(shelf.partial(name))
  io.stat(shelf.partial(name)).map(stat => Stamp.of(stat))
}

pub fn open_to_write(shelf: Shelf, name: Str) -> io.File {
  refuse_link(shelf.partial(name))
  io.open_to_write(shelf.partial(name), create: false)
}

pub fn replace_with_scratch(shelf: Shelf, name: Str) {
  refuse_link(shelf.partial(name))
  io.rename(shelf.scratch(), shelf.partial(name))
}

pub fn remove(shelf: Shelf, name: Str) {
  refuse_link(shelf.partial(name))
  io.remove(shelf.partial(name))
}

// Fails with `exists` if finished/ has something under that name.
pub fn move_to_finished(shelf: Shelf, name: Str) {
  refuse_link(shelf.partial(name))
  io.rename_new(shelf.partial(name), shelf.finished(name))

  // A link that came just after the first look was moved in the file's place. Without this second
  // look, it would be called ready.
  refuse_link(shelf.finished(name))
}

// Starting a file again takes several steps, and its look comes before them all. Once the record is
// gone the file isn't started, so a later fetch would replace the link.
pub fn check_before_restart(shelf: Shelf, name: Str) { refuse_link(shelf.partial(name)) }

// Makes a file that's all one hole, in place of whatever is there. It needs no look, since its file
// either isn't started or has just had `check_before_restart`.
pub fn create(shelf: Shelf, name: Str, size: Size) {
  io.remove(shelf.partial(name))
  io.create_new(shelf.partial(name), replacing: none).resize(size)
}

// A move that was cut short can leave one file in both partial/ and finished/. This removes the old
// name, so that the file is taken for a finished one. It needs no look, since it follows no link,
// and only removes a second name of what's in finished/.
pub fn complete_move(shelf: Shelf, name: Str) {
  partial = io.stat_no_follow(shelf.partial(name)) else return
  finished = io.stat_no_follow(shelf.finished(name)) else return
  if partial.is_same_file(finished) { io.remove(shelf.partial(name)) }
}
