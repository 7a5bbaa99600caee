// The folder that a course is fetched into.
//
//     partial/NAME      a sparse file that's being filled
//     finished/NAME     a whole file, which is never written again
//     records/NAME      which of its pieces are stored
//     set-aside/N/NAME  a file that was in the way, in finished/ or records/
//     bookmark          the learner's place in the course
import io

pub data Shelf { folder: Path }

// Another fetch is using the folder.
pub data Busy {}

// A fetch that was just killed can hold its lock a moment longer, through a child it was starting.
const lock_wait = 2s

pub fn Shelf.partial(self, name: Str) -> Path { "{@folder}/partial/{name}" }

pub fn Shelf.finished(self, name: Str) -> Path { "{@folder}/finished/{name}" }

pub fn Shelf.record(self, name: Str) -> Path { "{@folder}/records/{name}" }

fn Shelf.aside(self, number: Int, name: Str) -> Path { "{@folder}/set-aside/{number}/{name}" }

// Where a new copy of a partial file is made. No course's file begins with a dot.
pub fn Shelf.scratch(self) -> Path { "{@folder}/partial/.copy" }

// `inside` keeps a save from following a link, which might lead to a finished file.
pub fn Shelf.bookmark(self) -> Path { @folder.inside("bookmark") else panic("a folder has a name") }

// A file in partial/ or records/, which is the program's and not the learner's.
pub spec fn Shelf.is_working_file(self, path: Path) -> Bool {
  path == @scratch() or any name: Text { path == @partial(name) or path == @record(name) }
}

// A file keeps its name, and goes from partial/ to finished/, or from there or records/ to
// set-aside/.
pub spec fn Shelf.is_onward_move(self, from: Path, to: Path) -> Bool {
  any name: Text {
    (from == @partial(name) and to == @finished(name))
      or ((from == @finished(name) or from == @record(name))
        and any number: Int { to == @aside(number, name) })
  }
}

// An onward move of this file, and of no other.
pub spec fn Shelf.is_move_of(self, name: Str, from: Path, to: Path) -> Bool {
  @is_onward_move(from, to)
    and (from == @partial(name) or from == @finished(name) or from == @record(name))
}

// Makes the folders, and keeps other fetches out until the lock is dropped or the process ends.
pub fn Shelf.take_over(self) -> io.Lock {
  io.make_folders(@folder)
  lock = io.lock("{@folder}/", lock_wait) catch io.Error { reason: :busy, .. } { fail Busy {} }
  for part in ["partial", "finished", "records", "set-aside"] {
    io.make_folders("{@folder}/{part}")
  }

  @sync_moves()
  io.remove(@scratch())  // A killed run may have left it.
  lock
}

// A run that was killed may have moved a file without syncing its folders. Where a file goes is
// synced before where it came from, so that a power cut can't leave it in neither.
fn Shelf.sync_moves(self) {
  for entry in io.list("{@folder}/set-aside") {
    if entry.stat.kind is :folder { io.sync("{@folder}/set-aside/{entry.name}") }
  }

  for part in ["finished", "partial", "records"] { io.sync("{@folder}/{part}") }
}

// Moves a file to set-aside/, and returns the number that it went to.
pub fn Shelf.move_aside(self, path: Path, name: Str) -> Int {
  var number = 1
  while not @has_room_aside(number, name) { number += 1 }
  io.make_folders("{@folder}/set-aside/{number}")
  io.rename_new(path, @aside(number, name))
  number
}

// Anything but a folder is the learner's, even a link to one.
fn Shelf.has_room_aside(self, number: Int, name: Str) -> Bool {
  taken = io.stat_no_follow("{@folder}/set-aside/{number}") else return true
  taken.kind is :folder and not io.exists(@aside(number, name))
}

pub fn open_if_there(path: Path) -> io.File? {
  io.open(path) catch io.Error { reason: :missing, .. } { return none }
}
