// lessons fetch COURSE FOLDER --source PROGRAM
// lessons status COURSE FOLDER
// lessons bookmark COURSE FOLDER LESSON TIME
import cli
import io
import json
import system
import ./bookmark { Bookmark }
import ./clock_time
import ./course { Course }
import ./fetch
import ./filling { Filling }
import ./finished_file
import ./partial_file
import ./record_file
import ./recovery
import ./shelf { Shelf }
import ./source { CannotRun, Source }
import ./status

// So the claims on these two cover every change to a file.
claim never uses files except [files.read, fetch.run, Bookmark.save]

// Pieces, records and bookmarks are only written by the functions that have claims about them.
claim never uses io.File.write_at except [Filling.store, recovery.copy_pieces]
claim never uses io.File.add except [Filling.store]
claim never uses io.save except [record_file.renew, Bookmark.save]

claim never uses record_file.renew except [Filling.resume, record_file.correct, finished_file.keep]

claim never uses Filling.resume except [Filling.begin, recovery.recover]

// Only a file that has all its pieces reaches finished/.
claim never uses finished_file.replace_with_partial except [Filling.finish]
claim never uses partial_file.move_to_finished except [finished_file.replace_with_partial]

// Fetches a course piece by piece, most useful beginnings first, and survives being killed.
type Command =
  | fetch(course: cli.File, folder: cli.File, FetchOptions)    // fetch whatever is missing
  | status(course: cli.File, folder: cli.File, StatusOptions)  // say how many minutes are ready
  // keep my place, at a time such as 7:05, or end
  | bookmark(course: cli.File, folder: cli.File, lesson: cli.AnyText, time: cli.AnyText)

data FetchOptions {
  source: cli.Setting,        // the command that returns byte ranges
  piece_kib: PieceKib = 256,  // how much to ask for at a time, in files not yet started
  timeout: Timeout = 1m,      // how long to wait for one piece
  patience: Duration = 30m,   // how long to keep trying while the source gives no answer
  recheck: Bool,              // read every stored piece, and fetch again any that has changed
  ignore_revisions: Bool,     // keep the revisions that I have, and fetch only what's missing
}

type PieceKib = Int where 4 <= it <= 65_536 and it % 4 == 0, "must be a multiple of 4, up to 65536"
type Timeout = Duration where it > 0s, "must be more than 0s"

data StatusOptions {
  recheck: Bool,  // read every stored piece, and don't go by files' sizes and times
}

Command is cli.Cli
FetchOptions is cli.Cli { source as "--source PROGRAM" }

const unfinished = 1
const bad_input = 2
const folder_trouble = 3

data BadCourse { reason: Text }

fn read_course(path: Path) -> Course {
  text = io.read(path) catch e { fail BadCourse { reason: "{e}" } }
  course.parse(text) catch e {
    mistake = match e {
      json.Error(error) => "{error}"
      course.CaseClash(clash) => "\"{clash.first}\" and \"{clash.second}\" differ only in case"
    }

    fail BadCourse { reason: "{path.display()}: {mistake}" }
  }
}

fn run(command: Command) -> u8 {
  match command {
    :fetch(list, folder, options) => {
      job = fetch.Job {
        course: read_course(list.path()),
        shelf: Shelf { folder: folder.path() },
        source: Source { program: options.source.setting(), timeout: options.timeout },
        piece_size: options.piece_kib * 1024,
        patience: options.patience,
        recheck: options.recheck,
        ignores_revisions: options.ignore_revisions,
      }

      match fetch.run(job) {
        :complete => 0
        :unfinished => unfinished
      }
    }
    :status(list, folder, options) => {
      listed = read_course(list.path())
      shelf = Shelf { folder: folder.path() }
      remainder = bookmark.read(shelf).remainder(listed)
      Console.print(status.report(listed, remainder, shelf, options.recheck))
      0
    }
    :bookmark(list, folder, lesson, time) => {
      listed = read_course(list.path())
      shelf = Shelf { folder: folder.path() }
      placed = Bookmark(listed, lesson.text(), time.text())
      placed.save(shelf)
      Console.print(status.total(placed.remainder(listed) else panic("it's listed"), shelf))
      0
    }
  }
}

fn explain(mistake: bookmark.Mistake) -> Text {
  match mistake {
    :no_such_lesson(name) => "\"{name}\" isn't a lesson in the list"
    :no_such_time(time, length) =>
      "\"{time}\" isn't a time from 0:00 to {clock_time.format(length)}, or end"
  }
}

fn complain(exit_code: u8, message: Str) -> u8 {
  io.report(exit_code, "lessons: {system.unquoted_line(message)}")
}

fn main() -> u8 {
  command = cli.read<Command>("lessons") catch e { return cli.report(e) }
  run(command) catch e {
    match e {
      BadCourse(bad) => complain(bad_input, bad.reason)
      bookmark.Mistake(mistake) => complain(bad_input, explain(mistake))
      CannotRun(cannot) => complain(bad_input, "can't run the source: {cannot.reason}")
      shelf.Busy(_) => complain(folder_trouble, "another fetch is using the folder")
      io.Error(error) => complain(folder_trouble, "{error}")
    }
  }
}
