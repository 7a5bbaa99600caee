// lessons status COURSE FOLDER
import cli
import io
import system
import ./course { Course }
import ./shelf { Shelf }
import ./status

// Fetches a course piece by piece, most useful beginnings first, and survives being killed.
type Command =
  | status(course: cli.File, folder: cli.File, StatusOptions)  // say how many minutes are ready

data StatusOptions {
  recheck: Bool,  // read every stored piece, and don't go by files' sizes and times
}

Command is cli.Cli

const bad_input = 2
const folder_trouble = 3

data BadCourse { reason: Text }

fn read_course(path: Path) -> Course {
  text = io.read(path) catch e { fail BadCourse { reason: "{e}" } }
  course.parse(text) catch e { fail BadCourse { reason: "{path.display()}: {e}" } }
}

fn run(command: Command) -> u8 {
  match command {
    :status(list, folder, options) => {
      shelf = Shelf { folder: folder.path() }
      Console.print(status.report(read_course(list.path()), shelf, options.recheck))
      0
    }
  }
}

fn complain(exit_code: u8, message: Str) -> u8 {
  io.report(exit_code, "lessons: {system.unquoted_line(message)}")
}

fn main() -> u8 {
  command = cli.read<Command>("lessons") catch e { return cli.report(e) }
  run(command) catch e {
    match e {
      BadCourse(bad) => complain(bad_input, bad.reason)
      io.Error(error) => complain(folder_trouble, "{error}")
    }
  }
}
