// Asks the learner's command for a range of a file.
//
//     PROGRAM FILE START LENGTH
//
// It prints the line "SIZE REVISION", and then the bytes of that revision that lie in the range.
// Since the two come together, a revision can't slip in between asking for one and for the other.
import exec
import system { Setting }
import ./course { FileName }
import ./inventory { Edition }

pub data Source { program: Setting, timeout: Duration }

// Bytes that begin at `start` in one revision of a file.
pub data Answer { edition: Edition, start: Int, bytes: List<u8> }

pub type Failure =
  | no_such_file     // asking again won't help
  | no_answer(Text)  // it may, as after a tunnel

// The command can't be started at all.
pub data CannotRun { reason: Text }

const no_such_file_code = 66  // EX_NOINPUT, from sysexits.h

// Room for the first line, and for the last messages on standard error.
const spare_bytes = 1 << 20

// With a length of 0, this asks only which revision is current.
pub fn Source.ask(self, file: FileName, start: Int, length: Int) -> Answer {
  // An answer that was cut short, or that ran on, is never taken for the range.
  claim if succeeds {
    result.start == start
      and result.bytes.size == max(min(start + length, result.edition.size) - start, 0)
  }

  command: Command = "{@program} {exec.any_argument(file)} {start} {length}"

  // As a tree, a script takes its helpers with it when it ends, times out or we're killed.
  options = exec.Start { group: :tree(0s) }
  stop = exec.StopOptions { error_bytes: spare_bytes }
  var output = List<u8>()
  run = exec.run_streaming(command, options, @timeout, stop: stop, on_output: chunk => {
    output.extend(chunk)
    if output.size > length + spare_bytes { fail Failure.no_answer("it's too large") }
  }) catch exec.RunError(e) {
    is_wrong_path =
      e.reason is :file(:missing | :denied | :not_folder | :is_folder | :not_file | :invalid)
    if is_wrong_path or e.reason is :not_runnable | :needs_terminal {
      fail CannotRun { reason: "{e}" }
    }

    // A run also fails if a helper had to be killed, in case that cut the output short. But an
    // answer says how long it is.
    if e.result.status is not :exited(_) | :killed(_) { fail Failure.no_answer("{e.reason}") }
    e.result
  }

  if run.code() == no_such_file_code { fail Failure.no_such_file }
  if run.code() != 0 { fail Failure.no_answer(complaint(run)) }
  parse(output, start, length)
}

// Whether the source has anything to say about this file, even that there's none.
pub fn Source.answers(self, file: FileName) -> Bool {
  _ = @ask(file, 0, 0) catch Failure(failure) { return failure is :no_such_file }
  true
}

fn complaint(run: exec.RunResult) -> Text {
  messages = run.error.utf8_lossy()
  last_line = messages.trim().lines().last() else return "exit code {run.code()}"
  "exit code {run.code()}: {last_line}"
}

fn parse(output: [u8], start: Int, length: Int) -> Answer {
  bad_line = Failure.no_answer("its first line isn't SIZE REVISION")
  (line, some(bytes)) = output.cut('\n') else fail bad_line
  edition = parse_edition(line) else fail bad_line
  expected = (edition.size - start).clamp(0, length)
  if bytes.size != expected {
    fail Failure.no_answer("it sent {bytes.size} bytes in place of {expected}")
  }

  Answer { edition, start, bytes }
}

fn parse_edition(line: [u8]) -> Edition? {
  (digits, some(revision)) = (try line.utf8()).cut(' ') else return none
  if revision.is_blank() { return none }
  Edition { revision, size: try Size.of(try digits.parse_digits(10)) }
}
