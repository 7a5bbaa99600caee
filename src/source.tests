import exec { FakeExec, FakeStreams, Script, Scripts }
import system { FsError }

with Exec, Scripts = FakeExec.new(), Net = FakeStreams.new()

fn ask_script(script: Script, start: Int = 4, length: Int = 3) -> Answer {
  Exec.register("/bin/get", script)
  Source { program: "/bin/get", timeout: 1m }.ask("a b.mp3", start, length)
}

fn printing(output: Str) -> Script { Script { steps: [:stdout(output)] } }

test "an answer has its revision and its bytes" {
  expect ask_script(printing("10 week 2\n\nb\n"))
    == Answer { edition: Edition { revision: "week 2", size: 10 }, start: 4, bytes: "\nb\n".bytes }
  expect Exec.calls == [["/bin/get", "a b.mp3", "4", "3"]]
}

test "a range stops at the file's end" {
  (output, bytes) = each(("6 r\nab", "ab"), ("4 r\n", ""), ("0 r\n", ""))
  expect ask_script(printing(output)).bytes == bytes.bytes
}

test "too few or too many bytes are refused" {
  (bytes, count) = each(("ab", 2), ("abcd", 4))
  expect ask_script(printing("10 r\n{bytes}")) fails Failure.no_answer(
    "it sent {count} bytes in place of 3"
  )
}

test "a bad first line is refused" {
  line = each("", "10", "10 ", "-10 r", "ten r", "<html> login", "9223372036854775807 r")
  expect ask_script(printing("{line}\nabc")) fails Failure.no_answer(
    "its first line isn't SIZE REVISION"
  )
}

test "the output of a command that failed isn't used" {
  script = Script { code: 7, steps: [:stdout("10 r\nabc"), :stderr("trying\nno signal\n")] }
  expect ask_script(script) fails Failure.no_answer("exit code 7: no signal")
}

test "a command that hangs is stopped" {
  expect ask_script(Script { steps: [:sleep(1h)] }) fails Failure.no_answer("it timed out")
}

test "exit code 66 means that there's no such file" {
  expect ask_script(Script { code: 66 }) fails Failure.no_such_file
}

test "a command that can't start is told apart" {
  expect ask_script(Script { runnable: false }) fails CannotRun { .. }
}

test "a start that fails is only tried again if the program's path isn't at fault" {
  reason = each(FsError.all)
  Exec.spawn.answer_next(:failed(reason))
  if reason is :missing | :denied | :not_folder | :is_folder | :not_file | :invalid {
    expect ask_script(Script {}) fails CannotRun { .. }
  } else {
    expect ask_script(Script {}) fails Failure.no_answer(_)
  }
}
