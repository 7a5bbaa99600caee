import io
import system { FakeDisk }
import ./bookmark { Bookmark }
import ./course { Lesson }
import ./fixtures { fill, fill_and_finish, home }

with Fs, Disk, FileInfo, FileControl = FakeDisk.new()

fn fetch_partly() {
  fill_and_finish()
  _ = fill([0, 2], "one")
  _ = fill([], "b")
  _ = fill([0], "two")
}

test "each file has a line, with the path to open" {
  fetch_partly()
  lessons: List<Lesson> = [
    Lesson { file: "one", seconds: 165, worksheets: ["a"] },
    Lesson { file: "two", seconds: 3600, worksheets: ["b"] },
    Lesson { file: "three", seconds: 5 },
  ]
  course = Course { lessons }
  expect report(course, Remainder { course }, home(), false) == """
    finished/a: complete
    partial/one: bytes 0-4095, 8192-9999 of 10000; 1:07 of 2:45 ready
    partial/b: 0 bytes of 10000
    partial/two: bytes 0-4095 of 10000; 0:00 of 60:00 ready
    three: not started; 0:00 of 0:05 ready
    1 minute ready
    """
}

// "three" requires the lesson "a" as a worksheet.
fn report_at(lesson: Str, seconds: u32) -> Text {
  course = Course {
    lessons: [
      Lesson { file: "a", seconds: 60, worksheets: ["gone"] },
      Lesson { file: "two", seconds: 60, worksheets: ["b"] },
      Lesson { file: "one", seconds: 300 },
      Lesson { file: "three", seconds: 5, worksheets: ["a"] },
    ],
  }

  remainder = Bookmark { lesson, seconds }.remainder(course) else panic("it isn't listed")
  report(course, remainder, home(), true)
}

test "what's behind me is studied and isn't read, and my lesson gives what's left of it" {
  fetch_partly()
  io.remove(home().record("two"))
  io.make_folders(home().record("two"))  // Reading this would fail.
  expect report_at("one", 50) == """
    gone: studied
    finished/a: complete
    b: studied
    two: studied
    partial/one: bytes 0-4095, 8192-9999 of 10000; at 0:50; 1:12 of 4:10 ready
    three: not started; 0:00 of 0:05 ready
    1 minute ready
    """
}

test "my time may be past what's ready, at a lesson's end, or at the end of the course" {
  fetch_partly()
  expect report_at("one", 200).contains(" of 10000; at 3:20; 0:00 of 1:40 ready\n")
  expect report_at("one", 300)
    .ends_with("\none: studied\nthree: not started; at 0:00; 0:00 of 0:05 ready\n0 minutes ready")
  studied = ["gone", "a", "b", "two", "one", "three"].map(name => "{name}: studied\n")
  expect report_at("three", 5) == studied.join("") + "0 minutes ready"
}
