import file_details
import system { FakeDisk }
import ./course { Lesson }
import ./fixtures { home }

with Fs, Disk, FileInfo, FileControl = FakeDisk.new()

const abc = Course {
  lessons: [
    Lesson { file: "a", seconds: 300, worksheets: ["u", "w"] },
    Lesson { file: "b", seconds: 600 },
    Lesson { file: "c", seconds: 6000, worksheets: ["w", "a"] },
  ],
}

fn left_after(lesson: FileName, seconds: u32) -> (Text, u32?) {
  remainder = Bookmark { lesson, seconds }.remainder(abc) else panic("it isn't listed")
  (remainder.course.files().join(" "), remainder.at)
}

test "what's left begins at my lesson, and has every file that it still requires" {
  expect left_after("a", 0) == ("u w a b c", 0)
  expect left_after("a", 299) == ("u w a b c", 299)
  expect left_after("b", 150) == ("b w a c", 150)
}

test "at a lesson's length or past it, I'm at the start of the next" {
  expect left_after("b", each(600, 601, 0xffff_ffff)) == ("w a c", 0)
  expect left_after("c", 6000) == ("", 0)
}

test "a bookmark has no place in a list without its lesson" {
  expect Bookmark { lesson: each("w", "B", "d"), seconds: 0 }.remainder(abc) is none
}

test "every time in a lesson is accepted, and so is end" {
  for seconds in 0..=6000 {
    expect Bookmark(abc, "c", "{seconds / 60}:{(seconds % 60).zero_pad(2)}").seconds == seconds
  }

  expect Bookmark(abc, "b", "end") == Bookmark { lesson: "b", seconds: 600 }
  expect Bookmark(abc, "b", "007:05").seconds == 425
  expect clock_time.parse("71582788:15") == 0xffff_ffff
}

const wrong_times: List<Text> = [
  "", ":", "7", ":05", "7:", "7:5", "7:005", "7:60", "10:01", "0:07:05", "-0:00", "+7:05", "7:+5",
  " 7:05", "7:05\n", "7.05", "1_0:00", "٧:05", "End", "71582788:16", "4294967296:00",
  "99999999999999999999:00",
]

test "any other time is refused" {
  time = each(wrong_times)
  expect Bookmark(abc, "b", time) fails :no_such_time(_, 600)
}

const halfway = Bookmark { lesson: "b", seconds: 150 }

test "a bookmark is read back as it was saved, even after a power cut" {
  expect read(home()) is :absent
  name: FileName = each("b", "leçon deux", "\"".repeat(255))
  bookmark = Bookmark { lesson: name, seconds: each(0, 0xffff_ffff) }
  bookmark.save(home())
  Disk.restart(each(0..4))
  expect read(home()) is :intact(found, _) and found == bookmark
}

// The checksum is zlib's.
expect halfway.encode() == `012817c6 {"lesson":"b","seconds":150}` + "\n"

test "a bookmark that's cut short, added to or changed in any bit is damaged" {
  line = halfway.encode().into_bytes()
  expect decode(line) == halfway and decode(line + line) is none
  for at in 0..line.size {
    expect decode(line[..at]) is none
    for bit in 0..8 {
      var changed = copy line
      changed[at] ^= u8(1 << bit)
      expect decode(changed) is none
    }
  }
}

test "so is anything else that has its name" {
  io.make_folders("home")
  match each(0..4) {
    0 => io.save("home/bookmark", "")
    1 => io.save("home/bookmark", "my notes".repeat(1000))
    2 => io.make_folders("home/bookmark")
    else => file_details.make_symlink("gone", "home/bookmark")
  }

  expect read(home()) is :damaged
}

test "a bookmark isn't saved through a link to a finished file" {
  io.make_folders("home/finished")
  io.save("home/finished/a", "my notes")
  file_details.make_symlink("finished/a", "home/bookmark")
  expect halfway.save(home()) fails io.Error { .. }
  expect io.read_text("home/finished/a") == "my notes"
}
