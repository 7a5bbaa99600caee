// The learner's place in the course, and what's left to study from there.
//
// It's saved as one line: a checksum, a space and the bookmark in JSON.
import crc
import io
import json { Json }
import system { FileTime }
import ./clock_time
import ./course { Course, FileName, Seconds }
import ./shelf { Shelf }

// It has a name and not a position, so that it outlasts edits to the list.
pub data Bookmark { lesson: FileName, seconds: u32 }

Bookmark is Json { is_saved = true }

// What a folder holds. `set_at` tells a bookmark that was moved and put back from one that wasn't.
pub type Saved = absent | damaged | intact(Bookmark, set_at: FileTime)

// The unstudied lessons, as a course of their own. A file that isn't one of its files is behind the
// learner. `at` is the learner's time in its first lesson, or none if there's no bookmark.
pub data Remainder { course: Course, at: u32? = none }

// Whether the file isn't behind the learner.
pub fn Remainder.needs(self, file: Str) -> Bool {
  claim result == @course.names(file)

  @course.lessons.any(
    lesson => lesson.file == file or lesson.worksheets.any(sheet => sheet == file)
  )
}

pub type Mistake = no_such_lesson(Text) | no_such_time(Text, length: Seconds)

// `time` is as the learner typed it: minutes and seconds, such as 7:05, or "end".
pub fn Bookmark.new(course: Course, name: Str, time: Str) -> Bookmark {
  claim if succeeds {
    result.lesson == name and any lesson in course.lessons {
      lesson.file == name
        and result.seconds <= lesson.seconds
        and (time != "end" or result.seconds == lesson.seconds)
    }
  }

  lesson =
    course.lessons.first_where(listed => listed.file == name) else fail Mistake.no_such_lesson(name)
  seconds = if time == "end" { u32(lesson.seconds) } else { clock_time.parse(time) }
  if seconds is some(within) and within <= lesson.seconds {
    return Bookmark { lesson: lesson.file, seconds: within }
  }

  fail Mistake.no_such_time(time, lesson.seconds)
}

// Returns none if the bookmark's lesson isn't in the list.
pub fn Bookmark.remainder(self, course: Course) -> Remainder? {
  claim (result is none) == every lesson in course.lessons { lesson.file != @lesson }
  claim if result is some(remainder) {
    any position, lesson in course.lessons {
      lesson.file == @lesson
        and if @seconds >= lesson.seconds {
          remainder.course.lessons == course.lessons[position + 1..] and remainder.at == 0
        } else {
          remainder.course.lessons == course.lessons[position..] and remainder.at == @seconds
        }
    }
  }

  position = try course.lessons.find_where(lesson => lesson.file == @lesson)
  (first, at) = if @seconds < course.lessons[position].seconds {
    (position, @seconds)
  } else {
    (position + 1, u32(0))
  }

  Remainder { course: Course { lessons: course.lessons[first..] }, at }
}

// With no bookmark that can be used, the whole course is left. It warns of one that can't.
pub fn Saved.remainder(self, course: Course) -> Remainder {
  claim if self is :intact(bookmark, _) and bookmark.remainder(course) is some(remainder) {
    result == remainder
  } else {
    result.course == course and result.at is none
  }

  match self {
    :absent => {}
    :damaged => Log.line("the bookmark is damaged, so it's ignored")
    :intact(bookmark, _) => {
      if bookmark.remainder(course) is some(remainder) { return remainder }
      Log.line("{bookmark.lesson}: not a lesson in the list, so the bookmark there is ignored")
    }
  }

  Remainder { course }
}

// It takes no lock, since a fetch holds the folder's. Of two saves at once, the later one wins.
pub fn Bookmark.save(self, shelf: Shelf) {
  // It changes no other file, and success means that the bookmark is on disk.
  claim never uses files except [io.make_folders, io.save]
  claim before io.save(path, _, _) { path == shelf.bookmark() }
  claim if succeeds {
    (any io.make_folders(folder, durable) returned _ { folder == shelf.folder and durable })
      and any io.save(_, line, durable) returned _ { line == @encode().bytes and durable }
  }

  io.make_folders(shelf.folder)
  io.save(shelf.bookmark(), @encode())
}

const max_saved_bytes = 4096  // The longest name takes far less.

// A disk that won't read the file is a failure, and isn't damage. Otherwise a passing fault would
// let a fetch mend the files that the learner has written in.
pub fn read(shelf: Shelf) -> Saved {
  stat = io.stat_no_follow(shelf.bookmark()) else return :absent
  if stat.kind is not :file or stat.size > max_saved_bytes { return :damaged }
  file = io.open(shelf.bookmark()) catch io.Error { reason: :missing, .. } { return :absent }
  :intact(decode(file.read_all()) else return :damaged, file.stat().modified)
}

fn Bookmark.encode(self) -> Text { checked_line(json.encode(self)) }

fn decode(line: [u8]) -> Bookmark? {
  (_, some(rest)) = (try line.utf8()).cut(' ') else return none
  text = rest.trim_suffix("\n")
  if checked_line(text).bytes != line { return none }
  json.try_decode<Bookmark>(text)
}

fn checked_line(text: Str) -> Text { "{crc.crc32(0, text).hex(8)} {text}\n" }
