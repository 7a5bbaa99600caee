// How much uninterrupted study the stored pieces allow.
import ./course { Course, Lesson }
import ./inventory { Inventory }

// What's stored of each file, by its name. A file that hasn't been started has no entry.
pub data Stock { files: Map<Text, Inventory> = Map() }

spec fn Stock.has_every_byte(self, file: Str) -> Bool {
  @files.get(file) is some(stored) and stored.unbroken_bytes() == stored.layout.edition.size
}

pub fn Stock.is_complete(self, file: Str) -> Bool {
  claim result == @has_every_byte(file)

  @files.get(file) is some(stored) and stored.is_complete()
}

spec fn Stock.unbroken_share(self, lesson: Lesson) -> Int {
  stored = @files.get(lesson.file) else return 0
  size = stored.layout.edition.size
  if size == 0 { 0 } else { lesson.seconds * stored.unbroken_bytes() / size }
}

// How long a lesson plays before its first missing byte. An empty file doesn't play at all.
pub fn Stock.playable_seconds(self, lesson: Lesson) -> Int {
  claim result == @unbroken_share(lesson)
  claim 0 <= result <= lesson.seconds

  // The player never runs into a hole: all the bytes that those seconds take are stored.
  claim if @files.get(lesson.file) is some(stored) {
    every at in 0..stored.layout.edition.size {
      if at * lesson.seconds < result * stored.layout.edition.size { stored.has_byte(at) }
    }
  }

  stored = @files.get(lesson.file) else return 0
  size = stored.layout.edition.size
  if size == 0 { return 0 }
  Int(lesson.seconds).mul_div(stored.unbroken_bytes(), size, :floor)
    else panic("a share of a lesson is no longer than the lesson")
}

spec fn Stock.has_worksheets(self, lesson: Lesson) -> Bool {
  every worksheet in lesson.worksheets { @has_every_byte(worksheet) }
}

// A lesson can be reached if it has its worksheets, and nothing is missing from those before it.
spec fn Stock.can_reach(self, lessons: [Lesson], position: Int) -> Bool {
  0 <= position < lessons.size
    and @has_worksheets(lessons[position])
    and every earlier in 0..position {
      @has_worksheets(lessons[earlier]) and @has_every_byte(lessons[earlier].file)
    }
}

// The ready seconds of each lesson, up to the one where study would be interrupted.
pub fn Stock.ready_by_lesson(self, lessons: [Lesson]) -> List<Int> {
  claim result.size <= lessons.size
  claim every position in 0..lessons.size {
    @can_reach(lessons, position) == (position < result.size)
  }

  claim every position, seconds in result { seconds == @unbroken_share(lessons[position]) }

  var ready = List<Int>()
  for lesson in lessons {
    if not lesson.worksheets.all(worksheet => @is_complete(worksheet)) { break }
    ready.push(@playable_seconds(lesson))
    if not @is_complete(lesson.file) { break }
  }

  ready
}

// Rounds down, so that it never promises time that isn't there.
pub fn Stock.ready_minutes(self, course: Course) -> Int {
  claim result * 60 <= @ready_by_lesson(course.lessons).sum() < (result + 1) * 60

  @ready_by_lesson(course.lessons).sum() / 60
}
