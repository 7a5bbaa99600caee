// How much uninterrupted study the stored pieces allow.
import ./bookmark { Remainder }
import ./course { Course, FileName, Lesson }
import ./inventory { Inventory }

// What's stored of each file, by its name. A file that hasn't been started has no entry.
pub data Stock { files: Map<Text, Inventory> = Map() }

spec fn Stock.has_every_byte(self, file: Str) -> Bool {
  @files.get(file) is some(stored) and stored.unbroken_bytes() == stored.layout.edition.size
}

pub fn Stock.is_complete(self, file: Str) -> Bool {
  claim result == @has_every_byte(file)

  @files.get(file) is some(stored) and stored.is_complete()
}

spec fn Stock.unbroken_share(self, lesson: Lesson) -> Int {
  stored = @files.get(lesson.file) else return 0
  size = stored.layout.edition.size
  if size == 0 { 0 } else { lesson.seconds * stored.unbroken_bytes() / size }
}

// How long a lesson plays before its first missing byte. An empty file doesn't play at all.
pub fn Stock.playable_seconds(self, lesson: Lesson) -> Int {
  claim result == @unbroken_share(lesson)
  claim 0 <= result <= lesson.seconds

  // The player never runs into a hole: all the bytes that those seconds take are stored.
  claim if @files.get(lesson.file) is some(stored) {
    every at in 0..stored.layout.edition.size {
      if at * lesson.seconds < result * stored.layout.edition.size { stored.has_byte(at) }
    }
  }

  stored = @files.get(lesson.file) else return 0
  size = stored.layout.edition.size
  if size == 0 { return 0 }
  Int(lesson.seconds).mul_div(stored.unbroken_bytes(), size, :floor)
    else panic("a share of a lesson is no longer than the lesson")
}

spec fn Stock.has_worksheets(self, lesson: Lesson) -> Bool {
  every worksheet in lesson.worksheets { @has_every_byte(worksheet) }
}

pub spec fn Stock.has_all(self, lessons: [Lesson]) -> Bool {
  every lesson in lessons { @has_worksheets(lesson) and @has_every_byte(lesson.file) }
}

// A lesson can be reached if it has its worksheets, and nothing is missing from those before it.
spec fn Stock.can_reach(self, lessons: [Lesson], position: Int) -> Bool {
  0 <= position < lessons.size
    and @has_worksheets(lessons[position])
    and every earlier in 0..position {
      @has_worksheets(lessons[earlier]) and @has_every_byte(lessons[earlier].file)
    }
}

// The ready seconds of each lesson, up to the one where study would be interrupted.
pub fn Stock.ready_by_lesson(self, lessons: [Lesson]) -> List<Int> {
  claim result.size <= lessons.size
  claim every position in 0..lessons.size {
    @can_reach(lessons, position) == (position < result.size)
  }

  claim every position, seconds in result { seconds == @unbroken_share(lessons[position]) }

  var ready = List<Int>()
  for lesson in lessons {
    if not lesson.worksheets.all(worksheet => @is_complete(worksheet)) { break }
    ready.push(@playable_seconds(lesson))
    if not @is_complete(lesson.file) { break }
  }

  ready
}

// The same for the lessons that are left, less the time that the learner has studied in the first.
pub fn Stock.ready_ahead(self, remainder: Remainder) -> List<Int> {
  claim result.size <= remainder.course.lessons.size
  claim every position in 0..remainder.course.lessons.size {
    @can_reach(remainder.course.lessons, position) == (position < result.size)
  }

  claim every position, seconds in result {
    studied = if position == 0 { remainder.at else 0 } else { 0 }
    seconds == max(@unbroken_share(remainder.course.lessons[position]) - studied, 0)
  }

  // No time is promised that's before the bookmark.
  claim if not result.is_empty() and remainder.at is some(at) {
    result[0] == 0 or at + result[0] <= remainder.course.lessons[0].seconds
  }

  var ready = @ready_by_lesson(remainder.course.lessons)
  if not ready.is_empty() and remainder.at is some(at) { ready[0] = max(ready[0] - at, 0) }
  ready
}

// Rounds down, so that it never promises time that isn't there.
pub fn Stock.ready_minutes(self, remainder: Remainder) -> Int {
  claim result * 60 <= @ready_ahead(remainder).sum() < (result + 1) * 60

  @ready_ahead(remainder).sum() / 60
}

// Whatever becomes of the files that are behind the learner, the minutes are the same.
pub proof fn studied_files_are_ignored(one: Stock, other: Stock, remainder: Remainder) {
  require every file: Text {
    if remainder.course.names(file) { identical(one.files.get(file), other.files.get(file)) }
  }

  claim one.ready_minutes(remainder) == other.ready_minutes(remainder)

  spec lessons = remainder.course.lessons
  prove every lesson in lessons {
    one.unbroken_share(lesson) == other.unbroken_share(lesson)
      and one.has_every_byte(lesson.file) == other.has_every_byte(lesson.file)
      and one.has_worksheets(lesson) == other.has_worksheets(lesson)
  }

  prove every position in 0..lessons.size {
    one.can_reach(lessons, position) == other.can_reach(lessons, position)
  }

  spec ours = one.ready_ahead(remainder)
  spec theirs = other.ready_ahead(remainder)
  prove if ours.size < lessons.size { not one.can_reach(lessons, ours.size) }
  prove if theirs.size < lessons.size { not other.can_reach(lessons, theirs.size) }
}

// Each lesson that had a piece, and each file that was complete, is of the same revision and still
// has its pieces.
pub spec fn Stock.keeps_all_of(self, earlier: Stock, course: Course) -> Bool {
  every file, had in earlier.files {
    ((had.digests.is_empty() or not course.has_lesson(file)) and not earlier.has_every_byte(file))
      or (@files.get(file) is some(stored)
        and stored.layout == had.layout
        and every index, _ in had.digests { stored.digests.has(index) })
  }
}

// A lesson's or a whole file's unbroken beginning is no shorter while it keeps its pieces.
proof fn beginning_is_kept(earlier: Stock, later: Stock, course: Course, file: Str) {
  require later.keeps_all_of(earlier, course)
  claim if earlier.files.get(file) is some(had) {
    ((had.unbroken_bytes() == 0 or not course.has_lesson(file))
        and not earlier.has_every_byte(file))
      or (later.files.get(file) is some(stored)
        and stored.layout == had.layout
        and stored.unbroken_bytes() >= had.unbroken_bytes())
  }

  if earlier.files.get(file) is some(had) {
    if had.first_gap > 0 and (course.has_lesson(file) or earlier.has_every_byte(file)) {
      prove had.digests.has(0)
      prove not had.digests.is_empty()
      if later.files.get(file) is some(stored) {
        prove not had.digests.has(stored.first_gap)
        prove stored.first_gap >= had.first_gap
      }
    }
  }
}

// No minute is lost with part of a worksheet.
pub proof fn kept_pieces_keep_minutes(
  earlier: Stock,
  later: Stock,
  course: Course,
  remainder: Remainder,
) {
  require later.keeps_all_of(earlier, course)
  require every lesson in remainder.course.lessons { course.has_lesson(lesson.file) }
  claim later.ready_minutes(remainder) >= earlier.ready_minutes(remainder)

  spec lessons = remainder.course.lessons
  prove every file: Text {
    if earlier.has_every_byte(file) { later.has_every_byte(file) }
  } by {
    beginning_is_kept(earlier, later, course, file)
  }

  prove every lesson in lessons {
    later.unbroken_share(lesson) >= earlier.unbroken_share(lesson)
  } by {
    beginning_is_kept(earlier, later, course, lesson.file)
  }

  prove every position in 0..lessons.size {
    if earlier.can_reach(lessons, position) { later.can_reach(lessons, position) }
  }

  spec before = earlier.ready_ahead(remainder)
  spec after = later.ready_ahead(remainder)
  prove every position, seconds in before { seconds <= after[position] }
  prove before.sum() <= after[..before.size].sum()
}

pub fn Stock.wants(self, file: Str, skipped: Set<Text>) -> Bool {
  claim result == not (@has_every_byte(file) or skipped.has(file))

  not @is_complete(file) and not skipped.has(file)
}

// Study stops in the last lesson that it reaches, or for want of the next one's worksheet.
spec fn Stock.holds_up_study(self, lessons: [Lesson], file: Str) -> Bool {
  not @has_every_byte(file) and any position, lesson in lessons {
    (every earlier in lessons[..position] {
      @has_worksheets(earlier) and @has_every_byte(earlier.file)
    }) and (lesson.worksheets.has(file) or (lesson.file == file and @has_worksheets(lesson)))
  }
}

spec fn Stock.is_done_with(self, lesson: Lesson, skipped: Set<Text>) -> Bool {
  not @wants(lesson.file, skipped)
    and every worksheet in lesson.worksheets { not @wants(worksheet, skipped) }
}

// The file to fetch from next. No piece of a later file adds any time until this one is complete.
pub fn Stock.next_file(self, lessons: [Lesson], skipped: Set<Text>) -> FileName? {
  claim if result is some(file) { @wants(file, skipped) }
  claim if result is some(file) and skipped.is_empty() { @holds_up_study(lessons, file) }
  claim if result is none {
    every lesson in lessons { @is_done_with(lesson, skipped) }
  }

  // Files that are skipped don't disturb the order of the rest.
  claim if result is some(file) {
    any position, lesson in lessons {
      (every earlier in lessons[..position] { @is_done_with(earlier, skipped) })
        and (lesson.worksheets.has(file)
          or (lesson.file == file
            and every worksheet in lesson.worksheets { not @wants(worksheet, skipped) }))
    }
  }

  for lesson in lessons {
    for worksheet in lesson.worksheets {
      if @wants(worksheet, skipped) { return worksheet }
    }

    if @wants(lesson.file, skipped) { return lesson.file }
  }

  none
}
