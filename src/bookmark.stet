// The learner's place in the course, and what's left to study from there.
import ./course { Course, FileName }

// It has a name and not a position, so that it outlasts edits to the list.
pub data Bookmark { lesson: FileName, seconds: u32 }

// The unstudied lessons, as a course of their own. A file that isn't one of its files is behind the
// learner. `at` is the learner's time in its first lesson, or none if there's no bookmark.
pub data Remainder { course: Course, at: u32? = none }

// Returns none if the bookmark's lesson isn't in the list.
pub fn Bookmark.remainder(self, course: Course) -> Remainder? {
  position = try course.lessons.find_where(lesson => lesson.file == @lesson)
  (first, at) = if @seconds < course.lessons[position].seconds {
    (position, @seconds)
  } else {
    (position + 1, u32(0))
  }

  Remainder { course: Course { lessons: course.lessons[first..] }, at }
}
