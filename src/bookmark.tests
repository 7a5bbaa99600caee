import ./course { Lesson }

const abc = Course {
  lessons: [
    Lesson { file: "a", seconds: 300, worksheets: ["u", "w"] },
    Lesson { file: "b", seconds: 600 },
    Lesson { file: "c", seconds: 6000, worksheets: ["w", "a"] },
  ],
}

fn left_after(lesson: FileName, seconds: u32) -> (Text, u32?) {
  left = Bookmark { lesson, seconds }.remainder(abc) else panic("it isn't listed")
  (left.course.files().join(" "), left.at)
}

test "what's left begins at my lesson, and has every file that it still requires" {
  expect left_after("a", 0) == ("u w a b c", 0)
  expect left_after("a", 299) == ("u w a b c", 299)
  expect left_after("b", 150) == ("b w a c", 150)
}

test "at a lesson's length or past it, I'm at the start of the next" {
  expect left_after("b", each(600, 601, 0xffff_ffff)) == ("w a c", 0)
  expect left_after("c", 6000) == ("", 0)
}

test "a bookmark has no place in a list without its lesson" {
  expect Bookmark { lesson: each("w", "B", "d"), seconds: 0 }.remainder(abc) is none
}
