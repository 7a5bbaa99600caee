import ./samples { holding, piece_size }

// Two lessons of ten minutes, each with a worksheet. Every file has two pieces.
const two_lessons = Course {
  lessons: [
    Lesson { file: "one", seconds: 600, worksheets: ["a"] },
    Lesson { file: "two", seconds: 600, worksheets: ["b"] },
  ],
}

fn minutes_with(a: [Int] = [], one: [Int] = [], b: [Int] = [], two: [Int] = []) -> Int {
  var stock = Stock {}
  for (file, pieces) in [("a", a), ("one", one), ("b", b), ("two", two)] {
    if not pieces.is_empty() { stock.files[file] = holding(2 * piece_size, pieces) }
  }

  stock.ready_minutes(two_lessons)
}

test "only an unbroken beginning counts" {
  expect minutes_with() == 0
  expect minutes_with(a: [0, 1], one: [1]) == 0
  expect minutes_with(a: [0, 1], one: [0]) == 5
  expect minutes_with(a: [0, 1], one: [0, 1], b: [0, 1], two: [0]) == 15
}

test "a lesson waits for all of its worksheet" {
  expect minutes_with(a: [0], one: [0, 1]) == 0
  expect minutes_with(a: [0, 1], one: [0, 1], b: [0], two: [0, 1]) == 10
}

test "nothing counts after an interruption" {
  expect minutes_with(a: [0, 1], one: [0], b: [0, 1], two: [0, 1]) == 5
  expect minutes_with(one: [0, 1], b: [0, 1], two: [0, 1]) == 0
}

test "seconds are added up before they're rounded to minutes" {
  lessons: List<Lesson> = [Lesson { file: "one", seconds: 59 }, Lesson { file: "two", seconds: 60 }]
  var stock = Stock { files: Map.of_pairs([("one", holding(1, [0]))]) }
  expect stock.ready_minutes(Course { lessons }) == 0
  stock.files["two"] = holding(2 * piece_size, [0])
  expect stock.ready_minutes(Course { lessons }) == 1
}

test "an empty lesson gives no time, and interrupts nothing" {
  stock = Stock { files: Map.of_pairs([("one", holding(0, [])), ("two", holding(1, [0]))]) }
  lessons = [Lesson { file: "one", seconds: 60 }, Lesson { file: "two", seconds: 60 }]
  expect stock.ready_by_lesson(lessons) == [0, 60]
}

test "the longest lesson in the largest file doesn't overflow" {
  beginning = holding(1 << 56, List.filled_by(5000, index => index))
  stock = Stock { files: Map.of_pairs([("one", beginning)]) }
  expect stock.playable_seconds(Lesson { file: "one", seconds: 0xffff_ffff }) == 1
}
