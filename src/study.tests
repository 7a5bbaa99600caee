import ./course { Course }
import ./inventory { digest_of }
import ./samples { holding, piece_size }

// Two lessons of ten minutes, each with a worksheet. Every file has two pieces.
const two_lessons = Course {
  lessons: [
    Lesson { file: "one", seconds: 600, worksheets: ["a"] },
    Lesson { file: "two", seconds: 600, worksheets: ["b"] },
  ],
}

fn minutes_with(a: [Int] = [], one: [Int] = [], b: [Int] = [], two: [Int] = []) -> Int {
  var stock = Stock {}
  for (file, pieces) in [("a", a), ("one", one), ("b", b), ("two", two)] {
    if not pieces.is_empty() { stock.files[file] = holding(2 * piece_size, pieces) }
  }

  stock.ready_minutes(Remainder { course: two_lessons })
}

test "only an unbroken beginning counts" {
  expect minutes_with() == 0
  expect minutes_with(a: [0, 1], one: [1]) == 0
  expect minutes_with(a: [0, 1], one: [0]) == 5
  expect minutes_with(a: [0, 1], one: [0, 1], b: [0, 1], two: [0]) == 15
}

test "a lesson waits for all of its worksheet" {
  expect minutes_with(a: [0], one: [0, 1]) == 0
  expect minutes_with(a: [0, 1], one: [0, 1], b: [0], two: [0, 1]) == 10
}

test "nothing counts after an interruption" {
  expect minutes_with(a: [0, 1], one: [0], b: [0, 1], two: [0, 1]) == 5
  expect minutes_with(one: [0, 1], b: [0, 1], two: [0, 1]) == 0
}

test "seconds are added up before they're rounded to minutes" {
  lessons: List<Lesson> = [Lesson { file: "one", seconds: 59 }, Lesson { file: "two", seconds: 60 }]
  var stock = Stock { files: Map.of_pairs([("one", holding(1, [0]))]) }
  expect stock.ready_minutes(Remainder { course: Course { lessons } }) == 0
  stock.files["two"] = holding(2 * piece_size, [0])
  expect stock.ready_minutes(Remainder { course: Course { lessons } }) == 1
}

test "an empty lesson gives no time, and interrupts nothing" {
  stock = Stock { files: Map.of_pairs([("one", holding(0, [])), ("two", holding(1, [0]))]) }
  lessons = [Lesson { file: "one", seconds: 60 }, Lesson { file: "two", seconds: 60 }]
  expect stock.ready_by_lesson(lessons) == [0, 60]
}

test "the longest lesson in the largest file doesn't overflow" {
  beginning = holding(1 << 56, List.filled_by(5000, index => index))
  stock = Stock { files: Map.of_pairs([("one", beginning)]) }
  expect stock.playable_seconds(Lesson { file: "one", seconds: 0xffff_ffff }) == 1
}

test "a file that's skipped doesn't hold up the next" {
  expect Stock {}.next_file(two_lessons.lessons, Set.of(["a", "one"])) == "b"
  expect Stock {}.next_file(two_lessons.lessons, Set.of(["a", "one", "b", "two"])) is none
}

// Each bit of `pieces` stands for one of the eight pieces of `two_lessons`.
fn stock_of(pieces: u8) -> Stock {
  var stock = Stock {}
  for position, file in ["two", "a", "b", "one"] {
    held = [0, 1].filter(index => ((pieces >> (2 * position + index)) & 1) == 1)
    stock.files[file] = holding(2 * piece_size, held)
  }

  stock
}

test "from any start, no other choice of as many pieces gives more minutes" {
  minutes = List.filled_by(256, pieces => stock_of(u8(pieces))
    .ready_minutes(Remainder { course: two_lessons }))
  for start in 0..256 {
    var stock = stock_of(u8(start)), count = start.count_ones()
    while stock.next_file(two_lessons.lessons, Set()) is some(file) {
      edit stored = stock.files.get(file) else panic("every file is started")
      stored.add(stored.first_gap, digest_of(""))
      count += 1
      ours = stock.ready_minutes(Remainder { course: two_lessons })
      for other in 0..256 {
        if (other & start) == start and other.count_ones() == count {
          expect minutes[other] <= ours
        }
      }
    }

    expect count == 8
  }
}

test "from any stock, just the ready seconds from my time on are counted" {
  at: u32 = each(0, 1, 299, 300, 301, 599)
  for pieces in 0..256 {
    stock = stock_of(u8(pieces))
    whole = stock.ready_by_lesson(two_lessons.lessons)
    ahead = List.filled_by(whole.sum(), second => second).count(second => second >= at)
    expect stock.ready_minutes(Remainder { course: two_lessons, at }) == ahead / 60
  }
}

test "a lesson that's become empty takes nothing from the next" {
  stock = Stock { files: Map.of_pairs([("one", holding(0, [])), ("two", holding(1, [0]))]) }
  lessons: List<Lesson> = [Lesson { file: "one", seconds: 60 }, Lesson { file: "two", seconds: 60 }]
  expect stock.ready_ahead(Remainder { course: Course { lessons }, at: 30 }) == [0, 60]
}
