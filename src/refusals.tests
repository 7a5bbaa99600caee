const lessons: List<Lesson> = [Lesson { file: "a", seconds: 1 }, Lesson { file: "b", seconds: 1 }]

fn passing_over(names: [FileName], now: MonotonicTime) -> Refusals {
  var refusals = Refusals(["a", "b"])
  for name in names {
    refusals.note_answered_probe(name)
    expect refusals.note_silence(name, now)
  }

  refusals
}

fn Refusals.wanted(self) -> FileName? { @next_file(Stock {}, lessons, Set()) }

test "a passed-over file waits for twice as many pieces each time, up to 64" {
  now = Clock.monotonic()
  refused = each(lessons).file
  var refusals = passing_over([refused], now), waits = List<Int>(), pieces = 0
  for _ in 0..300 {
    if refusals.wanted() == refused {
      waits.push(replace(edit pieces, 0))
      expect refusals.note_silence(refused, now)
    } else {
      pieces += 1
      refusals.count_piece()
      refusals.note_time(now + 1m)
    }
  }

  expect waits == [1, 2, 4, 8, 16, 32, 64, 64, 64]
}

test "a round is in course order, and however slow it is, there's a pause before the next" {
  var now = Clock.monotonic(), refusals = passing_over(["b", "a"], now)
  request_time = each(0s, 1m)
  for _ in 0..3 {
    refusals.note_time(now + 1999ms)
    expect refusals.wanted() is none
    now += 2s
    for lesson in lessons {
      refusals.note_time(now)
      expect refusals.wanted() == lesson.file
      now += request_time
      expect refusals.note_silence(lesson.file, now)
    }
  }

  expect refusals.passed_over.get("a") == Retry { interval: 1, pieces_left: 1 }
}

test "a refusal is reported once, and again only if its file has been behind me" {
  var refusals = Refusals(["a", "b"])
  for name in ["a", "b"] { expect refusals.take_first_report(name) }
  refusals.keep_to(["b"])
  refusals.keep_to(["a", "b"])
  expect refusals.take_first_report("a") and not refusals.take_first_report("b")
}
