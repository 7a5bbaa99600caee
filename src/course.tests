import json

fn with_name(name: Str) -> Text {
  `{"lessons":[{"seconds":60,"file":` + json.quote(name) + "}]}"
}

test "worksheets come before their lesson, and a shared one is listed once" {
  course = parse(`
    {"lessons": [
      {"file": "one.mp3", "seconds": 600, "worksheets": ["a.pdf", "b.pdf"]},
      {"file": "two.mp3", "seconds": 90},
      {"file": "three.mp3", "seconds": 1, "worksheets": ["c.pdf", "a.pdf"]}
    ]}
    `)
  expect course.files() == ["a.pdf", "b.pdf", "one.mp3", "two.mp3", "c.pdf", "three.mp3"]
}

test "a course may be empty" { expect parse(`{"lessons":[]}`).files().is_empty() }

test "a name may have spaces and accents" {
  name = each("Leçon 1 - être.mp3", "x", "x".repeat(255))
  expect parse(with_name(name)).files() == [name]
}

test "a name can't leave its folder, hide, or look like an option" {
  name = each("", "..", ".x", "../x", "/x", "a/b", "-x", "+x", "a\nb", "a\u{0}b", "x".repeat(256))
  expect parse(with_name(name)) fails json.Error { path: "lessons[0].file", .. }
}

test "a mistake in the list is refused" {
  lessons = each(
    `{"file":"a","seconds":0}`,
    `{"file":"a","seconds":-1}`,
    `{"file":"a"}`,
    `{"file":"a","seconds":1,"worksheet":["b"]}`,
    `{"file":"a","seconds":1,"worksheets":["../b"]}`,
    `{"file":"a","seconds":1},{"file":"a","seconds":2}`,
  )
  expect parse(`{"lessons":[` + lessons + "]}") fails json.Error { .. }
}

// Lists that have the two names as lessons, as worksheets, and as one of each.
fn lists_with(first: FileName, second: FileName) -> List<Text> {
  arrangements: List<List<Lesson>> = [
    [Lesson { file: first, seconds: 1 }, Lesson { file: second, seconds: 1 }],
    [Lesson { file: second, seconds: 1, worksheets: [first] }],
    [Lesson { file: first, seconds: 1 }, Lesson { file: "x", seconds: 1, worksheets: [second] }],
    [Lesson { file: "x", seconds: 1, worksheets: [first, second] }],
    [
      Lesson { file: "x", seconds: 1, worksheets: [first] },
      Lesson { file: "y", seconds: 1, worksheets: [first, second] },
    ],
  ]
  arrangements.map(lessons => json.encode(Course { lessons }))
}

test "names that differ only in case are refused, wherever they are" {
  pairs: List<(FileName, FileName)> = [
    ("a.mp3", "A.mp3"),
    ("aB", "Ab"),
    ("Été.pdf", "été.pdf"),
    ("урок", "УРОК"),
    ("ΟΔΟΣ", "οδος"),
    ("ß", "ẞ"),
  ]
  (first, second) = each(pairs)
  expect parse(each(lists_with(first, second))) fails CaseClash { first, second }
}

test "no other likeness of names is refused" {
  pairs: List<(FileName, FileName)> = [
    ("été", "ete"),
    ("é", "e\u{301}"),
    ("Maße", "Masse"),
    ("a", "a."),
    ("a", "a "),
    ("a", "ａ"),
  ]
  (first, second) = each(pairs)
  files = parse(each(lists_with(first, second))).files()
  expect files.has(first) and files.has(second)
}
