// The course list: which lessons there are, in what order, and which worksheets each requires.
import json { Json }
import unicode

// A name becomes a file's name and an argument of the source command, so it can't lead to another
// folder, be hidden or look like an option.
pub type FileName = Text
  where is_file_name(it),
    "must be a file name of 1 to 255 bytes, with no slash, that doesn't begin with ., - or +"

pub type Seconds = u32 where it > 0, "must be at least 1"

pub data Lesson { file: FileName, seconds: Seconds, worksheets: List<FileName> = [] }

pub data Course { lessons: List<Lesson> }
  where Set.of(lessons.map(lesson => lesson.file)).size == lessons.size, "a lesson is listed twice"

Course is Json

// Two names in the list that differ only in case.
pub data CaseClash { first: FileName, second: FileName }

const max_name_bytes = 255  // Linux's limit

fn is_file_name(name: Str) -> Bool {
  1 <= name.size <= max_name_bytes
    and name[0] is not '.' | '-' | '+'
    and not name.has('/')
    and not name.char_list().any(char => char.is_unsafe_to_print())
}

// An unknown field is refused, since a misspelled "worksheets" would make a lesson look ready.
pub fn parse(text: [u8]) -> Course {
  // A disk that ignores case takes no two of its names for one file.
  claim if succeeds {
    every one in result.files() {
      every other in result.files() { one == other or not unicode.equals_no_case(one, other) }
    }
  }

  course = json.decode_strict<Course>(text)
  if find_case_clash(course.files()) is some(clash) { fail clash }
  course
}

fn find_case_clash(names: [FileName]) -> CaseClash? {
  claim if result is some(clash) {
    names.has(clash.first)
      and names.has(clash.second)
      and clash.first != clash.second
      and unicode.equals_no_case(clash.first, clash.second)
  } else {
    every one in names {
      every other in names { one == other or not unicode.equals_no_case(one, other) }
    }
  }

  var spellings = Map<Text, FileName>()
  for position, name in names {
    invariant every earlier in names[..position] {
      any key, spelling in spellings { spelling == earlier and key == unicode.folded(earlier) }
    }

    invariant every key, spelling in spellings {
      names.has(spelling) and key == unicode.folded(spelling)
    }

    first = spellings.get_or_insert(unicode.fold_simple(name), name)
    if first != name { return CaseClash { first, second: name } }
  }

  none
}

// Some lesson is this file, or requires it.
pub spec fn Course.names(self, file: Str) -> Bool {
  opaque
  any lesson in @lessons {
    lesson.file == file or any sheet in lesson.worksheets { sheet == file }
  }
}

// Some lesson is this file, whether or not another requires it.
pub spec fn Course.has_lesson(self, file: Str) -> Bool {
  any lesson in @lessons { lesson.file == file }
}

// Lists each file once, in the order that study needs them: a lesson's worksheets, and then the
// lesson.
pub fn Course.files(self) -> List<FileName> {
  claim every later, name in result { not result[..later].has(name) }
  claim every lesson in @lessons {
    result.has(lesson.file) and every worksheet in lesson.worksheets { result.has(worksheet) }
  }

  claim every file in result { @names(file) }

  var files = Set<FileName>()
  for position, lesson in @lessons {
    invariant every file in files { @names(file) }
    invariant every earlier in @lessons[..position] {
      files.has(earlier.file) and every worksheet in earlier.worksheets { files.has(worksheet) }
    }

    files.extend(lesson.worksheets)
    files.add(lesson.file)
  }

  files.keys()
}
