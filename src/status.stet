// The status command: what's stored, and how many minutes are ready. It needs no source.
import ./bookmark { Remainder }
import ./clock_time
import ./course { Course, FileName }
import ./inventory { Inventory }
import ./shelf { Shelf }
import ./study { Stock }
import ./survey { Place, was_surveyed }

// What's stored of the files that aren't behind the learner, and where each of them is.
type Findings { stock: Stock = Stock {}, places: Map<Text, Place> = Map() }

// Returns a line for each file of the course, and then the total.
pub fn report(course: Course, remainder: Remainder, shelf: Shelf, recheck: Bool) -> Text {
  claim never uses files except [files.read]

  // The total is worked out for what's left, from what the surveys found and nothing else.
  claim before Stock.ready_minutes(stock, counted) {
    counted == remainder and is_from_surveys(stock, shelf, recheck)
  }

  // Nothing is read of a file that's behind the learner.
  claim before survey.survey(_, name, _) { remainder.course.names(name) }

  claim if succeeds {
    any Stock.ready_minutes(_, _) returned minutes { result.ends_with(total_line(minutes)) }
  }

  files = remainder.course.files()
  findings = survey_all(files, shelf, recheck)
  times = lesson_times(findings.stock, remainder)
  needed = Set.of(files)
  var lines = ""
  for name in course.files() {
    state = if needed.has(name) { findings.state_of(name) } else { "{name}: studied" }
    lines.add("{state}{times.get(name) else ""}\n")
  }

  lines + total_line(findings.stock.ready_minutes(remainder))
}

// Returns just the line that the report would end with.
pub fn total(remainder: Remainder, shelf: Shelf) -> Text {
  claim never uses files except [files.read]
  claim before Stock.ready_minutes(stock, counted) {
    counted == remainder and is_from_surveys(stock, shelf, recheck: false)
  }

  claim before survey.survey(_, name, _) { remainder.course.names(name) }
  claim if succeeds {
    any Stock.ready_minutes(_, _) returned minutes { result == total_line(minutes) }
  }

  findings = survey_all(remainder.course.files(), shelf, recheck: false)
  total_line(findings.stock.ready_minutes(remainder))
}

spec fn is_from_surveys(stock: Stock, shelf: Shelf, recheck: Bool) -> Bool {
  every name, stored in stock.files { was_surveyed(shelf, name, recheck, stored) }
}

fn survey_all(files: [FileName], shelf: Shelf, recheck: Bool) -> Findings {
  var findings = Findings {}
  for name in files {
    found = survey.survey(shelf, name, recheck) else continue
    findings.stock.files[name] = found.inventory
    findings.places[name] = found.place
  }

  findings
}

fn Findings.state_of(self, name: Str) -> Text {
  if @places.get(name) is some(place) and @stock.files.get(name) is some(stored) {
    "{place.name}/{name}: {describe(stored)}"
  } else {
    "{name}: not started"
  }
}

// What each unstudied lesson's line ends with: the learner's time in it, and how much is ready.
fn lesson_times(stock: Stock, remainder: Remainder) -> Map<Text, Text> {
  ready = stock.ready_ahead(remainder)
  var times = Map<Text, Text>()
  for position, lesson in remainder.course.lessons {
    seconds = if position < ready.size { ready[position] } else { 0 }
    times[lesson.file] = if position == 0 and remainder.at is some(at) {
      "; at {clock_time.format(at)}; {ready_time(seconds, Int(lesson.seconds) - at)}"
    } else {
      "; {ready_time(seconds, lesson.seconds)}"
    }
  }

  times
}

pub fn total_line(minutes: Int) -> Text { "{minutes.with_noun("minute", "minutes")} ready" }

fn describe(stored: Inventory) -> Text {
  if stored.is_complete() { return "complete" }
  ranges = stored.ranges().map(range => "{range.start}-{range.end - 1}")
  listed = if ranges.is_empty() { "0 bytes" } else { "bytes {ranges.join(", ")}" }
  "{listed} of {stored.layout.edition.size}"
}

fn ready_time(ready: Int, length: Int) -> Text {
  "{clock_time.format(ready)} of {clock_time.format(length)} ready"
}
