// The status command: what's stored, and how many minutes are ready. It needs no source.
import ./bookmark { Remainder }
import ./clock_time
import ./course { Course }
import ./inventory { Inventory }
import ./shelf { Shelf }
import ./study { Stock }
import ./survey { Place, was_surveyed }

// Returns a line for each file of the course, and then the total.
pub fn report(course: Course, remainder: Remainder, shelf: Shelf, recheck: Bool) -> Text {
  claim never uses files except [files.read]

  // The total is worked out for what's left, from what the surveys found and nothing else.
  claim before Stock.ready_minutes(stock, counted) {
    counted == remainder
      and every name, stored in stock.files { was_surveyed(shelf, name, recheck, stored) }
  }

  // Nothing is read of a file that's behind the learner.
  claim before survey.survey(_, name, _) { remainder.course.names(name) }

  claim if succeeds {
    any Stock.ready_minutes(_, _) returned minutes { result.ends_with(total_line(minutes)) }
  }

  needed = remainder.course.files()
  var stock = Stock {}, places = Map<Text, Place>()
  for name in needed {
    found = survey.survey(shelf, name, recheck) else continue
    stock.files[name] = found.inventory
    places[name] = found.place
  }

  ready = stock.ready_ahead(remainder)
  var times = Map<Text, Text>()
  for position, lesson in remainder.course.lessons {
    seconds = if position < ready.size { ready[position] } else { 0 }
    times[lesson.file] = if position == 0 and remainder.at is some(at) {
      "; at {clock_time.format(at)}; {ready_time(seconds, Int(lesson.seconds) - at)}"
    } else {
      "; {ready_time(seconds, lesson.seconds)}"
    }
  }

  ahead = Set.of(needed)
  var lines = ""
  for name in course.files() {
    lines.add(
      if places.get(name) is some(place) and stock.files.get(name) is some(stored) {
        "{place.name}/{name}: {describe(stored)}"
      } else if ahead.has(name) {
        "{name}: not started"
      } else {
        "{name}: studied"
      }
    )
    lines.add("{times.get(name) else ""}\n")
  }

  lines + total_line(stock.ready_minutes(remainder))
}

// The line that the report ends with.
pub fn total(remainder: Remainder, shelf: Shelf) -> Text {
  report(remainder.course, remainder, shelf, false).lines().last()
    else panic("a report has a total")
}

pub fn total_line(minutes: Int) -> Text { "{minutes.with_noun("minute", "minutes")} ready" }

fn describe(stored: Inventory) -> Text {
  if stored.is_complete() { return "complete" }
  ranges = stored.ranges().map(range => "{range.start}-{range.end - 1}")
  listed = if ranges.is_empty() { "0 bytes" } else { "bytes {ranges.join(", ")}" }
  "{listed} of {stored.layout.edition.size}"
}

fn ready_time(ready: Int, length: Int) -> Text {
  "{clock_time.format(ready)} of {clock_time.format(length)} ready"
}
