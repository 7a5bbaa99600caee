// What the tests in scenarios/ share. They run the real main on a simulated machine, and each file
// there has one subject. A helper that only one subject needs is at the top of its file.
import sim
import server/scenarios {
  CommandResult, HostProcess, main_host, power_loss, read_file_bytes, run_command, start_command,
  wait, write_file,
}
import ./record
import ./publisher { FakePublisher, Publisher }

with Publisher = FakePublisher {}

// ---- The machine and its course ----

pub const course_list = `
  {"lessons": [
    {"file": "one", "seconds": 600, "worksheets": ["sheet"]},
    {"file": "two", "seconds": 300}
  ]}
  `

pub const names: List<Text> = ["sheet", "one", "two"]

// The files have one, three and two pieces.
pub fn with_tool(scene: fn()) {
  Publisher.publish("sheet", 100)
  Publisher.publish("one", 12_288)
  Publisher.publish("two", 5000)
  scenarios.run(
    main,
    autostart: false,
    files: [("course", course_list)],
    other_programs: _ => publisher.answer(),
    scene,
  )
}

// Changes to a course of three lessons, a, b and c, with so many pieces in each.
pub fn list_abc(a: u8 = 1, b: u8 = 1, c: u8 = 1) {
  write_file(
    "course",
    `
      {"lessons": [
        {"file": "a", "seconds": 60}, {"file": "b", "seconds": 120}, {"file": "c", "seconds": 240}
      ]}
      `,
  )
  for (name, pieces) in [("a", a), ("b", b), ("c", c)] {
    Publisher.publish(name, 4096 * Int(pieces))
  }
}

// ---- Running the commands ----

pub const fetch_command = "fetch course home --source get --piece-kib 4 --patience 0s"

pub const ignoring = "--ignore-revisions"

pub fn patient_fetch(patience: Duration) -> Text {
  "fetch course home --source get --piece-kib 4 --patience {patience}"
}

pub fn run_fetch(options: Str = "") -> CommandResult { run_command("{fetch_command} {options}") }

pub fn status() -> CommandResult { run_command("status course home") }

pub fn bookmark_at(place: Str) -> CommandResult { run_command("bookmark course home {place}") }

// Fetches until the signal is lost after so many pieces, and returns those.
pub fn fetch_pieces(count: Int) -> List<Text> {
  Publisher.lose_signal_after(count)
  expect run_fetch().exit_code == 1
  Publisher.regain_signal()
  _ = take_requests()
  Publisher.take_pieces()
}

// Starts a fetch whose requests each take ten seconds, and waits until that many have been made.
pub fn fetch_until_request(count: Int, patience: Duration = 30m, options: Str = "") -> HostProcess {
  _ = take_requests()
  Publisher.slow_down(10s)
  fetching = start_command("{patient_fetch(patience)} {options}")
  wait(1s)
  while Publisher.requests.size < count and fetching.exit_code() is none { wait(2s) }
  fetching
}

// Runs a fetch, and calls `act` just before one of its file operations. The test is run once for
// each of them. `act`'s result is none in the last runs, where the fetch ends first.
pub fn fetch_and_meanwhile<T>(
  options: Str = "",
  max_operations: Int,
  act: concurrent fn() -> T,
) -> (CommandResult, T?) {
  operation = each(1..=max_operations)
  (fetched, acted) =
    sim.pause_at_file_operation(operation, 1m, () => run_fetch(options), _ => act())
  if operation == max_operations { expect acted is none }  // So no operation was left out.
  (fetched, acted)
}

// ---- Changing my files ----

// Damages the second piece of a file, and leaves its size and time alone.
pub fn rot(path: Str) {
  main_host().edit_disk(disk => {
    edit bytes = disk.files.get(path) else panic("no file")
    bytes[4100] = 0
  })
}

// What I may put in finished/, and whether it has all of the lesson.
pub table CopyKind | is_intact: Bool {
  exact            | true
  added_to         | true
  changed_early    | false
  changed_late     | false
  cut_short        | false
  empty            | false
}

pub fn CopyKind.of(self, lesson: [u8]) -> List<u8> {
  match self {
    :exact => copy lesson
    :added_to => concat([lesson, "my notes"])
    :changed_early => concat(["my notes", lesson[8..]])
    :changed_late => concat([lesson[..lesson.size - 8], "my notes"])
    :cut_short => copy lesson[..lesson.size - 1]
    :empty => []
  }
}

// ---- Seeing what came of it ----

pub fn take_requests() -> Text { Publisher.take_requests().join(", ") }

pub fn totals(minutes: [Int]) -> Text {
  minutes.map(count => "{count.with_noun("minute", "minutes")} ready\n").join("")
}

pub fn last_minutes(output: Str) -> Int {
  line = output.lines().last() else return 0
  line.cut(' ').0.to_int() else panic("it begins with the minutes")
}

pub fn contents_of(path: Str) -> List<u8> {
  read_file_bytes("home/{path}") else panic("it's missing")
}

pub fn expect_whole_course() {
  for name in names {
    expect contents_of("finished/{name}") == Publisher.current(name)
  }

  expect status().stdout.ends_with("\n15 minutes ready\n")
}

// Compares the disk with what was published, without the program's own checks.
pub fn expect_honest_disk() {
  for name in names {
    revisions = Publisher.revisions.get(name) else panic("it isn't published")
    finished = read_file_bytes("home/finished/{name}")
    if finished is some(bytes) { expect revisions.has(bytes) }

    recorded = record.decode(read_file_bytes("home/records/{name}") else continue) else continue
    number = recorded.inventory.layout.edition.revision[1..].to_int() else panic("it's r1 or r2")
    on_disk = read_file_bytes("home/partial/{name}") else finished
    for range in recorded.inventory.ranges() {
      expected = revisions[number - 1][range.start..range.end]
      if on_disk is some(bytes) {
        expect bytes[range.start..range.end] == expected
      } else {
        expect contents_of("set-aside/1/{name}") == revisions[number - 1]
      }
    }
  }
}

// Fetches the rest, and checks that it all outlasts a power cut.
pub fn expect_recovery() {
  expect run_fetch().exit_code == 0
  power_loss()
  expect_honest_disk()
  expect_whole_course()
}
