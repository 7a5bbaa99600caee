// A file of mine that has the name of a record.
import server/scenarios { CommandResult, power_loss, read_file, read_file_bytes, write_file }
import ../main {
  contents_of, expect_recovery, expect_whole_course, fetch_pieces, fetch_until_request, ignoring,
  run_fetch, status, totals, with_tool,
}
import ../publisher { FakePublisher, Publisher }

with Publisher = FakePublisher {}

// The places where a file with these contents is, of those that a fetch may leave mine in.
fn places_of(contents: [u8]) -> List<Text> {
  places: List<Text> = ["records", "finished", "set-aside/1", "set-aside/2", "set-aside/3"]
  places.filter(place => read_file_bytes("home/{place}/one") == contents)
}

test "a file of mine in records/ is set aside, and status leaves it alone" with scenarios {
  with_tool(() => {
    write_file("home/records/one", "my own recording\n")
    expect status().stdout.contains("one: not started")
    expect read_file("home/records/one") == "my own recording\n"

    fetched = run_fetch()
    expect read_file("home/set-aside/1/one") == "my own recording\n"
    expect fetched == CommandResult {
      stdout: totals([0, 3, 6, 10, 14, 15]),
      stderr: "\"one\": what was in records/ isn't a record, and is now in set-aside/1\n",
    }

    expect_whole_course()
  })
}

test "whatever isn't a record is set aside unchanged, however much of its file is there"
    with scenarios {
  set_time_limit(120s)
  with_tool(() => {
    stored = each(2, 4)
    _ = fetch_pieces(stored)
    log = contents_of("records/one")
    mine = match each(0..5) {
      0 => List<u8>()
      1 => List.filled(100_000, u8(0))
      2 => concat(["my notes\n", log])
      3 => concat(["x", log[1..]])
      else => copy log[..20]
    }

    write_file("home/records/one", mine)
    write_file("home/set-aside/1", "my notes")
    fetched = run_fetch(each("", ignoring))
    place = if stored == 4 { "set-aside/3" } else { "set-aside/2" }  // A finished file goes first.
    expect fetched.exit_code == 0 and fetched.stderr.ends_with("and is now in {place}\n")
    expect places_of(mine) == [place]
    expect_whole_course()
  })
}

test "a record that's damaged after its first line isn't set aside" with scenarios {
  with_tool(() => {
    _ = fetch_pieces(3)
    write_file("home/records/one", contents_of("records/one") + "noise".bytes)
    expect run_fetch() == CommandResult { stdout: totals([6, 10, 14, 15]) }
    expect read_file("home/set-aside/1/one") is none
  })
}

test "whatever fails, a file of mine in records/ or finished/ is kept" with scenarios {
  set_time_limit(120s)
  with_tool(() => {
    write_file("home/records/one", "my recording")
    write_file("home/finished/one", "my notes")
    _ = simulate(() => run_fetch())
    power_loss()
    expect_recovery()
    expect not places_of("my recording").is_empty() and not places_of("my notes").is_empty()
  })
}

test "a file that I put in records/ or finished/ during any request is kept unchanged"
    with scenarios {
  set_time_limit(120s)
  with_tool(() => {
    if each(false, true) { _ = fetch_pieces(each(2, 4)) }
    if each(false, true) { Publisher.revise_after(2, "one", 12_288) }
    fetching = fetch_until_request(each(1..=5))
    write_file("home/{each("records", "finished")}/one", "my recording")
    exit_code = fetching.wait_for_exit(5m)
    expect exit_code == 0 or (exit_code == 3 and fetching.stderr().contains("home/records/one"))
    expect places_of("my recording").size == 1

    expect run_fetch().exit_code == 0
    expect places_of("my recording").size == 1
    expect_whole_course()
  })
}
