// `fetch --ignore-revisions`.
import server/scenarios {
  CommandResult, power_loss, read_file, read_file_bytes, remove_file, run_command, write_file,
}
import ../main {
  CopyKind, bookmark_at, contents_of, course_list, expect_honest_disk, expect_whole_course,
  fetch_pieces, fetch_until_request, ignoring, last_minutes, list_abc, names, patient_fetch, rot,
  run_fetch, status, take_requests, totals, with_tool,
}
import ../publisher { FakePublisher, Publisher }

with Publisher = FakePublisher {}

fn kept_message(name: Str) -> Text {
  reason = "it's been revised, and --ignore-revisions keeps the pieces that are stored"
  "\"{name}\": left for another time, since {reason}\n"
}

test "only fetch has --ignore-revisions" with scenarios {
  with_tool(() => {
    expect run_command("fetch --help").stdout.contains(ignoring)
    (command, complaint) = each(
      ("status course home", "unknown option --ignore-revisions"),
      ("bookmark course home one 0:00", "too many arguments"),
    )

    refused = run_command("{command} {ignoring}")
    expect refused.exit_code == 2 and refused.stdout == "" and refused.stderr.contains(complaint)
    expect read_file("home/bookmark") is none
  })
}

test "I make do with my revisions on the train, and take the new ones at home" with scenarios {
  with_tool(() => {
    write_file(
      "course",
      `
        {"lessons": [
          {"file": "a", "seconds": 300, "worksheets": ["w"]},
          {"file": "b", "seconds": 600},
          {"file": "c", "seconds": 240}
        ]}
        `,
    )
    for name in ["w", "a", "c"] { Publisher.publish(name, 4) }
    Publisher.publish("b", 16_384)
    Publisher.lose_signal_after(4)
    first = run_fetch()
    expect first.exit_code == 1 and first.stdout == totals([0, 5, 7, 10])

    _ = take_requests()
    Publisher.publish("w", 4)
    Publisher.publish("a", 6)
    Publisher.lose_signal_after(1)
    second = run_fetch(ignoring)
    expect second.exit_code == 1 and second.stdout == totals([10, 12])
    expect status() == CommandResult {
      stdout: """
        finished/w: complete
        finished/a: complete; 5:00 of 5:00 ready
        partial/b: bytes 0-12287 of 16384; 7:30 of 10:00 ready
        c: not started; 0:00 of 4:00 ready
        12 minutes ready

        """,
    }

    Publisher.publish("c", 5)
    Publisher.regain_signal()
    expect run_fetch(ignoring) == CommandResult { stdout: totals([12, 15, 19]) }
    expect contents_of("finished/c") == Publisher.current("c")
    Publisher.lose_signal_after(0)
    expect run_fetch("{ignoring} --recheck") == CommandResult { stdout: totals([19]) }
    expect take_requests() == "b 2, b 3, b 3, c 0"

    Publisher.regain_signal()
    at_home = run_fetch()
    expect at_home.exit_code == 0 and at_home.stdout == totals([19, 0, 19, 0, 19])
    expect at_home.stderr.contains("revised")

    write_file("home/finished/w", "my answers")
    Publisher.publish("a", 3)
    mended = run_fetch(ignoring)
    expect mended.exit_code == 0 and mended.stdout == totals([0, 19])
    expect mended.stderr.contains("set-aside")
  })
}

test "when revisions are ignored, a file that's needed again isn't checked" with scenarios {
  with_tool(() => {
    list_abc(c: 2)
    _ = fetch_pieces(2)
    expect bookmark_at("c 0:00").exit_code == 0
    for name in ["a", "b"] { Publisher.publish(name, 100) }

    fetching = fetch_until_request(1, options: ignoring)
    expect bookmark_at("a 0:00").exit_code == 0
    expect fetching.wait_for_exit(1m) == 0
    expect take_requests() == "c 0, c 1"
    expect fetching.stdout() == totals([0, 5, 7]) and fetching.stderr() == ""
  })
}

test "when revisions are ignored, a finished file is still a probe, and nothing comes of that"
    with scenarios {
  with_tool(() => {
    list_abc()
    _ = fetch_pieces(1)
    Publisher.publish("a", 100)
    for request in [0, 2] { Publisher.plan_tunnel(request, 1) }

    fetched = run_command("{patient_fetch(3s)} {ignoring}")
    expect fetched.exit_code == 0 and fetched.stdout == totals([1, 7])
    expect take_requests() == "b 0, a?, b 0, c 0, b 0"
  })
}

test "an unfinished lesson keeps its pieces when its revision is ignored, and the rest go on"
    with scenarios {
  with_tool(() => {
    size = each(12_288, 12_289, 4096, 0)
    if size != 12_288 and each(false, true) { Publisher.stop_numbering_revisions() }
    Publisher.revise_after(3, "one", Size(size))
    expect run_fetch(ignoring)
      == CommandResult { exit_code: 1, stdout: totals([0, 3, 6]), stderr: kept_message("one") }
    expect take_requests() == "sheet 0, one 0, one 1, one 2, two 0, two 1"
    expect status().stdout.contains("partial/one: bytes 0-8191 of 12288; 6:40 of 10:00 ready\n")
    expect_honest_disk()

    expect run_command("{patient_fetch(1m)} {ignoring}")
      == CommandResult { exit_code: 1, stdout: totals([6]), stderr: kept_message("one") }
    expect take_requests() == "one 2"

    at_home = run_fetch()
    expect at_home.exit_code == 0 and last_minutes(at_home.stdout) == if size == 0 { 5 } else { 15 }
    expect contents_of("finished/one") == Publisher.current("one")
  })
}

test "a changed lesson is set aside, and keeps its intact pieces when its revision is ignored"
    with scenarios {
  with_tool(() => {
    expect run_fetch().exit_code == 0
    options = each("", "--recheck")
    rot("home/finished/one")
    changed = contents_of("finished/one")
    if options == "" { write_file("home/finished/one", changed) }
    Publisher.publish("one", 12_288)
    _ = take_requests()

    fetched = run_fetch("{ignoring} {options}")
    expect fetched.exit_code == 1 and fetched.stdout == totals([3])
    expect fetched.stderr.ends_with(kept_message("one")) and take_requests() == "one 1"
    expect contents_of("set-aside/1/one") == changed
    expect status().stdout.contains("partial/one: bytes 0-4095, 8192-12287 of 12288;")
  })
}

test "a lesson that's revised at every request keeps its first piece only with the option"
    with scenarios {
  with_tool(() => {
    write_file(
      "course",
      `{"lessons": [{"file": "a", "seconds": 600}, {"file": "b", "seconds": 600}]}`,
    )
    Publisher.publish("b", 4)
    for answers in 0..10 { Publisher.revise_after(answers, "a", 8192) }
    expect run_fetch(ignoring)
      == CommandResult { exit_code: 1, stdout: totals([0, 5]), stderr: kept_message("a") }
    expect status() == CommandResult {
      stdout: """
        partial/a: bytes 0-4095 of 8192; 5:00 of 10:00 ready
        finished/b: complete; 0:00 of 10:00 ready
        5 minutes ready

        """,
    }

    at_home = run_fetch()
    expect at_home.exit_code == 1 and at_home.stdout == totals([5, 0, 5, 0])
    expect at_home.stderr.ends_with("left for another time, since it keeps being revised\n")
  })
}

test "an ignored revision ends a file's passing over, and counts as a piece for the others"
    with scenarios {
  with_tool(() => {
    list_abc(b: 2, c: 2)
    Publisher.stop_answering_about("a")
    for request in [5, 7] { Publisher.plan_tunnel(request, 1) }
    Publisher.revise_after(4, "b", 100)
    fetched = run_command("{patient_fetch(1s)} {ignoring}")
    expect fetched.exit_code == 1 and fetched.stderr.contains(kept_message("b"))
    expect take_requests() == "a 0, b?, a 0, b 0, a 0, b 1, c?, b 1, c 0, b 1, a 0, c 1, a 0, a 0"
  })
}

test "a file with no piece to keep is fetched as it is now, though revisions are ignored"
    with scenarios {
  with_tool(() => {
    expect run_fetch().exit_code == 0
    notes: Text? = each(none, "my answers")
    if notes is some(text) {
      write_file("home/finished/sheet", text)
    } else {
      remove_file("home/finished/sheet")
    }

    Publisher.publish("sheet", each(0, 50, 100, 9000))
    fetched = run_fetch(ignoring)
    expect fetched.exit_code == 0 and fetched.stdout == totals([0, 15])
    expect not fetched.stderr.contains("revised") and read_file("home/set-aside/1/sheet") == notes
    expect_whole_course()
  })
}

test "a file that outgrows each request is left for another time, though revisions are ignored"
    with scenarios {
  with_tool(() => {
    expect run_fetch().exit_code == 0
    write_file("home/finished/sheet", "my answers")
    for answers in 0..20 {
      Publisher.revise_after(answers, "sheet", Size(101 + answers))
    }

    _ = take_requests()
    fetched = run_fetch(ignoring)
    expect fetched.exit_code == 1 and fetched.stderr.ends_with("since it keeps being revised\n")
    expect take_requests() == "sheet 0, sheet 0, sheet 0"
  })
}

test "notes near the end of a revised worksheet cost no minute, though revisions are ignored"
    with scenarios {
  with_tool(() => {
    Publisher.publish("sheet", 8192)
    expect run_fetch().exit_code == 0
    noted = CopyKind.changed_late.of(Publisher.current("sheet"))
    write_file("home/finished/sheet", noted)
    lesson = Publisher.current("one")
    for name in ["sheet", "one"] { Publisher.publish(name, 8192) }
    _ = take_requests()

    expect run_fetch(ignoring) == CommandResult {
      stdout: totals([0, 15]),
      stderr: """
        "sheet": 1 of its stored pieces changed, and will be fetched again
        "sheet": the earlier copy is now in set-aside/1
        "sheet": revised, so it starts again

        """,
    }

    expect contents_of("set-aside/1/sheet") == noted and contents_of("finished/one") == lesson
    expect contents_of("finished/sheet") == Publisher.current("sheet")
    Publisher.publish("sheet", 8192)
    expect run_fetch(ignoring) == CommandResult { stdout: totals([15]) }
    expect take_requests() == "sheet 1, sheet 0"
  })
}

test "a revised worksheet starts again as without the option, unless it's also listed as a lesson"
    with scenarios {
  set_time_limit(120s)
  with_tool(() => {
    Publisher.publish("sheet", 12_288)
    role = each("worksheet", "lesson too", "studied lesson too")
    if role != "worksheet" {
      lesson = `{"file": "sheet", "seconds": 1}, {"file": "one"`
      write_file("course", course_list.replace(`{"file": "one"`, lesson))
    }

    if role == "studied lesson too" { expect bookmark_at("sheet end").exit_code == 0 }
    if each(false, true) {
      _ = fetch_pieces(each(1, 2))
    } else {
      expect run_fetch().exit_code == 0
      kind = each(CopyKind.changed_early, CopyKind.changed_late, CopyKind.cut_short)
      write_file("home/finished/sheet", kind.of(Publisher.current("sheet")))
    }

    stored = status().stdout.lines()[0].cut(':').1
    Publisher.publish("sheet", each(12_288, 20_000, 10, 0))
    fetched = run_fetch(ignoring)
    if role == "worksheet" {
      expect fetched.exit_code == 0
      expect fetched.stderr.ends_with("\"sheet\": revised, so it starts again\n")
      expect_whole_course()
    } else {
      expect fetched.exit_code == 1 and fetched.stderr.ends_with(kept_message("sheet"))
      expect status().stdout.lines()[0].cut(':').1 == stored
    }
  })
}

test "from any start, whatever is revised and ignored, I keep what I had and get the rest"
    with scenarios {
  set_time_limit(120s)
  with_tool(() => {
    Publisher.lose_signal_after(each(0..=6))
    before = last_minutes(run_fetch().stdout)
    Publisher.regain_signal()
    had = Publisher.take_pieces()
    _ = take_requests()

    var requests = List<Text>(), finished = List<List<u8>?>()
    for (name, count) in [("sheet", 1), ("one", 3), ("two", 2)] {
      first = Publisher.current(name)
      is_revised = each(false, true)
      if is_revised { Publisher.publish(name, first.size) }
      missing = List.filled_by(count, index => "{name} {index}").filter(piece => not had.has(piece))
      is_stuck = is_revised and 0 < missing.size < count
      requests.extend(if is_stuck { missing[..1] } else { missing[..] })
      finished.push(
        if is_stuck { none } else if missing.is_empty() { first } else { Publisher.current(name) }
      )
    }

    fetched = run_fetch(ignoring)
    expect fetched.exit_code == if finished.has(none) { 1 } else { 0 }
    expect Publisher.take_requests() == requests
    expect names.map(name => read_file_bytes("home/finished/{name}")) == finished
    minutes = fetched.stdout.lines().map(line => last_minutes(line))
    expect minutes.first() == before and minutes.is_sorted()
    expect_honest_disk()

    expect run_fetch().exit_code == 0
    expect_whole_course()
  })
}

test "whatever fails, revisions that are ignored cost me nothing" with scenarios {
  set_time_limit(120s)
  with_tool(() => {
    _ = fetch_pieces(3)
    earlier = Publisher.current("sheet")
    for name in names { Publisher.publish(name, 5000) }

    _ = simulate(() => run_fetch(ignoring))
    if each(false, true) { power_loss() }
    expect status().stdout.contains("partial/one: bytes 0-8191 of 12288; 6:40 of 10:00 ready\n")

    expect run_fetch(ignoring).exit_code == 1
    expect contents_of("finished/sheet") == earlier
    expect contents_of("finished/two") == Publisher.current("two")
    expect status().stdout.ends_with("\n6 minutes ready\n")
    expect_honest_disk()
  })
}
