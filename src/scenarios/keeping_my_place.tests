// Setting a bookmark, and what `fetch` and `status` make of one that was set before they began.
import server/scenarios {
  CommandResult, check_all_or_nothing, check_concurrent, main_host, remove_file, run_command,
  write_file,
}
import ../main {
  bookmark_at, contents_of, course_list, expect_whole_course, fetch_pieces, list_abc, patient_fetch,
  run_fetch, status, take_requests, totals, with_tool,
}
import ../publisher { FakePublisher, Publisher }

with Publisher = FakePublisher {}

test "a bookmark needs no folder or signal, and moves either way" with scenarios {
  with_tool(() => {
    expect bookmark_at("two 1:00") == CommandResult { stdout: totals([0]) }
    expect status().stdout == """
      sheet: studied
      one: studied
      two: not started; at 1:00; 0:00 of 4:00 ready
      0 minutes ready

      """

    expect bookmark_at("one 0:00").exit_code == 0
    expect run_fetch().exit_code == 0
    _ = take_requests()
    for (place, minutes) in [("two end", 0), ("one end", 5), ("one 0:01", 14), ("one 0:00", 15)] {
      total = totals([minutes])
      expect bookmark_at(place) == CommandResult { stdout: total }
      expect status().stdout.ends_with("\n{total}")
    }

    expect take_requests() == ""
    expect_whole_course()
  })
}

test "a wrong lesson or time is named, and nothing is made or changed" with scenarios {
  with_tool(() => {
    var changes = 0
    main_host().edit_disk(disk => { changes = disk.changes_tried })
    (place, message) = each(
      ("one 10:01", `"10:01" isn't a time from 0:00 to 10:00, or end`),
      ("two -:30", `"-:30" isn't a time from 0:00 to 5:00, or end`),
      ("sheet 0:00", `"sheet" isn't a lesson in the list`),
      ("One end", `"One" isn't a lesson in the list`),
    )

    expect bookmark_at(place) == CommandResult { exit_code: 2, stderr: "lessons: {message}\n" }
    main_host().edit_disk(disk => { expect disk.changes_tried == changes })
  })
}

test "a bookmark stays with its lesson when the list is edited" with scenarios {
  with_tool(() => {
    expect bookmark_at("two 2:00").exit_code == 0
    (seconds, lines) = each(
      (121, "two: not started; at 2:00; 0:00 of 0:01 ready\none: not started; 0:00"),
      (100, "two: studied\none: not started; at 0:00; 0:00"),
    )

    two = `{"file": "two", "seconds": ` + "{seconds}}"
    write_file("course", `{"lessons": [` + two + `, {"file": "one", "seconds": 60}]}`)
    expect status() == CommandResult { stdout: "{lines} of 1:00 ready\n0 minutes ready\n" }
  })
}

test "a bookmark that can't be used gets one warning, and is left alone" with scenarios {
  with_tool(() => {
    list_abc()
    expect bookmark_at("b 1:00").exit_code == 0
    write_file("course", course_list)
    if each(false, true) { write_file("home/bookmark", "my notes") }
    saved = contents_of("bookmark")

    fetched = run_fetch()
    expect fetched.exit_code == 0 and fetched.stdout == totals([0, 3, 6, 10, 14, 15])
    for warnings in [fetched.stderr, status().stderr] {
      expect warnings.lines().size == 1 and warnings.contains("bookmark")
    }

    expect contents_of("bookmark") == saved
    expect_whole_course()
  })
}

test "whatever fails, I have the old bookmark or the new, and one that was set lasts"
    with scenarios {
  set_time_limit(120s)
  with_tool(() => {
    if each(false, true) { expect bookmark_at("one 7:05").exit_code == 0 }
    check_all_or_nothing("bookmark course home two 1:00", reads: ["status course home"])
  })
}

test "of two bookmarks that are set at once, one is kept whole" with scenarios {
  set_time_limit(120s)
  with_tool(() => {
    if each(false, true) { expect run_fetch().exit_code == 0 }
    check_concurrent("bookmark course home one 7:05", "bookmark course home two end", reads: [
      "status course home",
    ])
  })
}

test "a fetch goes from my bookmark, whatever is behind me or becomes of the list" with scenarios {
  with_tool(() => {
    write_file(
      "course",
      `
        {"lessons": [
          {"file": "a", "seconds": 300, "worksheets": ["u", "w"]},
          {"file": "b", "seconds": 600},
          {"file": "c", "seconds": 240, "worksheets": ["w"]}
        ]}
        `,
    )
    for (name, size) in [("b", 16_384), ("w", 4), ("c", 4)] { Publisher.publish(name, Size(size)) }
    expect bookmark_at("b 2:30") == CommandResult { stdout: totals([0]) }
    Publisher.lose_signal_after(2)
    first = run_fetch()
    expect first.exit_code == 1 and first.stdout == totals([0, 2])

    refused = bookmark_at("b 10:01")
    expect refused.exit_code == 2 and refused.stdout == "" and refused.stderr.contains("10:01")
    expect status() == CommandResult {
      stdout: """
        u: studied
        w: not started
        a: studied
        partial/b: bytes 0-8191 of 16384; at 2:30; 2:30 of 7:30 ready
        c: not started; 0:00 of 4:00 ready
        2 minutes ready

        """,
    }

    Publisher.regain_signal()
    expect run_fetch() == CommandResult { stdout: totals([2, 5, 7, 11]) }
    expect take_requests() == "b 0, b 1, b 2, b 2, b 3, w 0, c 0"

    write_file("home/finished/b", "my notes\n")
    expect bookmark_at("b end") == CommandResult { stdout: totals([4]) }
    expect run_fetch("--recheck") == CommandResult { stdout: totals([4]) }
    expect take_requests() == "w?, c?"
    expect contents_of("finished/b") == "my notes\n".bytes

    write_file(
      "course",
      `
        {"lessons": [
          {"file": "c", "seconds": 240, "worksheets": ["w"]},
          {"file": "a", "seconds": 300, "worksheets": ["u", "w"]}
        ]}
        `,
    )
    expect status() == CommandResult {
      stdout: """
        finished/w: complete
        finished/c: complete; 4:00 of 4:00 ready
        u: not started
        a: not started; 0:00 of 5:00 ready
        4 minutes ready

        """,
      stderr: "\"b\": not a lesson in the list, so the bookmark there is ignored\n",
    }
  })
}

test "what I do to studied files costs nothing, and they keep their intact pieces" with scenarios {
  with_tool(() => {
    expect run_fetch().exit_code == 0
    expect bookmark_at("one end").stdout == totals([5])
    remove_file("home/finished/sheet")
    var noted = Publisher.current("one")
    noted[5000] = 0
    write_file("home/finished/one", noted)
    _ = take_requests()
    expect run_fetch(each("", "--recheck")) == CommandResult { stdout: totals([5]) }
    expect take_requests() == "two?" and contents_of("finished/one") == noted

    expect bookmark_at("one 0:00").stdout == totals([0])
    expect run_fetch().exit_code == 0
    expect take_requests() == "sheet 0, two?, one 1"
    expect contents_of("set-aside/1/one") == noted
    expect_whole_course()
  })
}

test "a file that's behind me is no probe, and at the course's end nothing is asked for"
    with scenarios {
  with_tool(() => {
    list_abc()
    Publisher.lose_signal_after(0)
    (place, exit_code, requests) =
      each(("b 0:00", 1, "b 0, c?, b 0, c?, b 0"), ("b end", 1, "c 0, c 0, c 0"), ("c end", 0, ""))
    expect bookmark_at(place).exit_code == 0
    expect run_command(patient_fetch(3s)).exit_code == exit_code
    expect take_requests() == requests
  })
}

test "a fetch leaves the partial files and records that are behind me as they are" with scenarios {
  with_tool(() => {
    _ = fetch_pieces(3)
    expect bookmark_at("one end").exit_code == 0
    write_file("home/partial/one", "my notes")
    paths = ["partial/one", "records/one", "finished/sheet", "records/sheet"]
    before = paths.map(path => contents_of(path))

    expect run_fetch(each("", "--recheck")) == CommandResult { stdout: totals([0, 4, 5]) }
    for position, path in paths { expect contents_of(path) == before[position] }
  })
}
