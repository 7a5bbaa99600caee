// A plain fetch: the course list, the order of the pieces, files that the source lacks, and runs
// that overlap.
import tasks
import server/scenarios { CommandResult, main_host, run_command, start_command, wait, write_file }
import ../main {
  contents_of, expect_whole_course, fetch_command, fetch_pieces, last_minutes, run_fetch, status,
  totals, with_tool,
}
import ../publisher { FakePublisher, Publisher }

with Publisher = FakePublisher {}

test "before any fetch, nothing is ready" with scenarios {
  with_tool(() => {
    expect status() == CommandResult {
      stdout: """
        sheet: not started
        one: not started; 0:00 of 10:00 ready
        two: not started; 0:00 of 5:00 ready
        0 minutes ready

        """,
    }
  })
}

test "a course list that's missing or wrong is refused" with scenarios {
  with_tool(() => {
    expect run_command("status x home")
      == CommandResult { exit_code: 2, stderr: "lessons: \"x\": no such file or folder\n" }
    write_file("course", `{"lessons": [{"file": "one", "seconds": 0}]}`)
    expect status() == CommandResult {
      exit_code: 2,
      stderr: "lessons: course: \"lessons[0].seconds\": must be at least 1\n",
    }
  })
}

test "a misspelled field in the list is named" with scenarios {
  with_tool(() => {
    write_file("course", `{"lessons": [{"file": "one", "seconds": 600, "worksheet": ["sheet"]}]}`)
    refused = status()
    expect refused.exit_code == 2 and refused.stdout == "" and refused.stderr.contains("worksheet")
  })
}

test "names that differ only in case are refused, and no file is made or changed" with scenarios {
  with_tool(() => {
    write_file("course", `{"lessons":[{"file":"one","seconds":60},{"file":"One","seconds":60}]}`)
    var changes = 0
    main_host().edit_disk(disk => { changes = disk.changes_tried })
    expect run_command(each(fetch_command, "status course home")) == CommandResult {
      exit_code: 2,
      stderr: "lessons: course: \"one\" and \"One\" differ only in case\n",
    }

    main_host().edit_disk(disk => { expect disk.changes_tried == changes })
  })
}

test "a course arrives in study order, and the minutes are reported as they grow" with scenarios {
  with_tool(() => {
    expect run_fetch() == CommandResult { stdout: totals([0, 3, 6, 10, 14, 15]) }
    expect Publisher.take_pieces() == ["sheet 0", "one 0", "one 1", "one 2", "two 0", "two 1"]
    expect_whole_course()
  })
}

test "a fetch goes on where the last one stopped, with the file's own piece size" with scenarios {
  with_tool(() => {
    _ = fetch_pieces(2)
    expect status().stdout.contains("partial/one: bytes 0-4095 of 12288; 3:20 of 10:00 ready\n")

    expect run_command("fetch course home --source get").exit_code == 0
    expect Publisher.take_pieces() == ["one 1", "one 2", "two 0"]
    expect_whole_course()
  })
}

test "an empty file is finished at once" with scenarios {
  with_tool(() => {
    Publisher.publish("sheet", 0)
    expect run_fetch().exit_code == 0
    expect_whole_course()
  })
}

test "a worksheet that the source lacks holds up the minutes, but not the rest" with scenarios {
  with_tool(() => {
    Publisher.withdraw("sheet")
    expect run_fetch() == CommandResult {
      exit_code: 1,
      stdout: totals([0]),
      stderr: "\"sheet\": left for another time, since the source doesn't have it\n",
    }

    expect contents_of("finished/two") == Publisher.current("two")
  })
}

test "a finished file that the source has withdrawn still counts" with scenarios {
  with_tool(() => {
    expect run_fetch().exit_code == 0
    Publisher.withdraw("one")
    expect run_fetch().exit_code == 1
    expect status().stdout.ends_with("\n15 minutes ready\n")
  })
}

test "a fetch waits a moment for one that's ending" with scenarios {
  with_tool(() => {
    Publisher.lose_signal_after(0)
    _ = start_command("fetch course home --source get --patience 1s")
    wait(1s)
    Publisher.regain_signal()
    expect run_fetch().exit_code == 0
  })
}

test "two fetches and a status can run at once" with scenarios {
  set_time_limit(120s)
  with_tool(() => {
    (first, second, seen) = simulate(only: [], () => {
      tasks.all(() => run_fetch(), () => run_fetch(), () => [status(), status(), status()])
    })

    busy = CommandResult { exit_code: 3, stderr: "lessons: another fetch is using the folder\n" }
    expect [first, second].all(fetched => fetched.exit_code == 0 or fetched == busy)
    expect seen.all(report => report.exit_code == 0)
    expect seen.map(report => last_minutes(report.stdout)).is_sorted()
    expect Publisher.take_pieces().size == 6
    expect_whole_course()
  })
}
