// Stored pieces that are changed or deleted, between fetches or during one.
import server/scenarios {
  CommandResult, power_loss, read_file_bytes, remove_file, run_command, wait, write_file,
}
import ../main {
  contents_of, expect_recovery, expect_whole_course, fetch_and_meanwhile, fetch_pieces, rot,
  run_fetch, status, take_requests, totals, with_tool,
}
import ../publisher { FakePublisher, Publisher }

with Publisher = FakePublisher {}

test "only what was damaged or deleted is fetched again" with scenarios {
  with_tool(() => {
    expect run_fetch().exit_code == 0
    var damaged = Publisher.current("one")
    damaged[5000] = 0
    write_file("home/finished/one", damaged)
    remove_file("home/finished/two")
    expect status().stdout.ends_with("\n3 minutes ready\n")

    _ = Publisher.take_pieces()
    expect run_fetch().exit_code == 0
    expect Publisher.take_pieces() == ["one 1", "two 0", "two 1"]
    expect contents_of("set-aside/1/one") == damaged
    expect_whole_course()
  })
}

test "whatever fails while a changed file is mended, the changed one is kept" with scenarios {
  set_time_limit(120s)
  with_tool(() => {
    expect run_fetch().exit_code == 0
    var changed = Publisher.current("one")
    changed[5000] = 0
    write_file("home/finished/one", changed)
    _ = Publisher.take_pieces()

    _ = simulate(() => run_fetch())
    expect_recovery()
    expect Publisher.take_pieces().all(piece => piece == "one 1")
    expect contents_of("set-aside/1/one") == changed
  })
}

test "whatever fails, a piece that was reported as damaged never counts again" with scenarios {
  set_time_limit(120s)
  with_tool(() => {
    Publisher.publish("one", 16_384)
    (answers, path) =
      each((3, "home/partial/one"), (4, "home/partial/one"), (5, "home/finished/one"))
    Publisher.lose_signal_after(answers)
    expect run_fetch().exit_code == 1
    before = status()
    rot(path)
    expect status() == before

    interrupted = simulate(() => run_fetch("--recheck"))
    if not interrupted.stderr.contains("will be fetched again") { return }
    power_loss()
    expect status().stdout.ends_with("\n2 minutes ready\n")
    Publisher.regain_signal()
    expect_recovery()
  })
}

test "a change that's made while a finished file is rechecked isn't overlooked" with scenarios {
  set_time_limit(120s)
  with_tool(() => {
    expect run_fetch().exit_code == 0
    Publisher.lose_signal_after(0)
    var changed = Publisher.current("one") + "my notes".bytes
    write_file("home/finished/one", changed)

    changed[0] = 0
    (_, change) = fetch_and_meanwhile(max_operations: 120, act: () => {
      wait(1s)
      write_file("home/finished/one", changed)
    })

    if change is not none { expect status().stdout.ends_with("\n0 minutes ready\n") }
  })
}

test "whenever another program writes in a partial file, the finished lesson is the real one"
    with scenarios {
  set_time_limit(120s)
  with_tool(() => {
    _ = fetch_pieces(3)

    (fetched, _) = fetch_and_meanwhile(max_operations: 260, act: () => {
      wait(1s)
      var tagged = read_file_bytes("home/partial/one") else return
      tagged[0] = 0
      write_file("home/partial/one", tagged)
    })

    expect fetched.exit_code == 0 or fetched.stderr.contains("home/partial/one")
    expect run_fetch().exit_code == 0
    expect_whole_course()
  })
}

test "a late worksheet, an empty lesson, my notes and a withdrawn file each count as they should"
    with scenarios {
  with_tool(() => {
    write_file(
      "course",
      `
        {"lessons": [
          {"file": "a", "seconds": 90, "worksheets": ["w"]},
          {"file": "e", "seconds": 600},
          {"file": "b", "seconds": 30}
        ]}
        `,
    )
    for (name, size) in [("a", 12_288), ("e", 0), ("b", 4)] { Publisher.publish(name, Size(size)) }
    first = run_fetch()
    expect first.exit_code == 1 and first.stdout == totals([0])
    expect first.stderr.contains("left for another time")

    Publisher.publish("w", 4)
    expect run_fetch() == CommandResult { stdout: totals([0, 2]) }

    lesson = Publisher.current("a")
    write_file("home/finished/a", concat([lesson[..4096], "my notes", lesson[4104..]]))
    write_file("home/bookmark", "my notes\n")
    expect status() == CommandResult {
      stdout: """
        finished/w: complete
        finished/a: bytes 0-4095, 8192-12287 of 12288; 0:30 of 1:30 ready
        finished/e: complete; 0:00 of 10:00 ready
        finished/b: complete; 0:00 of 0:30 ready
        0 minutes ready

        """,
      stderr: "the bookmark is damaged, so it's ignored\n",
    }

    Publisher.withdraw("b")
    _ = take_requests()
    mended = run_command("fetch course home --source get --patience 0s")
    expect mended.exit_code == 1 and mended.stdout == totals([0, 2])
    expect mended.stderr.contains("set-aside/1") and take_requests() == "a 1, w?, e?, b?"
  })
}
