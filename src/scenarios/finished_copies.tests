// What becomes of a copy in finished/ that I put back, or that's in the way.
import server/scenarios {
  CommandResult, power_loss, read_file_bytes, remove_file, wait, write_file,
}
import ../main {
  CopyKind, contents_of, expect_whole_course, fetch_and_meanwhile, fetch_pieces, last_minutes,
  run_fetch, status, totals, with_tool,
}
import ../publisher { FakePublisher, Publisher }

with Publisher = FakePublisher {}

// An intact copy is where I put it, any other is set aside, and the lesson is there either way.
fn expect_judged(kind: CopyKind, mine: [u8]) {
  expect contents_of("finished/one")
    == if kind.is_intact { copy mine } else { Publisher.current("one") }
  expect read_file_bytes("home/set-aside/1/one") == if kind.is_intact { none } else { copy mine }
  expect read_file_bytes("home/partial/one") is none
  expect status().stdout.contains("finished/one: complete;")
}

test "an old partial copy that a backup brings back doesn't hide the finished file" with scenarios {
  with_tool(() => {
    _ = fetch_pieces(2)
    backup = contents_of("partial/one")
    expect run_fetch().exit_code == 0

    write_file("home/partial/one", backup)
    expect_whole_course()
    Publisher.lose_signal_after(0)
    expect run_fetch().stdout == totals([15])
    expect_whole_course()
  })
}

test "a lesson that I put back, or a halfway backup, doesn't stop the fetch" with scenarios {
  with_tool(() => {
    _ = fetch_pieces(2)
    is_backup = each(false, true)
    if is_backup {
      backup = ["partial/one", "records/one"].map(path => (path, contents_of(path)))
      expect run_fetch().exit_code == 0
      for (path, bytes) in backup { write_file("home/{path}", bytes) }
    } else {
      write_file("home/finished/one", Publisher.current("one"))
    }

    expect status().stdout.contains("partial/one: bytes 0-4095 of 12288; 3:20 of 10:00 ready\n")
    minutes: List<Int> = if is_backup { [3, 6, 15] } else { [3, 6, 10, 14, 15] }
    expect run_fetch() == CommandResult { stdout: totals(minutes) }
    expect read_file_bytes("home/partial/one") is none
    expect_whole_course()
  })
}

test "whatever copy I put back, the fetch goes on from its pieces, and then judges the copy"
    with scenarios {
  set_time_limit(120s)
  with_tool(() => {
    had = fetch_pieces(each(2, 3))
    wait(1s)
    kind = each(CopyKind.all)
    var missing: List<Text> = ["one 0", "one 1", "one 2", "two 0", "two 1"]
    missing.retain(piece => not had.has(piece))
    match each("as it was", "restored", "revised", "deleted") {
      "restored" => write_file("home/partial/one", contents_of("partial/one"))
      "revised" => {
        Publisher.publish("one", 12_288)
        missing = missing[..1] + had[1..] + missing[1..]  // The piece that tells of it is kept.
      }
      "deleted" => {
        remove_file("home/partial/one")
        if kind is :changed_early { missing.insert(0, "one 0") }
        if kind is :empty { missing = had[1..] + missing }
      }
      else => {}
    }

    mine = kind.of(Publisher.current("one"))
    write_file("home/finished/one", mine)
    expect last_minutes(status().stdout) < 10

    expect run_fetch().exit_code == 0
    expect Publisher.take_pieces() == missing
    expect_judged(kind, mine)
  })
}

test "whatever fails, a copy that I put back is judged, and no piece is lost" with scenarios {
  set_time_limit(120s)
  with_tool(() => {
    _ = fetch_pieces(3)
    kind = each(CopyKind.exact, CopyKind.changed_late)
    mine = kind.of(Publisher.current("one"))
    write_file("home/finished/one", mine)

    interrupted = simulate(() => run_fetch())
    power_loss()
    expect last_minutes(status().stdout) >= last_minutes(interrupted.stdout)
    expect run_fetch().exit_code == 0
    expect Publisher.take_pieces().size <= 4
    expect_judged(kind, mine)
  })
}

test "at whatever moment I put a lesson back, the fetch does the rest" with scenarios {
  set_time_limit(120s)
  with_tool(() => {
    _ = fetch_pieces(3)
    (fetched, _) = fetch_and_meanwhile(
      max_operations: 300,
      act: () => write_file("home/finished/one", Publisher.current("one")),
    )

    expect fetched.exit_code == 0 and Publisher.take_pieces() == ["one 2", "two 0", "two 1"]
    expect_whole_course()
  })
}

test "my notes in set-aside/1 don't keep a revised lesson from being fetched" with scenarios {
  with_tool(() => {
    expect run_fetch().exit_code == 0
    write_file("home/set-aside/1", "my notes")
    earlier = Publisher.current("one")
    Publisher.publish("one", 4)
    expect run_fetch() == CommandResult {
      stdout: totals([15, 0, 15]),
      stderr: """
        "one": revised, so it starts again
        "one": the earlier copy is now in set-aside/2

        """,
    }

    expect contents_of("set-aside/1") == "my notes".bytes
    expect contents_of("set-aside/2/one") == earlier
    expect_whole_course()
  })
}
