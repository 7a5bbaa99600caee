// Kills, power cuts and a failing disk.
import server/scenarios { power_loss, remove_file, write_file }
import ../main {
  contents_of, expect_honest_disk, expect_recovery, expect_whole_course, fetch_pieces, last_minutes,
  run_fetch, status, with_tool,
}
import ../publisher { FakePublisher, Publisher }

with Publisher = FakePublisher {}

test "a file that was complete when its fetch was killed is finished without signal"
    with scenarios {
  with_tool(() => {
    expect run_fetch().exit_code == 0
    write_file("home/partial/one", Publisher.current("one"))
    remove_file("home/finished/one")
    Publisher.lose_signal_after(0)
    expect run_fetch().exit_code == 1
    expect_whole_course()
  })
}

test "whatever fails, what was reported stays ready, and at most one piece is fetched twice"
    with scenarios {
  set_time_limit(120s)
  with_tool(() => {
    interrupted = simulate(() => run_fetch())
    if each(false, true) { power_loss() }
    expect_honest_disk()
    expect last_minutes(status().stdout) >= last_minutes(interrupted.stdout)

    expect_recovery()
    expect Publisher.take_pieces().size <= 7
  })
}

test "whatever fails, revisions aren't mixed, and the finished one isn't lost" with scenarios {
  set_time_limit(120s)
  with_tool(() => {
    _ = fetch_pieces(5)
    earlier = Publisher.current("one")
    Publisher.publish("one", 12_288)
    Publisher.publish("two", 5000)

    _ = simulate(() => run_fetch())
    expect_honest_disk()
    expect_recovery()
    expect contents_of("set-aside/1/one") == earlier
  })
}
