// Noticing that a file has been revised, and starting it again.
import server/scenarios { CommandResult, read_file_bytes, run_command }
import ../main { contents_of, expect_whole_course, fetch_pieces, run_fetch, totals, with_tool }
import ../publisher { FakePublisher, Publisher }

with Publisher = FakePublisher {}

test "a lesson that's revised partway through starts again" with scenarios {
  with_tool(() => {
    Publisher.revise_after(3, "one", each(12_288, 20_000, 9000, 10))
    fetched = run_fetch()
    expect fetched.exit_code == 0 and fetched.stderr == "\"one\": revised, so it starts again\n"
    expect_whole_course()
  })
}

test "a new size is a new revision, even under the same name" with scenarios {
  with_tool(() => {
    Publisher.stop_numbering_revisions()
    is_finished = each(true, false)
    if is_finished { expect run_fetch().exit_code == 0 } else { _ = fetch_pieces(2) }

    earlier = Publisher.current("one")
    Publisher.publish("one", each(12_287, 12_289, 4096))
    fetched = run_fetch()
    expect fetched.exit_code == 0
    expect fetched.stderr.starts_with("\"one\": revised, so it starts again\n")
    expect read_file_bytes("home/set-aside/1/one") == if is_finished { earlier } else { none }
    expect_whole_course()
  })
}

test "a finished file that's been revised is fetched again, and the old one is kept"
    with scenarios {
  with_tool(() => {
    expect run_fetch().exit_code == 0
    _ = Publisher.take_pieces()
    expect run_fetch() == CommandResult { stdout: totals([15]) }
    expect Publisher.take_pieces() == []

    earlier = Publisher.current("one")
    Publisher.publish("one", 12_288)
    fetched = run_fetch()
    expect fetched.exit_code == 0
    expect fetched.stdout.starts_with(totals([15, 0, 3]))
    expect Publisher.take_pieces() == ["one 0", "one 1", "one 2"]
    expect contents_of("set-aside/1/one") == earlier
    expect_whole_course()
  })
}

test "a revised worksheet goes ahead of the rest of a later lesson" with scenarios {
  with_tool(() => {
    _ = fetch_pieces(4)
    Publisher.publish("sheet", 200)
    expect run_fetch().exit_code == 0
    expect Publisher.take_pieces() == ["two 0", "sheet 0", "two 1"]
    expect_whole_course()
  })
}

test "each finished file is checked once, after a piece, and an unfinished one isn't"
    with scenarios {
  with_tool(() => {
    Publisher.publish("two", 16_384)
    _ = fetch_pieces(5)
    expect run_fetch().exit_code == 0
    expect Publisher.take_requests() == ["two 1", "sheet?", "two 2", "one?", "two 3"]
  })
}

test "a check that gets no answer holds up no piece, and isn't forgotten" with scenarios {
  with_tool(() => {
    _ = fetch_pieces(1)
    Publisher.stop_answering_about("sheet")
    expect run_command("fetch course home --source get --patience 10s").exit_code == 1
    expect Publisher.take_requests().last() == "sheet?"
    expect_whole_course()
  })
}

test "a file that's revised at every request is left unfinished" with scenarios {
  with_tool(() => {
    for answers in 0..20 { Publisher.revise_after(answers, "one", 12_288) }
    fetched = run_fetch()
    expect fetched.exit_code == 1 and fetched.stderr.ends_with("since it keeps being revised\n")
    expect read_file_bytes("home/finished/one") is none
    expect contents_of("finished/two") == Publisher.current("two")
  })
}

test "a file is left for another time at its third revision, unless that completes it"
    with scenarios {
  with_tool(() => {
    (revisions, last_size, exit_code) = each((2, 12_288, 0), (3, 12_288, 1), (3, 0, 0))
    for answers in 2..=revisions { Publisher.revise_after(answers, "one", 12_288) }
    Publisher.revise_after(revisions + 1, "one", Size(last_size))
    expect run_fetch().exit_code == exit_code
    expect read_file_bytes("home/finished/one")
      == if exit_code == 0 { Publisher.current("one") } else { none }
  })
}
