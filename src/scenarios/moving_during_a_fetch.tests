// A bookmark that changes while a fetch runs.
import server/scenarios { main_host, read_file, remove_file, wait, write_file }
import ../main {
  bookmark_at, contents_of, course_list, fetch_and_meanwhile, fetch_pieces, fetch_until_request,
  list_abc, run_fetch, take_requests, totals, with_tool,
}
import ../publisher { FakePublisher, Publisher }

with Publisher = FakePublisher {}

test "a fetch follows my bookmark forward and back, and prints each new total" with scenarios {
  with_tool(() => {
    list_abc(a: 2, b: 2, c: 2)
    fetching = fetch_until_request(1)
    expect bookmark_at("c 1:00").stdout == totals([0])
    wait(20s)
    expect take_requests() == "a 0, c 0, c 1"
    expect bookmark_at("a 0:00").stdout == totals([0])
    expect fetching.wait_for_exit(1m) == 0
    expect take_requests() == "a 1, b 0, b 1"
    expect fetching.stdout() == totals([0, 1, 0, 1, 2, 7]) and fetching.stderr() == ""
  })
}

test "even in a tunnel, no request follows about a file that's behind me" with scenarios {
  with_tool(() => {
    list_abc()
    Publisher.lose_signal_after(1)
    fetching = fetch_until_request(each(2..=5))
    expect bookmark_at("b end").exit_code == 0
    _ = take_requests()
    wait(1m)
    expect Set.of(Publisher.take_requests()).keys() == ["c 0"]
    expect fetching.stdout() == totals([0, 1, 0])

    expect bookmark_at("a 0:00").exit_code == 0
    wait(15s)
    expect fetching.stdout() == totals([0, 1, 0, 1])
    Publisher.regain_signal()
    expect fetching.wait_for_exit(2m) == 0
    expect Publisher.take_pieces() == ["a 0", "b 0", "c 0"]
  })
}

test "a file that's missing, refused or unchecked doesn't fail a fetch once it's behind me"
    with scenarios {
  with_tool(() => {
    list_abc()
    if each(false, true) { expect run_fetch().exit_code == 0 }
    Publisher.withdraw("a")
    Publisher.stop_answering_about("b")
    fetching = fetch_until_request(each(2..=7))
    expect bookmark_at("b end").exit_code == 0
    _ = take_requests()
    expect fetching.wait_for_exit(30s) == 0
    expect Publisher.take_requests().all(request => request.starts_with("c"))
    expect fetching.stdout().ends_with(totals([4]))
  })
}

test "a fetch that's out of patience succeeds if I've just moved past all that it lacks"
    with scenarios {
  with_tool(() => {
    list_abc()
    Publisher.lose_signal_after(0)
    (requests, patience) = each((1, 0s), (2, 15s))
    fetching = fetch_until_request(requests, patience)
    (place, exit_code) = each(("c end", 0), ("b end", 1))
    expect bookmark_at(place).exit_code == 0
    expect fetching.wait_for_exit(10s) == exit_code
    expect fetching.stderr().contains("stopping for now") == (exit_code == 1)
    expect Publisher.requests.size == requests
  })
}

test "files that are needed again are mended, and checked for revisions in order" with scenarios {
  with_tool(() => {
    list_abc(a: 2)
    expect run_fetch().exit_code == 0
    expect bookmark_at("a end").exit_code == 0
    write_file("home/finished/a", Publisher.current("a")[..4096])
    expect bookmark_at("c 0:00").exit_code == 0
    Publisher.publish("b", 100)
    Publisher.plan_tunnel(0, 1)

    fetching = fetch_until_request(1)
    expect bookmark_at("a 0:00").exit_code == 0
    expect fetching.wait_for_exit(1m) == 0
    expect take_requests() == "c?, a 1, b?, b 0, c?"
    expect fetching.stdout() == totals([4, 0, 7, 1, 7])
    for name in ["a", "b"] {
      expect contents_of("finished/{name}") == Publisher.current(name)
    }
  })
}

test "a file that was passed over or left for another time starts afresh when I move back"
    with scenarios {
  with_tool(() => {
    list_abc(c: 9)
    Publisher.withdraw("a")
    Publisher.stop_answering_about("b")
    fetching = fetch_until_request(7)
    expect take_requests() == "a 0, b 0, a?, b 0, c 0, b 0, c 1"
    expect bookmark_at("c 0:00").exit_code == 0
    wait(30s)
    expect take_requests() == "c 2, c 3, c 4"

    Publisher.publish("a", 100)
    Publisher.answer_again_about("b")
    expect bookmark_at("a 0:00").exit_code == 0
    expect fetching.wait_for_exit(2m) == 0
    expect take_requests() == "a 0, b 0, c 5, c 6, c 7, c 8"
  })
}

test "a bookmark that's damaged during a fetch gets one warning, and counts as none"
    with scenarios {
  with_tool(() => {
    list_abc()
    expect bookmark_at("b 0:00").exit_code == 0
    fetching = fetch_until_request(1)
    write_file("home/bookmark", "")
    expect fetching.wait_for_exit(1m) == 0
    expect take_requests() == "b 0, a 0, c 0"
    expect fetching.stderr() == "the bookmark is damaged, so it's ignored\n"
  })
}

test "a running fetch doesn't read the list again, even for a new bookmark" with scenarios {
  with_tool(() => {
    list_abc()
    fetching = fetch_until_request(1)
    write_file("course", course_list)
    expect bookmark_at("two 0:00").exit_code == 0
    expect fetching.wait_for_exit(1m) == 0
    expect take_requests() == "a 0, b 0, c 0"
    expect fetching.stderr()
      == "\"two\": not a lesson in the list, so the bookmark there is ignored\n"
  })
}

test "a file may be deleted or written in while its piece is on its way, once it's behind me"
    with scenarios {
  with_tool(() => {
    list_abc(a: 3)
    fetching = fetch_until_request(each(2, 3))
    expect bookmark_at("a end").exit_code == 0
    notes: Text? = each(none, "my notes")
    if notes is some(text) {
      write_file("home/partial/a", text)
    } else {
      remove_file("home/partial/a")
    }

    _ = take_requests()
    expect fetching.wait_for_exit(1m) == 0 and fetching.stderr() == ""
    expect take_requests() == "b 0, c 0" and fetching.stdout().ends_with(totals([0, 2, 6]))
    expect read_file("home/partial/a") == notes and read_file("home/finished/a") is none
  })
}

test "files that I delete are fetched again, though I'm back before the fetch sees me move"
    with scenarios {
  with_tool(() => {
    list_abc(b: 3)
    expect bookmark_at("a 0:00").exit_code == 0
    fetching = fetch_until_request(3)
    expect bookmark_at("b end").exit_code == 0
    remove_file(each("home/finished/a", "home/partial/b"))
    expect bookmark_at("a 0:00").exit_code == 0
    expect fetching.wait_for_exit(1m) == 0
    for name in ["a", "b", "c"] {
      expect contents_of("finished/{name}") == Publisher.current(name)
    }
  })
}

test "a failing disk stops a fetch, even as the bookmark moves" with scenarios {
  with_tool(() => {
    list_abc(a: 3)
    fetching = fetch_until_request(2)
    expect bookmark_at("a end").exit_code == 0
    main_host().edit_disk(disk => { disk.failing_syncs = 1 })
    expect fetching.wait_for_exit(10s) == 3
  })
}

test "at whatever moment I move on and delete what's behind me, the fetch does the rest"
    with scenarios {
  set_time_limit(120s)
  with_tool(() => {
    _ = fetch_pieces(3)
    write_file("home/finished/sheet", "my answers")

    (fetched, move) = fetch_and_meanwhile("--recheck", max_operations: 500, act: () => {
      expect bookmark_at("one end").exit_code == 0
      for path in ["partial/one", "finished/one", "partial/sheet", "finished/sheet"] {
        remove_file("home/{path}")
      }

      _ = take_requests()
    })

    expect fetched.exit_code == 0
    expect contents_of("finished/two") == Publisher.current("two")

    // Only a request that it had already decided on can be about another file.
    if move is not none {
      for position, request in Publisher.take_requests() {
        expect position == 0 or request.starts_with("two")
      }
    }
  })
}
