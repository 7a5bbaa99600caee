// Passing over a file that the source refuses, and asking for it again.
import server/scenarios { CommandResult, run_command, start_command, wait }
import ../main {
  contents_of, list_abc, names, patient_fetch, run_fetch, status, take_requests, totals, with_tool,
}
import ../publisher { FakePublisher, Publisher }

with Publisher = FakePublisher {}

test "a refused lesson holds up neither a later one nor a revision" with scenarios {
  with_tool(() => {
    list_abc()
    Publisher.stop_answering_about("b")
    first = run_command(patient_fetch(3s))
    expect first.exit_code == 1 and first.stdout == totals([0, 1])
    expect status() == CommandResult {
      stdout: """
        finished/a: complete; 1:00 of 1:00 ready
        b: not started; 0:00 of 2:00 ready
        finished/c: complete; 0:00 of 4:00 ready
        1 minute ready

        """,
    }

    expect first.stderr == """
      "b": no answer from the source: "exit code 7"
      "b": passed over for now, since the source seems to refuse it: "exit code 7"
      stopping for now; the next fetch goes on from here

      """

    Publisher.publish("a", 4096)
    second = run_command(patient_fetch(3s))
    expect second.exit_code == 1 and second.stderr.contains("\"a\": revised")
    expect second.stdout == totals([1, 0, 1])
  })
}

test "whichever file is refused, from any start, the others are brought up to date" with scenarios {
  set_time_limit(120s)
  with_tool(() => {
    Publisher.lose_signal_after(each(0..=6))
    _ = run_fetch()
    Publisher.regain_signal()

    position = each(0..names.size)
    refused = names[position]
    before = status().stdout.lines()[position].cut(';').0
    Publisher.stop_answering_about(refused)
    others = names.filter(name => name != refused)
    for name in others {
      if each(false, true) { Publisher.publish(name, 9000) }
    }

    expect start_command(patient_fetch(10s)).wait_for_exit(16s) == 1
    for name in others {
      expect contents_of("finished/{name}") == Publisher.current(name)
    }

    expect status().stdout.lines()[position].cut(';').0 == before
  })
}

test "exit code 66 answers a probe, and nothing more is made of it" with scenarios {
  with_tool(() => {
    list_abc()
    Publisher.stop_answering_about("a")
    Publisher.withdraw("b")
    Publisher.revise_after(1, "b", 100)
    fetched = run_command(patient_fetch(1s))
    expect fetched.exit_code == 1 and not fetched.stderr.contains("left for another time")
    expect take_requests() == "a 0, b?, a 0, b 0, a 0, c 0, a 0, a 0"
  })
}

test "a passed-over lesson that's answered has its place again, and a fresh count" with scenarios {
  with_tool(() => {
    list_abc(b: 3, c: 5)
    for request in [1, 3, 5, 9, 11] { Publisher.plan_tunnel(request, 1) }
    fetched = run_command(patient_fetch(1s))  // That leaves no time for a pause.
    expect fetched.exit_code == 0 and fetched.stderr.count("passed over") == 1
    expect take_requests()
      == "a 0, b 0, a?, b 0, c 0, b 0, c 1, c 2, b 0, b 1, c?, b 1, c 3, b 1, b 2, c 4"
  })
}

test "a lesson that's refused until the next is finished completes the course" with scenarios {
  with_tool(() => {
    list_abc()
    for request in [1, 3] { Publisher.plan_tunnel(request, 1) }
    expect run_command(patient_fetch(3s)) == CommandResult {
      stdout: totals([0, 1, 7]),
      stderr: """
        "b": no answer from the source: "exit code 7"
        "b": passed over for now, since the source seems to refuse it: "exit code 7"

        """,
    }
  })
}

test "with nothing else to fetch, each passed-over file is asked for every two seconds"
    with scenarios {
  with_tool(() => {
    list_abc()
    for name in ["b", "c"] { Publisher.stop_answering_about(name) }
    fetching = start_command(patient_fetch(1m))
    wait(3s)
    expect take_requests() == "a 0, b 0, a?, b 0, c 0, b?, c 0, a?, c 0, b 0"
    wait(4s)
    expect take_requests() == "b 0, c 0, b 0, c 0"

    Publisher.withdraw("b")
    for name in ["b", "c"] { Publisher.answer_again_about(name) }
    expect fetching.wait_for_exit(2s) == 1
    expect take_requests() == "b 0, c 0"
    expect contents_of("finished/c") == Publisher.current("c")
  })
}

test "a check that was put off takes turns with a passed-over file" with scenarios {
  with_tool(() => {
    list_abc()
    Publisher.stop_answering_about("b")
    expect run_command(patient_fetch(1s)).exit_code == 1
    _ = take_requests()

    Publisher.stop_answering_about("c")
    Publisher.publish("c", 100)
    fetching = start_command(patient_fetch(10s))
    wait(5s)
    expect take_requests() == "b 0, a?, b 0, a?, c?, b 0, c?, b 0, c?"
    Publisher.answer_again_about("c")
    expect fetching.wait_for_exit(15s) == 1
    expect contents_of("finished/c") == Publisher.current("c")
  })
}
