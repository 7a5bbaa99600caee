// Waiting out a tunnel, with probes, until the patience runs out.
import server/scenarios { CommandResult, run_command, start_command, wait, write_file }
import ../main {
  expect_whole_course, list_abc, patient_fetch, run_fetch, status, take_requests, totals, with_tool,
}
import ../publisher { FakePublisher, Publisher }

with Publisher = FakePublisher {}

test "a fetch waits out a tunnel, and says so once" with scenarios {
  with_tool(() => {
    Publisher.lose_signal_after(2)
    fetching = start_command("fetch course home --source get --piece-kib 4")
    wait(1m)
    expect fetching.exit_code() is none and status().stdout.ends_with("\n3 minutes ready\n")
    expect run_fetch()
      == CommandResult { exit_code: 3, stderr: "lessons: another fetch is using the folder\n" }

    Publisher.regain_signal()
    expect fetching.wait_for_exit(3s) == 0
    expect fetching.stderr() == "\"one\": no answer from the source: \"exit code 7\"\n"
    expect Publisher.take_pieces() == ["sheet 0", "one 0", "one 1", "one 2", "two 0", "two 1"]
    expect_whole_course()
  })
}

test "wherever a tunnel begins and ends, the pieces arrive in study order" with scenarios {
  set_time_limit(120s)
  with_tool(() => {
    Publisher.plan_tunnel(each(0..6), each(1..=7))
    fetched = run_command(patient_fetch(1m))
    expect fetched.exit_code == 0 and not fetched.stderr.contains("passed over")
    expect Publisher.take_pieces() == ["sheet 0", "one 0", "one 1", "one 2", "two 0", "two 1"]
  })
}

test "a tunnel that ends at a probe passes nothing over" with scenarios {
  with_tool(() => {
    list_abc()
    Publisher.plan_tunnel(0, 3)
    expect run_command(patient_fetch(8s)) == CommandResult {
      stdout: totals([0, 1, 3, 7]),
      stderr: "\"a\": no answer from the source: \"exit code 7\"\n",
    }

    expect take_requests() == "a 0, b?, a 0, c?, a 0, b 0, c 0"
  })
}

test "a fetch stops when its patience runs out" with scenarios {
  with_tool(() => {
    Publisher.lose_signal_after(0)
    fetching = start_command("fetch course home --source get --patience 20s")
    wait(19s)
    expect fetching.exit_code() is none
    expect fetching.wait_for_exit(4s) == 1
  })
}

test "patience is half an hour, with a piece and a probe every two seconds" with scenarios {
  set_time_limit(120s)
  with_tool(() => {
    Publisher.lose_signal_after(0)
    fetching = start_command("fetch course home --source get")
    wait(21s)
    probes: List<Text> = ["one?", "two?"]
    expect Publisher.take_requests()
      == List.filled_by(22, at => if at % 2 == 0 { Text("sheet 0") } else { probes[at / 2 % 2] })
    wait(29m + 35s)
    expect fetching.exit_code() is none
    expect fetching.wait_for_exit(10s) == 1
  })
}

test "an answer between two tunnels renews the patience" with scenarios {
  with_tool(() => {
    Publisher.lose_signal_after(0)
    fetching = start_command(patient_fetch(20s))
    for _ in 0..3 {
      wait(15s)
      Publisher.lose_signal_after(1)
    }

    wait(15s)
    Publisher.regain_signal()
    expect fetching.wait_for_exit(3s) == 0
    expect_whole_course()
  })
}

test "an answered probe doesn't renew the patience" with scenarios {
  with_tool(() => {
    list_abc()
    Publisher.stop_answering_about("c")
    Publisher.lose_signal_after(2)
    fetching = start_command(patient_fetch(20s))
    wait(15s)
    Publisher.regain_signal()
    expect fetching.wait_for_exit(8s) == 1
    expect fetching.stderr().contains("\"c\": passed over")
  })
}

test "there's no probe without patience, or without another file" with scenarios {
  with_tool(() => {
    Publisher.stop_answering_about("one")
    expect run_fetch().exit_code == 1
    expect take_requests() == "sheet 0, one 0"

    write_file("course", `{"lessons": [{"file": "one", "seconds": 60}]}`)
    expect run_command(patient_fetch(3s)).exit_code == 1
    expect take_requests() == "one 0, one 0, one 0"
  })
}
