// A symbolic link in place of a partial file.
import file_details
import io
import server/scenarios { CommandResult, main_host, read_file_bytes, run_command, write_file }
import ../main {
  bookmark_at, contents_of, fetch_and_meanwhile, fetch_command, fetch_pieces, fetch_until_request,
  ignoring, last_minutes, run_fetch, status, totals, with_tool,
}
import ../publisher { FakePublisher, Publisher }

with Publisher = FakePublisher {}

const link_message = "lessons: \"home/partial/one\": it's a symbolic link, which isn't followed\n"

// Renames partial/one to one.mp3, as for a player, and leaves a link in its place.
fn link_partial(target: Path = "one.mp3") {
  main_host().run_function(() => {
    io.rename("home/partial/one", "home/partial/one.mp3")
    file_details.make_symlink(target, "home/partial/one")
  })
}

// The link leads to its file, nowhere, out of partial/ or to itself.
fn link_partial_somewhere() {
  targets: List<Path> = ["one.mp3", "gone", "../finished/sheet", "one"]
  link_partial(targets[each(0..targets.size)])
}

fn is_link(path: Path) -> Bool {
  main_host().run_function(() => io.stat_no_follow(path)?.kind == :link)
}

fn position_of(request: Text, requests: [Text]) -> Int {
  requests.find(request) else panic("it isn't one of them")
}

test "a link in place of a partial file stops a fetch and the status" with scenarios {
  with_tool(() => {
    fetched = if each(false, true) {
      _ = fetch_pieces(2)
      link_partial()
      run_fetch()
    } else {
      fetching = fetch_until_request(3)
      link_partial()
      exit_code = fetching.wait_for_exit(1m) else panic("it's still running")
      CommandResult { exit_code, stdout: fetching.stdout(), stderr: fetching.stderr() }
    }

    expect fetched.exit_code == 3 and fetched.stderr == link_message
    expect last_minutes(fetched.stdout) <= 3
    expect status() == CommandResult { exit_code: 3, stderr: link_message }
    expect is_link("home/partial/one") and not is_link("home/finished/one")
  })
}

test "wherever a link leads, every command stops and leaves it, unless its file is behind me"
    with scenarios {
  set_time_limit(120s)
  with_tool(() => {
    _ = fetch_pieces(each(2, 4))
    if read_file_bytes("home/partial/one") is none { write_file("home/partial/one", "a backup") }
    target = contents_of("partial/one")
    link_partial_somewhere()
    for command in [
      fetch_command,
      "{fetch_command} --recheck {ignoring}",
      "status course home",
      "bookmark course home one 0:01",
    ] {
      expect run_command(command) == CommandResult { exit_code: 3, stderr: link_message }
    }

    expect bookmark_at("one end") == CommandResult { stdout: totals([0]) }
    expect run_fetch() == CommandResult { stdout: totals([0, 4, 5]) }
    expect is_link("home/partial/one") and contents_of("partial/one.mp3") == target
  })
}

test "a link that appears during a request is left as it is, whatever the answer" with scenarios {
  set_time_limit(120s)
  with_tool(() => {
    piece = each("one 1", "one 2")
    var requests: List<Text> = ["sheet 0", "one 0", "one 1", "one 2"]
    match each("nothing", "revision", "copy") {
      "revision" => Publisher.revise_after(position_of(piece, requests), "one", 12_288)
      "copy" => {
        _ = fetch_pieces(2)
        requests = ["one 1", "sheet?", "one 2"]  // It resumes, and checks the finished worksheet.
        write_file("home/finished/one", Publisher.current("one"))
      }
      else => {}
    }

    finished = read_file_bytes("home/finished/one")
    fetching = fetch_until_request(position_of(piece, requests) + 1)
    expect Publisher.requests.last() == piece
    target = contents_of("partial/one")
    link_partial_somewhere()
    is_behind = each(false, true)
    if is_behind { expect bookmark_at("one end").exit_code == 0 }

    expect fetching.wait_for_exit(1m) == if is_behind { 0 } else { 3 }
    expect fetching.stderr() == if is_behind { "" } else { link_message }
    expect is_link("home/partial/one") and contents_of("partial/one.mp3") == target
    expect read_file_bytes("home/finished/one") == finished and not is_link("home/finished/one")
  })
}

test "at whatever moment a link appears, its lesson isn't called ready" with scenarios {
  set_time_limit(120s)
  with_tool(() => {
    _ = fetch_pieces(3)
    (fetched, is_linked) = fetch_and_meanwhile(max_operations: 300, act: () => {
      is_partial = read_file_bytes("home/partial/one") is not none
      if is_partial { link_partial() }
      is_partial
    })

    if is_linked != true { return }
    expect fetched.exit_code == 3 and last_minutes(fetched.stdout) <= 6

    // No look can see a link that comes in the instant of the move itself.
    place = if is_link("home/partial/one") { "partial" } else { "finished" }
    expect is_link("home/{place}/one") and fetched.stderr == link_message.replace("partial", place)
    expect contents_of("partial/one.mp3").starts_with(Publisher.current("one")[..8192])
  })
}
