// A fake source command, and the course that it serves.
import io
import system
import tasks
import ./samples { contents, piece_size }

pub port Publisher {
  // The source's exit code and output.
  respond(name: Str, start: Int, length: Int) -> (u8, List<u8>)

  // How long a response is on its way.
  delay() -> Duration
}

// Plays the source command.
pub fn answer() -> u8 {
  [name, start, length] = Env.args() else panic("the source takes three arguments")
  (some(from), some(count)) = (start.to_int(), length.to_int()) else panic("not a range")
  (exit_code, output) = Publisher.respond(name, from, count)
  if Publisher.delay() > 0s { _ = tasks.sleep(Publisher.delay()) }
  io.write_stdout(output) catch _ { return 1 }
  exit_code
}

// `revisions` has every revision of each file, the current one last.
pub shared type FakePublisher {
  pub revisions: Map<Text, List<List<u8>>> = Map(),
  pub pieces: List<Text> = [],
  pub requests: List<Text> = [],
  pub unreachable: Set<Text> = Set(),
  pub lost_requests: List<Int> = [],
  pub answers_left: Int? = none,
  pub coming_revisions: List<ComingRevision> = [],
  pub fixed_revision: Int? = none,
  pub request_time: Duration = 0s,
}

pub data ComingRevision { answers_left: Int, name: Text, size: Size }

pub fn FakePublisher.publish(edit self, name: Str, size: Size) {
  edit revisions = @revisions.get_or_insert(name, [])
  revisions.push(contents(size, seed: name[0] + revisions.size))
}

pub fn FakePublisher.withdraw(edit self, name: Str) { _ = @revisions.swap_remove(name) }

pub fn FakePublisher.revise_after(edit self, answers: Int, name: Str, size: Size) {
  @coming_revisions.push(ComingRevision { answers_left: answers, name, size })
}

// From now on every answer names the first revision, whatever is published.
pub fn FakePublisher.stop_numbering_revisions(edit self) { @fixed_revision = 1 }

pub fn FakePublisher.lose_signal_after(edit self, answers: Int) { @answers_left = answers }

// So many requests get no answer, from this position in `requests` on.
pub fn FakePublisher.plan_tunnel(edit self, start: Int, length: Int) {
  for position in start..start + length { @lost_requests.push(position) }
}

pub fn FakePublisher.stop_answering_about(edit self, name: Str) { @unreachable.add(name) }

pub fn FakePublisher.answer_again_about(edit self, name: Str) { _ = @unreachable.swap_remove(name) }

pub fn FakePublisher.slow_down(edit self, request_time: Duration) { @request_time = request_time }

pub fn FakePublisher.regain_signal(edit self) { @answers_left = none }

pub fn FakePublisher.current(self, name: Str) -> List<u8> {
  @revisions.get(name)?.last() else panic("it isn't published")
}

// The pieces that were sent since the last call, each as a name and a number.
pub fn FakePublisher.take_pieces(edit self) -> List<Text> { replace(edit @pieces, []) }

// Every request since the last call, answered or not. One for no bytes is "NAME?".
pub fn FakePublisher.take_requests(edit self) -> List<Text> { replace(edit @requests, []) }

pub FakePublisher is Publisher {
  fn delay(self) -> Duration { @request_time }

  fn respond(edit self, name: Str, start: Int, length: Int) -> (u8, List<u8>) {
    @requests.push(if length == 0 { "{name}?" } else { "{name} {start / piece_size}" })
    if @unreachable.has(name) or @lost_requests.has(@requests.size - 1) { return (7, []) }
    if @answers_left is some(left) {
      if left == 0 { return (7, []) }
      @answers_left = left - 1
    }

    for coming in copy @coming_revisions {
      if coming.answers_left == 0 { @publish(coming.name, coming.size) }
    }

    for edit coming in @coming_revisions { coming.answers_left -= 1 }
    revision = @revisions.get(name)?.size else return (66, [])
    bytes = @current(name)
    if length > 0 { @pieces.push("{name} {start / piece_size}") }
    range = bytes[min(start, bytes.size)..min(start + length, bytes.size)]
    (0, concat(["{bytes.size} r{@fixed_revision else revision}\n", range]))
  }
}
