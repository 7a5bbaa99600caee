// Which files the source refuses, and when to ask for them again.
//
// A refusal looks like a tunnel. To tell them apart, a piece that gets no answer is followed by a
// probe: a request about another file, for no bytes. If that's answered and the piece still isn't,
// its file is passed over.
import ./course { FileName, Lesson }
import ./study { Stock }

pub const retry_pause = 2s

const max_interval = 64

// A passed-over file waits for `interval` pieces of other files, with `pieces_left` still to come.
pub data Retry { interval: Int, pieces_left: Int }
  where 1 <= interval <= max_interval and 0 <= pieces_left <= interval

// - `files`: all that aren't behind the learner, in order.
// - `turn`: the position of the next one to probe.
// - `suspect`: a file whose piece has just had no answer, though the probe had one.
// - `this_round`: the passed-over files that were asked for since the last piece or pause.
// - `refused_at`: when the last of those requests failed.
// - `reported`: the files that the learner has been told of, even if they've been answered since.
pub type Refusals {
  pub readonly files: List<FileName>,
  turn: Size = 0,
  pub readonly suspect: FileName? = none,
  pub readonly passed_over: Map<Text, Retry> = Map(),
  this_round: Set<Text> = Set(),
  refused_at: MonotonicTime? = none,
  reported: Set<Text> = Set(),
}

pub fn Refusals.new(take files: List<FileName>) -> Refusals { Refusals { files } }

// Goes on with just these files, when the bookmark has moved.
pub fn Refusals.keep_to(edit self, take files: List<FileName>) {
  claim @files == files

  if files == @files { return }

  kept = Set.of(files)
  @passed_over.retain((name, _) => kept.has(name))
  @reported.retain(name => kept.has(name))
  if @suspect is some(name) and not kept.has(name) { @suspect = none }
  @files = files
  @turn = 0
}

// The file to fetch from next: a passed-over one that's due, or else the first of the others.
pub fn Refusals.next_file(
  self,
  stock: Stock,
  lessons: [Lesson],
  left_for_another_time: Set<Text>,
) -> FileName? {
  claim if result is some(file) { stock.wants(file, left_for_another_time) }
  claim if result is some(file) {
    @files.has(file) or any lesson in lessons { lesson.file == file or lesson.worksheets.has(file) }
  }

  claim if @passed_over.is_empty() { result == stock.next_file(lessons, left_for_another_time) }

  // The others keep their order, and only give way to a file that has waited for its pieces.
  claim if not @passed_over.is_empty() {
    first_other = stock.next_file(lessons, @skipped(left_for_another_time))
    result == first_other
      or (result is some(file)
        and @passed_over.get(file) is some(retry)
        and (retry.pieces_left == 0 or first_other is none))
  }

  if @passed_over.is_empty() { return stock.next_file(lessons, left_for_another_time) }
  other = stock.next_file(lessons, @skipped(left_for_another_time))
  for file in @files {
    retry = @passed_over.get(file) else continue
    is_due = retry.pieces_left == 0 or (other is none and not @this_round.has(file))
    if is_due and stock.wants(file, left_for_another_time) { return file }
  }

  other
}

fn Refusals.skipped(self, left_for_another_time: Set<Text>) -> Set<Text> {
  claim every file: Text {
    result.has(file) == (@passed_over.has(file) or left_for_another_time.has(file))
  }

  Set.of(@passed_over.keys()).union(left_for_another_time)
}

// The file to probe after a piece of `silent` got no answer, if the course has another.
pub fn Refusals.next_probe(edit self, silent: FileName) -> FileName? {
  claim result != silent
  claim if result is some(file) { @files.has(file) }
  claim identical(self, Refusals { ..old self, turn: @turn })

  for _ in 0..@files.size {
    position = @turn % @files.size
    @turn = position + 1
    if @files[position] != silent { return @files[position] }
  }

  none
}

pub fn Refusals.note_answered_probe(edit self, silent: FileName) { @suspect = silent }

// A piece of this file got no answer. Returns whether the file is passed over.
pub fn Refusals.note_silence(edit self, name: FileName, now: MonotonicTime) -> Bool {
  claim result == (old @suspect == name or (old @passed_over).has(name))
  claim result == @passed_over.has(name) and @suspect is none
  claim every other: Text {
    other == name or @passed_over.get(other) == (old @passed_over).get(other)
  }

  claim if @passed_over.get(name) is some(retry) { retry.pieces_left > 0 }

  is_suspect = @suspect.take() == name
  if @passed_over.get(name) is some(retry) {
    if retry.pieces_left == 0 {
      interval = min(2 * retry.interval, max_interval)
      @passed_over[name] = Retry { interval, pieces_left: interval }
    }
  } else if is_suspect {
    @passed_over[name] = Retry { interval: 1, pieces_left: 1 }
  } else {
    return false
  }

  @this_round.add(name)
  @refused_at = now
  true
}

// Returns true just once for a file, so that the learner isn't told each time it's passed over.
pub fn Refusals.take_first_report(edit self, name: Str) -> Bool {
  is_first = not @reported.has(name)
  @reported.add(name)
  is_first
}

// A request for a piece of this file was answered, if only to say that there's no such file.
pub fn Refusals.note_answer(edit self, name: FileName) {
  claim @suspect is none
  claim every file: Text {
    @passed_over.has(file) == (file != name and (old @passed_over).has(file))
  }

  @suspect = none
  _ = @passed_over.swap_remove(name)
}

pub fn Refusals.count_piece(edit self) {
  for _, edit retry in @passed_over {
    if retry.pieces_left > 0 {
      retry = Retry { ..retry, pieces_left: retry.pieces_left - 1 }
    }
  }

  @this_round.clear()
}

// When no other piece is wanted, the passed-over files are asked for in rounds. The pause runs from
// the end of a round, or files that are slow to fail would leave no room for the checks.
pub fn Refusals.note_time(edit self, now: MonotonicTime) {
  if @refused_at is some(then) and now - then >= retry_pause { @this_round.clear() }
}
