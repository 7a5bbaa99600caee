// The fetch command: asks for the most useful piece, stores it, and goes on until none is left.
//
// This file has the loop, and each of its parts has one of the loop's jobs.
part fetch/following, fetch/silence

import exec
import io
import tasks
import ./agenda { Agenda, Step }
import ./bookmark { Remainder, Saved }
import ./course { Course, FileName }
import ./filling { Filling }
import ./inventory { Edition, Inventory, Layout, PieceSize, Range }
import ./partial_file
import ./recovery
import ./refusals { Refusals, retry_pause }
import ./setbacks { Setbacks }
import ./shelf { Shelf }
import ./source { Source }
import ./status
import ./study { Stock }

pub data Job {
  course: Course,
  shelf: Shelf,
  source: Source,
  piece_size: PieceSize,
  patience: Duration,
  recheck: Bool,
  ignores_revisions: Bool,
}

// A fetch is complete if it has all that isn't behind the learner, with no check still to make and
// no file left for another time.
pub type Outcome = complete | unfinished

// - `followed`: the bookmark that `remainder` was worked out from.
// - `is_look_due`: the needed files have to be looked over, even if the bookmark is the same.
type Fetcher {
  job: Job,
  followed: Saved = :absent,
  is_look_due: Bool = true,
  remainder: Remainder,
  stock: Stock = Stock {},
  fillings: Map<Text, Filling> = Map(),
  agenda: Agenda = Agenda(),
  refusals: Refusals,
  setbacks: Setbacks = Setbacks(),
  silent_since: MonotonicTime? = none,
  reported_minutes: Int? = none,
}
  // The stock and a file's filling are of one revision, and have the same pieces.
  claim every name, filling in @fillings {
    @stock.files.get(name) is some(stored) and filling.fills(@job.shelf, name, stored)
  }

  claim every name, stored in @stock.files { stored.is_complete() or @fillings.has(name) }

  // A file that's behind the learner isn't waiting for a check, or for its turn as a probe.
  claim every name: FileName {
    if @agenda.has_check(name) or @refusals.files.has(name) { @remainder.course.names(name) }
  }

  // What's left is a part of the course.
  claim every lesson in @remainder.course.lessons { @job.course.has_lesson(lesson.file) }

  // While revisions are ignored, no file is waiting for a check.
  claim every name: FileName { not (@job.ignores_revisions and @agenda.has_check(name)) }

pub fn run(take job: Job) -> Outcome {
  // Only working files are ever written, replaced or deleted. A finished one can only be moved, by
  // `rename_new`, which never replaces a file.
  claim before io.open_to_write(path, _, _) { job.shelf.is_working_file(path) }
  claim before io.create_new(path, _) { job.shelf.is_working_file(path) }
  claim before io.save(path, _, _) { job.shelf.is_working_file(path) }
  claim before io.remove(path, _) { job.shelf.is_working_file(path) }
  claim before io.rename(from, to, _) {
    job.shelf.is_working_file(from) and job.shelf.is_working_file(to)
  }

  claim before io.rename_new(from, to, durable) { durable and job.shelf.is_onward_move(from, to) }
  claim never uses files except [
    files.read,
    io.open_to_write,
    io.create_new,
    io.save,
    io.remove,
    io.rename,
    io.rename_new,
    io.File.write_at,
    io.File.add,
    io.File.resize,
    io.File.sync,
    io.File.close,
    io.make_folders,
    io.lock,
    io.sync,
    io.sync_parent,
    exec.run_streaming,
  ]

  // Requests and moves are only made where their file is claimed not to be behind the learner.
  claim never uses Source.ask except [Fetcher.attempt, Fetcher.handle_silence]
  claim never uses io.rename_new except [Fetcher.attempt, Fetcher.take_stock]

  _lock = job.shelf.take_over()
  remainder = Remainder { course: job.course }
  var fetcher = Fetcher { job, remainder, refusals: Refusals([]) }
  fetcher.fetch_all()
}

fn Fetcher.wanted(self) -> FileName? {
  @refusals.next_file(@stock, @remainder.course.lessons, @setbacks.left_for_another_time)
}

fn Fetcher.fetch_all(edit self) -> Outcome {
  // Each piece that's asked for is of the file that's wanted just then.
  claim before Fetcher.attempt(fetcher, step) {
    if step is :piece(name) { fetcher.wanted() == name }
  }

  claim if succeeds and result is :complete { @stock.has_all(@remainder.course.lessons) }

  loop {
    @follow_bookmark()
    asked_at = Clock.monotonic()
    @refusals.note_time(asked_at)
    step = @agenda.next(@wanted()) else {
      if @outcome() is some(outcome) { return outcome }
      if pause() is :stop { return :unfinished }  // Only passed-over files are left.
      continue
    }

    failure = @attempt(step) catch io.Error(error) {
      @forgive(step.file(), error)
      none
    }

    if failure is some(:no_answer(reason)) {
      @follow_bookmark()  // A probe is a request too.
      if @handle_silence(step, reason, asked_at) is :stop { return @stop() }
    } else {
      @note_answer(step, failure)
    }
  }
}

// Returns none while there's a piece to ask for, or a check to make.
fn Fetcher.outcome(self) -> Outcome? {
  skipped = @setbacks.left_for_another_time
  if not @agenda.is_empty() or @stock.next_file(@remainder.course.lessons, skipped) is not none {
    return none
  }

  if skipped.is_empty() { :complete } else { :unfinished }
}

// Ends a fetch that can't go on. The bookmark may have just moved past all that was left to do.
fn Fetcher.stop(edit self) -> Outcome {
  @follow_bookmark()
  if @outcome() is some(outcome) { return outcome }
  Log.line("stopping for now; the next fetch goes on from here")
  :unfinished
}

// The source has answered, if only to say that there's no such file.
fn Fetcher.note_answer(edit self, step: Step, failure: source.Failure?) {
  @silent_since = none
  @agenda.note_answer(step)
  if step is :piece(name) {
    @refusals.note_answer(name)
    if failure is none { @refusals.count_piece() }
  }

  if failure is some(:no_such_file) {
    @setbacks.leave_for_another_time(step.file(), "the source doesn't have it")
  }
}

fn Fetcher.range_for(self, step: Step) -> Range {
  :piece(name) = step else return Range { start: 0, end: 0 }
  stored = @stock.files.get(name) else return Range { start: 0, end: @job.piece_size }
  stored.layout.range_of(stored.first_gap)
}

// Revisions are ignored, and the source has answered with another one for a lesson that had a
// piece.
spec fn Fetcher.was_answer_ignored(self, name: Str) -> Bool {
  @job.ignores_revisions
    and @job.course.has_lesson(name)
    and @stock.files.get(name) is some(had)
    and not had.digests.is_empty()
    and any Source.ask(_, _, _, _) returned given { given.edition != had.layout.edition }
}

// Returns how the source failed, if it did.
fn Fetcher.attempt(edit self, step: Step) -> source.Failure? {
  proved require @remainder.course.names(step.file())
  proved require if step is :piece(name) { not @stock.is_complete(name) }
  proved require if @job.ignores_revisions { step is :piece(_) }

  // While revisions are ignored, no answer costs a lesson's piece, a whole file or a ready minute.
  claim if old @job.ignores_revisions { @stock.keeps_all_of(old @stock, @job.course) }
  claim if old @job.ignores_revisions {
    @stock.ready_minutes(@remainder) >= (old @stock).ready_minutes(old @remainder)
  } by {
    if @job.ignores_revisions {
      study.kept_pieces_keep_minutes(old @stock, @stock, @job.course, @remainder)
    }
  }

  // An answer that's ignored moves no file and starts none again, and its file is left.
  claim if (old self).was_answer_ignored(step.file()) {
    io.rename_new never called
      and Filling.begin never called
      and Filling.store never called
      and @setbacks.left_for_another_time.has(step.file())
  }

  // No other file is moved.
  claim before io.rename_new(from, to, durable) {
    durable and (old @job.shelf).is_move_of(step.file(), from, to)
  }

  // It asks from the file's first missing byte, and for no more than one piece.
  claim before Source.ask(_, asked, start, length) {
    asked == step.file() and match step {
      :check(_) => length == 0
      :piece(name) => if (old @stock).files.get(name) is some(stored) {
        start == stored.unbroken_bytes()
          and length == min(stored.layout.piece_size, stored.layout.edition.size - start)
      } else {
        start == 0 and length == old @job.piece_size
      }
    }
  }

  // A file is only ever given what the source answered about that file.
  claim before Filling.store(filling, answer) {
    any Source.ask(_, asked, _, _) returned given { asked == filling.name and given == answer }
  }

  // Any other piece that arrives is offered to its file.
  claim if succeeds
      and result is none
      and step is :piece(_)
      and not (old self).was_answer_ignored(step.file()) {
    Filling.store returned _
  }

  // After any other answer, what's in stock is of the revision that it named.
  claim if succeeds and result is none and not (old self).was_answer_ignored(step.file()) {
    any Source.ask(_, _, _, _) returned given {
      @stock.files.get(step.file())?.layout.edition == given.edition
    }
  }

  // The stock gains only a piece that was stored.
  claim every file, stored in @stock.files {
    every index, _ in stored.digests {
      ((old @stock).files.get(file) is some(had)
          and had.layout == stored.layout
          and had.digests.has(index))
        or any Filling.store(filling, _) returned some(mark) {
          filling.name == file and mark.index == index
        }
    }
  }

  name = step.file()
  range = @range_for(step)
  answer = @job.source.ask(name, range.start, range.size()) catch source.Failure(failure) {
    return failure
  }

  if @keeps_other_revision(name, answer.edition) {
    @setbacks.leave_for_another_time(
      name,
      "it's been revised, and --ignore-revisions keeps the pieces that are stored",
    )
    return none
  }

  @take_revision(name, answer.edition)
  prove if step is :piece(_) { @fillings.has(name) }
  if edit @fillings.get(name) is some(filling) and filling.store(answer) is some(mark) {
    edit stored = @stock.files.get(name) else panic("a file that has a filling is in stock")
    stored.add(mark.index, mark.digest)
  }

  @finish_if_complete(name)
  if @setbacks.is_out_of_restarts(name) and not @stock.is_complete(name) {
    @setbacks.leave_for_another_time(name, "it keeps being revised")
  }

  none
}

// The source only has this revision, so a lesson that keeps another can't go on. One with no pieces
// isn't started, and part of a worksheet is no use, so they have nothing to keep.
fn Fetcher.keeps_other_revision(self, name: Str, edition: Edition) -> Bool {
  @job.ignores_revisions
    and @stock.files.get(name) is some(stored)
    and stored.layout.edition != edition
    and not stored.digests.is_empty()
    and @job.course.lessons.any(lesson => lesson.file == name)
}

// Starts the file afresh, unless what's stored is of this revision.
fn Fetcher.take_revision(edit self, name: Str, edition: Edition) {
  claim if succeeds {
    @stock.files.get(name) is some(stored)
      and stored.layout.edition.revision == edition.revision
      and stored.layout.edition.size == edition.size
  }

  claim every file, stored in @stock.files {
    stored.digests.is_empty()
      or ((old @stock).files.get(file) is some(had) and identical(had, stored))
  }

  claim if succeeds and not (old @stock).is_complete(name) { @fillings.has(name) }

  claim every other: Text {
    other == name or identical(@stock.files.get(other), (old @stock).files.get(other))
  }

  // What's stored is only thrown away for a revision.
  claim if (old @stock).files.get(name) is some(stored) and stored.layout.edition == edition {
    succeeds and identical(self, old self) and Filling.begin never called
  }

  if @stock.files.get(name) is some(stored) {
    if stored.layout.edition == edition { return }
    partial_file.check_before_restart(@job.shelf, name)
    if not (@job.ignores_revisions and stored.digests.is_empty()) {
      Log.line("{name}: revised, so it starts again")
    }

    @setbacks.count_restart(name)
  }

  layout = Layout { edition, piece_size: @job.piece_size }
  @fillings[name] = Filling.begin(@job.shelf, name, layout)
  @stock.files[name] = Inventory(layout)
}

fn Fetcher.finish_if_complete(edit self, name: Str) {
  // These are its share of the claims on `run`, whose proof is too large without them.
  claim before io.save(path, _, _) { path == (old @job.shelf).record(name) }
  claim before io.remove(path, _) { path == (old @job.shelf).partial(name) }
  claim before io.rename_new(from, to, durable) {
    durable and (old @job.shelf).is_move_of(name, from, to)
  }

  if @stock.is_complete(name) and @fillings.swap_remove(name) is some(filling) { filling.finish() }
}

fn Fetcher.report_minutes(edit self) {
  claim before Console.print(line) {
    line == status.total_line((old @stock).ready_minutes(old @remainder))
  }

  minutes = @stock.ready_minutes(@remainder)
  if @reported_minutes != minutes { Console.print(status.total_line(minutes)) }
  @reported_minutes = minutes
}
