// The fetch command: asks for the most useful piece, stores it, and goes on until none is left.
//
// This file has the loop, and each of its parts has one of the loop's jobs.
part fetch/following, fetch/storing, fetch/silence

import exec
import io
import tasks
import ./agenda { Agenda, Step }
import ./bookmark { Remainder, Saved }
import ./course { Course, FileName }
import ./filling { Filling }
import ./inventory { Edition, Inventory, Layout, PieceSize, Range }
import ./partial_file
import ./recovery
import ./refusals { Refusals, retry_pause }
import ./setbacks { Setbacks }
import ./shelf { Shelf }
import ./source { Source }
import ./status
import ./study { Stock }

pub data Job {
  course: Course,
  shelf: Shelf,
  source: Source,
  piece_size: PieceSize,
  patience: Duration,
  recheck: Bool,
  ignores_revisions: Bool,
}

// A fetch is complete if it has all that isn't behind the learner, with no check still to make and
// no file left for another time.
pub type Outcome = complete | unfinished

// - `followed`: the bookmark that `remainder` was worked out from.
// - `is_look_due`: the needed files have to be looked over, even if the bookmark is the same.
type Fetcher {
  job: Job,
  followed: Saved = :absent,
  is_look_due: Bool = true,
  remainder: Remainder,
  stock: Stock = Stock {},
  fillings: Map<Text, Filling> = Map(),
  agenda: Agenda = Agenda(),
  refusals: Refusals,
  setbacks: Setbacks = Setbacks(),
  silent_since: MonotonicTime? = none,
  reported_minutes: Int? = none,
}
  // The stock and a file's filling are of one revision, and have the same pieces.
  claim every name, filling in @fillings {
    @stock.files.get(name) is some(stored) and filling.fills(@job.shelf, name, stored)
  }

  claim every name, stored in @stock.files { stored.is_complete() or @fillings.has(name) }

  // A file that's behind the learner isn't waiting for a check, or for its turn as a probe.
  claim every name: FileName {
    if @agenda.has_check(name) or @refusals.files.has(name) { @remainder.course.names(name) }
  }

  // What's left is a part of the course.
  claim every lesson in @remainder.course.lessons { @job.course.has_lesson(lesson.file) }

  // While revisions are ignored, no file is waiting for a check.
  claim every name: FileName { not (@job.ignores_revisions and @agenda.has_check(name)) }

pub fn run(take job: Job) -> Outcome {
  // Only working files are ever written, replaced or deleted. A finished one can only be moved, by
  // `rename_new`, which never replaces a file.
  claim before io.open_to_write(path, _, _) { job.shelf.is_working_file(path) }
  claim before io.create_new(path, _) { job.shelf.is_working_file(path) }
  claim before io.save(path, _, _) { job.shelf.is_working_file(path) }
  claim before io.remove(path, _) { job.shelf.is_working_file(path) }
  claim before io.rename(from, to, _) {
    job.shelf.is_working_file(from) and job.shelf.is_working_file(to)
  }

  claim before io.rename_new(from, to, durable) { durable and job.shelf.is_onward_move(from, to) }
  claim never uses files except [
    files.read,
    io.open_to_write,
    io.create_new,
    io.save,
    io.remove,
    io.rename,
    io.rename_new,
    io.File.write_at,
    io.File.add,
    io.File.resize,
    io.File.sync,
    io.File.close,
    io.make_folders,
    io.lock,
    io.sync,
    io.sync_parent,
    exec.run_streaming,
  ]

  // Requests and moves are only made where their file is claimed not to be behind the learner.
  claim never uses Source.ask except [Fetcher.attempt, Fetcher.handle_silence]
  claim never uses io.rename_new except [Fetcher.attempt, Fetcher.take_stock]

  _lock = job.shelf.take_over()
  remainder = Remainder { course: job.course }
  var fetcher = Fetcher { job, remainder, refusals: Refusals([]) }
  fetcher.fetch_all()
}

fn Fetcher.wanted(self) -> FileName? {
  @refusals.next_file(@stock, @remainder.course.lessons, @setbacks.left_for_another_time)
}

fn Fetcher.fetch_all(edit self) -> Outcome {
  // Each piece that's asked for is of the file that's wanted just then.
  claim before Fetcher.attempt(fetcher, step) {
    if step is :piece(name) { fetcher.wanted() == name }
  }

  claim if succeeds and result is :complete { @stock.has_all(@remainder.course.lessons) }

  loop {
    @follow_bookmark()
    asked_at = Clock.monotonic()
    @refusals.note_time(asked_at)
    step = @agenda.next(@wanted()) else {
      if @outcome() is some(outcome) { return outcome }
      if pause() is :stop { return :unfinished }  // Only passed-over files are left.
      continue
    }

    failure = @attempt(step) catch io.Error(error) {
      @forgive(step.file(), error)
      none
    }

    if failure is some(:no_answer(reason)) {
      @follow_bookmark()  // A probe is a request too.
      if @handle_silence(step, reason, asked_at) is :stop { return @stop() }
    } else {
      @note_answer(step, failure)
    }
  }
}

// Returns none while there's a piece to ask for, or a check to make.
fn Fetcher.outcome(self) -> Outcome? {
  claim if result is some(:complete) { @stock.has_all(@remainder.course.lessons) }

  skipped = @setbacks.left_for_another_time
  if not @agenda.is_empty() or @stock.next_file(@remainder.course.lessons, skipped) is not none {
    return none
  }

  if skipped.is_empty() { :complete } else { :unfinished }
}

// Ends a fetch that can't go on. The bookmark may have just moved past all that was left to do.
fn Fetcher.stop(edit self) -> Outcome {
  claim if succeeds and result is :complete { @stock.has_all(@remainder.course.lessons) }

  @follow_bookmark()
  if @outcome() is some(outcome) { return outcome }
  Log.line("stopping for now; the next fetch goes on from here")
  :unfinished
}

// The source has answered, if only to say that there's no such file.
fn Fetcher.note_answer(edit self, step: Step, failure: source.Failure?) {
  @silent_since = none
  @agenda.note_answer(step)
  if step is :piece(name) {
    @refusals.note_answer(name)
    if failure is none { @refusals.count_piece() }
  }

  if failure is some(:no_such_file) {
    @setbacks.leave_for_another_time(step.file(), "the source doesn't have it")
  }
}

fn Fetcher.report_minutes(edit self) {
  claim before Console.print(line) {
    line == status.total_line((old @stock).ready_minutes(old @remainder))
  }

  minutes = @stock.ready_minutes(@remainder)
  if @reported_minutes != minutes { Console.print(status.total_line(minutes)) }
  @reported_minutes = minutes
}
