// Makes one request, and stores its answer: takes any new revision, writes the piece, and finishes
// the file if that completes it.
part of fetch

fn Fetcher.range_for(self, step: Step) -> Range {
  :piece(name) = step else return Range { start: 0, end: 0 }
  stored = @stock.files.get(name) else return Range { start: 0, end: @job.piece_size }
  stored.layout.range_of(stored.first_gap)
}

// Revisions are ignored, and the source has answered with another one for a lesson that had a
// piece.
spec fn Fetcher.was_answer_ignored(self, name: Str) -> Bool {
  @job.ignores_revisions
    and @job.course.has_lesson(name)
    and @stock.files.get(name) is some(had)
    and not had.digests.is_empty()
    and any Source.ask(_, _, _, _) returned given { given.edition != had.layout.edition }
}

// Returns how the source failed, if it did.
fn Fetcher.attempt(edit self, step: Step) -> source.Failure? {
  proved require @remainder.course.names(step.file())
  proved require if step is :piece(name) { not @stock.is_complete(name) }
  proved require if @job.ignores_revisions { step is :piece(_) }

  // While revisions are ignored, no answer costs a lesson's piece, a whole file or a ready minute.
  claim if old @job.ignores_revisions { @stock.keeps_all_of(old @stock, @job.course) }
  claim if old @job.ignores_revisions {
    @stock.ready_minutes(@remainder) >= (old @stock).ready_minutes(old @remainder)
  } by {
    if @job.ignores_revisions {
      study.kept_pieces_keep_minutes(old @stock, @stock, @job.course, @remainder)
    }
  }

  // An answer that's ignored moves no file and starts none again, and its file is left.
  claim if (old self).was_answer_ignored(step.file()) {
    io.rename_new never called
      and Filling.begin never called
      and Filling.store never called
      and @setbacks.left_for_another_time.has(step.file())
  }

  // No other file is moved.
  claim before io.rename_new(from, to, durable) {
    durable and (old @job.shelf).is_move_of(step.file(), from, to)
  }

  // It asks from the file's first missing byte, and for no more than one piece.
  claim before Source.ask(_, asked, start, length) {
    asked == step.file() and match step {
      :check(_) => length == 0
      :piece(name) => if (old @stock).files.get(name) is some(stored) {
        start == stored.unbroken_bytes()
          and length == min(stored.layout.piece_size, stored.layout.edition.size - start)
      } else {
        start == 0 and length == old @job.piece_size
      }
    }
  }

  // A file is only ever given what the source answered about that file.
  claim before Filling.store(filling, answer) {
    any Source.ask(_, asked, _, _) returned given { asked == filling.name and given == answer }
  }

  // Any other piece that arrives is offered to its file.
  claim if succeeds
      and result is none
      and step is :piece(_)
      and not (old self).was_answer_ignored(step.file()) {
    Filling.store returned _
  }

  // After any other answer, what's in stock is of the revision that it named.
  claim if succeeds and result is none and not (old self).was_answer_ignored(step.file()) {
    any Source.ask(_, _, _, _) returned given {
      @stock.files.get(step.file())?.layout.edition == given.edition
    }
  }

  // The stock gains only a piece that was stored.
  claim every file, stored in @stock.files {
    every index, _ in stored.digests {
      ((old @stock).files.get(file) is some(had)
          and had.layout == stored.layout
          and had.digests.has(index))
        or any Filling.store(filling, _) returned some(mark) {
          filling.name == file and mark.index == index
        }
    }
  }

  name = step.file()
  range = @range_for(step)
  answer = @job.source.ask(name, range.start, range.size()) catch source.Failure(failure) {
    return failure
  }

  if @keeps_other_revision(name, answer.edition) {
    @setbacks.leave_for_another_time(
      name,
      "it's been revised, and --ignore-revisions keeps the pieces that are stored",
    )
    return none
  }

  @take_revision(name, answer.edition)
  prove if step is :piece(_) { @fillings.has(name) }
  if edit @fillings.get(name) is some(filling) and filling.store(answer) is some(mark) {
    edit stored = @stock.files.get(name) else panic("a file that has a filling is in stock")
    stored.add(mark.index, mark.digest)
  }

  @finish_if_complete(name)
  if @setbacks.is_out_of_restarts(name) and not @stock.is_complete(name) {
    @setbacks.leave_for_another_time(name, "it keeps being revised")
  }

  none
}

// The source only has this revision, so a lesson that keeps another can't go on. One with no pieces
// isn't started, and part of a worksheet is no use, so they have nothing to keep.
fn Fetcher.keeps_other_revision(self, name: Str, edition: Edition) -> Bool {
  @job.ignores_revisions
    and @stock.files.get(name) is some(stored)
    and stored.layout.edition != edition
    and not stored.digests.is_empty()
    and @job.course.lessons.any(lesson => lesson.file == name)
}

// Starts the file afresh, unless what's stored is of this revision.
fn Fetcher.take_revision(edit self, name: Str, edition: Edition) {
  claim if succeeds {
    @stock.files.get(name) is some(stored)
      and stored.layout.edition.revision == edition.revision
      and stored.layout.edition.size == edition.size
  }

  claim every file, stored in @stock.files {
    stored.digests.is_empty()
      or ((old @stock).files.get(file) is some(had) and identical(had, stored))
  }

  claim if succeeds and not (old @stock).is_complete(name) { @fillings.has(name) }

  claim every other: Text {
    other == name or identical(@stock.files.get(other), (old @stock).files.get(other))
  }

  // What's stored is only thrown away for a revision.
  claim if (old @stock).files.get(name) is some(stored) and stored.layout.edition == edition {
    succeeds and identical(self, old self) and Filling.begin never called
  }

  if @stock.files.get(name) is some(stored) {
    if stored.layout.edition == edition { return }
    partial_file.check_before_restart(@job.shelf, name)
    if not (@job.ignores_revisions and stored.digests.is_empty()) {
      Log.line("{name}: revised, so it starts again")
    }

    @setbacks.count_restart(name)
  }

  layout = Layout { edition, piece_size: @job.piece_size }
  @fillings[name] = Filling.begin(@job.shelf, name, layout)
  @stock.files[name] = Inventory(layout)
}

fn Fetcher.finish_if_complete(edit self, name: Str) {
  // These are its share of the claims on `run`, whose proof is too large without them.
  claim before io.save(path, _, _) { path == (old @job.shelf).record(name) }
  claim before io.remove(path, _) { path == (old @job.shelf).partial(name) }
  claim before io.rename_new(from, to, durable) {
    durable and (old @job.shelf).is_move_of(name, from, to)
  }

  if @stock.is_complete(name) and @fillings.swap_remove(name) is some(filling) { filling.finish() }
}
