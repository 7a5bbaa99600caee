// Follows the learner's bookmark, and looks over the files that are needed from there.
part of fetch

// Reads the bookmark. If it's new, or a look is due, this looks over the files that it calls for.
// That can take minutes, so it's read again after each.
fn Fetcher.follow_bookmark(edit self) {
  claim identical(@job, old @job)
  claim if succeeds {
    last bookmark.read(_) returned saved and @is_following(saved)
  }

  // These are its share of the claims on `run`, whose proof is too large without them.
  spec shelf = old @job.shelf
  claim before io.open_to_write(path, _, _) { shelf.is_working_file(path) }
  claim before io.create_new(path, _) { shelf.is_working_file(path) }
  claim before io.save(path, _, _) { shelf.is_working_file(path) }
  claim before io.remove(path, _) { shelf.is_working_file(path) }
  claim before io.rename(from, to, _) { shelf.is_working_file(from) and shelf.is_working_file(to) }
  claim before io.rename_new(from, to, durable) { durable and shelf.is_onward_move(from, to) }

  var saved = bookmark.read(@job.shelf)
  while not @is_following(saved) {
    @move_to(saved)
    needed = @remainder.course.files()
    for name in needed {
      if @stock.files.has(name) { continue }
      @take_stock(name) catch io.Error(error) { @forgive(name, error) }
      saved = bookmark.read(@job.shelf)
      if not @is_following(saved) { break }
    }

    @agenda.keep_to(needed.filter(name => @stock.is_complete(name)))
  }

  @report_minutes()
}

fn Fetcher.is_following(self, saved: Saved) -> Bool { @followed == saved and not @is_look_due }

// Forgets all about the files that are behind the learner, who is free to change them.
fn Fetcher.move_to(edit self, saved: Saved) {
  claim identical(@job, old @job) and @is_following(saved)
  claim any Saved.remainder(given, course) returned remainder {
    given == saved and course == @job.course and remainder == @remainder
  }

  @followed = saved
  @is_look_due = false
  @remainder = saved.remainder(@job.course)
  files = @remainder.course.files()
  needed = Set.of(files)
  @setbacks.keep_to(needed)
  @agenda.keep_to(files)
  @refusals.keep_to(files)

  // One that's needed may be gone too, if the bookmark has been further on since it was last read.
  for name in @stock.files.keys() {
    path = if @fillings.has(name) { @job.shelf.partial(name) } else { @job.shelf.finished(name) }
    if not (needed.has(name) and io.exists(path)) { @forget(name) }
  }
}

// Work on a file has failed. That stops the fetch, unless the learner may have moved past the file
// and then deleted, changed or replaced it. If it's needed after all, it will be looked over.
fn Fetcher.forgive(edit self, name: Str, error: io.Error) {
  if error.reason is not :missing | :changed | :link or @followed == bookmark.read(@job.shelf) {
    fail error
  }

  @forget(name)
  @is_look_due = true
}

fn Fetcher.forget(edit self, name: Str) {
  claim identical(self, Fetcher { ..old self, stock: @stock, fillings: @fillings })

  _ = @stock.files.swap_remove(name)
  _ = @fillings.swap_remove(name)
}

fn Fetcher.take_stock(edit self, name: FileName) {
  proved require not @stock.files.has(name) and @remainder.course.names(name)
  claim before io.rename_new(from, to, durable) {
    durable and (old @job.shelf).is_move_of(name, from, to)
  }

  claim every other, _ in @stock.files { other == name or (old @stock).files.has(other) }
  claim if @stock.files.get(name) is some(stored) {
    any recovery.recover(shelf, file, recheck) returned some(found) {
      shelf == @job.shelf
        and file == name
        and recheck == @job.recheck
        and identical(found.inventory, stored)
    }
  }

  recovered = recovery.recover(@job.shelf, name, @job.recheck) else return
  @stock.files[name] = recovered.inventory
  if recovered.filling is some(filling) { @fillings[name] = filling }
  @finish_if_complete(name)

  // An unfinished file needs no check, since each of its pieces names the current revision.
  if @stock.is_complete(name) and not @job.ignores_revisions { @agenda.add_check(name) }
}
