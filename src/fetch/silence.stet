// Deals with a request that got no answer: probes, pauses, and stops when patience runs out.
part of fetch

type Next = go_on | stop

// Tells a refusal from a tunnel, and pauses only for a tunnel.
fn Fetcher.handle_silence(edit self, step: Step, reason: Str, asked_at: MonotonicTime) -> Next {
  proved require if @job.ignores_revisions { step is :piece(_) }

  // Whatever a probe is told, it changes nothing that's stored and doesn't renew the patience.
  claim identical(@stock, old @stock) and identical(@setbacks, old @setbacks)
  claim @silent_since == ((old @silent_since) else asked_at)

  // A file is only passed over at its second silence, with an answered probe between the two.
  claim every file, _ in @refusals.passed_over {
    (old @refusals).passed_over.has(file)
      or (step is :piece(name) and name == file and (old @refusals).suspect == name)
  }

  claim before Refusals.note_answered_probe(_, silent) {
    step == :piece(silent) and any Source.answers(_, other) returned true { other != silent }
  }

  // No probe is about a file that's behind the learner.
  claim before Source.ask(_, other, _, _) { (old @remainder).course.names(other) }

  // A refused file can't go ahead of the others again until they've had a piece.
  claim if succeeds
      and result is :go_on
      and step is :piece(name)
      and @remainder.course.names(name) {
    @refusals.passed_over.get(name)?.pieces_left != 0
  }

  is_needed = @remainder.needs(step.file())
  if is_needed { @agenda.note_silence(step) }
  is_known_refusal = step is :piece(_) and @refusals.passed_over.has(step.file())
  if @silent_since is none and not is_known_refusal {
    Log.line("{step.file()}: no answer from the source: {reason}")
  }

  since = @silent_since else asked_at
  @silent_since = since
  if not @has_patience(since) { return :stop }
  if not is_needed { return :go_on }

  :piece(name) = step else return pause()
  if @refusals.note_silence(name, Clock.monotonic()) {
    if @refusals.take_first_report(name) {
      Log.line("{name}: passed over for now, since the source seems to refuse it: {reason}")
    }

    return :go_on
  }

  if @refusals.next_probe(name) is some(other) and @job.source.answers(other) {
    @refusals.note_answered_probe(name)
    return :go_on
  }

  if @has_patience(since) { pause() } else { :stop }
}

// The monotonic clock stops while the laptop sleeps, so that doesn't count.
fn Fetcher.has_patience(self, since: MonotonicTime) -> Bool {
  Clock.monotonic() - since < @job.patience
}

// The pause doesn't grow, since the stretch between two tunnels may be short.
fn pause() -> Next {
  if tasks.sleep(retry_pause) is :woke { :go_on } else { :stop }
}
