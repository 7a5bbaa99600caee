// When to ask whether finished files have been revised.
//
// Asking about them all first could use up a short stretch of signal, and asking last would leave a
// revised lesson unnoticed until the course was complete. So one check follows each piece.
import ./course { FileName }

pub type Step = piece(FileName) | check(FileName)

pub type Agenda {
  unchecked: Deque<FileName> = Deque(),
  postponed: Deque<FileName> = Deque(),
  is_check_due: Bool = false,
}

pub fn Agenda.new() -> Agenda { Agenda {} }

pub spec fn Agenda.has_check(self, name: FileName) -> Bool {
  @unchecked.has(name) or @postponed.has(name)
}

pub fn Agenda.add_check(edit self, name: FileName) { @unchecked.push_back(name) }

// Drops the checks of any other files, and puts those that haven't been tried in this order.
pub fn Agenda.keep_to(edit self, files: [FileName]) {
  claim every name: FileName {
    @has_check(name) == ((old self).has_check(name) and files.has(name))
  }

  unchecked = Set.of(@unchecked.map(name => name))
  @unchecked = Deque.of(files.filter(name => unchecked.has(name)))
  kept = Set.of(files)
  @postponed.retain(name => kept.has(name))
}

pub fn Agenda.is_empty(self) -> Bool { @unchecked.is_empty() and @postponed.is_empty() }

// `wanted` is the file that study is waiting for. Returns none when there's nothing left to do.
pub fn Agenda.next(edit self, wanted: FileName?) -> Step? {
  claim if result is some(:piece(name)) { wanted == name }
  claim if result is some(:check(name)) { (old self).has_check(name) }
  claim every name: FileName {
    if @has_check(name) { (old self).has_check(name) }
  }

  claim (result is none)
    == (wanted is none and (old @unchecked).is_empty() and (old @postponed).is_empty())

  // A wanted piece waits for one check at most.
  claim if wanted is some(name) and not old @is_check_due { result == :piece(name) }
  claim not @is_check_due

  is_due = replace(edit @is_check_due, false)
  if (is_due or wanted is none) and @unchecked.pop_front() is some(name) { return :check(name) }
  if wanted is some(name) { return :piece(name) }
  :check(try @postponed.pop_front())
}

pub fn Agenda.note_answer(edit self, step: Step) { @is_check_due = step is :piece(_) }

// A check that got no answer waits until no piece is wanted, so that it can't hold them up.
pub fn Agenda.note_silence(edit self, step: Step) {
  if step is :check(name) { @postponed.push_back(name) }
}

pub fn Step.file(self) -> FileName {
  match self {
    :piece(name) | :check(name) => name
  }
}
