test "after a move, only the files that are kept are checked, in their new order" {
  var agenda = Agenda(), checked = List<FileName>()
  for name in ["c", "x", "a"] { agenda.add_check(name) }
  for name in ["y", "b"] { agenda.note_silence(:check(name)) }
  agenda.keep_to(["a", "b", "c", "d"])
  while agenda.next(none) is some(step) { checked.push(step.file()) }
  expect checked == ["a", "c", "b"] and agenda.is_empty()
}

test "checks take turns with pieces, and one that fails comes last" {
  var agenda = Agenda(), steps = List<Step>(), pieces_left = 4, has_failed = false
  for name in ["a", "b"] { agenda.add_check(name) }
  while agenda.next(if pieces_left > 0 { "c" } else { none }) is some(step) {
    steps.push(step)
    if step is :piece(_) { pieces_left -= 1 }
    if step == :check("a") and not replace(edit has_failed, true) {
      agenda.note_silence(step)
    } else {
      agenda.note_answer(step)
    }
  }

  piece = Step.piece("c")
  expect steps == [piece, :check("a"), piece, :check("b"), piece, piece, :check("a")]
}
