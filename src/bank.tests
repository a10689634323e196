// Which answers reach the questions' statistics.

import ./samples

test "an answer to a question that has since been edited isn't tallied" {
  var state = under_way()
  (edited, unedited) = (state.attempt("t").answers[0].question_id, state.asked("t").id)
  state.edit_question(edited, samples.question("grammar", 3, 99))
  _ = state.answer("t", "ann", unedited, 1)
  if each(false, true) { _ = state.end_early("t") }
  while state.attempt("t").status is :asking(asked) { _ = state.answer("t", "ann", asked.id, 1) }
  expect state.tally(edited).answered == 0 and state.tally(unedited).answered == 1
}

test "an ended test moves the intake's levels, unless it has no answers" {
  var state = under_way()
  _ = state.start_attempt("blank", "bo", Moment.epoch())
  _ = state.end_early("blank")
  expect state.intake == Intake {}

  _ = state.end_early("t")
  expect state.intake != Intake {}
}
