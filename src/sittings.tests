test "a retired question isn't asked, and a use is forgotten after 500 others" {
  var state = stocked()
  for student in 0..501 {
    _ = state.start_attempt("t{student}", "s{student}", Moment.epoch())
  }

  expect state.candidates_for("ann").sum(candidate => candidate.recent_uses) == 500

  state.set_retired("q", true)
  expect state.candidates_for("ann").map(candidate => candidate.id)
    == List.filled_by(10, i => "q{i}")
}
