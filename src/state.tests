// States that the tests of this module's parts start from.
import ./samples

// For other files' tests, which can't build a State.
pub fn empty() -> State { State {} }

fn stocked() -> State {
  var state = State {}
  state.set_plan("1", samples.plan())
  state.add_question("q", samples.question("grammar", 0))
  for number, question in samples.bank(5) { state.add_question("q{number}", question) }
  state
}

fn State.attempt(self, id: Str) -> Attempt { @attempts.get(id) else panic("the test made it") }

fn State.asked(self, id: Str) -> Asked {
  @attempt(id).current_question() else panic("it's in progress")
}

// Ann has answered one question of the test "t".
fn under_way() -> State {
  var state = stocked()
  _ = state.start_attempt("t", "ann", Moment.epoch())
  _ = state.answer("t", "ann", state.asked("t").id, 1)
  state
}
