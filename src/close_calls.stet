// The list of the tests that a teacher should look at. `Attempt.is_close_call` says which those
// are.
part of state

// Students who are waiting for a class come first, and then the oldest tests.
pub fn State.close_calls(self) -> store.Iter<Text, Attempt, store.InMemory, store.ByIndex<Int>> {
  @attempts.all_by(it => it.close_call)
}

// A test that's marked for a teacher is among the close calls, and one that's been ruled on isn't.
// `State.rules` lets nothing but a ruling take the mark away. Cutting the list into pages is only
// tested.
pub fn lists_whoever_waits(state: State, id: Text) -> Bool {
  claim result

  attempt = state.attempts.get(id) else return true
  is_listed = state.close_calls().keys().has(id)
  match attempt.status {
    :needs_teacher(_) => is_listed
    :asking(_) | :placed_by_teacher(_, _) | :canceled(_) => not is_listed
    :placed(_) => true
  }
}
