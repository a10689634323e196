// These tests break each rule in `State.rules` on purpose. The routes never do, so nothing else
// would notice if a rule were weakened or removed.
import ./samples

fn is_allowed<E>(
  before: State,
  user_id: Str,
  role: Role,
  make_edit: fn(edit State) fails E,
) -> Bool {
  var after = copy before, tx = saved_state.fake_tx(user_id, Moment.epoch(), role.rank)
  make_edit(edit after)
  saved_state.run_rules(before, after, edit tx)
  tx.broken_rule is none
}

test "only staff change the plan" {
  role = each(Role.all)
  allowed = is_allowed(State {}, "ann", role, state => state.set_plan("1", samples.plan()))
  expect allowed == (role != :student)
}

fn with_one_question() -> State {
  var state = State {}
  state.set_plan("1", samples.plan())
  state.add_question("q", samples.question("grammar", 0))
  state
}

test "only staff change the questions" {
  role = each(Role.all)
  allowed = is_allowed(with_one_question(), "ann", role, state => state.set_retired("q", true))
  expect allowed == (role != :student)
}

test "a wording never passes to another question" {
  (before, wording) = (with_one_question(), samples.question("grammar", 0).fingerprint())
  expect not is_allowed(before, "tom", :admin, state => state.wordings.remove(wording))
  expect not is_allowed(before, "tom", :admin, state => state.wordings.put(wording, "other"))
}
