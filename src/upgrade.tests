// A bank from an older release may have several copies of one question.
import ./plan { Level, Name, Plan, Skill }
import ./question { Prompt, Question }
import ./samples
import ./state as states { put_as_first_release, start_as_second_release, start_up, State, Twin }

fn worded(prompt: Prompt, difficulty: Level = 0, skill: Name = "grammar") -> Question {
  Question { ..samples.question(skill, difficulty), prompt }
}

fn one_question_plan() -> Plan {
  Plan { ..samples.plan(), skills: [Skill { name: "grammar", minimum: 1 }], max_questions: 1 }
}

// Under the first release, the bank has "a" and its copy "b", which is the one that's asked.
fn with_copies() -> State {
  var state = states.empty()
  state.set_plan("1", one_question_plan())
  put_as_first_release(edit state, "a", worded("She ___ here.", 3))
  put_as_first_release(edit state, "b", worded("She ___ here .", 0))
  state
}

// Begins a test, and returns its id. Returns none if there aren't enough questions.
fn begin(edit state: State, student: Str) -> Text? {
  id = "{state.attempts.size() + 100}"
  _ = state.start_attempt(id, student, Moment.epoch()) catch e {
    expect "{e.code}" == "not_enough_questions"
    return none
  }

  id
}

// Takes a whole test, and returns the ids of its questions. Returns none if it can't begin.
fn sit(edit state: State, student: Str) -> List<Text>? {
  id = try begin(edit state, student)
  var ids = List<Text>()
  while state.attempts.get(id)?.status is some(:asking(asked)) {
    ids.push(asked.id)
    _ = state.answer(id, student, asked.id, ids.size % 2)
  }

  ids
}

test "whoever met a copy, before or after the upgrade, isn't asked the other" {
  var state = with_copies()
  expect sit(edit state, "ann") == ["b"]
  if each(false, true) { start_as_second_release(edit state) }
  expect start_up(edit state) == [Twin { id: "b", original_id: "a" }]
  expect sit(edit state, "bo") == ["b"]
  expect sit(edit state, "ann") is none and sit(edit state, "bo") is none

  state.set_retired("b", true)
  for _ in 0..2 {
    expect sit(edit state, "ann") is none and sit(edit state, "bo") is none
    expect start_up(edit state) == []
  }

  expect sit(edit state, "cy") == ["a"]
  state.set_retired("b", false)
  expect sit(edit state, "cy") is none
}

test "whoever met a copy isn't asked the other, if it was retired before this release" {
  var state = with_copies()
  expect sit(edit state, "ann") == ["b"]
  start_as_second_release(edit state)
  state.set_retired("b", true)
  expect start_up(edit state) == []
  expect sit(edit state, "ann") is none
}
