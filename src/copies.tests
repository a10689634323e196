// A bank from an older release may have what's now refused, such as several copies of one question.
import json
import ./plan { Level, Skill }
import ./question { Prompt }
import ./samples

// The release at 6d9c4cb added and edited questions like this, so it let a wording in twice.
fn put_as_first_release(edit state: State, id: Str, question: Question) {
  fingerprint = question.former_fingerprint()
  if state.is_anothers(fingerprint, id) { return }

  state.wordings.put(fingerprint, id)
  entry = state.questions.get(id) else BankEntry { question, revision: 0 }
  state.questions.put(id, BankEntry { ..entry, question, revision: entry.revision + 1 })
}

// The releases after it started like this, and did nothing else about such a wording.
fn start_as_second_release(edit state: State) {
  for (id, entry) in state.questions.all().to_list() {
    fingerprint = entry.question.fingerprint()
    if not state.wordings.has(fingerprint) { state.wordings.insert(fingerprint, id) }
  }
}

// Starts as main does, in a change that has no caller.
fn start_up(edit state: State) -> List<ExtraCopy> {
  before = copy state
  extras = state.join_copies()
  var tx = saved_state.fake_tx("", Moment.epoch(), Role.student.rank)
  saved_state.run_rules(before, state, edit tx)
  expect tx.broken_rule is none
  extras
}

fn worded(prompt: Prompt, difficulty: Level = 0, skill: Name = "grammar") -> Question {
  Question { ..samples.question(skill, difficulty), prompt }
}

fn one_question_plan() -> Plan {
  Plan { ..samples.plan(), skills: [Skill { name: "grammar", minimum: 1 }], max_questions: 1 }
}

// Under the first release, the bank has "a" and its copy "b", which is the one that's asked.
fn with_copies() -> State {
  var state = State {}
  state.set_plan("1", one_question_plan())
  put_as_first_release(edit state, "a", worded("She ___ here.", 3))
  put_as_first_release(edit state, "b", worded("She ___ here .", 0))
  state
}

// Begins a test, and returns its id. Returns none if there aren't enough questions.
fn begin(edit state: State, student: Str) -> Text? {
  id = "{state.attempts.size() + 100}"
  _ = state.start_attempt(id, student, Moment.epoch()) catch e {
    expect "{e.code}" == "not_enough_questions"
    return none
  }

  id
}

// Takes a whole test, and returns the ids of its questions. Returns none if it can't begin.
fn sit(edit state: State, student: Str) -> List<Text>? {
  id = try begin(edit state, student)
  var ids = List<Text>()
  while state.attempts.get(id)?.status is some(:asking(asked)) {
    ids.push(asked.id)
    _ = state.answer(id, student, asked.id, ids.size % 2)
  }

  ids
}

test "a wording that an older release reserved stays with its question" {
  var state = stocked()
  replaced = samples.question("grammar", 0, 99)
  state.wordings.insert(replaced.former_fingerprint(), "q")
  expect state.add_question("new", replaced) fails error.Error { status: 409, .. }
  expect state.edit_question("q", replaced) succeeds
}

test "a bank from an older release has its wordings reserved, and its copies named until retired" {
  var state = State {}
  state.set_plan("1", samples.plan())
  sample = samples.question("grammar", 0)
  for (id, prompt) in [("a", "Ça va ?"), ("b", "Ça  va\u{200b} ?"), ("c", "Et toi ?")] {
    question = Question { ..sample, prompt }
    state.questions.insert(id, BankEntry { question })
    state.wordings.insert(question.former_fingerprint(), id)
  }

  for _ in 0..2 {
    expect state.join_copies() == [ExtraCopy { id: "b", original_id: "a" }]
  }

  state.set_retired("b", true)
  expect state.join_copies() == []

  again = Question { ..sample, prompt: "Et toi?" }
  expect state.add_question("d", again) fails error.Error { status: 409, .. }
  expect state.edit_question("c", again) succeeds
}

test "whoever met a copy, before or after the upgrade, isn't asked the other" {
  var state = with_copies()
  expect sit(edit state, "ann") == ["b"]
  if each(false, true) { start_as_second_release(edit state) }
  expect start_up(edit state) == [ExtraCopy { id: "b", original_id: "a" }]
  expect sit(edit state, "bo") == ["b"]
  expect sit(edit state, "ann") is none and sit(edit state, "bo") is none

  state.set_retired("b", true)
  for _ in 0..2 {
    expect sit(edit state, "ann") is none and sit(edit state, "bo") is none
    expect start_up(edit state) == []
  }

  expect sit(edit state, "cy") == ["a"]
  state.set_retired("b", false)
  expect sit(edit state, "cy") is none
}

test "whoever met a copy isn't asked the other, if it was retired before this release" {
  var state = with_copies()
  expect sit(edit state, "ann") == ["b"]
  start_as_second_release(edit state)
  state.set_retired("b", true)
  expect start_up(edit state) == []
  expect sit(edit state, "ann") is none
}

test "copies stay one question when staff reword one of them" {
  var state = with_copies()
  expect sit(edit state, "ann") == ["b"]
  _ = start_up(edit state)
  state.edit_question(each("a", "b"), worded("Better words"))
  _ = start_up(edit state)
  expect sit(edit state, "ann") is none
}

test "a replaced wording that's still on screen counts as met, and can't be added again" {
  var state = with_copies()
  id = begin(edit state, "ann") else panic("she has met nothing")
  put_as_first_release(edit state, "b", worded("He ___ there."))
  _ = begin(edit state, "bo")
  put_as_first_release(edit state, "b", worded("Better words"))

  _ = start_up(edit state)
  _ = state.answer(id, "ann", "b", 1)
  expect sit(edit state, "ann") is none
  expect state.add_question("c", worded("He ___ there .")) fails error.Error { status: 409, .. }
}

test "a test doesn't begin if it would take two copies to reach the minimums" {
  var state = with_copies()
  _ = start_up(edit state)
  skills = [Skill { name: "grammar", minimum: 2 }]
  state.set_plan("2", Plan { ..samples.plan(), skills })
  expect sit(edit state, "ann") is none

  state.add_question("c", worded("Another"))
  expect sit(edit state, "ann")?.size == 2
}

test "a test doesn't begin if one skill could use up a question that another needs" {
  var state = State {}
  skills = [Skill { name: "reading", minimum: 1 }, Skill { name: "grammar", minimum: 1 }]
  state.set_plan("1", Plan { ..samples.plan(), skills })
  put_as_first_release(edit state, "a", worded("She ___ here."))
  put_as_first_release(edit state, "b", worded("She ___ here .", skill: "reading"))
  put_as_first_release(edit state, "c", worded("Another", 3, skill: "reading"))
  _ = start_up(edit state)
  expect sit(edit state, "ann") is none

  // It's enough to retire the copy, or to have its skill out of the plan.
  state.set_retired("b", true)
  expect sit(edit state, "ann") == ["c", "a"]
  state.set_retired("b", false)
  state.set_plan("2", one_question_plan())
  expect sit(edit state, "bo") == ["a"]
}

test "a question that was saved with a control character still works, and can be corrected" {
  var state = State {}
  state.set_plan("1", one_question_plan())
  saved = Question { ..worded("She ___ here."), choices: ["lives", "lives\u{1}"] }
  put_as_first_release(edit state, "a", json.decode<Question>(json.encode(saved)))
  _ = start_up(edit state)
  expect state.questions.get("a")?.question == saved and sit(edit state, "ann") == ["a"]

  state.set_retired("a", true)
  expect sit(edit state, "bo") is none
  expect state.edit_question("a", saved) fails error.Error { status: 400, .. }
  expect state.edit_question("a", Question { ..saved, choices: ["lives", "live"] }) succeeds
}

type Release = first | second | current
type Student = ann | bo
type Pick = Int where 0 <= it < 4

// Wordings that have the same number are one question.
data Wording { number: Pick, spacing: Pick }

fn Wording.question(self) -> Question {
  gap = ["", " ", "\u{200b}", "\u{ad} "][@spacing]
  worded("{@number}{gap}___{gap}here", difficulty: Logits.units(@spacing * 50))
}

type Step =
  | add(Wording)
  | reword(Pick, Wording)
  | set_retired(Pick, Bool)
  | move_on(Student)
  | end_early(Student)
  | restart

type Steps = List<Step> where it.size <= 20

// A question has had the wording with this number.
data Version { id: Text, number: u8 }

fn version(id: Str, question: Question) -> Version { Version { id, number: question.prompt[0] } }

// It's lost if this release never had the text that was shown.
data Sighting { student: Student, version: Version, is_lost: Bool = false }

data School {
  state: State,
  release: Release = :first,
  written: List<Version> = [],
  seen: List<Sighting> = [],
}

fn School.write(edit self, id: Str, question: Question) {
  if @release == :first {
    put_as_first_release(edit @state, id, question)
  } else {
    {
      if @state.questions.has(id) {
        @state.edit_question(id, question)
      } else {
        @state.add_question(id, question)
      }
    } catch e {
      expect "{e.code}" == "duplicate_question"
    }
  }

  if @state.questions.get(id) is some(entry) { @written.push(version(id, entry.question)) }
}

// Answers the question on screen, or else begins a test. Returns false if there's no test to take.
fn School.move_on(edit self, student: Student) -> Bool {
  attempt = match @state.attempts.find(it => it.in_progress, student.name) {
    some((id, shown)) => @state.answer(id, student.name, shown.current_question()?.id else "", 0)
    none => @state.attempts.get(begin(edit @state, student.name) else return false)
      else panic("it has just begun")
  }

  asked = attempt.current_question() else return true
  shown = version(asked.id, asked.question)
  if @release == :current {
    earlier = @seen.filter(it => it.student == student and not it.is_lost)
    expect not earlier.any(it => it.version.number == shown.number)
  }

  @seen.push(Sighting { student, version: shown })
  true
}

fn School.take_step(edit self, step: Step) {
  match step {
    :add(wording) => @write("q{@state.questions.size()}", wording.question())
    :reword(pick, wording) => if @state.questions.has("q{pick}") {
      @write("q{pick}", wording.question())
    }
    :set_retired(pick, is_retired) => if @state.questions.has("q{pick}") {
      @state.set_retired("q{pick}", is_retired)
    }
    :move_on(student) => _ = @move_on(student)
    :end_early(student) => if @state.attempts.find(it => it.in_progress, student.name) is some(it) {
      _ = @state.end_early(it.0)
    }
    :restart => match @release {
      :first => {}
      :second => start_as_second_release(edit @state)
      :current => _ = start_up(edit @state)
    }
  }
}

fn School.run(edit self, release: Release, steps: [Step]) {
  @release = release
  @take_step(:restart)
  for step in steps { @take_step(step) }
}

// README.md's limit: a wording is gone once it's neither in the bank nor on a student's screen.
fn School.mark_lost_wordings(edit self) {
  in_bank = @state.questions.all().to_list().map(((id, entry)) => version(id, entry.question))
  on_screen = @state.attempts.all().values().filter_map(attempt => {
    attempt.current_question().map(asked => version(asked.id, asked.question))
  })

  for edit it in @seen { it.is_lost = not (in_bank + on_screen).has(it.version) }
}

test "whatever older releases left, nobody meets a question twice or is kept from any other" (
  bank: [Wording; 4],
  first: Steps,
  second: Steps?,
  current: Steps,
) {
  var school = School { state: State {} }
  school.state.set_plan("1", Plan { ..one_question_plan(), max_questions: 2 })
  school.run(:first, bank.map(wording => Step.add(wording)) + first)
  if second is some(steps) { school.run(:second, steps) }

  school.mark_lost_wordings()
  school.run(:current, current)

  // Each student then goes through all that's left for them.
  ids = school.state.questions.all().keys()
  for id in ids { school.state.set_retired(id, false) }
  for student in Student.all {
    while school.move_on(student) {}
  }

  for id in ids {
    numbers = school.written.filter(it => it.id == id).map(it => it.number)
    has_copy = school.written.any(it => it.id != id and numbers.has(it.number))
    expect has_copy or school.seen.count(it => it.version.id == id) == Student.all.size
  }
}
