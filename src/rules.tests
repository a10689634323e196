// These tests break each rule in `State.rules` on purpose. The routes never do, so nothing else
// would notice if a rule were weakened or removed.
import ./attempt as attempts { Note, Status }
import ./samples

// A change that isn't allowed has to be stopped by `rule`, so that no other can cover for it.
fn is_allowed<E>(
  rule: Str,
  before: State,
  user_id: Str,
  role: Role,
  make_edit: fn(edit State) fails E,
) -> Bool {
  var after = copy before, tx = saved_state.fake_tx(user_id, Moment.epoch(), role.rank)
  make_edit(edit after)
  saved_state.run_rules(before, after, edit tx)
  broken = tx.broken_rule else return true
  expect "{broken.text()}" == rule
  false
}

test "only staff change the plan" {
  rule = "only staff change the plan"
  role = each(Role.all)
  allowed = is_allowed(rule, State {}, "ann", role, state => state.set_plan("1", samples.plan()))
  expect allowed == (role != :student)
}

test "only staff change the questions" {
  rule = "only staff change the questions"
  role = each(Role.all)
  allowed = is_allowed(rule, stocked(), "ann", role, state => state.set_retired("q", true))
  expect allowed == (role != :student)
}

test "a wording never passes to another question" {
  rule = "a wording never passes to another question"
  (before, wording) = (stocked(), samples.question("grammar", 0).fingerprint())
  expect not is_allowed(rule, before, "tom", :admin, state => state.wordings.remove(wording))
  expect not is_allowed(rule, before, "tom", :admin, state => state.wordings.put(wording, "other"))
}

test "no user changes which questions are copies" {
  rule = "no user changes which questions are copies"
  var before = stocked()
  before.originals.insert("q1", "q")
  expect not is_allowed(rule, before, "tom", :admin, state => state.originals.remove("q1"))
  expect not is_allowed(rule, before, "tom", :admin, state => state.originals.put("q2", "q"))
}

// Answers the current question of "t", and follows it with `next`, which isn't recorded as met.
fn State.follow_with(edit self, next: Asked) {
  var attempt = @attempt("t")
  attempt.answer(@asked("t").id, 0, (_, _) => some(next))
  @attempts.put("t", attempt)
}

fn State.from_bank(self, id: Str) -> Asked {
  entry = @questions.get(id) else panic("the test added it")
  Asked { id, revision: entry.revision, question: entry.question }
}

test "a student is shown only a question that they haven't met" {
  rule = "a student is shown only a question that they haven't met"
  before = under_way()
  current = before.asked("t")
  first = before.from_bank(before.attempt("t").answers[0].question_id)
  fresh = before.from_bank("q0")
  expect not is_allowed(
    rule,
    before,
    "ann",
    :student,
    state => state.follow_with(each(first, current, fresh)),
  )
  expect is_allowed(rule, before, "ann", :student, state => {
    state.follow_with(fresh)
    state.met.insert(("ann", "q0"), "t")
  })
}

test "a student isn't shown a copy of a question that they've met" {
  rule = "a student is shown only a question that they haven't met"
  var before = under_way()
  before.originals.insert("q0", before.asked("t").id)
  expect not is_allowed(rule, before, "ann", :student, state => {
    state.follow_with(before.from_bank("q0"))
    state.met.insert(("ann", "q0"), "t")
  })
}

test "a question is shown as the bank has it, and never once retired" {
  rule = "a question is shown as the bank has it, and never once retired"
  var before = under_way()
  before.set_retired("q2", true)
  fresh = before.from_bank("q0")
  next = each(
    fresh,
    Asked { ..fresh, question: before.asked("t").question },  // A repeat, under an unmet id.
    Asked { ..fresh, revision: 2 },
    Asked { ..fresh, id: "unknown" },
    before.from_bank("q2"),
  )

  allowed = is_allowed(rule, before, "ann", :student, state => {
    state.follow_with(next)
    state.met.insert(("ann", next.id), "t")
  })

  expect allowed == (next == fresh)
}

test "a question that was met is never forgotten" {
  rule = "a question that was met is never forgotten"
  before = under_way()
  expect not is_allowed(
    rule,
    before,
    "tom",
    :admin,
    state => state.met.remove(("ann", before.asked("t").id)),
  )
}

test "a test keeps its answers" {
  rule = "a test keeps its student, its plan and its answers"
  before = under_way()
  expect not is_allowed(rule, before, "ann", :student, state => state.attempts.remove("t"))
  expect not is_allowed(rule, before, "ann", :student, state => {
    state.attempts.remove("t")
    _ = state.start_attempt("t", "ann", Moment.epoch())
  })
}

test "a test moves on only by one answer to the question on screen, an ending or a ruling" {
  rule = "a test moves on only by one answer to the question on screen, an ending or a ruling"
  before = under_way()
  expect not is_allowed(rule, before, "ann", :student, state => {
    for _ in 0..2 { _ = state.answer("t", "ann", state.asked("t").id, 1) }
  })

  // She can't skip a question, or give up.
  status: Status = each(:asking(before.from_bank("q0")), :needs_teacher(:no_questions_left))
  expect not is_allowed(rule, before, "ann", :student, state => {
    state.attempts.put("t", attempts.with_status(state.attempt("t"), status))
    state.record_asking("t", state.attempt("t"))
  })

  // Nor can a test begin with an answer in it.
  expect not is_allowed(rule, stocked(), "ann", :student, state => {
    state.attempts.insert("t", before.attempt("t"))
    state.record_asking("t", before.attempt("t"))
  })
}

test "an answer is to the question on screen, and is marked by it" {
  rule = "a test moves on only by one answer to the question on screen, an ending or a ruling"
  before = under_way()
  shown = before.asked("t")
  marked_by = each(
    shown,
    Asked { ..shown, id: "q0" },
    Asked { ..shown, question: Question { ..shown.question, skill: "writing" } },
    Asked { ..shown, question: Question { ..shown.question, answer: 0 } },
  )

  allowed = is_allowed(rule, before, "ann", :student, state => {
    state.attempts.put("t", attempts.with_status(state.attempt("t"), :asking(marked_by)))
    _ = state.answer("t", "ann", marked_by.id, 0)
  })

  expect allowed == (marked_by == shown)
}

test "a test begins under the plan in force" {
  rule = "a test begins under the plan in force"
  var before = stocked(), elsewhere = stocked()
  attempt = elsewhere.start_attempt("t", "ann", Moment.epoch())
  is_replanned = each(false, true)
  if is_replanned {
    before.set_plan("2", Plan { ..samples.plan(), confidence_percent: 99 })
  }

  allowed = is_allowed(rule, before, "ann", :student, state => {
    state.attempts.insert("t", attempt)
    state.record_asking("t", attempt)
  })

  expect allowed == not is_replanned
}

test "only its student takes a test" {
  rule = "only its student takes a test, and only staff end it early or rule on it"
  before = under_way()
  (user, role) = each(("ann", Role.student), ("bo", Role.student), ("tom", Role.admin))
  allowed = is_allowed(rule, before, user, role, state => {
    _ = state.answer("t", "ann", before.asked("t").id, 0)
  })

  expect allowed == (user == "ann")
}

test "only staff rule on a test, and in their own name" {
  rule = "only its student takes a test, and only staff end it early or rule on it"
  (user, role) = each(("ann", Role.student), ("tom", Role.teacher))
  ruling = Ruling { teacher_id: each("ann", "tom"), at: Moment.epoch(), note: "" }
  allowed = is_allowed(rule, under_way(), user, role, state => { _ = state.cancel("t", ruling) })
  expect allowed == (user == "tom" and ruling.teacher_id == "tom")
}

fn toms_ruling(note: Note = "") -> Ruling { Ruling { teacher_id: "tom", at: Moment.epoch(), note } }

// Ann has taken the test "t" to its end.
fn ended() -> State {
  var state = under_way()
  while state.attempt("t").status is :asking(asked) { _ = state.answer("t", "ann", asked.id, 1) }
  state
}

test "only staff end a test early" {
  rule = "only its student takes a test, and only staff end it early or rule on it"
  (user, role) = each(("ann", Role.student), ("bo", Role.student), ("tom", Role.teacher))
  allowed = is_allowed(rule, under_way(), user, role, state => { _ = state.end_early("t") })
  expect allowed == (user == "tom")
}

fn State.mark_as_ended(edit self) {
  @attempts.put("t", attempts.with_status(@attempt("t"), :needs_teacher(:ended_by_staff)))
}

test "a test that's over can't be ended, whether or not it has a class" {
  rule = "staff end only a test in progress, and just as it was left"
  var before = ended()
  if each(false, true) { _ = before.place("t", "B", toms_ruling()) }
  expect not is_allowed(rule, before, "tom", :teacher, state => state.mark_as_ended())
}

test "an ending can't mark the question on screen, or move the estimate" {
  rule = "staff end only a test in progress, and just as it was left"
  before = under_way()
  var answered = copy before
  marked = answered.answer("t", "ann", before.asked("t").id, 0)
  left = before.attempt("t")
  later = each(
    left,
    attempts.with_estimate(marked, left.estimate),
    attempts.with_estimate(left, marked.estimate),
  )

  allowed = is_allowed(rule, before, "tom", :teacher, state => {
    state.attempts.put("t", later)
    state.mark_as_ended()
  })

  expect allowed == (later == left)
}

test "a canceled test can't be placed, or canceled again" {
  rule = "a canceled test never changes"
  var placed = ended(), canceled = ended(), canceled_again = ended()
  _ = placed.place("t", "B", toms_ruling())
  _ = canceled.cancel("t", toms_ruling())
  _ = canceled_again.cancel("t", toms_ruling("another reason"))

  later = each(placed.attempt("t"), canceled_again.attempt("t"))
  expect is_allowed(rule, ended(), "tom", :teacher, state => state.attempts.put("t", later))
  expect not is_allowed(rule, canceled, "tom", :teacher, state => state.attempts.put("t", later))
}

test "staff place a student only once the test has ended" {
  rule = "staff place a student only once the test has ended"
  var before = under_way()
  while before.attempt("t").answers.size < 5 {
    _ = before.answer("t", "ann", before.asked("t").id, before.attempt("t").answers.size % 2)
  }

  expect before.attempt("t").status is :asking(_)
  placed = attempts.with_status(before.attempt("t"), :placed_by_teacher(1, toms_ruling()))
  expect not is_allowed(rule, before, "tom", :teacher, state => state.attempts.put("t", placed))
}

test "a test that staff place gives its student their class" {
  rule = "a test that staff place gives its student their class"
  var before = ended(), placed = ended()
  attempt = placed.place("t", "B", toms_ruling())

  // Ann's other test is older or newer, and has a class or is canceled.
  (other, is_canceled) = (each("s", "u"), each(false, true))
  before.attempts.insert(other, attempt)
  if is_canceled { _ = before.cancel(other, toms_ruling()) }

  allowed = is_allowed(rule, before, "tom", :teacher, state => state.attempts.put("t", attempt))
  expect allowed == (other == "s" or is_canceled)
}
