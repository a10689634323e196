// Puts questions from the bank to students, and remembers who has met which.
part of state

pub data AttemptIndexes {
  student: store.Index<Text>,
  in_progress: store.Index<Text>,
  close_call: store.Index<Int>,  // 0 if the student is waiting for a class, and otherwise 1
}

pub AttemptIndexes is store.Indexes<Text, Attempt> {
  fn add_keys(edit self, _id: Text, attempt: Attempt) {
    @student.add(attempt.student)
    if attempt.status is :asking(_) { @in_progress.add_unique(attempt.student) }
    if attempt.is_close_call() {
      @close_call.add(if attempt.status is :placed(_) { 1 } else { 0 })
    }
  }
}

// Students who are waiting for a class come first, and then the oldest tests.
pub fn State.close_calls(self) -> store.Iter<Text, Attempt, store.InMemory, store.ByIndex<Int>> {
  @attempts.all_by(it => it.close_call)
}

// A test that's marked for a teacher is among the close calls, and one that's been ruled on isn't.
// `State.rules` lets nothing but a ruling take the mark away. Cutting the list into pages is only
// tested.
pub fn lists_whoever_waits(state: State, id: Text) -> Bool {
  claim result

  attempt = state.attempts.get(id) else return true
  is_listed = state.close_calls().keys().has(id)
  match attempt.status {
    :needs_teacher(_) => is_listed
    :asking(_) | :placed_by_teacher(_, _) | :canceled(_) => not is_listed
    :placed(_) => true
  }
}

// A test isn't begun unless it can reach every minimum, since its questions would be used up for
// nothing.
pub fn State.start_attempt(edit self, id: Str, student: Str, now: Moment) -> Attempt {
  claim if succeeds { result.plan == in_force(@plans) }

  plan = @plan()
  unmet = count_by_skill(plan, @candidates_for(student), @originals)
  if not plan.skills.all(skill => (unmet.get(skill.name) else 0) >= skill.minimum) {
    fail error.conflict(
      "there aren't enough questions that you haven't met",
      code: "not_enough_questions",
    )
  }

  attempt = Attempt.start(
    student,
    plan,
    now,
    (asked, level) => @next_question(student, plan, asked, level),
  ) else panic("every skill has a question")

  @attempts.insert(id, attempt)
  @record_asking(id, attempt)
  attempt
}

// Only one of a question's copies can be asked, so they count once. If they're in different skills
// of the plan, either skill could use the question up, and so neither can count on it.
fn count_by_skill(
  plan: Plan,
  candidates: [Candidate],
  originals: store.Table<Text, Text>,
) -> Map<Name, Int> {
  in_plan = candidates.filter(it => plan.skills.any(skill => skill.name == it.skill))
  var counts = Map<Name, Int>()
  for _, copies in in_plan.group_by(it => originals.get(it.id) else it.id) {
    if copies.all(it => it.skill == copies[0].skill) { counts.increment(copies[0].skill) }
  }

  counts
}

pub fn State.answer(edit self, id: Str, student: Str, question_id: Str, choice: Size) -> Attempt {
  var attempt = access.own_attempt(student, @attempts.get(id))
  plan = copy attempt.plan
  attempt.answer(question_id, choice, (asked, level) => @next_question(student, plan, asked, level))
  @attempts.put(id, attempt)
  @record_asking(id, attempt)
  if attempt.status is not :asking(_) { @tally_answers(attempt) }
  attempt
}

pub fn State.end_early(edit self, id: Str) -> Attempt {
  claim succeeds == ((old self).attempts.row(id)?.status is some(:asking(_)))
  claim if succeeds {
    @attempts.row(id) == result and result.status is :needs_teacher(:ended_by_staff)
  }

  // No student gains or loses an answer or a class, in this test or any other.
  claim every any_id: Text {
    @attempts.row(any_id)?.answers == (old self).attempts.row(any_id)?.answers
      and @attempts.row(any_id)?.status.class() == (old self).attempts.row(any_id)?.status.class()
  }

  var attempt = error.found(@attempts.get(id))
  attempt.end_early()
  @attempts.put(id, attempt)

  // A test with no answers says nothing of its student's level, so it mustn't move the intake.
  if not attempt.answers.is_empty() { @tally_answers(attempt) }
  attempt
}

pub fn State.place(edit self, id: Str, class_name: Str, ruling: Ruling) -> Attempt {
  // The class is then the student's, since no newer test of theirs has one.
  claim if succeeds {
    @attempts.row(id) == result and result.class_name() == class_name
  }

  claim if succeeds {
    every newer: Text {
      if newer > id and @attempts.row(newer) is some(other) and other.student == result.student {
        other.status.class() is none
      }
    }
  }

  var attempt = error.found(@attempts.get(id))
  attempt.place(class_name, ruling)

  // Unlike the lists, this covers disabled students. Their account can be enabled again, and the
  // newer class would then stand in place of this one.
  if standing.newest_with_class(self, Scope.everyone(), attempt.student, id) is some(newer) {
    // `any_text` is safe here, since the service made the id.
    message = error.any_text("the student has their class from a newer test, {newer}")
    fail error.conflict(message, code: "newer_test_placed")
  }

  @attempts.put(id, attempt)
  attempt
}

pub fn State.cancel(edit self, id: Str, ruling: Ruling) -> Attempt {
  var attempt = error.found(@attempts.get(id))
  attempt.cancel(ruling)
  @attempts.put(id, attempt)
  attempt
}

fn State.next_question(self, student: Str, plan: Plan, asked: [Name], level: Logits) -> Asked? {
  claim if result is some(next) { not @met.has((student, @original(next.id))) }
  claim if result is some(next) {
    @questions.row(next.id) is some(stored)
      and not stored.is_retired
      and next.question == stored.question
      and next.revision == stored.revision
  }

  chosen = try selection.next_question(plan, asked, F64(level), @candidates_for(student))
  entry = @questions.get(chosen.id) else panic("candidates come from the bank")
  Asked { id: chosen.id, revision: entry.revision, question: entry.question }
}

fn State.candidates_for(self, student: Str) -> List<Candidate> {
  uses = count_uses(@recently_asked)

  // `read` looks at a row where it is, and a walk would copy every question's text. privacy.stet's
  // proofs can follow a `map` here, but not a `filter_map`.
  present(@questions.all().keys().map(id => {
    if @met.has((student, @original(id))) { return none }
    try @questions.read(id, entry => entry.as_candidate(id, uses.get(id) else 0))
  }))
}

fn count_uses(recently_asked: store.Table<Int, Text>) -> Map<Text, Int> {
  var uses = Map<Text, Int>()
  for row in recently_asked.all() { uses.increment(row.value()) }
  uses
}

// Leaves out the nones.
fn present(found: [Candidate?]) -> List<Candidate> { found.filter_map(item => item) }

fn BankEntry.as_candidate(self, id: Str, recent_uses: Size) -> Candidate? {
  if @is_retired { return none }
  Candidate { id, skill: @question.skill, rating: @question.rating(), recent_uses }
}

// A question counts as met once it's shown, whether or not it's ever answered.
fn State.record_asking(edit self, id: Str, attempt: Attempt) {
  :asking(asked) = attempt.status else return
  @met.insert((attempt.student, @original(asked.id)), id)

  @asked_count += 1
  @recently_asked.put(@asked_count, asked.id)
  @recently_asked.remove(@asked_count - selection.recent_window)
}
