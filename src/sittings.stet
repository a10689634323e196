// Puts questions from the bank to students, and remembers who has met which.
part of state

// A test isn't begun unless it can reach every minimum, since its questions would be used up for
// nothing.
pub fn State.start_attempt(edit self, id: Str, student: Str, now: Moment) -> Attempt {
  claim if succeeds { result.plan == in_force(@plans) }

  plan = @plan()
  unmet = @count_by_skill(plan, @candidates_for(student))
  if not plan.skills.all(skill => (unmet.get(skill.name) else 0) >= skill.minimum) {
    fail error.conflict(
      "there aren't enough questions that you haven't met",
      code: "not_enough_questions",
    )
  }

  attempt = Attempt.start(
    student,
    plan,
    now,
    (asked, level) => @next_question(student, plan, asked, level),
  ) else panic("every skill has a question")

  @attempts.insert(id, attempt)
  @record_asking(id, attempt)
  attempt
}

// Only one of a question's copies can be asked, so they count once. If they're in different skills
// of the plan, either skill could use the question up, and so neither can count on it.
fn State.count_by_skill(self, plan: Plan, candidates: [Candidate]) -> Map<Name, Int> {
  in_plan = candidates.filter(it => plan.skills.any(skill => skill.name == it.skill))
  var counts = Map<Name, Int>()
  for _, copies in in_plan.group_by(it => @original(it.id)) {
    if copies.all(it => it.skill == copies[0].skill) { counts.increment(copies[0].skill) }
  }

  counts
}

pub fn State.answer(edit self, id: Str, student: Str, question_id: Str, choice: Size) -> Attempt {
  var attempt = access.own_attempt(student, @attempts.get(id))
  plan = copy attempt.plan
  attempt.answer(question_id, choice, (asked, level) => @next_question(student, plan, asked, level))
  @attempts.put(id, attempt)
  @record_asking(id, attempt)
  if attempt.status is not :asking(_) { @tally_answers(attempt) }
  attempt
}

fn State.next_question(self, student: Str, plan: Plan, asked: [Name], level: Logits) -> Asked? {
  claim if result is some(next) { not @met.has((student, @original(next.id))) }
  claim if result is some(next) {
    @questions.row(next.id) is some(stored)
      and not stored.is_retired
      and next.question == stored.question
      and next.revision == stored.revision
  }

  chosen = try selection.next_question(plan, asked, F64(level), @candidates_for(student))
  entry = @questions.get(chosen.id) else panic("candidates come from the bank")
  Asked { id: chosen.id, revision: entry.revision, question: entry.question }
}

fn State.candidates_for(self, student: Str) -> List<Candidate> {
  uses = count_uses(@recently_asked)

  // `read` looks at a row where it is, and a walk would copy every question's text. privacy.stet's
  // proofs can follow a `map` here, but not a `filter_map`.
  present(@questions.all().keys().map(id => {
    if @met.has((student, @original(id))) { return none }
    try @questions.read(id, entry => entry.as_candidate(id, uses.get(id) else 0))
  }))
}

fn count_uses(recently_asked: store.Table<Int, Text>) -> Map<Text, Int> {
  var uses = Map<Text, Int>()
  for row in recently_asked.all() { uses.increment(row.value()) }
  uses
}

// Leaves out the nones.
fn present(found: [Candidate?]) -> List<Candidate> { found.filter_map(item => item) }

fn BankEntry.as_candidate(self, id: Str, recent_uses: Size) -> Candidate? {
  if @is_retired { return none }
  Candidate { id, skill: @question.skill, rating: @question.rating(), recent_uses }
}

// A question counts as met once it's shown, whether or not it's ever answered.
fn State.record_asking(edit self, id: Str, attempt: Attempt) {
  :asking(asked) = attempt.status else return
  @met.insert((attempt.student, @original(asked.id)), id)

  @asked_count += 1
  @recently_asked.put(@asked_count, asked.id)
  @recently_asked.remove(@asked_count - selection.recent_window)
}
