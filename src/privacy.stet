// Proves that what a student is sent doesn't depend on what they may not know. Each proof changes
// one row, and compares the whole reply or refusal with and without that. Nothing calls this code.
// - It trusts student_routes.stet to pass the real caller, and says nothing of timing.
// - A student's list is made of `view`s of their own tests, as `student_replies.list` claims. That
//   its length and order give nothing away is only tested.
// - `recently_asked` isn't hidden, since resting a question is meant to change who is asked it.
part of state

pub type Call = show(id: Text) | resume | begin(id: Text, now: Moment) | answer(id: Text, NewAnswer)
type CallResult = replied(StudentView?) | refused(error.Error)

fn reply_to(edit state: State, student: Str, call: Call) -> StudentView? {
  match call {
    :show(id) => replies.show(state, student, id)
    :resume => replies.resume(state, student)
    :begin(id, now) => replies.begin(edit state, student, id, now)
    :answer(id, new) => replies.answer(edit state, student, id, new)
  }
}

fn result_of(state: State, student: Str, call: Call) -> CallResult {
  var draft = copy state

  // allow(lost-edit): only the reply is compared
  :replied(reply_to(edit draft, student, call) catch refusal { return :refused(refusal) })
}

inline fn goes_unnoticed(
  edit state: State,
  student: Str,
  call: Call,
  change: fn(edit State),
) -> ProofOnly<Bool> {
  before = result_of(state, student, call)
  change(edit state)
  after = result_of(state, student, call)
  proof_only(identical(before, after))
}

// Adds, replaces or removes a test.
pub data Swap { id: Text, to: Attempt? }

fn Swap.apply(self, edit state: State) {
  if @to is some(attempt) { state.attempts.put(@id, attempt) } else { state.attempts.remove(@id) }
}

// A student may not know anything of another's test, or whether it exists. Of their own, they may
// not know a ruling's note, teacher or time, or the right choice of the question on screen.
fn Swap.is_hidden(self, state: State, student: Str) -> Bool {
  stored = state.attempts.get(@id)
  if stored?.student != student and @to?.student != student { return true }

  (some(a), some(b)) = (stored, @to) else return false
  is_same_status = match (a.status, b.status) {
    (:placed_by_teacher(first, _), :placed_by_teacher(second, _)) => first == second
    (:canceled(_), :canceled(_)) => true
    (:asking(first), :asking(second)) =>
      first.id == second.id and differ_only_in_key(first.question, second.question)
    else => false
  }

  is_same_status
    and a.student == b.student
    and a.plan == b.plan
    and a.started == b.started
    and a.answers == b.answers
    and a.estimate == b.estimate
}

fn differ_only_in_key(a: Question, b: Question) -> Bool {
  a.skill == b.skill
    and a.prompt == b.prompt
    and a.choices == b.choices
    and a.difficulty == b.difficulty
}

// One proof of every call would take too long, so each has its own.
pub fn showing_keeps_secrets(
  edit state: State,
  student: Text,
  swap: Swap,
  id: Text,
) -> ProofOnly<Bool> fails nothing {
  claim result

  if not swap.is_hidden(state, student) { return proof_only(true) }
  goes_unnoticed(edit state, student, :show(id), changed => swap.apply(edit changed))
}

pub fn resuming_keeps_secrets(edit state: State, student: Text, swap: Swap) -> ProofOnly<Bool>
    fails nothing {
  claim result

  if not swap.is_hidden(state, student) { return proof_only(true) }
  goes_unnoticed(edit state, student, :resume, changed => swap.apply(edit changed))
}

pub fn beginning_keeps_secrets(
  edit state: State,
  student: Text,
  swap: Swap,
  id: Text,
  now: Moment,
) -> ProofOnly<Bool> fails nothing {
  claim result

  if not swap.is_hidden(state, student) { return proof_only(true) }
  goes_unnoticed(edit state, student, :begin(id, now), changed => swap.apply(edit changed))
}

pub fn answering_keeps_other_tests_secret(
  edit state: State,
  student: Text,
  swap: Swap,
  id: Text,
  new: NewAnswer,
) -> ProofOnly<Bool> fails nothing {
  claim result

  if not swap.is_hidden(state, student) or id == swap.id { return proof_only(true) }
  goes_unnoticed(edit state, student, :answer(id, new), changed => swap.apply(edit changed))
}

// An answer that's taken can't be taken back, and only then does the reply depend on its mark.
pub fn refusing_an_answer_keeps_secrets(
  edit state: State,
  student: Text,
  swap: Swap,
  new: NewAnswer,
) -> ProofOnly<Bool> fails nothing {
  claim result

  is_taken = state.attempts.get(swap.id) is some(attempt)
    and attempt.student == student
    and attempt.status is :asking(shown)
    and shown.id == new.question_id
    and new.choice < shown.question.choices.size
  if not swap.is_hidden(state, student) or is_taken { return proof_only(true) }
  goes_unnoticed(edit state, student, :answer(swap.id, new), changed => swap.apply(edit changed))
}

// A question's statistics come from other students' answers.
pub fn tallies_are_secret(
  edit state: State,
  student: Text,
  call: Call,
  id: Text,
  other: Tally,
) -> ProofOnly<Bool> fails nothing {
  claim result

  goes_unnoticed(edit state, student, call, changed => changed.tallies.put(id, other))
}

// So does the spread of the students' levels.
pub fn intake_is_secret(
  edit state: State,
  student: Text,
  call: Call,
  other: Intake,
) -> ProofOnly<Bool> fails nothing {
  claim result

  goes_unnoticed(edit state, student, call, changed => changed.intake = other)
}

// Which questions someone else has met would show their level.
pub fn meetings_are_secret(
  edit state: State,
  student: Text,
  call: Call,
  key: (Text, Text),
  test_id: Text,
) -> ProofOnly<Bool> fails nothing {
  claim result

  if key.0 == student { return proof_only(true) }
  goes_unnoticed(edit state, student, call, changed => {
    before = changed.candidates_for(student)
    changed.met.put(key, test_id)
    after = changed.candidates_for(student)
    prove identical(before, after)
  })
}

fn is_rekeyed(stored: BankEntry?, other: BankEntry) -> Bool {
  stored is some(entry)
    and entry.is_retired == other.is_retired
    and differ_only_in_key(entry.question, other.question)
}

// Replaces a question by one that has another right choice. It's inline, so that its steps are part
// of each caller's proof.
inline fn rekeying_goes_unnoticed(
  edit state: State,
  student: Text,
  call: Call,
  id: Text,
  other: BankEntry,
) -> ProofOnly<Bool> {
  if not is_rekeyed(state.questions.get(id), other) { return proof_only(true) }

  before = result_of(state, student, call)
  (ids, candidates) = (state.questions.all().keys(), state.candidates_for(student))
  spec was = state.questions.entries()
  state.questions.put(id, other)
  (ids_after, candidates_after) = (state.questions.all().keys(), state.candidates_for(student))

  // The bank has the same ids, so the student has the same candidates.
  spec entries = state.questions.entries()
  prove was.size == entries.size
  prove every i in 0..was.size { was[i].0 == entries[i].0 }
  prove identical(ids, ids_after)
  prove identical(candidates, candidates_after)

  after = result_of(state, student, call)
  proof_only(identical(before, after))
}

// The two calls that choose a question don't depend on any right choice in the bank, even of the
// question that they show. An answer is marked by the test's own copy of its question.
pub fn beginning_hides_right_choices(
  edit state: State,
  student: Text,
  id: Text,
  other: BankEntry,
  test_id: Text,
  now: Moment,
) -> ProofOnly<Bool> fails nothing {
  claim result

  rekeying_goes_unnoticed(edit state, student, :begin(test_id, now), id, other)
}

pub fn answering_hides_right_choices(
  edit state: State,
  student: Text,
  id: Text,
  other: BankEntry,
  test_id: Text,
  new: NewAnswer,
) -> ProofOnly<Bool> fails nothing {
  claim result

  rekeying_goes_unnoticed(edit state, student, :answer(test_id, new), id, other)
}

// Showing and resuming a test don't depend on the bank at all.
pub fn reading_ignores_the_bank(
  edit state: State,
  student: Text,
  call: Call,
  id: Text,
  other: BankEntry,
) -> ProofOnly<Bool> fails nothing {
  claim result

  if call is :begin(_, _) | :answer(_, _) { return proof_only(true) }
  goes_unnoticed(edit state, student, call, changed => changed.questions.put(id, other))
}
