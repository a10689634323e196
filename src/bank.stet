// The questions that staff have supplied.
part of state

// Every answer looks through the whole bank for the next question.
const max_bank_size = 10_000

// `revision` goes up whenever the question is edited.
pub data BankEntry { question: Question, revision: Int = 1, is_retired: Bool = false }

pub fn State.add_question(edit self, id: Str, take question: Question) {
  if @questions.size() >= max_bank_size {
    fail error.conflict("the bank holds {max_bank_size} questions at most", code: "bank_full")
  }

  @admit(id, question, replaced: none)
  @questions.insert(id, BankEntry { question })
}

// An edited question keeps its id, so those who met it before the edit don't meet it again.
pub fn State.edit_question(edit self, id: Str, take question: Question) {
  entry = error.found(@questions.get(id))
  @admit(id, question, replaced: entry.question)
  if question == entry.question { return }

  @questions.put(id, BankEntry { ..entry, question, revision: entry.revision + 1 })
  @tallies.remove(id)
}

pub fn State.set_retired(edit self, id: Str, is_retired: Bool) {
  if not @questions.update(id, entry => { entry.is_retired = is_retired }) {
    fail error.not_found()
  }
}

pub fn State.tally(self, id: Str) -> Tally { @tallies.get(id) else Tally {} }

// This waits for the end of a test, when the student's level is best known. An answer to a question
// that has been edited since says nothing about the new revision.
fn State.tally_answers(edit self, attempt: Attempt) {
  belief = @intake.belief(attempt.plan, attempt.outcomes())
  @intake.add(belief)
  for answer in attempt.answers {
    entry = @questions.get(answer.question_id) else panic("questions are never removed")
    if entry.revision != answer.revision { continue }

    var tally = @tally(answer.question_id)
    tally.add(answer.outcome.is_right, belief.chance_from_others(answer.outcome))
    @tallies.put(answer.question_id, tally)
  }
}

// Checks a new or corrected question, and reserves its wording. A correction may keep a skill that
// has left the plan, and one that changes nothing is refused only for a control character.
fn State.admit(edit self, id: Str, question: Question, replaced: read Question?) {
  spelling.check_no_controls(question.texts(), "question")
  if replaced == question { return }
  if replaced?.skill != question.skill { @check_skill(question.skill) }

  spelling.check_distinct(question.choices, "choices")
  @reserve_wording(id, question)
}

fn State.check_skill(self, name: Str) {
  if not @plan().skills.any(skill => skill.name == name) {
    fail error.bad_request("the plan has no such skill", code: "unknown_skill")
  }
}

// A wording stays with its question for good, even after an edit. Under a second id, it could be
// put to a student who has already met it.
fn State.reserve_wording(edit self, id: Str, question: Question) {
  fingerprint = question.fingerprint()
  if @is_anothers(fingerprint, id) or @is_anothers(question.former_fingerprint(), id) {
    fail error.conflict(
      "another question has, or once had, this wording",
      code: "duplicate_question",
    )
  }

  if not @wordings.has(fingerprint) { @wordings.insert(fingerprint, id) }
}

fn State.is_anothers(self, fingerprint: Str, id: Str) -> Bool {
  @wordings.get(fingerprint) is some(owner) and owner != id
}
