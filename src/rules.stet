// The rules that every change to the stored data has to follow. They check the rest of the code, so
// they work things out for themselves, and mustn't be merged with it.
//
// Each rule works out whether it `holds`, and is then enforced in one of two ways:
// - `tx.guard_rule` checks it at every write. A change that breaks it saves nothing and gets 500,
//   and the log has the rule's text.
// - `kept = tx.keeps_rule` does the same, and `proved require kept` on the next line has
//   `stet prove` show that no route can ever break it. That line never runs, so it can't make the
//   call itself.
part of state

pub State is saved_state.Stored {
  keeps_members = true

  fn rules(before: State, after: State, edit tx: Tx) {
    // A new table won't compile until it's listed here, so that someone decides on its rules.
    State {
      plans: _,
      questions: _,
      wordings: _,
      originals: _,
      tallies: _,
      intake: _,
      attempts: _,
      met: _,
      recently_asked: _,
      asked_count: _,
    } = after

    // The plan and the bank
    only_staff_change_the_plan(before, after, edit tx)
    only_staff_change_the_questions(before, after, edit tx)
    wordings_keep_their_questions(before, after, edit tx)
    no_user_changes_copies(before, after, edit tx)

    // What a student is shown
    only_unmet_questions_are_shown(before, after, edit tx)
    questions_are_shown_as_in_the_bank(before, after, edit tx)
    met_questions_are_remembered(before, after, edit tx)

    // How a test goes on
    tests_keep_their_answers(before, after, edit tx)
    tests_move_one_step_at_a_time(before, after, edit tx)
    tests_are_changed_by_the_right_person(before, after, edit tx)
    tests_begin_under_the_plan_in_force(before, after, edit tx)

    // What staff decide
    tests_are_ended_as_they_were_left(before, after, edit tx)
    canceled_tests_never_change(before, after, edit tx)
    only_ended_tests_are_placed(before, after, edit tx)
    placed_tests_give_the_class(before, after, edit tx)

    // These are only proved, since testing them would work out each estimate and each fingerprint
    // a second time.
    if not tx.skips_proof {
      proved require if before.has_own_estimates() { after.has_own_estimates() }
      proved require if before.reserves_every_wording() { after.reserves_every_wording() }
      proved require if before.reserves_every_wording() { shows_only_new_wordings(before, after) }
    }
  }
}

fn is_by_staff(tx: Tx) -> Bool { tx.role >= Role.teacher.rank }

// The plan and the bank

fn only_staff_change_the_plan(before: State, after: State, edit tx: Tx) {
  holds = after.plans.all_changes(before.plans, (_, _, _) => is_by_staff(tx))
  kept = tx.keeps_rule("only staff change the plan", holds)
  proved require kept
}

fn only_staff_change_the_questions(before: State, after: State, edit tx: Tx) {
  holds = after.questions.all_changes(before.questions, (_, _, _) => is_by_staff(tx))
  kept = tx.keeps_rule("only staff change the questions", holds)
  proved require kept
}

fn wordings_keep_their_questions(before: State, after: State, edit tx: Tx) {
  holds = after.wordings.all_old_rows(before.wordings, _ => false)
  kept = tx.keeps_rule("a wording never passes to another question", holds)
  proved require kept
}

// The server's start has no caller, and `join_copies` claims that it forgets nothing.
fn no_user_changes_copies(before: State, after: State, edit tx: Tx) {
  holds = after.originals.all_changes(before.originals, (_, _, _) => tx.user_id == "")
  kept = tx.keeps_rule("no user changes which questions are copies", holds)
  proved require kept
}

// What a student is shown

fn only_unmet_questions_are_shown(before: State, after: State, edit tx: Tx) {
  holds = after.attempts.all_changes(before.attempts, (id, was, now) => {
    attempt = now else return true
    asked = newly_shown(was, attempt) else return true
    key = (attempt.student, after.original(asked.id))
    not before.met.has(key) and after.met.get(key) == id
  })

  kept = tx.keeps_rule("a student is shown only a question that they haven't met", holds)
  proved require kept
}

fn questions_are_shown_as_in_the_bank(before: State, after: State, edit tx: Tx) {
  holds = after.attempts.all_changes(before.attempts, (_, was, now) => {
    asked = newly_shown(was, now else return true) else return true
    entry = after.questions.get(asked.id) else return false
    asked.question == entry.question and asked.revision == entry.revision and not entry.is_retired
  })

  kept = tx.keeps_rule("a question is shown as the bank has it, and never once retired", holds)
  proved require kept
}

// Returns the question that a change has put before the student, if it has.
fn newly_shown(was: Attempt?, now: Attempt) -> Asked? {
  :asking(asked) = now.status else return none
  is_still_waiting = was is some(earlier)
    and earlier.status == now.status
    and earlier.answers.size == now.answers.size
  if is_still_waiting { none } else { asked }
}

fn met_questions_are_remembered(before: State, after: State, edit tx: Tx) {
  holds = after.met.all_old_rows(before.met, _ => false)
  kept = tx.keeps_rule("a question that was met is never forgotten", holds)
  proved require kept
}

// How a test goes on

fn tests_keep_their_answers(before: State, after: State, edit tx: Tx) {
  holds = after.attempts.all_changes(before.attempts, (_, was, now) => {
    earlier = was else return true
    later = now else return false
    later.student == earlier.student
      and later.plan == earlier.plan
      and later.answers.first_items(earlier.answers.size) == earlier.answers
  })

  kept = tx.keeps_rule("a test keeps its student, its plan and its answers", holds)
  proved require kept
}

fn tests_move_one_step_at_a_time(before: State, after: State, edit tx: Tx) {
  holds = after.attempts.all_changes(before.attempts, (_, was, now) => {
    later = now else return true
    earlier = was else return later.answers.is_empty()
    if later.answers.size == earlier.answers.size {
      return later.status == earlier.status
        or later.status.ruling() is not none
        or later.status is :needs_teacher(:ended_by_staff)
    }

    later.answers.size == earlier.answers.size + 1
      and earlier.status is :asking(shown)
      and later.answers.last() is some(added)
      and added.question_id == shown.id
      and added.skill == shown.question.skill
      and added.outcome.is_right == (added.choice == shown.question.answer)
  })

  kept = tx.keeps_rule(
    "a test moves on only by one answer to the question on screen, an ending or a ruling",
    holds,
  )
  proved require kept
}

fn tests_are_changed_by_the_right_person(before: State, after: State, edit tx: Tx) {
  holds = after.attempts.all_changes(before.attempts, (_, was, now) => {
    attempt = now else return true
    if attempt.status is :needs_teacher(:ended_by_staff) { return is_by_staff(tx) }

    match attempt.status.ruling() {
      some(ruling) =>
        is_by_staff(tx) and ruling.teacher_id == tx.user_id and was?.answers == attempt.answers
      none =>
        attempt.student == tx.user_id and (was is none or was?.status.progress() == :in_progress)
    }
  })

  kept =
    tx.keeps_rule("only its student takes a test, and only staff end it early or rule on it", holds)
  proved require kept
}

// This is only guarded. The prover can't follow it through the store, so `start_attempt` claims it
// too.
fn tests_begin_under_the_plan_in_force(before: State, after: State, edit tx: Tx) {
  holds = after.attempts.all_changes(before.attempts, (_, was, now) => {
    was is not none or now?.plan == in_force(before.plans)
  })

  tx.guard_rule("a test begins under the plan in force", holds)
}

// What staff decide

fn tests_are_ended_as_they_were_left(before: State, after: State, edit tx: Tx) {
  holds = after.attempts.all_changes(before.attempts, (_, was, now) => {
    later = now else return true
    if later.status is not :needs_teacher(:ended_by_staff) { return true }

    was is some(earlier)
      and earlier.status is :asking(_)
      and later.answers == earlier.answers
      and later.estimate == earlier.estimate
  })

  kept = tx.keeps_rule("staff end only a test in progress, and just as it was left", holds)
  proved require kept
}

fn canceled_tests_never_change(before: State, after: State, edit tx: Tx) {
  holds =
    after.attempts.all_old_rows(before.attempts, attempt => attempt.status is not :canceled(_))
  kept = tx.keeps_rule("a canceled test never changes", holds)
  proved require kept
}

fn only_ended_tests_are_placed(before: State, after: State, edit tx: Tx) {
  holds = after.attempts.all_changes(before.attempts, (_, was, now) => {
    now?.status is not some(:placed_by_teacher(_, _)) or was?.status is not some(:asking(_))
  })

  kept = tx.keeps_rule("staff place a student only once the test has ended", holds)
  proved require kept
}

// This is only guarded. The prover can't follow its walk over the student's newer tests, so
// `State.place` claims the same of each placement, and that is proved.
fn placed_tests_give_the_class(before: State, after: State, edit tx: Tx) {
  holds = after.attempts.all_changes(before.attempts, (id, _, now) => {
    attempt = now else return true
    if attempt.status is not :placed_by_teacher(_, _) { return true }

    retakes = after.attempts.all_with_key(it => it.student, attempt.student).after(id)
    not retakes.map(row => row.read(it => it.status.class() is not none)).has(true)
  })

  tx.guard_rule("a test that staff place gives its student their class", holds)
}

// What's only proved

spec fn State.has_own_estimates(self) -> Bool {
  every id: Text {
    if @attempts.row(id) is some(attempt) { attempt.has_own_estimate() }
  }
}

// A wording has one owner, so any questions in the bank that share it are met as one.
spec fn State.reserves_every_wording(self) -> Bool {
  every id: Text { @reserves_wording_of(id) }
}

spec fn State.reserves_wording_of(self, id: Text) -> Bool {
  if @questions.row(id) is some(entry) and entry.question.fingerprint() returns wording {
    @is_reserved_for(wording, id)
  }
}

spec fn State.is_reserved_for(self, wording: Text, id: Text) -> Bool {
  @wordings.row(wording) is some(owner) and @original(owner) == @original(id)
}

// Whatever its id, the wording that a change shows is new to the student, and then counts as met.
// It stays so, since rows of `wordings` and `met` never change, and nor do those of `originals`
// once the server has started.
spec fn shows_only_new_wordings(before: State, after: State) -> Bool {
  every id: Text {
    if after.attempts.row(id) is some(attempt)
        and newly_shown(before.attempts.row(id), attempt) is some(asked)
        and asked.question.fingerprint() returns wording {
      not before.has_met_wording(attempt.student, wording)
        and after.has_met_wording(attempt.student, wording)
    }
  }
}

spec fn State.has_met_wording(self, student: Text, wording: Text) -> Bool {
  @wordings.row(wording) is some(owner) and @met.row((student, @original(owner))) is not none
}

pub proof fn new_state_is_sound() {
  claim State {}.has_own_estimates()
  claim State {}.reserves_every_wording()
}
