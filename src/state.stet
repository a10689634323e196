// The stored data, and the rules that every change to it has to follow.
part bank, close_calls, copies, decisions, privacy, sittings

import error
import json { Json }
import server/saved_state { Tx }
import server/store
import ./ability { Intake }
import ./access { Role }
import ./attempt { Asked, Attempt, Ruling }
import ./fit { Tally }
import ./plan { Logits, Name, Plan }
import ./question { Question }
import ./selection { Candidate }
import ./spelling
import ./standing { Scope }
import ./student_replies as replies { NewAnswer, StudentView }

pub type State {
  plans: store.Table<Text, Plan> = store.Table(),  // by id, so the last one is in force
  pub readonly questions: store.Table<Text, BankEntry> = store.Table(),
  wordings: store.Table<Text, Text> = store.Table(),   // a question's id, by fingerprint
  originals: store.Table<Text, Text> = store.Table(),  // a question's id, by the id of its copy
  tallies: store.Table<Text, Tally> = store.Table(),   // by question, for its latest revision
  intake: Intake = Intake {},
  pub readonly attempts: store.Table<Text, Attempt, store.InMemory, AttemptIndexes> = store.Table(),
  // the attempt's id, by student and the question's `original`
  met: store.Table<(Text, Text), Text> = store.Table(),
  recently_asked: store.Table<Int, Text> = store.Table(),  // a question's id, by `asked_count`
  asked_count: Int = 0,
}

pub State is store.Tables

pub data AttemptIndexes {
  student: store.Index<Text>,
  in_progress: store.Index<Text>,
  close_call: store.Index<Int>,  // 0 if the student is waiting for a class, and otherwise 1
}

pub AttemptIndexes is store.Indexes<Text, Attempt> {
  fn add_keys(edit self, _id: Text, attempt: Attempt) {
    @student.add(attempt.student)
    if attempt.status is :asking(_) { @in_progress.add_unique(attempt.student) }
    if attempt.is_close_call() {
      @close_call.add(if attempt.status is :placed(_) { 1 } else { 0 })
    }
  }
}

pub const database = saved_state.Database<State>.new()

pub State is saved_state.Stored {
  keeps_members = true

  fn rules(before: State, after: State, edit tx: Tx) {
    // A new table won't compile until it's listed here.
    State {
      plans,
      questions,
      wordings,
      originals,
      tallies: _,
      intake: _,
      attempts,
      met,
      recently_asked: _,
      asked_count: _,
    } = after

    is_staff = tx.role >= Role.teacher.rank

    staff_set_plan = plans.all_changes(before.plans, (_, _, _) => is_staff)
    kept_staff_set_plan = tx.keeps_rule("only staff change the plan", staff_set_plan)
    proved require kept_staff_set_plan

    staff_set_questions = questions.all_changes(before.questions, (_, _, _) => is_staff)
    kept_staff_set_questions = tx.keeps_rule("only staff change the questions", staff_set_questions)
    proved require kept_staff_set_questions

    wordings_stay = wordings.all_old_rows(before.wordings, _ => false)
    kept_wordings_stay = tx.keeps_rule("a wording never passes to another question", wordings_stay)
    proved require kept_wordings_stay

    // The server's start has no caller, and `join_copies` claims that it forgets nothing.
    copies_stay = originals.all_changes(before.originals, (_, _, _) => tx.user_id == "")
    kept_copies_stay = tx.keeps_rule("no user changes which questions are copies", copies_stay)
    proved require kept_copies_stay

    only_new_questions = attempts.all_changes(before.attempts, (id, was, now) => {
      attempt = now else return true
      asked = newly_shown(was, attempt) else return true
      key = (attempt.student, after.original(asked.id))
      not before.met.has(key) and met.get(key) == id
    })

    kept_only_new_questions =
      tx.keeps_rule("a student is shown only a question that they haven't met", only_new_questions)
    proved require kept_only_new_questions

    as_in_bank = attempts.all_changes(before.attempts, (_, was, now) => {
      asked = newly_shown(was, now else return true) else return true
      entry = questions.get(asked.id) else return false
      asked.question == entry.question and asked.revision == entry.revision and not entry.is_retired
    })

    kept_as_in_bank =
      tx.keeps_rule("a question is shown as the bank has it, and never once retired", as_in_bank)
    proved require kept_as_in_bank

    meetings_stay = met.all_old_rows(before.met, _ => false)
    kept_meetings_stay = tx.keeps_rule("a question that was met is never forgotten", meetings_stay)
    proved require kept_meetings_stay

    answers_stay = attempts.all_changes(before.attempts, (_, was, now) => {
      earlier = was else return true
      later = now else return false
      later.student == earlier.student
        and later.plan == earlier.plan
        and later.answers.first_items(earlier.answers.size) == earlier.answers
    })

    kept_answers_stay =
      tx.keeps_rule("a test keeps its student, its plan and its answers", answers_stay)
    proved require kept_answers_stay

    one_at_a_time = attempts.all_changes(before.attempts, (_, was, now) => {
      later = now else return true
      earlier = was else return later.answers.is_empty()
      if later.answers.size == earlier.answers.size {
        return later.status == earlier.status
          or later.status.ruling() is not none
          or later.status is :needs_teacher(:ended_by_staff)
      }

      later.answers.size == earlier.answers.size + 1
        and earlier.status is :asking(shown)
        and later.answers.last() is some(added)
        and added.question_id == shown.id
        and added.skill == shown.question.skill
        and added.outcome.is_right == (added.choice == shown.question.answer)
    })

    kept_one_at_a_time = tx.keeps_rule(
      "a test moves on only by one answer to the question on screen, an ending or a ruling",
      one_at_a_time,
    )
    proved require kept_one_at_a_time

    by_right_person = attempts.all_changes(before.attempts, (_, was, now) => {
      attempt = now else return true
      if attempt.status is :needs_teacher(:ended_by_staff) { return is_staff }

      match attempt.status.ruling() {
        some(ruling) =>
          is_staff and ruling.teacher_id == tx.user_id and was?.answers == attempt.answers
        none =>
          attempt.student == tx.user_id and (was is none or was?.status.progress() == :in_progress)
      }
    })

    kept_by_right_person = tx.keeps_rule(
      "only its student takes a test, and only staff end it early or rule on it",
      by_right_person,
    )
    proved require kept_by_right_person

    ended_as_left = attempts.all_changes(before.attempts, (_, was, now) => {
      later = now else return true
      if later.status is not :needs_teacher(:ended_by_staff) { return true }

      was is some(earlier)
        and earlier.status is :asking(_)
        and later.answers == earlier.answers
        and later.estimate == earlier.estimate
    })

    kept_ended_as_left =
      tx.keeps_rule("staff end only a test in progress, and just as it was left", ended_as_left)
    proved require kept_ended_as_left

    stays_canceled =
      attempts.all_old_rows(before.attempts, attempt => attempt.status is not :canceled(_))
    kept_stays_canceled = tx.keeps_rule("a canceled test never changes", stays_canceled)
    proved require kept_stays_canceled

    placed_once_ended = attempts.all_changes(before.attempts, (_, was, now) => {
      now?.status is not some(:placed_by_teacher(_, _)) or was?.status is not some(:asking(_))
    })

    kept_placed_once_ended =
      tx.keeps_rule("staff place a student only once the test has ended", placed_once_ended)
    proved require kept_placed_once_ended

    gives_the_class = attempts.all_changes(before.attempts, (id, _, now) => {
      attempt = now else return true
      if attempt.status is not :placed_by_teacher(_, _) { return true }

      retakes = attempts.all_with_key(it => it.student, attempt.student).after(id)
      not retakes.map(row => row.read(it => it.status.class() is not none)).has(true)
    })

    tx.guard_rule("a test that staff place gives its student their class", gives_the_class)

    // The prover can't follow this one through the store, so `start_attempt` claims it too.
    under_current_plan = attempts.all_changes(before.attempts, (_, was, now) => {
      was is not none or now?.plan == in_force(before.plans)
    })

    tx.guard_rule("a test begins under the plan in force", under_current_plan)

    // These are only proved, since testing them would work out each estimate and each fingerprint
    // a second time.
    if not tx.skips_proof {
      proved require if before.has_own_estimates() { after.has_own_estimates() }
      proved require if before.reserves_every_wording() { after.reserves_every_wording() }
      proved require if before.reserves_every_wording() { shows_only_new_wordings(before, after) }
    }
  }
}

spec fn State.has_own_estimates(self) -> Bool {
  every id: Text {
    if @attempts.row(id) is some(attempt) { attempt.has_own_estimate() }
  }
}

// A wording has one owner, so any questions in the bank that share it are met as one.
spec fn State.reserves_every_wording(self) -> Bool {
  every id: Text { @reserves_wording_of(id) }
}

spec fn State.reserves_wording_of(self, id: Text) -> Bool {
  if @questions.row(id) is some(entry) and entry.question.fingerprint() returns wording {
    @is_reserved_for(wording, id)
  }
}

spec fn State.is_reserved_for(self, wording: Text, id: Text) -> Bool {
  @wordings.row(wording) is some(owner) and @original(owner) == @original(id)
}

// Whatever its id, the wording that a change shows is new to the student, and then counts as met.
// It stays so, since rows of `wordings` and `met` never change, and nor do those of `originals`
// once the server has started.
spec fn shows_only_new_wordings(before: State, after: State) -> Bool {
  every id: Text {
    if after.attempts.row(id) is some(attempt)
        and newly_shown(before.attempts.row(id), attempt) is some(asked)
        and asked.question.fingerprint() returns wording {
      not before.has_met_wording(attempt.student, wording)
        and after.has_met_wording(attempt.student, wording)
    }
  }
}

spec fn State.has_met_wording(self, student: Text, wording: Text) -> Bool {
  @wordings.row(wording) is some(owner) and @met.row((student, @original(owner))) is not none
}

pub proof fn new_state_is_sound() {
  claim State {}.has_own_estimates()
  claim State {}.reserves_every_wording()
}

// Returns the question that a change has put before the student, if it has.
fn newly_shown(was: Attempt?, now: Attempt) -> Asked? {
  :asking(asked) = now.status else return none
  is_still_waiting = was is some(earlier)
    and earlier.status == now.status
    and earlier.answers.size == now.answers.size
  if is_still_waiting { none } else { asked }
}

fn in_force(plans: store.Table<Text, Plan>) -> Plan? {
  plans.all().reversed().limit(1).values().first()
}

pub fn State.plan(self) -> Plan {
  in_force(@plans)
    else fail error.conflict("staff haven't set the skills and classes yet", code: "no_plan")
}

pub fn State.set_plan(edit self, id: Str, take plan: Plan) {
  skills = plan.skills.map(skill => skill.name)
  spelling.check_no_controls(skills + plan.classes, "plan")
  spelling.check_distinct(skills, "skills")
  spelling.check_distinct(plan.classes, "classes")
  @plans.insert(id, plan)
}
