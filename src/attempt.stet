// One student's sitting of the test, from its first question to its outcome.
import error
import json { Json }
import server/saved_state { Tx }
import server/store
import ./ability { Belief, Estimate, Outcome, Rating }
import ./plan { Logits, Name, Plan }
import ./question { Question }

// A question as the student sees it, which stays the same if staff edit it meanwhile.
pub data Asked { id: Text, revision: Int, question: Question }

// `level` and `uncertainty` are the estimate just after this answer.
pub data Answer {
  question_id: Text,
  revision: Int,
  skill: Name,
  choice: Size,
  outcome: Outcome,
  level: Logits,
  uncertainty: Logits,
}

// Why a test ended without a class.
pub type Shortfall = reached_max_questions | no_questions_left | minimum_not_met | ended_by_staff

pub type Note = Text where it.size <= 2_000
pub data Ruling { teacher_id: Text, at: Moment, note: Note }

// A ruling is in the name of whoever makes the change, and at its time.
pub fn Ruling.made_in(tx: Tx, note: Note) -> Ruling {
  Ruling { teacher_id: tx.user_id, at: tx.now, note }
}

// A class is a position in the plan's list.
pub type Status =
  | asking(Asked)
  | placed(Size)
  | needs_teacher(Shortfall)
  | placed_by_teacher(Size, Ruling)
  | canceled(Ruling)

pub fn Status.class(self) -> Size? {
  match self {
    :placed(class) | :placed_by_teacher(class, _) => class
    :asking(_) | :needs_teacher(_) | :canceled(_) => none
  }
}

pub fn Status.ruling(self) -> Ruling? {
  // The rule that only staff decide a test relies on this.
  claim (result is not none) == (self is :placed_by_teacher(_, _) | :canceled(_))

  match self {
    :placed_by_teacher(_, ruling) | :canceled(ruling) => ruling
    :asking(_) | :placed(_) | :needs_teacher(_) => none
  }
}

// A status as the API names it.
pub type Progress = in_progress | placed | needs_teacher | canceled
pub Progress is Json

pub table Status.progress(self) -> Progress {
  :asking(_)               => :in_progress
  :placed(_)               => :placed
  :needs_teacher(_)        => :needs_teacher
  :placed_by_teacher(_, _) => :placed
  :canceled(_)             => :canceled
}

// It keeps the plan that it began under, so a new plan doesn't move anyone's goalposts.
pub type Attempt {
  pub readonly student: Text,
  pub readonly plan: Plan,
  pub readonly started: Moment,
  pub readonly answers: List<Answer>,
  pub readonly estimate: Estimate,
  pub readonly status: Status,
}
  // Nobody is placed, even by a teacher, before every skill has had its minimum.
  // allow(slow-guard): a test has at most 20 skills and 200 answers
  claim if @status is :placed(_) | :placed_by_teacher(_, _) {
    every skill in @plan.skills {
      @answers.count(answer => answer.skill == skill.name) >= skill.minimum
    }
  }

  // The service never guesses at a class.
  claim if @status is :placed(class) {
    class < @estimate.class_percents.size
      and @estimate.class_percents[class] >= @plan.confidence_percent
  }

  // No test runs past its length.
  claim @answers.size <= @plan.max_questions
  claim if @status is :asking(_) { @answers.size < @plan.max_questions }

pub Attempt is store.Row

// The estimate is what the model makes of this test's plan and all of its answers, and nothing
// else. This isn't a claim on the type, since those are tested on every saved row at each start,
// and old tests would then be unreadable after any change to the model.
pub spec fn Attempt.has_own_estimate(self) -> Bool {
  if estimate_from(@plan, @answers) returns estimate { estimate == @estimate }
}

fn estimate_from(plan: Plan, answers: [Answer]) -> Estimate {
  Belief(plan, answers.map(answer => answer.outcome)).estimate(plan)
}

// Is given the skills that have been asked so far and the student's estimated level.
pub type QuestionSource = fn([Name], Logits) -> Asked?

// Returns none if there's no first question.
pub fn Attempt.start(
  student: Str,
  take plan: Plan,
  now: Moment,
  source: QuestionSource,
) -> Attempt? {
  claim if result is some(begun) { begun.has_own_estimate() }
  claim if result is some(begun) { begun.plan == old plan and begun.answers.is_empty() }

  estimate = Belief(plan, []).estimate(plan)
  first = try source([], estimate.level)
  Attempt { student, plan, started: now, answers: [], estimate, status: :asking(first) }
}

// The answer names its question, so one that's sent twice can't be taken for the next one's.
pub fn Attempt.answer(edit self, question_id: Str, choice: Size, source: QuestionSource) {
  // Any choice of the current question is taken, and nothing else is.
  claim succeeds
    == (old @status is :asking(shown)
      and shown.id == question_id
      and choice < shown.question.choices.size)
  claim if fails { identical(self, old self) }

  // It's added to the earlier answers, and marked by the question that was shown.
  claim if succeeds and old @status is :asking(shown) {
    @answers.last() is some(added)
      and @answers == old @answers + [added]
      and added.question_id == shown.id
      and added.skill == shown.question.skill
      and added.choice == choice
      and added.outcome.is_right == (choice == shown.question.answer)
      and added.outcome.rating.difficulty == shown.question.difficulty
      and added.outcome.rating.choice_count == shown.question.choices.size
      and added.level == @estimate.level
      and added.uncertainty == @estimate.uncertainty
  }

  claim if succeeds { @has_own_estimate() }

  // The test stops as soon as it may. If it ends in any other way, a teacher is asked.
  claim if succeeds {
    if may_place(@plan, @answers, @estimate) {
      @status is :placed(_)
    } else {
      @status is :asking(_) | :needs_teacher(_)
    }
  }

  claim if succeeds and @status is :needs_teacher(shortfall) {
    (shortfall == :minimum_not_met) == not has_minimums(@plan, @answers)
  }

  :asking(asked) = @status else fail error.conflict("this test has ended", code: "test_ended")
  if asked.id != question_id {
    fail error.conflict("that isn't the question being asked", code: "wrong_question")
  }

  if choice >= asked.question.choices.size {
    fail error.bad_request("the question has no such choice", code: "no_such_choice")
  }

  outcome = Outcome { rating: asked.question.rating(), is_right: choice == asked.question.answer }
  estimate = Belief(@plan, @outcomes() + [outcome]).estimate(@plan)
  @answers.push(Answer {
    question_id,
    revision: asked.revision,
    skill: asked.question.skill,
    choice,
    outcome,
    level: estimate.level,
    uncertainty: estimate.uncertainty,
  })

  @status = next_status(@plan, @answers, estimate, source)
  @estimate = estimate
}

spec fn may_place(plan: Plan, answers: [Answer], estimate: Estimate) -> Bool {
  (any percent in estimate.class_percents { percent >= plan.confidence_percent })
    and has_minimums(plan, answers)
}

// The test is over, and can never be placed. `answer` claims when it gives the first reason.
pub spec fn Attempt.fell_short(self) -> Bool {
  @status is :needs_teacher(:minimum_not_met)
    or (@status is :needs_teacher(:ended_by_staff) and not has_minimums(@plan, @answers))
}

spec fn has_minimums(plan: Plan, answers: [Answer]) -> Bool {
  every skill in plan.skills {
    answers.count(answer => answer.skill == skill.name) >= skill.minimum
  }
}

pub fn Attempt.outcomes(self) -> List<Outcome> { @answers.map(answer => answer.outcome) }

pub fn Attempt.current_question(self) -> Asked? {
  if @status is :asking(asked) { asked } else { none }
}

pub fn Attempt.class_name(self) -> Text? { @plan.classes[try @status.class()] }

// Staff end a test that its student has left. The question on screen is dropped, unmarked.
pub fn Attempt.end_early(edit self) {
  // Any test in progress can be ended, and no other. Nothing changes but its status.
  claim succeeds == (old @status is :asking(_))
  claim if succeeds { @status is :needs_teacher(:ended_by_staff) } else { @status == old @status }
  claim identical(self, Attempt { ..old self, status: @status })

  if @status is not :asking(_) {
    fail error.conflict("this test has ended", code: "test_ended")
  }

  @status = :needs_teacher(:ended_by_staff)
}

// A teacher may decide any finished test, even one that has a class, but is held to the minimums.
pub fn Attempt.place(edit self, class_name: Str, take ruling: Ruling) {
  claim succeeds
    == (old @status is :placed(_) | :needs_teacher(_) | :placed_by_teacher(_, _)
      and has_minimums(@plan, @answers)
      and any name in @plan.classes { name == class_name })
  claim if succeeds { @class_name() == class_name and @status.ruling() == ruling }

  match @status {
    :asking(_) => fail error.conflict("this test hasn't ended", code: "test_in_progress")
    :canceled(_) => fail error.conflict("this test was canceled", code: "test_canceled")
    :placed(_) | :needs_teacher(_) | :placed_by_teacher(_, _) => {}
  }

  if not covers_every_skill(@plan, @answers) {
    fail error.conflict(
      "a skill hasn't had its minimum number of questions",
      code: "minimum_not_met",
    )
  }

  class = @plan.classes.find_where(name => name == class_name)
    else fail error.bad_request("this test's plan has no such class", code: "unknown_class")

  @status = :placed_by_teacher(class, ruling)
}

pub fn Attempt.cancel(edit self, take ruling: Ruling) {
  // Any test can be canceled once, and it then gives no class.
  claim succeeds == (old @status is not :canceled(_))
  claim @status is :canceled(_) and @class_name() is none

  if @status is :canceled(_) {
    fail error.conflict("this test was canceled", code: "test_canceled")
  }

  @status = :canceled(ruling)
}

// Returns whether the test needs a teacher who is allowed to place it. The stopping rule has
// already looked at the minimums, but staff can end a test at any point.
pub fn Attempt.awaits_placement(self) -> Bool {
  claim if @status is :needs_teacher(:ended_by_staff) { result == has_minimums(@plan, @answers) }

  match @status {
    :needs_teacher(:reached_max_questions | :no_questions_left) => true
    :needs_teacher(:ended_by_staff) => covers_every_skill(@plan, @answers)
    :needs_teacher(:minimum_not_met) => false
    :asking(_) | :placed(_) | :placed_by_teacher(_, _) | :canceled(_) => false
  }
}

// A close call is worth a teacher's look, and stops being one once a teacher has ruled on it.
pub fn Attempt.is_close_call(self) -> Bool {
  match @status {
    :needs_teacher(_) => true
    :placed(_) =>
      @plan.boundaries.any(boundary => (@estimate.level - boundary).abs() < @plan.close_margin)
    :asking(_) | :placed_by_teacher(_, _) | :canceled(_) => false
  }
}

// The stopping rule.
fn next_status(
  plan: Plan,
  answers: [Answer],
  estimate: Estimate,
  source: QuestionSource,
) -> Status {
  is_covered = covers_every_skill(plan, answers)
  if is_covered and clear_class(plan, estimate) is some(class) { return :placed(class) }

  has_room = answers.size < plan.max_questions
  if has_room and source(answers.map(answer => answer.skill), estimate.level) is some(next) {
    return :asking(next)
  }

  if not is_covered { return :needs_teacher(:minimum_not_met) }
  :needs_teacher(if has_room { :no_questions_left } else { :reached_max_questions })
}

fn covers_every_skill(plan: Plan, answers: [Answer]) -> Bool {
  plan.skills.all(skill => answers.count(answer => answer.skill == skill.name) >= skill.minimum)
}

// The plan asks for over 50%, so at most one class can be clear.
fn clear_class(plan: Plan, estimate: Estimate) -> Size? {
  estimate.class_percents.find_where(percent => percent >= plan.confidence_percent)
}
