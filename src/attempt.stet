// One student's sitting of the test, from its first question to its outcome.
import error
import json { Json }
import server/store
import ./ability { Belief, Estimate, Outcome, Rating }
import ./plan { Logits, Name, Plan }
import ./question { Question }

// A question as the student sees it, which stays the same if staff edit it meanwhile.
pub data Asked { id: Text, revision: Int, question: Question }

// `level` and `uncertainty` are the estimate just after this answer.
pub data Answer {
  question_id: Text,
  revision: Int,
  skill: Name,
  choice: Size,
  outcome: Outcome,
  level: Logits,
  uncertainty: Logits,
}

// Why a test ended without a class.
pub type Shortfall = reached_max_questions | no_questions_left | minimum_not_met

// A class is a position in the plan's list.
pub type Status = asking(Asked) | placed(Size) | needs_teacher(Shortfall)

// A status as the API names it.
pub type Progress = in_progress | placed | needs_teacher
pub Progress is Json

pub table Status.progress(self) -> Progress {
  :asking(_)        => :in_progress
  :placed(_)        => :placed
  :needs_teacher(_) => :needs_teacher
}

// It keeps the plan that it began under, so a new plan doesn't move anyone's goalposts.
pub type Attempt {
  pub readonly student: Text,
  pub readonly plan: Plan,
  pub readonly started: Moment,
  pub readonly answers: List<Answer>,
  pub readonly estimate: Estimate,
  pub readonly status: Status,
}

pub Attempt is store.Row

// Is given the skills that have been asked so far and the student's estimated level.
pub type QuestionSource = fn([Name], Logits) -> Asked?

// Returns none if there's no first question.
pub fn Attempt.start(
  student: Str,
  take plan: Plan,
  now: Moment,
  source: QuestionSource,
) -> Attempt? {
  estimate = Belief(plan, []).estimate(plan)
  first = try source([], estimate.level)
  Attempt { student, plan, started: now, answers: [], estimate, status: :asking(first) }
}

// The answer names its question, so one that's sent twice can't be taken for the next one's.
pub fn Attempt.answer(edit self, question_id: Str, choice: Size, source: QuestionSource) {
  :asking(asked) = @status else fail error.conflict("this test has ended", code: "test_ended")
  if asked.id != question_id {
    fail error.conflict("that isn't the question being asked", code: "wrong_question")
  }

  if choice >= asked.question.choices.size {
    fail error.bad_request("the question has no such choice", code: "no_such_choice")
  }

  outcome = Outcome { rating: asked.question.rating(), is_right: choice == asked.question.answer }
  estimate = Belief(@plan, @outcomes() + [outcome]).estimate(@plan)
  @answers.push(Answer {
    question_id,
    revision: asked.revision,
    skill: asked.question.skill,
    choice,
    outcome,
    level: estimate.level,
    uncertainty: estimate.uncertainty,
  })

  @status = next_status(@plan, @answers, estimate, source)
  @estimate = estimate
}

pub fn Attempt.outcomes(self) -> List<Outcome> { @answers.map(answer => answer.outcome) }

pub fn Attempt.current_question(self) -> Asked? {
  if @status is :asking(asked) { asked } else { none }
}

pub fn Attempt.class_name(self) -> Text? {
  if @status is :placed(class) { @plan.classes[class] } else { none }
}

// The stopping rule.
fn next_status(
  plan: Plan,
  answers: [Answer],
  estimate: Estimate,
  source: QuestionSource,
) -> Status {
  is_covered = covers_every_skill(plan, answers)
  if is_covered and clear_class(plan, estimate) is some(class) { return :placed(class) }

  has_room = answers.size < plan.max_questions
  if has_room and source(answers.map(answer => answer.skill), estimate.level) is some(next) {
    return :asking(next)
  }

  if not is_covered { return :needs_teacher(:minimum_not_met) }
  :needs_teacher(if has_room { :no_questions_left } else { :reached_max_questions })
}

fn covers_every_skill(plan: Plan, answers: [Answer]) -> Bool {
  plan.skills.all(skill => answers.count(answer => answer.skill == skill.name) >= skill.minimum)
}

// The plan asks for over 50%, so at most one class can be clear.
fn clear_class(plan: Plan, estimate: Estimate) -> Size? {
  estimate.class_percents.find_where(percent => percent >= plan.confidence_percent)
}
