import ./plan { Level, Skill }
import ./samples

// Offers `supply` questions at the student's level: grammar and reading in turn, or just grammar.
fn offer(asked: [Name], level: Logits, supply: Int = 200, has_reading: Bool = true) -> Asked? {
  if asked.size >= supply { return none }
  skill: Name = if has_reading and asked.size % 2 == 1 { "reading" } else { "grammar" }
  Asked { id: "q{asked.size}", revision: 1, question: samples.question(skill, level.clamp(-6, 6)) }
}

fn begun(plan: Plan = samples.plan()) -> Attempt {
  Attempt.start("ann", plan, Moment.epoch(), (asked, level) => offer(asked, level))
    else panic("it starts")
}

// The student knows exactly the questions that are below their level.
fn sat(
  level: Level,
  plan: Plan = samples.plan(),
  supply: Int = 200,
  has_reading: Bool = true,
) -> Attempt {
  var attempt = begun(plan)
  while attempt.status is :asking(asked) {
    choice = if asked.question.difficulty < level { 1 } else { 0 }
    attempt.answer(
      copy asked.id,
      choice,
      (skills, estimate) => offer(skills, estimate, supply, has_reading),
    )
  }

  attempt
}

test "a test stops as soon as the class is clear" {
  (level, class): (Level, Size) = each((-4, 0), (0.4, 1), (5, 2))
  attempt = sat(level)
  expect attempt.status == :placed(class) and attempt.estimate.class_percents[class] >= 90
  expect attempt.answers.size < 20

  shorter = Plan { ..samples.plan(), max_questions: max(attempt.answers.size - 1, 5) }
  expect attempt.answers.size == 5 or sat(level, shorter).status is :needs_teacher(_)
}

test "a clear class waits for every skill's minimum" {
  skills = [Skill { name: "grammar", minimum: 1 }, Skill { name: "reading", minimum: 8 }]
  attempt = sat(-6, Plan { ..samples.plan(), skills })
  expect attempt.status == :placed(0) and attempt.answers.size == 16

  expect sat(-6, has_reading: false).status == :needs_teacher(:minimum_not_met)
  expect sat(-6, supply: 4).status == :needs_teacher(:minimum_not_met)
}

test "a test that runs out while uncertain is marked for a teacher" {
  attempt = sat(1.8)
  expect attempt.status == :needs_teacher(:reached_max_questions) and attempt.answers.size == 20
  expect attempt.answers[19].uncertainty < attempt.answers[0].uncertainty
  expect sat(1.8, supply: 9).status == :needs_teacher(:no_questions_left)
}

test "a test that staff end can be placed only once each skill has had its own minimum" {
  (answered, has_reading) = (each(0..7), each(true, false))
  var attempt = begun(Plan { ..samples.plan(), confidence_percent: 99 })
  for number in 0..answered {
    attempt.answer("q{number}", number % 2, (asked, level) => offer(asked, level, 200, has_reading))
  }

  attempt.end_early()
  expect attempt.awaits_placement() == (answered >= 5 and has_reading)
}

test "only a choice of the current question is taken as an answer" {
  var attempt = begun()
  expect attempt.answer("q1", 0, (_, _) => none) fails error.Error { status: 409, .. }
  expect attempt.answer("q0", 4, (_, _) => none) fails error.Error { status: 400, .. }
  expect attempt == begun()

  attempt.answer("q0", 3, (_, _) => none)
  expect attempt.answer("q0", 3, (_, _) => none) fails error.Error { status: 409, .. }
  expect attempt.answers.size == 1
}

// For the tests of the stored rules, which need changes that no method makes.
pub fn with_status(sitting: Attempt, take status: Status) -> Attempt {
  Attempt { ..sitting, status }
}

pub fn with_estimate(sitting: Attempt, take estimate: Estimate) -> Attempt {
  Attempt { ..sitting, estimate }
}
