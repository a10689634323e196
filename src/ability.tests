import ./samples

fn outcome(difficulty: Level, is_right: Bool, choice_count: ChoiceCount = 4) -> Outcome {
  Outcome { rating: Rating { difficulty, choice_count }, is_right }
}

fn estimate_after(outcomes: [Outcome]) -> Estimate {
  Belief(samples.plan(), outcomes).estimate(samples.plan())
}

test "before any answer, the estimate is the middle of the classes" {
  expect estimate_after([]) == Estimate { level: 0, uncertainty: 2, class_percents: [22, 54, 22] }
}

// The expected numbers come from integrating the model in Python, in steps of 0.0001.
test "an estimate matches one that was worked out separately" {
  outcomes = [
    outcome(0, true),
    outcome(1.2, true, 2),
    outcome(2.5, false),
    outcome(1, true, 10),
    outcome(1.75, false, 3),
  ]
  plan = Plan { ..samples.plan(), boundaries: [-0.33, 1.52] }
  expect Belief(plan, outcomes).estimate(plan)
    == Estimate { level: 0.96, uncertainty: 1.22, class_percents: [13, 53, 33] }
}

test "a right answer never lowers the estimate, and a wrong one never raises it" (
  earlier: List<Outcome>,
  rating: Rating,
) {
  before = estimate_after(earlier).level
  expect estimate_after(earlier + [Outcome { rating, is_right: true }]).level >= before
  expect estimate_after(earlier + [Outcome { rating, is_right: false }]).level <= before
}

test "the classes' chances add up, apart from rounding" (outcomes: List<Outcome>) {
  expect 97 <= estimate_after(outcomes).class_percents.sum() <= 100
}

test "the longest and most one-sided tests still give an estimate" {
  expect estimate_after(List.filled(200, outcome(6, true, 10))).class_percents[2] >= 99
  expect estimate_after(List.filled(200, outcome(-6, false))).class_percents[0] >= 99

  // This student fails the easiest questions and then passes the hardest.
  contrary = List.filled(100, outcome(-6, false)) + List.filled(100, outcome(6, true, 10))
  expect estimate_after(contrary) == estimate_after(contrary.reversed())
}

test "a question reveals most when it's near the student's level and hard to guess" {
  near = Rating { difficulty: 1, choice_count: 4 }.information(1.0)
  expect (near - 0.15).abs() < 1e-9
  expect Rating { difficulty: each(-2, 3), choice_count: 4 }.information(1.0) < near
  expect Rating { difficulty: 1, choice_count: 2 }.information(1.0) < near
}

test "a question's own answer has no say in what was expected of it" (
  others: List<Outcome>,
  own: Outcome,
) {
  chance = Belief(samples.plan(), others + [own]).chance_from_others(own)
  expected = Belief(samples.plan(), others).average(level => own.rating.right_chance(level))
  expect (chance - expected).abs() < 1e-9
}
