// A whole intake of simulated students, whose true levels are known, to see whether the statistics
// do their job. The students' chances are worked out here, and not by the code's own model.
import random
import ./attempt { Attempt }
import ./fit { Verdict }
import ./plan { Level, Logits, Plan, Skill }
import ./question { Question }
import ./samples
import ./state { State }

data Student { level: F64, attempt: Attempt }

// The middle class is 3 logits wide.
fn three_classes() -> Plan { Plan { ..samples.plan(), max_questions: 40 } }

// The four middle classes are each `width` logits wide.
fn six_classes(width: Level) -> Plan {
  Plan {
    ..three_classes(),
    classes: ["A1", "A2", "B1", "B2", "C1", "C2"],
    boundaries: [-width * 2, -width, 0, width, width * 2],
  }
}

// The students' true levels are spread evenly over this range.
data Levels { low: F64, high: F64 }

// `errors` has how much harder than their ratings some questions really are. If `do_some_leave`,
// every other student leaves after up to 19 answers, and staff end their test.
fn run_intake(
  edit state: State,
  size: Int,
  errors: Map<Text, F64>,
  plan: Plan = three_classes(),
  levels: Levels = Levels { low: -4.0, high: 4.0 },
  do_some_leave: Bool = false,
  bank: List<Question> = samples.bank(100),
  seed: u64 = 1,
) -> List<Student> {
  state.set_plan("plan", plan)
  for number, question in bank { state.add_question("q{number}", question) }

  var rng = random.new(seed), students = List<Student>()
  for number in 0..size {
    (id, level) = ("s{number}", levels.low + rng.float() * (levels.high - levels.low))
    var attempt = state.start_attempt(id, id, Moment.epoch())
    while attempt.current_question() is some(asked) {
      if do_some_leave and number % 2 == 1 and attempt.answers.size == number / 2 % 20 {
        attempt = state.end_early(id)
        break
      }

      difficulty = F64(asked.question.difficulty) + (errors.get(asked.id) else 0.0)
      knows = rng.float() < 1.0 / (1.0 + (difficulty - level).exp())
      attempt = state.answer(id, id, asked.id, if knows { 1 } else { rng.below(4) })
    }

    students.push(Student { level, attempt })
  }

  students
}

fn Student.true_class(self) -> Int {
  @attempt.plan.boundaries.count(boundary => F64(boundary) <= @level)
}

fn Student.is_within_two_uncertainties(self) -> Bool {
  (F64(@attempt.estimate.level) - @level).abs() <= 2.0 * F64(@attempt.estimate.uncertainty)
}

fn misfits(state: State) -> List<(Text, Verdict)> {
  state.questions.all().to_list().filter_map(((id, entry)) => {
    verdict = state.tally(id).verdict(entry.question.rating())
    if verdict.is_misfit() { some((id, verdict)) } else { none }
  })
}

test "with three classes and true ratings, placements are reliable, tests are short and no question is overused or flagged" {
  set_time_limit(120s)
  var school = state.empty()
  students = run_intake(edit school, 600, Map())
  expect students.count(student => student.is_within_two_uncertainties()) >= 600 * 93 / 100

  placed = students.filter(student => student.attempt.status is :placed(_))
  rightly = placed.count(student => student.attempt.status.class() == student.true_class())
  expect placed.size >= 600 * 3 / 4 and rightly * 100 >= placed.size * 90
  expect placed.sum(student => student.attempt.answers.size) <= placed.size * 15

  expect school.questions.all().keys().all(id => school.tally(id).answered <= 600 / 4)
  expect misfits(school) == []
}

test "the questions whose ratings are wrong are flagged, and no others" {
  set_time_limit(120s)
  var school = state.empty()
  _ = run_intake(edit school, 600, Map.of_pairs([("q70", 2.0), ("q121", -2.0)]))
  expect misfits(school) == [("q121", :easier_than_rated), ("q70", :harder_than_rated)]
}

// Luck alone flags up to one question in 400.
test "sound questions aren't flagged just because the newcomers are beginners" {
  set_time_limit(120s)
  var school = state.empty()
  _ = run_intake(edit school, 600, Map(), levels: Levels { low: -6.0, high: -1.0 })
  expect misfits(school).size <= 2
}

test "a wrong rating is still flagged among beginners" {
  set_time_limit(120s)
  var school = state.empty()
  errors: Map<Text, F64> = Map.of_pairs([("q40", 2.0), ("q71", -2.0)])
  _ = run_intake(edit school, 600, errors, levels: Levels { low: -6.0, high: -1.0 })
  expect misfits(school).has(("q40", :harder_than_rated))
  expect misfits(school).has(("q71", :easier_than_rated))
}

// Grammar is rated from -5 to 5, and reading from -4 to -3. The last question is the one rated -3.
fn bank_with_easy_skill() -> List<Question> {
  List.filled_by(100, i => samples.question("grammar", Logits.units(i * 1_000 / 99 - 500), i))
    + List.filled_by(100, i => samples.question("reading", Logits.units(i * 100 / 99 - 400), i))
}

// Returns the school, after 150 strong students have taken its test.
fn after_strong_intake(bank: List<Question>, seed: u64) -> State {
  skills = [Skill { name: "grammar", minimum: 3 }, Skill { name: "reading", minimum: 3 }]
  plan = Plan { ..three_classes(), skills }
  var school = state.empty()
  _ = run_intake(
    edit school,
    150,
    Map(),
    plan,
    Levels { low: 1.0, high: 4.0 },
    bank: bank,
    seed: seed,
  )
  school
}

test "strong students' slips don't get easy questions flagged" {
  set_time_limit(10m)
  var flagged = 0
  for seed in 0..40 {
    flagged += misfits(after_strong_intake(bank_with_easy_skill(), u64(seed))).size
  }

  expect flagged <= 16
}

test "an easy question with the wrong answer is still flagged among strong students" {
  set_time_limit(120s)
  var bank = bank_with_easy_skill()
  bank[199].answer = 2
  expect misfits(after_strong_intake(bank, each(1, 2, 3))).has(("q199", :harder_than_rated))
}

// How far each question's right answers are from those expected, in standard errors and squared,
// on average. It's about 1 if nothing but luck is at work.
fn mean_squared_gap(state: State) -> F64 {
  tallies = state.questions.all().keys().map(id => state.tally(id)).filter(it => it.answered >= 20)
  gaps = tallies.map(it => (F64(it.right) - it.expected_right).powi(2) / it.variance)
  gaps.sum() / F64(gaps.size)
}

test "whoever the newcomers are, sound questions stray from their ratings only by luck" {
  set_time_limit(5m)
  (low, high) = each((-9.0, 0.0), (-4.0, -2.0), (-0.5, 0.5), (2.0, 5.0))
  var school = state.empty()
  _ = run_intake(edit school, 600, Map(), levels: Levels { low, high })
  expect mean_squared_gap(school) <= 1.3
}

test "tests that staff ended don't make sound questions stray from their ratings" {
  set_time_limit(5m)
  (low, high) = each((-4.0, 4.0), (-6.0, -1.0))
  var school = state.empty()
  students = run_intake(edit school, 600, Map(), levels: Levels { low, high }, do_some_leave: true)
  expect students.any(student => student.attempt.status is :needs_teacher(:ended_by_staff))

  tallied = school.questions.all().keys().sum(id => school.tally(id).answered)
  expect tallied == students.sum(student => student.attempt.answers.size)
  expect mean_squared_gap(school) <= 1.3 and misfits(school).size <= 2
}

// Runs an intake of 600, checks what has to hold under any plan, and returns those who were placed.
fn placed_under(plan: Plan) -> List<Student> {
  var school = state.empty()
  students = run_intake(edit school, 600, Map(), plan)
  expect students.count(student => student.is_within_two_uncertainties()) >= 600 * 93 / 100

  placed = students.filter(student => student.attempt.status is :placed(_))
  waiting = school.close_calls().values().count(attempt => attempt.status is :needs_teacher(_))
  expect placed.size + waiting == 600
  placed
}

// How many classes away from their true one a student was placed.
fn Student.miss(self) -> Int {
  ((@attempt.status.class() else panic("they were placed")) - @true_class()).abs()
}

// The limits in these three tests lie just outside the figures in README.md's table.
test "with six classes of 1.5 logits, most students go to a teacher and nobody is placed far off" {
  set_time_limit(5m)
  placed = placed_under(six_classes(1.5))
  expect 170 <= placed.size <= 200
  expect placed.count(student => student.miss() == 0) * 100 >= placed.size * 89
  expect placed.all(student => student.miss() <= 1)
  expect Set.of(placed.map(student => student.attempt.status.class())).size == 6
}

test "a lower confidence places more students, and gets more of them wrong" {
  set_time_limit(5m)
  placed = placed_under(Plan { ..six_classes(1.5), confidence_percent: 80 })
  expect 450 <= placed.size <= 480
  expect placed.count(student => student.miss() == 0) * 100 >= placed.size * 77
  expect placed.count(student => student.miss() > 1) <= 3
}

test "40 questions can't make a class of 1 logit clear, so only the outer classes are given" {
  set_time_limit(5m)
  placed = placed_under(six_classes(1))
  expect 215 <= placed.size <= 245
  expect placed.all(student => student.attempt.status is :placed(0) | :placed(5))
  expect placed.count(student => student.miss() == 0) * 100 >= placed.size * 95
  expect placed.all(student => student.miss() <= 1)
}
