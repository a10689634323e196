// A whole intake of simulated students, whose true levels are known, to see whether the statistics
// do their job. The students' chances are worked out here, and not by the code's own model.
import random
import ./attempt { Attempt }
import ./fit { Verdict }
import ./plan { Plan }
import ./samples
import ./state { State }

data Student { level: F64, attempt: Attempt }

// `errors` has how much harder than their ratings some questions really are.
fn run_intake(edit state: State, size: Int, errors: Map<Text, F64>) -> List<Student> {
  state.set_plan("plan", Plan { ..samples.plan(), max_questions: 40 })
  for number, question in samples.bank(100) { state.add_question("q{number}", question) }

  var rng = random.new(1), students = List<Student>()
  for number in 0..size {
    (id, level) = ("s{number}", rng.float() * 8.0 - 4.0)
    var attempt = state.start_attempt(id, id, Moment.epoch())
    while attempt.current_question() is some(asked) {
      difficulty = F64(asked.question.difficulty) + (errors.get(asked.id) else 0.0)
      knows = rng.float() < 1.0 / (1.0 + (difficulty - level).exp())
      attempt = state.answer(id, id, asked.id, if knows { 1 } else { rng.below(4) })
    }

    students.push(Student { level, attempt })
  }

  students
}

fn Student.true_class(self) -> Int {
  if @level < -1.5 { 0 } else if @level < 1.5 { 1 } else { 2 }
}

fn Student.is_within_two_uncertainties(self) -> Bool {
  (F64(@attempt.estimate.level) - @level).abs() <= 2.0 * F64(@attempt.estimate.uncertainty)
}

fn misfits(state: State) -> List<(Text, Verdict)> {
  state.questions.all().to_list().filter_map(((id, entry)) => {
    verdict = state.tally(id).verdict(entry.question.rating())
    if verdict.is_misfit() { some((id, verdict)) } else { none }
  })
}

test "with true ratings, placements are reliable, tests are short and no question is overused or flagged" {
  set_time_limit(120s)
  var school = state.empty()
  students = run_intake(edit school, 600, Map())
  expect students.count(student => student.is_within_two_uncertainties()) >= 600 * 93 / 100

  placed = students.filter(student => student.attempt.status is :placed(_))
  rightly = placed.count(student => student.attempt.status.class() == student.true_class())
  expect placed.size >= 600 * 3 / 4 and rightly * 100 >= placed.size * 90
  expect placed.sum(student => student.attempt.answers.size) <= placed.size * 15

  expect school.questions.all().keys().all(id => school.tally(id).answered <= 600 / 4)
  expect misfits(school) == []
}

test "the questions whose ratings are wrong are flagged, and no others" {
  set_time_limit(120s)
  var school = state.empty()
  _ = run_intake(edit school, 600, Map.of_pairs([("q70", 2.0), ("q121", -2.0)]))
  expect misfits(school) == [("q121", :easier_than_rated), ("q70", :harder_than_rated)]
}
