import ./plan { Level }
import ./samples

fn candidate(id: Str, skill: Name, difficulty: Level, recent_uses: Size = 0) -> Candidate {
  Candidate { id, skill, rating: Rating { difficulty, choice_count: 4 }, recent_uses }
}

// The sample plan needs 3 of grammar and 2 of reading, and rests a question after 5 uses.
fn chosen(asked: List<Name>, candidates: List<Candidate>, level: F64 = 0.0) -> Text? {
  next_question(samples.plan(), asked, level, candidates)?.id
}

test "the question nearest to the student's level is chosen" {
  bank = [
    candidate("easy", "grammar", -2),
    candidate("middling", "grammar", 0),
    candidate("hard", "grammar", 2),
  ]
  expect chosen([], bank, -2.0) == "easy"
  expect chosen([], bank, 0.3) == "middling"
  expect chosen([], bank, 9.0) == "hard"
}

test "skills take turns, however revealing their questions are" {
  bank = [candidate("g", "grammar", 0), candidate("r", "reading", 5)]
  expect chosen([], bank) == "g"
  expect chosen(["grammar"], bank) == "r"
  expect chosen(["grammar", "reading", "grammar", "reading", "grammar"], bank) == "r"
}

test "a skill that's short of its minimum comes before one that has had fewer questions" {
  plan = Plan {
    ..samples.plan(),
    skills: [Skill { name: "reading", minimum: 1 }, Skill { name: "grammar", minimum: 3 }],
  }

  bank = [candidate("g", "grammar", 0), candidate("r", "reading", 0)]
  expect next_question(plan, ["reading", "grammar", "grammar"], 0.0, bank)?.id == "g"
}

test "a skill that has run out is passed over, unless it's short of its minimum" {
  bank = [candidate("g", "grammar", 0), candidate("unplanned", "writing", 0)]
  expect chosen(["grammar", "grammar", "grammar", "reading", "reading"], bank) == "g"
  expect chosen(["grammar", "grammar", "grammar", "reading"], bank) is none
  expect chosen([], []) is none
}

test "an overused question rests while another is suitable" {
  expect chosen([], [candidate("best", "grammar", 0, 4), candidate("next", "grammar", 1)]) == "best"
  expect chosen([], [candidate("best", "grammar", 0, 5), candidate("next", "grammar", 1)]) == "next"
}

test "if every suitable question is resting, the least used is asked and not a poor one" {
  bank = [
    candidate("best", "grammar", 0, 9),
    candidate("next", "grammar", 1, 6),
    candidate("poor", "grammar", 4),
  ]
  expect chosen([], bank) == "next"
}
