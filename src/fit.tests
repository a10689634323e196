const rating = Rating { difficulty: 1, choice_count: 4 }

// Every student was at the question's level, and so had 5 chances in 8.
fn tallied(answered: Int, right: Int) -> Tally {
  var tally = Tally {}
  for i in 0..answered { tally.add(i < right, 0.625) }
  tally
}

test "a question is flagged only when the gap is beyond luck and large enough to matter" {
  expect tallied(19, 0).verdict(rating) == :too_few_answers
  expect tallied(20, 0).verdict(rating) == :harder_than_rated
  expect tallied(40, 34).verdict(rating) == :as_rated
  expect tallied(40, 35).verdict(rating) == :easier_than_rated
  expect tallied(10_000, 6_600).verdict(rating) == :as_rated
}

test "the suggested difficulty is the one at which students would have done as they did" {
  expect tallied(19, 10).suggested_difficulty(rating) is none
  expect tallied(80, 50).suggested_difficulty(rating) == 1

  // One logit above a student, they know 26.9% of the answers and get 45.2% right.
  expect tallied(10_000, 4_517).suggested_difficulty(rating) == 2
  expect tallied(10_000, 0).suggested_difficulty(rating) == 6
  expect tallied(10_000, 10_000).suggested_difficulty(rating) == -6
}
