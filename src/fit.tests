const rating = Rating { difficulty: 1, choice_count: 4 }

// By default every student was at the question's level, and so had 5 chances in 8.
fn tallied(answered: Int, right: Int, chance: F64 = 0.625) -> Tally {
  var tally = Tally {}
  for i in 0..answered { tally.add(i < right, chance) }
  tally
}

test "a question is flagged only when the gap is beyond luck and large enough to matter" {
  expect tallied(19, 0).verdict(rating) == :too_few_answers
  expect tallied(20, 0).verdict(rating) == :harder_than_rated
  expect tallied(40, 34).verdict(rating) == :as_rated
  expect tallied(40, 35).verdict(rating) == :easier_than_rated
  expect tallied(10_000, 6_600).verdict(rating) == :as_rated
}

test "a slip or two doesn't make an easy question a misfit, but several do" {
  easy = Rating { difficulty: -3.51, choice_count: 4 }
  expect tallied(21, 20, each(20.85, 20.9, 20.94) / 21.0).verdict(easy) == :as_rated
  expect tallied(43, 41, 42.8 / 43.0).verdict(easy) == :as_rated
  expect tallied(21, 18, 20.9 / 21.0).verdict(easy) == :harder_than_rated
  expect tallied(43, 39, 42.8 / 43.0).verdict(easy) == :harder_than_rated
}

test "the suggested difficulty is the one at which students would have done as they did" {
  expect tallied(19, 10).suggested_difficulty(rating) is none
  expect tallied(80, 50).suggested_difficulty(rating) == 1

  // One logit above a student, they know 26.9% of the answers and get 45.2% right.
  expect tallied(10_000, 4_517).suggested_difficulty(rating) == 2
  expect tallied(10_000, 0).suggested_difficulty(rating) == 6
  expect tallied(10_000, 10_000).suggested_difficulty(rating) == -6
}
