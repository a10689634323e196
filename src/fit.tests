const rating = Rating { difficulty: 1, choice_count: 4 }

// By default every student was at the question's level, and so had 5 chances in 8.
fn tallied(answered: Int, right: Int, chance: F64 = 0.625) -> Tally {
  var tally = Tally {}
  for i in 0..answered { tally.add(i < right, chance) }
  tally
}

test "a question is flagged only when the gap is beyond luck and large enough to matter" {
  expect tallied(19, 0).verdict(rating) == :too_few_answers
  expect tallied(20, 0).verdict(rating) == :harder_than_rated
  expect tallied(40, 34).verdict(rating) == :as_rated
  expect tallied(40, 35).verdict(rating) == :easier_than_rated
  expect tallied(10_000, 6_600).verdict(rating) == :as_rated
}

test "a slip or two doesn't make an easy question a misfit, but several do" {
  easy = Rating { difficulty: -3.51, choice_count: 4 }
  expect tallied(21, 20, each(20.85, 20.9, 20.94) / 21.0).verdict(easy) == :as_rated
  expect tallied(43, 41, 42.8 / 43.0).verdict(easy) == :as_rated
  expect tallied(21, 18, 20.9 / 21.0).verdict(easy) == :harder_than_rated
  expect tallied(43, 39, 42.8 / 43.0).verdict(easy) == :harder_than_rated
}

test "the suggested difficulty is the one at which students would have done as they did" {
  expect tallied(19, 10).suggested_difficulty(rating) is none
  expect tallied(80, 50).suggested_difficulty(rating) == 1

  // One logit above a student, they know 26.9% of the answers and get 45.2% right.
  expect tallied(10_000, 4_517).suggested_difficulty(rating) == 2
  expect tallied(10_000, 0).suggested_difficulty(rating) == 6
  expect tallied(10_000, 10_000).suggested_difficulty(rating) == -6
}

// The exact chance that a sound question is flagged, if its students have these chances of a right
// answer. It adds up every count of right answers that they could give.
fn chance_of_false_flag(chances: [F64]) -> F64 {
  var tally = Tally {}, by_right: List<F64> = [1.0]
  for chance in chances {
    tally.add(false, chance)
    (missed, hit) = (by_right + [0.0], [0.0] + by_right)
    by_right =
      List.filled_by(hit.size, right => missed[right] * (1.0 - chance) + hit[right] * chance)
  }

  var total = 0.0
  for right, chance in by_right {
    if (Tally { ..tally, right }).verdict(rating).is_misfit() { total += chance }
  }

  total
}

// How far students are above a question, in tenths of a logit. A level is at most 10.
type Lead = Int where -160 <= it <= 160

fn chance_with(lead: Lead) -> F64 {
  rating.right_chance(F64(rating.difficulty) + F64(lead) / 10.0)
}

test "luck flags at most one sound question in 400, however easy or hard it is" {
  answered = each(20, 21, 30, 43, 100, 300)
  for lead in -160..=160 by 2 {
    expect chance_of_false_flag(List.filled(answered, chance_with(lead))) <= 1.0 / 400.0
  }
}

data Group { lead: Lead, size: GroupSize }
type GroupSize = Int where 7 <= it <= 100

test "luck flags at most one sound question in 400, whoever answers it" (groups: [Group; 3]) {
  chances = groups.flat_map(group => List.filled(group.size, chance_with(group.lead)))
  expect chance_of_false_flag(chances) <= 1.0 / 400.0
}

test "a question that students only guess at is flagged at 20 answers, if it's rated as easy" {
  for lead in 20..=160 {
    for right in 0..=10 {
      expect tallied(20, right, chance_with(lead)).verdict(rating) == :harder_than_rated
    }
  }
}

test "the chance of a gap is the binomial distribution's, however many answers there are" {
  (least, tries, chance, exact) = each(
    (1, 21, 0.005, 0.099912572),
    (20, 20, 0.5, 9.5367432e-7),
    (35, 40, 0.625, 0.00044783204),
    (6_400, 10_000, 0.625, 0.00098180501),
  )

  expect (chance_of_at_least(least, tries, chance) / exact - 1.0).abs() < 1e-6
}
