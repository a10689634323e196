// Finds the questions that behave differently from their ratings.
import json { Json }
import ./ability { Rating }
import ./plan { Level }

// How often a question was answered right, beside how often its rating said that it would be.
pub data Tally {
  answered: Size = 0,
  right: Size = 0,
  expected_right: F64 = 0.0,
  variance: F64 = 0.0,
}

pub fn Tally.add(edit self, is_right: Bool, chance: F64) {
  @answered += 1
  if is_right { @right += 1 }
  @expected_right += chance
  @variance += chance * (1.0 - chance)
}

pub type Verdict = too_few_answers | as_rated | easier_than_rated | harder_than_rated
pub Verdict is Json

pub fn Verdict.is_misfit(self) -> Bool { self is :easier_than_rated | :harder_than_rated }

const min_answers = 20

// A gap has to be too large for luck, and also large enough to matter.
const min_standard_errors = 3.0
const min_shift = 0.5

// Standard errors understate luck when few wrong answers are expected. So the gap's own chance has
// to be this small too, which is one in 400 for the two directions together.
const max_tail_chance = 1.0 / 800.0

pub fn Tally.verdict(self, rating: Rating) -> Verdict {
  if @answered < min_answers { return :too_few_answers }

  surplus = F64(@right) - @expected_right
  is_beyond_luck =
    surplus.abs() >= min_standard_errors * @variance.sqrt() and @tail_chance() <= max_tail_chance
  if not is_beyond_luck or @shift(rating).abs() < min_shift { return :as_rated }
  if surplus > 0.0 { :easier_than_rated } else { :harder_than_rated }
}

// The chance that a sound question strays at least this far in this direction. It gives every
// student the average chance of a right answer. Unequal chances would only make a large gap rarer.
fn Tally.tail_chance(self) -> F64 {
  average = @expected_right / F64(@answered)
  if F64(@right) > @expected_right {
    chance_of_at_least(@right, @answered, average)
  } else {
    chance_of_at_least(@answered - @right, @answered, 1.0 - average)
  }
}

// The binomial distribution's upper tail. `least` has to be above the mean, so that the first term
// is the largest, and the sum is too small to matter if that underflows.
fn chance_of_at_least(least: Int, tries: Int, chance: F64) -> F64 {
  (k, n) = (F64(least), F64(tries))
  ln_ways = (n + 1.0).ln_gamma() - (k + 1.0).ln_gamma() - (n - k + 1.0).ln_gamma()
  var term = (ln_ways + k * chance.ln() + (n - k) * (1.0 - chance).ln()).exp(), total = 0.0
  for count in least..=tries {
    total += term
    term *= F64(tries - count) / F64(count + 1) * chance / (1.0 - chance)
  }

  total
}

// A rough figure, which is kept on the scale so that staff can use it as it is.
pub fn Tally.suggested_difficulty(self, rating: Rating) -> Level? {
  if @answered < min_answers { return none }
  ability.to_logits(F64(rating.difficulty) + @shift(rating)).clamp(-6, 6)
}

// How much harder than its rating the question has been, in logits.
fn Tally.shift(self, rating: Rating) -> F64 {
  @knowing_log_odds(@expected_right, rating) - @knowing_log_odds(F64(@right), rating)
}

// Takes the lucky guesses out of `right`. Students may do worse than guessing, as when the wrong
// choice is marked as right, and then nobody counts as knowing. The halves keep the odds finite.
fn Tally.knowing_log_odds(self, right: F64, rating: Rating) -> F64 {
  (answered, guess) = (F64(@answered), rating.guess_chance())
  knew = max((right - guess * answered) / (1.0 - guess), 0.0)
  ((knew + 0.5) / (answered - knew + 0.5)).ln()
}
