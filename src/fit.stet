// Finds the questions that behave differently from their ratings.
import json { Json }
import ./ability { Rating }
import ./plan { Level }

// How often a question was answered right, beside how often its rating said that it would be.
pub data Tally {
  answered: Size = 0,
  right: Size = 0,
  expected_right: F64 = 0.0,
  variance: F64 = 0.0,
}

pub fn Tally.add(edit self, is_right: Bool, chance: F64) {
  @answered += 1
  if is_right { @right += 1 }
  @expected_right += chance
  @variance += chance * (1.0 - chance)
}

pub type Verdict = too_few_answers | as_rated | easier_than_rated | harder_than_rated
pub Verdict is Json

pub fn Verdict.is_misfit(self) -> Bool { self is :easier_than_rated | :harder_than_rated }

const min_answers = 20

// A gap has to be too large for luck, and also large enough to matter.
const min_standard_errors = 3.0
const min_shift = 0.5

pub fn Tally.verdict(self, rating: Rating) -> Verdict {
  if @answered < min_answers { return :too_few_answers }

  surplus = F64(@right) - @expected_right
  is_beyond_luck = surplus.abs() >= min_standard_errors * @variance.sqrt()
  if not is_beyond_luck or @shift(rating).abs() < min_shift { return :as_rated }
  if surplus > 0.0 { :easier_than_rated } else { :harder_than_rated }
}

// A rough figure, which is kept on the scale so that staff can use it as it is.
pub fn Tally.suggested_difficulty(self, rating: Rating) -> Level? {
  if @answered < min_answers { return none }
  ability.to_logits(F64(rating.difficulty) + @shift(rating)).clamp(-6, 6)
}

// How much harder than its rating the question has been, in logits.
fn Tally.shift(self, rating: Rating) -> F64 {
  @knowing_log_odds(@expected_right, rating) - @knowing_log_odds(F64(@right), rating)
}

// Takes the lucky guesses out of `right`. Students may do worse than guessing, as when the wrong
// choice is marked as right, and then nobody counts as knowing. The halves keep the odds finite.
fn Tally.knowing_log_odds(self, right: F64, rating: Rating) -> F64 {
  (answered, guess) = (F64(@answered), rating.guess_chance())
  knew = max((right - guess * answered) / (1.0 - guess), 0.0)
  ((knew + 0.5) / (answered - knew + 0.5)).ln()
}
