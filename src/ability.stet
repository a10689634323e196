// Estimates a student's level from their answers.
//
// The model is Rasch's, with a floor for lucky guesses. The estimate is Bayesian: it weighs every
// level on a fine grid, so it stays finite when the answers are all right or all wrong, and it
// gives each class's chance directly.
import ./plan { Level, Logits, Plan }

// All that the model knows of a question.
pub data Rating { difficulty: Level, choice_count: ChoiceCount }
pub type ChoiceCount = Int where 2 <= it <= 10

pub data Outcome { rating: Rating, is_right: Bool }

pub type Percent = Int where 0 <= it <= 100

// `uncertainty` is a standard deviation. `class_percents` has each class's chance, rounded down, so
// that rounding never makes a class clear.
pub data Estimate { level: Logits, uncertainty: Logits, class_percents: List<Percent> }

// On a tie, it's the lowest of those classes.
pub fn Estimate.likeliest_class(self) -> Size {
  claim result < @class_percents.size
  claim every percent in @class_percents { percent <= @class_percents[result] }
  claim every lower in 0..result { @class_percents[lower] < @class_percents[result] }

  @class_percents.find_max_by(percent => percent) else panic("a plan has classes")
}

pub fn Rating.guess_chance(self) -> F64 { 1.0 / F64(@choice_count) }

fn Rating.knowing_chance(self, level: F64) -> F64 { 1.0 / (1.0 + (F64(@difficulty) - level).exp()) }

pub fn Rating.right_chance(self, level: F64) -> F64 {
  @guess_chance() + (1.0 - @guess_chance()) * @knowing_chance(level)
}

// How much the question reveals about a student at this level: its Fisher information.
pub fn Rating.information(self, level: F64) -> F64 {
  (knowing, right) = (@knowing_chance(level), @right_chance(level))
  knowing * knowing * (1.0 - right) / right
}

fn Outcome.likelihood(self, level: F64) -> F64 {
  right = @rating.right_chance(level)
  if @is_right { right } else { 1.0 - right }
}

// The grid runs from -10 to 10, well past any difficulty or boundary.
const cell_count = 400
const cell_width = 0.05

fn cell_start(cell: Int) -> F64 { F64(cell - cell_count / 2) * cell_width }
fn cell_middle(cell: Int) -> F64 { cell_start(cell) + cell_width / 2.0 }

// The chance that the student's level is in each cell of the grid.
pub type Belief { weights: List<F64> }

// Before any answer, the belief is a wide bell curve over the school's classes.
pub fn Belief.new(plan: Plan, outcomes: [Outcome]) -> Belief {
  (low, high) = (F64(plan.boundaries[0]), F64(plan.boundaries[plan.boundaries.size - 1]))
  (center, spread) = ((low + high) / 2.0, max(2.0, (high - low) / 2.0))
  bell = List.filled_by(
    cell_count,
    cell => (-((cell_middle(cell) - center) / spread).powi(2) / 2.0).exp(),
  )
  Belief.after(bell, outcomes)
}

fn Belief.after(take prior: List<F64>, outcomes: [Outcome]) -> Belief {
  var belief = Belief { weights: prior }
  belief.normalize()
  for outcome in outcomes { belief.reweigh(level => outcome.likelihood(level)) }
  belief
}

fn Belief.reweigh(edit self, factor: fn(F64) -> F64) {
  for cell in 0..@weights.size { @weights[cell] *= factor(cell_middle(cell)) }
  @normalize()
}

fn Belief.normalize(edit self) {
  total = @weights.sum()
  for edit weight in @weights { weight /= total }
}

fn Belief.average(self, value: fn(F64) -> F64) -> F64 {
  var total = 0.0
  for cell, weight in @weights { total += weight * value(cell_middle(cell)) }
  total
}

// A cell that the boundary cuts through counts in part.
fn Belief.chance_below(self, boundary: Level) -> F64 {
  @average(level => ((F64(boundary) - level) / cell_width + 0.5).clamp(0.0, 1.0))
}

pub fn Belief.estimate(self, plan: Plan) -> Estimate {
  mean = @average(level => level)
  variance = @average(level => (level - mean).powi(2))
  below = [0.0] + plan.boundaries.map(boundary => @chance_below(boundary)) + [1.0]
  Estimate {
    level: to_logits(mean),
    uncertainty: to_logits(variance.sqrt()),
    class_percents: List.filled_by(plan.classes.size, i => to_percent(below[i + 1] - below[i])),
  }
}

// The chance of a right answer to one of the questions that went into this belief, judged from the
// others alone. With its own answer left in, a question would always seem to fit better than it
// does.
pub fn Belief.chance_from_others(self, outcome: Outcome) -> F64 {
  var others = copy self
  others.reweigh(level => 1.0 / outcome.likelihood(level))
  others.average(level => outcome.rating.right_chance(level))
}

// Where the school's recent students have been on the grid. The questions are judged by this, since
// the plan's bell curve would expect too much of a school of beginners, and blame their questions.
// It has no say in anyone's estimate or class.
pub data Intake { weights: List<F64> = List.filled(cell_count, 0.0) }
  where weights.size == cell_count

// Each test takes this share of the weight, so the intake follows about the last 50.
const newest_share = 0.02

// The bell curve keeps this much weight, for a new school and for a student who is unlike the rest.
const bell_share = 0.05

// The belief about a student who is one of this intake.
pub fn Intake.belief(self, plan: Plan, outcomes: [Outcome]) -> Belief {
  bell = Belief(plan, [])
  weights = List.filled_by(cell_count, cell => @weights[cell] + bell_share * bell.weights[cell])
  Belief.after(weights, outcomes)
}

pub fn Intake.add(edit self, student: Belief) {
  @weights = List.filled_by(cell_count, cell => {
    (1.0 - newest_share) * @weights[cell] + newest_share * student.weights[cell]
  })
}

pub fn to_logits(x: F64) -> Logits {
  Logits.from_float(x, :half_even) else panic("a level is a small, finite number")
}

// Rounds down, after allowing for the error in a sum of floats, which can leave 1 just short of 1.
fn to_percent(chance: F64) -> Percent {
  (chance * 100.0 + 1e-9).to_int(0, 100) else panic("a chance is between 0 and 1")
}
