// Chooses a student's next question: first the skill, and then a question within it.
import ./ability { Rating }
import ./plan { Name, Plan, Skill }

// A question's uses are counted among this many of the latest that were put to any student.
pub const recent_window = 500

// A question that's in use, and that the student hasn't met.
pub data Candidate { id: Text, skill: Name, rating: Rating, recent_uses: Size }

// `asked` has the skill of each question that the test has had. Returns none if the test can't go
// on.
pub fn next_question(plan: Plan, asked: [Name], level: F64, candidates: [Candidate]) -> Candidate? {
  claim if result is some(chosen) { candidates.has(chosen) }

  // No question is spent on another skill while one is short of its minimum.
  claim if result is some(chosen) and plan.skills.any(skill => is_short(skill, asked)) {
    any skill in plan.skills { skill.name == chosen.skill and is_short(skill, asked) }
  }

  skill = try next_skill(plan, asked, candidates)
  best_within(candidates.filter(candidate => candidate.skill == skill.name), level, plan.rest_after)
}

spec fn is_short(skill: Skill, asked: [Name]) -> Bool {
  asked.count(name => name == skill.name) < skill.minimum
}

// Skills take turns, but those that are short of their minimum have all the turns until they reach
// it. If one of those has no question left, more of the others couldn't lead to a placement.
fn next_skill(plan: Plan, asked: [Name], candidates: [Candidate]) -> Skill? {
  short = plan.skills.filter(skill => times_asked(skill, asked) < skill.minimum)
  wanted = if short.is_empty() { plan.skills } else { short }
  wanted
    .filter(skill => candidates.any(candidate => candidate.skill == skill.name))
    .min_by(skill => times_asked(skill, asked))
}

fn times_asked(skill: Skill, asked: [Name]) -> Int { asked.count(name => name == skill.name) }

// Takes the most revealing question that isn't resting. Resting never forces a poor question on a
// student: if all the suitable ones are overused, the least used is taken.
fn best_within(candidates: [Candidate], level: F64, rest_after: Int) -> Candidate? {
  most_revealing = try candidates.max_by(candidate => candidate.rating.information(level))
  enough = most_revealing.rating.information(level) / 2.0
  suitable = candidates.filter(candidate => candidate.rating.information(level) >= enough)
  suitable.min_by(
    candidate => (candidate.overuse(rest_after), -candidate.rating.information(level))
  )
}

// This is 0 unless the question is resting.
fn Candidate.overuse(self, rest_after: Int) -> Size {
  if @recent_uses >= rest_after { @recent_uses } else { 0 }
}
