// What the school asks of a test: its skills, its classes, and when it may stop.
import json { Json }

// A place on the scale that difficulties, abilities and class boundaries share, in logits. A
// student knows the answer to half of the questions that are rated at their own level.
pub type Logits = Decimal(2)
pub type Level = Logits where -6 <= it <= 6

pub type Name = Text where not it.is_blank() and it.size <= 80, "must have 1 to 80 bytes"
pub type QuestionCount = Int where 1 <= it <= 200
pub type Margin = Logits where 0 <= it <= 6
pub type UseCount = Int where it >= 1
pub type RequiredConfidence = Int where 51 <= it <= 99

pub data Skill { name: Name, minimum: QuestionCount }

// `boundaries[i]` is where `classes[i]` ends and `classes[i + 1]` begins.
pub data Plan {
  skills: List<Skill>,
  classes: List<Name>,
  boundaries: List<Level>,
  max_questions: QuestionCount = 40,
  confidence_percent: RequiredConfidence = 90,
  rest_after: UseCount = 5,     // how many recent uses make a question overused
  close_margin: Margin = 0.75,  // how near to a boundary a placement is a close call
}
  where 1 <= skills.size <= 20, "needs 1 to 20 skills",
    are_distinct(skills.map(skill => skill.name)), "names a skill twice",
    2 <= classes.size <= 30, "needs 2 to 30 classes",
    are_distinct(classes), "names a class twice",
    boundaries.size == classes.size - 1, "needs one boundary between each two classes",
    every i in 1..boundaries.size { boundaries[i - 1] < boundaries[i] }, "needs rising boundaries",
    skills.sum(skill => skill.minimum) <= max_questions, "has minimums that exceed max_questions"

pub Plan is Json

pub fn are_distinct(texts: [Text]) -> Bool { Set.of(texts).size == texts.size }
