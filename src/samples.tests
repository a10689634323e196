// Values that several files' tests share.
import ./plan { Level, Logits, Name, Plan, QuestionCount, Skill }
import ./question { Question }

pub fn plan() -> Plan {
  Plan {
    skills: [Skill { name: "grammar", minimum: 3 }, Skill { name: "reading", minimum: 2 }],
    classes: ["A", "B", "C"],
    boundaries: [-1.5, 1.5],
    max_questions: 20,
  }
}

// Two of the choices of any sample question.
pub const right = 1
pub const wrong = 0

// Its prompt begins with its difficulty, for a simulated student to read.
pub fn question(skill: Name, difficulty: Level, number: Int = 0) -> Question {
  prompt = "{difficulty} {skill} {number}"
  Question { skill, prompt, choices: ["a", "b", "c", "d"], answer: right, difficulty }
}

// Each of the plan's two skills gets `per_skill` questions, spread evenly from -5 up to 5.
pub fn bank(per_skill: Int) -> List<Question> {
  List.filled_by(2 * per_skill, number => {
    difficulty = Logits.units(number / 2 * 1_000 / per_skill - 500)
    question(if number % 2 == 0 { "grammar" } else { "reading" }, difficulty, number)
  })
}

// A plan for questions that are all grammar, and all rated 0.
pub fn grammar_plan(max_questions: QuestionCount = 6) -> Plan {
  Plan {
    skills: [Skill { name: "grammar", minimum: 2 }],
    classes: ["A1", "A2", "B1"],
    boundaries: [-0.9, 0.8],
    max_questions,
  }
}

// Under that plan, a test with these choices needs a teacher, and is suggested for A2 at 48.
pub const mixed = [right, wrong, right, wrong, right, wrong]

// These place a student in A1.
pub const all_wrong = [wrong; 5]
