// Values that several files' tests share.
import ./plan { Level, Logits, Name, Plan, Skill }
import ./question { Question }

pub fn plan() -> Plan {
  Plan {
    skills: [Skill { name: "grammar", minimum: 3 }, Skill { name: "reading", minimum: 2 }],
    classes: ["A", "B", "C"],
    boundaries: [-1.5, 1.5],
    max_questions: 20,
  }
}

// Its prompt begins with its difficulty, for a simulated student to read. Choice 1 is right.
pub fn question(skill: Name, difficulty: Level, number: Int = 0) -> Question {
  prompt = "{difficulty} {skill} {number}"
  Question { skill, prompt, choices: ["a", "b", "c", "d"], answer: 1, difficulty }
}

// Each of the plan's two skills gets `per_skill` questions, spread evenly from -5 up to 5.
pub fn bank(per_skill: Int) -> List<Question> {
  List.filled_by(2 * per_skill, number => {
    difficulty = Logits.units(number / 2 * 1_000 / per_skill - 500)
    question(if number % 2 == 0 { "grammar" } else { "reading" }, difficulty, number)
  })
}
