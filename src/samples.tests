// Values that several files' tests share.
import ./plan { Level, Name, Plan, Skill }
import ./question { Question }

pub fn plan() -> Plan {
  Plan {
    skills: [Skill { name: "grammar", minimum: 3 }, Skill { name: "reading", minimum: 2 }],
    classes: ["A", "B", "C"],
    boundaries: [-1.5, 1.5],
    max_questions: 20,
  }
}

// Its prompt begins with its difficulty, for a simulated student to read. Choice 1 is right.
pub fn question(skill: Name, difficulty: Level, number: Int = 0) -> Question {
  prompt = "{difficulty} {skill} {number}"
  Question { skill, prompt, choices: ["a", "b", "c", "d"], answer: 1, difficulty }
}
