// Values that several files' tests share.
import ./plan { Plan, Skill }

pub fn plan() -> Plan {
  Plan {
    skills: [Skill { name: "grammar", minimum: 3 }, Skill { name: "reading", minimum: 2 }],
    classes: ["A", "B", "C"],
    boundaries: [-1.5, 1.5],
    max_questions: 20,
  }
}
