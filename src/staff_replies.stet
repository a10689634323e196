// What staff are sent about a test, by the routes that review tests and those that list classes.
import json { Json }
import server/members
import server/store
import ./attempt { Attempt, Progress, Ruling, Shortfall }
import ./paging { Page }
import ./plan { Logits }
import ./state { database }

pub data Summary {
  id: Text,
  student_id: Text,
  student_name: Text,
  started: Moment,
  status: Progress,
  class: Text?,
  shortfall: Shortfall?,
  ruling: Ruling?,
  is_close_call: Bool,
  level: Logits,
  uncertainty: Logits,
  chances: List<Chance>,
  skills: List<SkillScore>,
}

pub Summary is Json { writes_null = true }

pub data Chance { class: Text, percent: Int }
pub data SkillScore { skill: Text, minimum: Int, answered: Int, right: Int }

pub fn summary(people: members.Members, id: Str, attempt: Attempt) -> Summary {
  student = people.get(attempt.student) else panic("accounts are never removed")
  Summary {
    id,
    student_id: student.id,
    student_name: student.name,
    started: attempt.started,
    status: attempt.status.progress(),
    class: attempt.class_name(),
    shortfall: if attempt.status is :needs_teacher(shortfall) { shortfall } else { none },
    ruling: attempt.status.ruling(),
    is_close_call: attempt.is_close_call(),
    level: attempt.estimate.level,
    uncertainty: attempt.estimate.uncertainty,
    chances: List.filled_by(attempt.plan.classes.size, i => {
      Chance { class: attempt.plan.classes[i], percent: attempt.estimate.class_percents[i] }
    }),
    skills: attempt.plan.skills.map(skill => {
      answers = attempt.answers.filter(answer => answer.skill == skill.name)
      right = answers.count(answer => answer.outcome.is_right)
      SkillScore { skill: skill.name, minimum: skill.minimum, answered: answers.size, right }
    }),
  }
}

// Accounts are looked up after the tests were read, so that every student is among them.
pub fn summaries(page: store.Page<(Text, Attempt)>) -> Page<Summary> {
  people = database.members()
  Page { items: page.items.map(((id, attempt)) => summary(people, id, attempt)), next: page.next }
}
