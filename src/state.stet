// The stored data. rules.stet has the rules that every change to it has to follow.
part bank, close_calls, copies, decisions, privacy, rules, sittings

import error
import json { Json }
import server/saved_state { Tx }
import server/store
import ./ability { Intake }
import ./access { Role }
import ./attempt { Asked, Attempt, Ruling }
import ./fit { Tally }
import ./plan { Logits, Name, Plan }
import ./question { Question }
import ./selection { Candidate }
import ./spelling
import ./standing { Scope }
import ./student_replies as replies { NewAnswer, StudentView }

pub type State {
  plans: store.Table<Text, Plan> = store.Table(),  // by id, so the last one is in force
  pub readonly questions: store.Table<Text, BankEntry> = store.Table(),
  wordings: store.Table<Text, Text> = store.Table(),   // a question's id, by fingerprint
  originals: store.Table<Text, Text> = store.Table(),  // a question's id, by the id of its copy
  tallies: store.Table<Text, Tally> = store.Table(),   // by question, for its latest revision
  intake: Intake = Intake {},
  pub readonly attempts: store.Table<Text, Attempt, store.InMemory, AttemptIndexes> = store.Table(),
  // the attempt's id, by student and the question's `original`
  met: store.Table<(Text, Text), Text> = store.Table(),
  recently_asked: store.Table<Int, Text> = store.Table(),  // a question's id, by `asked_count`
  asked_count: Int = 0,
}

pub State is store.Tables

pub data AttemptIndexes {
  student: store.Index<Text>,
  in_progress: store.Index<Text>,
  close_call: store.Index<Int>,  // 0 if the student is waiting for a class, and otherwise 1
}

pub AttemptIndexes is store.Indexes<Text, Attempt> {
  fn add_keys(edit self, _id: Text, attempt: Attempt) {
    @student.add(attempt.student)
    if attempt.status is :asking(_) { @in_progress.add_unique(attempt.student) }
    if attempt.is_close_call() {
      @close_call.add(if attempt.status is :placed(_) { 1 } else { 0 })
    }
  }
}

pub const database = saved_state.Database<State>.new()

fn in_force(plans: store.Table<Text, Plan>) -> Plan? {
  plans.all().reversed().limit(1).values().first()
}

pub fn State.plan(self) -> Plan {
  in_force(@plans)
    else fail error.conflict("staff haven't set the skills and classes yet", code: "no_plan")
}

pub fn State.set_plan(edit self, id: Str, take plan: Plan) {
  skills = plan.skills.map(skill => skill.name)
  spelling.check_no_controls(skills + plan.classes, "plan")
  spelling.check_distinct(skills, "skills")
  spelling.check_distinct(plan.classes, "classes")
  @plans.insert(id, plan)
}
