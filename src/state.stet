// The stored data, and the rules that every change to it has to follow.
part bank, sittings

import error
import server/saved_state { Tx }
import server/store
import ./access { Role }
import ./attempt { Asked, Attempt }
import ./plan { Logits, Name, Plan }
import ./question { Question }
import ./selection { Candidate }

pub type State {
  plans: store.Table<Text, Plan> = store.Table(),  // by id, so the last one is in force
  pub readonly questions: store.Table<Text, BankEntry> = store.Table(),
  wordings: store.Table<Text, Text> = store.Table(),  // a question's id, by fingerprint
  pub readonly attempts: store.Table<Text, Attempt, store.InMemory, AttemptIndexes> = store.Table(),
  // the attempt's id, by student and question
  met: store.Table<(Text, Text), Text> = store.Table(),
  recently_asked: store.Table<Int, Text> = store.Table(),  // a question's id, by `asked_count`
  asked_count: Int = 0,
}

pub State is store.Tables

pub const database = saved_state.Database<State>.new()

pub State is saved_state.Stored {
  keeps_members = true

  fn rules(before: State, after: State, edit tx: Tx) {
    // A new table won't compile until it's listed here.
    State { plans, questions, wordings, attempts: _, met: _, recently_asked: _, asked_count: _ } =
      after
    is_staff = tx.role >= Role.teacher.rank

    staff_set_plan = plans.all_changes(before.plans, (_, _, _) => is_staff)
    tx.guard_rule("only staff change the plan", staff_set_plan)

    staff_set_questions = questions.all_changes(before.questions, (_, _, _) => is_staff)
    tx.guard_rule("only staff change the questions", staff_set_questions)

    wordings_stay = wordings.all_old_rows(before.wordings, _ => false)
    tx.guard_rule("a wording never passes to another question", wordings_stay)
  }
}

pub fn State.plan(self) -> Plan {
  @plans.all().reversed().limit(1).values().first()
    else fail error.conflict("staff haven't set the skills and classes yet", code: "no_plan")
}

pub fn State.set_plan(edit self, id: Str, take plan: Plan) { @plans.insert(id, plan) }
