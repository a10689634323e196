// The stored data, and the rules that every change to it has to follow.
import error
import server/saved_state { Tx }
import server/store
import ./access { Role }
import ./plan { Plan }

pub type State {
  plans: store.Table<Text, Plan> = store.Table(),  // by id, so the last one is in force
}

pub State is store.Tables

pub const database = saved_state.Database<State>.new()

pub State is saved_state.Stored {
  keeps_members = true

  fn rules(before: State, after: State, edit tx: Tx) {
    State { plans } = after  // A new table won't compile until it's listed here.
    is_staff = tx.role >= Role.teacher.rank

    staff_set_plan = plans.all_changes(before.plans, (_, _, _) => is_staff)
    tx.guard_rule("only staff change the plan", staff_set_plan)
  }
}

pub fn State.plan(self) -> Plan {
  @plans.all().reversed().limit(1).values().first()
    else fail error.conflict("staff haven't set the skills and classes yet", code: "no_plan")
}

pub fn State.set_plan(edit self, id: Str, take plan: Plan) { @plans.insert(id, plan) }
