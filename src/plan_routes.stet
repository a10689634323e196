// Staff set the skills and the classes.
import server/http { Request, Response, Staff }
import server/verbs { Verbs }
import ./plan { Plan }
import ./state { database }

pub fn add_routes(edit router: http.Router<Text>) {
  router.read("GET /plan", show)

  // allow(mass-assignment): every field of a plan is for staff to choose
  router.write("PUT /plan", set)
}

fn show(_: Staff<Text>, request: Request) -> Plan { database.read(request, state => state.plan()) }

fn set(caller: Staff<Text>, request: Request, plan: Plan) -> Response {
  database.write(request, caller, (state, tx) => {
    state.set_plan(tx.new_id(), plan)
    http.json_of(200, plan)
  })
}
