// An adaptive placement test for a language school. NOTES.md lists the rules that must always hold.

import cores
import settings
import system
import server/auth
import server/config
import server/http
import server/members
import server/rules
import server/saved_state
import ./access { Role }
import ./accounts
import ./class_routes
import ./plan_routes
import ./question_routes
import ./review_routes
import ./state { database }
import ./student_routes

// Every route that isn't for staff alone. Before you add one, show what it can't give away.
spec fn is_open_to_students(route: Str) -> Bool {
  route is "POST /me/tests" | "GET /me/tests" | "GET /me/tests/:id" | "POST /me/tests/:id/answers"
    | "POST /login" | "POST /logout" | "PUT /me/password" | "GET /healthz"
}

fn add_routes(edit router: http.Router<Text>) {
  claim before http.Router.adds(_, route, _) {
    route.entry is :staff or is_open_to_students(route.text)
  }

  accounts.add_routes(edit router)
  plan_routes.add_routes(edit router)
  question_routes.add_routes(edit router)
  student_routes.add_routes(edit router)
  review_routes.add_routes(edit router)
  class_routes.add_routes(edit router)
  router.health("/healthz", () => true)
}

fn sign_in(request: http.SignInRequest) -> auth.SignIn<Text> {
  members.identify_caller(request, database.members())
}

fn join_and_log_copies() {
  for extra in database.change(rules.no_caller(), (state, _) => state.join_copies()) {
    Log.line("question {extra.id} repeats question {extra.original_id}, so staff should retire it")
  }
}

// HOSTS lists the names that the server answers to, and DATA is the folder for its data.
fn main() {
  // No question is asked before the copies in an older bank have been found.
  claim before http.serve { join_and_log_copies returned _ }

  system.private_file_modes()  // so that this machine's other users can't read what it saves
  host = settings.host("HOST") else "127.0.0.1"
  port = settings.port("PORT") else 8080

  http_config = http.Config {
    max_body: 65_536,
    staff_role: Role.teacher.rank,
    logged_params: ["id"],  // The log shows each write's :id, so it mustn't be a secret.
  }

  // Check the settings first, since opening the data may upgrade it, and that can't be undone.
  http_config.validate(host)
  with saved_state.Store = database.open() {
    members.add_admin_from_env("ADMIN_NAME", "ADMIN_PASSWORD", database, role: Role.admin.rank)
    join_and_log_copies()
    cores.each(config.core_count(port), _ => {
      http.serve(
        host,
        port,
        http_config,
        sign_in,
        http.coded_errors,
        add_routes,
        store: database.upkeep(),
      )
    })
  }
}
