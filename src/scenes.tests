// Steps that the scenes share. A scene runs the real server on a simulated network, disk and clock.
import json
import server/scenarios { Reply, TestClient, anonymous, as_user }
import ./main
import ./plan { Plan }
import ./question { Question }
import ./samples

pub fn with_server(scene: fn()) {
  scenarios.run(main.main, settings: ["ADMIN_NAME=head", "ADMIN_PASSWORD=head password"], scene)
}

pub fn logged_in(name: Str) -> TestClient {
  as_user(name)
    .with_login(anonymous().post("/login", "name={name}&password={name}+password", :form))
}

pub fn try_enrolling(staff: TestClient, name: Str, role: Str) -> Reply {
  person = json.object().put("name", name).put("password", "{name} password").put("role", role)
  staff.post("/people", person.finish())
}

// Returns the new person, signed in.
pub fn enrolled(staff: TestClient, name: Str, role: Str = "student") -> TestClient {
  expect try_enrolling(staff, name, role).status() == 201
  logged_in(name)
}

// Returns the admin, who has set this plan.
pub fn school(plan: Plan = samples.plan()) -> TestClient {
  head = logged_in("head")
  expect head.put("/plan", json.encode(plan)).status() == 200
  head
}

pub fn upload(staff: TestClient, questions: List<Question>) -> Reply {
  staff.post("/questions", json.object().put("questions", questions).finish())
}
