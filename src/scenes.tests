// Steps that the scenes share. A scene runs the real server on a simulated network, disk and clock.
import json
import server/scenarios { Reply, TestClient, anonymous, as_user }
import ./main
import ./plan { Plan }
import ./question { Question }
import ./samples

pub fn with_server(scene: fn()) {
  scenarios.run(main.main, settings: ["ADMIN_NAME=head", "ADMIN_PASSWORD=head password"], scene)
}

pub fn logged_in(name: Str) -> TestClient {
  as_user(name)
    .with_login(anonymous().post("/login", "name={name}&password={name}+password", :form))
}

pub fn try_enrolling(staff: TestClient, name: Str, role: Str) -> Reply {
  person = json.object().put("name", name).put("password", "{name} password").put("role", role)
  staff.post("/people", person.finish())
}

// Returns the new person, signed in.
pub fn enrolled(staff: TestClient, name: Str, role: Str = "student") -> TestClient {
  expect try_enrolling(staff, name, role).status() == 201
  logged_in(name)
}

// Returns the admin, who has set this plan.
pub fn school(plan: Plan = samples.plan()) -> TestClient {
  head = logged_in("head")
  expect head.put("/plan", json.encode(plan)).status() == 200
  head
}

pub fn upload(staff: TestClient, questions: List<Question>) -> Reply {
  staff.post("/questions", json.object().put("questions", questions).finish())
}

// Returns the admin, who has set this plan and filled the bank.
pub fn stocked_school(per_skill: Int = 50, plan: Plan = samples.plan()) -> TestClient {
  head = school(plan)
  expect upload(head, samples.bank(per_skill)).status() == 201
  head
}

// Answers the question that `shown` has.
pub fn respond(student: TestClient, shown: Reply, choice: Int) -> Reply {
  body = json.object().put("question_id", shown.text_at("question.id")).put("choice", choice)
  student.post("/me/tests/{shown.text_at("id")}/answers", body.finish())
}

pub data Sitting { id: Text, prompts: List<Text>, last: Reply }

// Takes a test to its end, as a student who knows exactly the questions that are below `level`.
pub fn sit(student: TestClient, level: F64) -> Sitting {
  var shown = student.post("/me/tests", ""), prompts = List<Text>()
  while shown.text_at("status") == "in_progress" {
    prompt = shown.text_at("question.prompt")
    difficulty = prompt.cut(' ').0.to_float() else panic("a sample's prompt begins with a number")
    shown = respond(student, shown, if difficulty < level { 1 } else { 0 })
    prompts.push(prompt)
  }

  Sitting { id: shown.text_at("id"), prompts, last: shown }
}
