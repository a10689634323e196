// Every step that scenes share. A scene runs the real server on a simulated network, disk and
// clock. A step that returns a Reply leaves its caller to check it, and the others expect to
// succeed.
import json { Json }
import server/scenarios { Reply, TestClient, anonymous, as_user }
import ./main
import ./plan { Plan }
import ./question { Question }
import ./samples { right, wrong }
import ./state { Placement }

// Setting up a school

pub fn with_server(scene: fn()) {
  scenarios.run(main.main, settings: ["ADMIN_NAME=head", "ADMIN_PASSWORD=head password"], scene)
}

// Unless it has been changed, Ann's password is "ann password".
pub fn logged_in(name: Str, password: Text? = none) -> TestClient {
  form = "name={name}&password={(password else "{name} password").replace(" ", "+")}"
  as_user(name).with_login(anonymous().post("/login", form, :form))
}

pub fn try_enrolling(staff: TestClient, name: Str, role: Str) -> Reply {
  person = json.object().put("name", name).put("password", "{name} password").put("role", role)
  staff.post("/people", person.finish())
}

// Returns the new person, signed in.
pub fn enrolled(staff: TestClient, name: Str, role: Str = "student") -> TestClient {
  expect try_enrolling(staff, name, role).status() == 201
  logged_in(name)
}

// Returns the admin, who has set this plan.
pub fn school(plan: Plan = samples.plan()) -> TestClient {
  head = logged_in("head")
  expect head.put("/plan", json.encode(plan)).status() == 200
  head
}

pub fn upload(staff: TestClient, questions: List<Question>) -> Reply {
  staff.post("/questions", json.object().put("questions", questions).finish())
}

// Returns the admin, who has set this plan and filled the bank.
pub fn stocked_school(per_skill: Int = 50, plan: Plan = samples.plan()) -> TestClient {
  head = school(plan)
  expect upload(head, samples.bank(per_skill)).status() == 201
  head
}

// Runs a school whose questions are all grammar, and all rated 0. The scene is given the admin.
pub fn with_grammar_school(
  plan: Plan = samples.grammar_plan(),
  bank_size: Int = 40,
  scene: fn(TestClient),
) {
  with_server(() => {
    head = school(plan)
    questions = List.filled_by(bank_size, number => samples.question("grammar", 0, number))
    expect upload(head, questions).status() == 201
    scene(head)
  })
}

// What students do

// Answers the question that `shown` has.
pub fn respond(student: TestClient, shown: Reply, choice: Int) -> Reply {
  body = json.object().put("question_id", shown.text_at("question.id")).put("choice", choice)
  student.post("/me/tests/{shown.text_at("id")}/answers", body.finish())
}

// `prompts` are those that were answered, and `last` is what the student then saw.
pub data Sitting { id: Text, prompts: List<Text>, last: Reply }

// Begins or resumes a test, and makes these choices.
pub fn take_test(student: TestClient, choices: [Int]) -> Sitting {
  var shown = student.post("/me/tests", ""), prompts = List<Text>()
  for choice in choices {
    prompts.push(shown.text_at("question.prompt"))
    shown = respond(student, shown, choice)
  }

  Sitting { id: shown.text_at("id"), prompts, last: shown }
}

// Takes a test to its end, as a student who knows exactly the questions that are below `level`.
pub fn sit(student: TestClient, level: F64) -> Sitting {
  var shown = student.post("/me/tests", ""), prompts = List<Text>()
  while shown.text_at("status") == "in_progress" {
    prompt = shown.text_at("question.prompt")
    difficulty = prompt.cut(' ').0.to_float() else panic("a sample's prompt begins with a number")
    shown = respond(student, shown, if difficulty < level { right } else { wrong })
    prompts.push(prompt)
  }

  Sitting { id: shown.text_at("id"), prompts, last: shown }
}

// What staff do

pub fn end_test(staff: TestClient, test_id: Str) -> Reply {
  staff.post("/tests/{test_id}/ending", "\{}")
}

// A note that's none is left out of the request.
data Decision is Json { class: Text? = none, note: Text? }

pub fn cancel_test(staff: TestClient, test_id: Str, note: Text? = none) -> Reply {
  staff.post("/tests/{test_id}/cancellation", json.encode(Decision { note }))
}

pub fn place_one(staff: TestClient, test_id: Str, class: Str, note: Text? = none) -> Reply {
  staff.post("/tests/{test_id}/placement", json.encode(Decision { class, note }))
}

pub fn place_all(staff: TestClient, entries: [(Text, Text)], note: Str = "January") -> Reply {
  placements = entries.map(((test_id, class)) => Placement { test_id, class })
  staff.post("/placements", json.object().put("placements", placements).put("note", note).finish())
}

pub fn set_enabled(staff: TestClient, person_id: Str, is_enabled: Bool) {
  body = json.object().put("is_enabled", is_enabled).finish()
  expect staff.put("/people/{person_id}/access", body).status() == 204
}

pub fn correct(staff: TestClient, question_id: Str, question: Question) -> Reply {
  staff.put("/questions/{question_id}", json.encode(question))
}

pub fn set_retirement(staff: TestClient, question_id: Str, is_retired: Bool) {
  body = json.object().put("is_retired", is_retired).finish()
  expect staff.put("/questions/{question_id}/retirement", body).status() == 200
}

pub fn retire_bank(staff: TestClient) {
  for id in lines(staff.get("/questions?limit=200"), ["id"]) { set_retirement(staff, id, true) }
}

// Reading replies and lists

// Returns the status, the error's code, and the field that it names, if it names one.
pub fn refusal(reply: Reply) -> Text {
  reason = "{reply.status()} {reply.text_at("error")}"
  field = json.parse(reply.body).at("field").opt_text() else return reason
  "{reason} {field}"
}

// Returns a line for each item, which has these fields' JSON without its quotes.
pub fn lines(list: Reply, fields: [Str]) -> List<Text> {
  List.filled_by(list.int_at("items.size"), i => {
    fields.map(field => list.json_at("items.{i}.{field}").replace("\"", "")).join(" ")
  })
}

pub fn student_id_of(staff: TestClient, test_id: Str) -> Text {
  staff.get("/tests/{test_id}").text_at("test.student_id")
}

pub fn close_calls(staff: TestClient) -> List<Text> { lines(staff.get("/close-calls"), ["id"]) }

pub fn suggested(staff: TestClient, query: Str = "") -> List<Text> {
  lines(staff.get("/suggestions?{query}"), ["student_name", "class", "percent", "current_class"])
}

pub fn class_list(staff: TestClient, class: Str, query: Str = "") -> List<Text> {
  lines(staff.get("/class-list?class={class.percent_encode()}&{query}"), ["student_name"])
}

pub fn class_sizes(staff: TestClient, query: Str = "") -> List<Text> {
  lines(staff.get("/classes?{query}"), ["class", "is_in_plan", "students", "suggested"])
}
