import server/scenarios { Reply, TestClient, wait }
import ./plan { Plan, Skill }
import ./samples
import ./scenes { enrolled, respond, school, upload, with_server }

with scenarios

fn two_question_plan() -> Plan {
  Plan {
    skills: [Skill { name: "grammar", minimum: 2 }],
    classes: ["A1", "A2", "B1"],
    boundaries: [-0.9, 0.8],
    max_questions: 2,
  }
}

data Student { client: TestClient, id: Text, test_id: Text }

// Takes or finishes a test with this many right answers, and returns its id.
fn finish_test(student: TestClient, right: Int) -> Text {
  wait(1s)  // so that no two tests begin at the same moment
  var shown = student.post("/me/tests", "")
  for number in 0..2 {
    shown = respond(student, shown, if number < right { 1 } else { 0 })
  }

  expect shown.text_at("status") == "needs_teacher"
  shown.text_at("id")
}

fn newcomer(head: TestClient, name: Str, right: Int) -> Student {
  client = enrolled(head, name)
  test_id = finish_test(client, right)
  Student { client, id: head.get("/tests/{test_id}").text_at("test.student_id"), test_id }
}

data School { head: TestClient, ann: Student, bo: Student, cy: Student }

// Ann's chances are 9, 29 and 61, Bo's are 41, 41 and 16, and Cy's are 71, 25 and 2.
fn with_three_waiting(scene: fn(School)) {
  with_server(() => {
    head = school(two_question_plan())
    questions = List.filled_by(10, number => samples.question("grammar", 0, number))
    expect upload(head, questions).status() == 201
    scene(School {
      head,
      ann: newcomer(head, "ann", 2),
      bo: newcomer(head, "bo", 1),
      cy: newcomer(head, "cy", 0),
    })
  })
}

// Returns a line for each item, which has these fields' JSON without its quotes.
fn lines(list: Reply, fields: [Str]) -> List<Text> {
  List.filled_by(list.int_at("items.size"), i => {
    fields.map(field => list.json_at("items.{i}.{field}").replace("\"", "")).join(" ")
  })
}

fn suggested(staff: TestClient, query: Str = "") -> List<Text> {
  lines(staff.get("/suggestions?{query}"), ["student_name", "class", "percent", "current_class"])
}

fn place_one(staff: TestClient, test_id: Str, class: Str) -> Reply {
  staff.post("/tests/{test_id}/placement", json.object().put("class", class).finish())
}

fn started(staff: TestClient, test_id: Str) -> Text {
  staff.get("/tests/{test_id}").text_at("test.started")
}

test "each waiting student's likeliest class is suggested, and that places nobody" {
  with_three_waiting((School { head, ann, .. }) => {
    expect suggested(head) == ["ann B1 61 null", "bo A1 41 null", "cy A1 71 null"]
    expect suggested(head, "min_percent=61") == ["ann B1 61 null", "cy A1 71 null"]
    expect suggested(head, "min_percent=62") == ["cy A1 71 null"]

    first = head.get("/suggestions?min_percent=61&limit=1")
    expect lines(first, ["test_id", "student_id"]) == ["{ann.test_id} {ann.id}"]
    rest = head.get("/suggestions?min_percent=61&limit=1&from={first.text_at("next")}")
    expect lines(rest, ["student_name"]) == ["cy"] and rest.json_at("next") == "null"

    own = ann.client.get("/me/tests/{ann.test_id}")
    expect own.text_at("status") == "needs_teacher" and own.json_at("class") == "null"
    expect ann.client.get("/suggestions").status() == 403
  })
}

test "a bad parameter is refused" {
  with_server(() => {
    head = school()
    for query in [
      "min_percent=101", "min_percent=-1", "min_percent=6.5", "min_percent=", "limit=0",
    ] {
      expect head.get("/suggestions?{query}").status() == 400
    }

    for since in ["", "today", "2027-03-01", "2027-02-30T09:00:00Z"] {
      expect head.get("/suggestions?since={since}").status() == 400
    }
  })
}

test "a finished retake replaces its student's suggestion, and `since` leaves out earlier tests" {
  with_three_waiting((School { head, cy, .. }) => {
    retake = finish_test(cy.client, 2)
    expect suggested(head) == ["ann B1 61 null", "bo A1 41 null", "cy B1 61 null"]
    expect lines(head.get("/close-calls"), ["id"]).has(cy.test_id)

    since = "since={started(head, retake)}"
    expect lines(head.get("/suggestions?{since}"), ["test_id"]) == [retake]

    expect place_one(head, cy.test_id, "A2").status() == 200
    expect suggested(head).last() == "cy B1 61 A2" and suggested(head, since) == ["cy B1 61 null"]
  })
}

// Returns the id of a test that needs a teacher, but has missed its minimum.
fn cut_short(head: TestClient) -> Text {
  di = enrolled(head, "di")
  shown = di.post("/me/tests", "")
  for id in lines(head.get("/questions"), ["id"]) {
    expect head.put("/questions/{id}/retirement", `{"is_retired":true}`).status() == 200
  }

  expect respond(di, shown, 1).text_at("status") == "needs_teacher"
  shown.text_at("id")
}

test "nothing is suggested for a test that missed a minimum" {
  with_three_waiting((School { head, .. }) => {
    _ = cut_short(head)
    expect suggested(head) == ["ann B1 61 null", "bo A1 41 null", "cy A1 71 null"]
  })
}
