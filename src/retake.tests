// What a retake does to a student's earlier tests.
import server/scenarios { TestClient }
import ./plan { Plan, Skill }
import ./samples
import ./scenes { enrolled, respond, school, upload, with_server }
import ./staff_steps { class_list, class_sizes, end, lines, place_all, refusal, suggested }

with scenarios

const right = 1
const wrong = 0

// A test with these answers needs a teacher, and is suggested for A2 at 48.
const mixed = [right, wrong, right, wrong, right, wrong]

// The scene is given the admin.
fn with_school(scene: fn(TestClient)) {
  with_server(() => {
    head = school(Plan {
      skills: [Skill { name: "grammar", minimum: 2 }],
      classes: ["A1", "A2", "B1"],
      boundaries: [-0.9, 0.8],
      max_questions: 6,
    })

    questions = List.filled_by(40, number => samples.question("grammar", 0, number))
    expect upload(head, questions).status() == 201
    scene(head)
  })
}

// Begins or resumes a test and makes these choices. Returns the test's id.
fn take_test(student: TestClient, choices: [Int]) -> Text {
  var shown = student.post("/me/tests", "")
  for choice in choices { shown = respond(student, shown, choice) }
  shown.text_at("id")
}

// The student leaves after these choices, and staff end the test. Returns its id.
fn leave_test(staff: TestClient, student: TestClient, choices: [Int]) -> Text {
  id = take_test(student, choices)
  expect end(staff, id).status() == 200
  id
}

fn suggested_tests(staff: TestClient) -> List<Text> {
  lines(staff.get("/suggestions"), ["test_id", "class", "percent"])
}

fn close_calls(staff: TestClient) -> List<Text> { lines(staff.get("/close-calls"), ["id"]) }

test "a student still waits on their first test when a retake is ended short of its minimum" {
  answered = each(0, 1)
  with_school(head => {
    ann = enrolled(head, "ann")
    first = take_test(ann, mixed)
    retake = leave_test(head, ann, mixed[..answered])
    expect suggested_tests(head) == ["{first} A2 48"]
    expect class_sizes(head) == ["A1 true 0 0", "A2 true 0 1", "B1 true 0 0"]
    expect close_calls(head) == [first, retake]

    expect refusal(place_all(head, [(retake, "A2")])) == "409 minimum_not_met"
    expect place_all(head, [(first, "A2")]).status() == 200
    expect class_list(head, "A2") == ["ann"] and suggested(head) == []
  })
}

test "a student still waits on their first test when a retake runs out short of its minimum" {
  with_school(head => {
    ann = enrolled(head, "ann")
    (first, retake) = (take_test(ann, mixed), take_test(ann, []))
    for id in lines(head.get("/questions"), ["id"]) {
      expect head.put("/questions/{id}/retirement", `{"is_retired":true}`).status() == 200
    }

    expect take_test(ann, [right]) == retake
    expect head.get("/tests/{retake}").text_at("test.shortfall") == "minimum_not_met"
    expect suggested_tests(head) == ["{first} A2 48"]
    expect place_all(head, [(first, "A2")]).status() == 200
  })
}

test "a student waits on an ended retake that has had its minimum, even after a short one" {
  with_school(head => {
    ann = enrolled(head, "ann")
    first = take_test(ann, mixed)
    retake = leave_test(head, ann, [right, right])
    expect suggested_tests(head) == ["{retake} B1 61"]
    expect refusal(place_all(head, [(first, "A2")])) == "409 not_waiting"

    _ = leave_test(head, ann, [])
    expect suggested_tests(head) == ["{retake} B1 61"]
  })
}
