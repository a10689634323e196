import tasks
import server/scenarios { Reply, TestClient, kill, start, wait }
import ./plan { Plan }
import ./samples { right, wrong }
import ./scenes {
  cancel_test, class_list, class_sizes, close_calls, enrolled, lines, logged_in, place_all,
  place_one, refusal, respond, retire_bank, school, set_enabled, student_id_of, suggested,
  take_test, with_grammar_school, with_server,
}

with scenarios

fn two_question_plan() -> Plan { samples.grammar_plan(max_questions: 2) }

data Student { client: TestClient, id: Text, test_id: Text }

fn newcomer(head: TestClient, name: Str, choices: [Int]) -> Student {
  client = enrolled(head, name)
  sitting = take_test(client, choices)
  expect sitting.last.text_at("status") == "needs_teacher"
  Student { client, id: student_id_of(head, sitting.id), test_id: sitting.id }
}

data School { head: TestClient, ann: Student, bo: Student, cy: Student }

// Ann's chances are 9, 29 and 61, Bo's are 41, 41 and 16, and Cy's are 71, 25 and 2.
fn with_three_waiting(scene: fn(School)) {
  with_grammar_school(two_question_plan(), bank_size: 10, head => {
    scene(School {
      head,
      ann: newcomer(head, "ann", [right, right]),
      bo: newcomer(head, "bo", [right, wrong]),
      cy: newcomer(head, "cy", [wrong, wrong]),
    })
  })
}

fn School.place_three(self, staff: TestClient) -> Reply {
  place_all(staff, [(@ann.test_id, "B1"), (@bo.test_id, "A2"), (@cy.test_id, "A1")])
}

fn started(staff: TestClient, test_id: Str) -> Text {
  staff.get("/tests/{test_id}").text_at("test.started")
}

test "each waiting student's likeliest class is suggested, and that places nobody" {
  with_three_waiting((School { head, ann, .. }) => {
    expect suggested(head) == ["ann B1 61 null", "bo A1 41 null", "cy A1 71 null"]
    expect suggested(head, "min_percent=61") == ["ann B1 61 null", "cy A1 71 null"]
    expect suggested(head, "min_percent=62") == ["cy A1 71 null"]
    expect class_sizes(head) == ["A1 true 0 2", "A2 true 0 0", "B1 true 0 1"]

    first = head.get("/suggestions?min_percent=61&limit=1")
    expect lines(first, ["test_id", "student_id"]) == ["{ann.test_id} {ann.id}"]
    rest = head.get("/suggestions?min_percent=61&limit=1&from={first.text_at("next")}")
    expect lines(rest, ["student_name"]) == ["cy"] and rest.json_at("next") == "null"

    own = ann.client.get("/me/tests/{ann.test_id}")
    expect own.text_at("status") == "needs_teacher" and own.json_at("class") == "null"
    for path in ["/suggestions", "/class-list?class=B1", "/classes"] {
      expect ann.client.get(path).status() == 403
    }

    expect place_all(ann.client, [(ann.test_id, "B1")]).status() == 403
  })
}

test "a bad parameter is refused" {
  with_server(() => {
    head = school()
    for query in [
      "min_percent=101", "min_percent=-1", "min_percent=6.5", "min_percent=", "limit=0",
    ] {
      expect head.get("/suggestions?{query}").status() == 400
    }

    for since in ["", "today", "2027-03-01", "2027-02-30T09:00:00Z"] {
      for path in ["/suggestions?", "/class-list?class=A&", "/classes?"] {
        expect head.get("{path}since={since}").status() == 400
      }
    }

    expect head.get("/class-list").status() == 400
  })
}

test "a finished retake replaces its student's suggestion, and `since` leaves out earlier tests" {
  with_three_waiting((School { head, cy, .. }) => {
    wait(1s)  // so that the retake begins later than every other test
    retake = take_test(cy.client, [right, right]).id
    expect suggested(head) == ["ann B1 61 null", "bo A1 41 null", "cy B1 61 null"]
    expect close_calls(head).has(cy.test_id)

    expect refusal(place_all(head, [(cy.test_id, "A1")])) == "409 not_waiting placements[0]"

    since = "since={started(head, retake)}"
    expect lines(head.get("/suggestions?{since}"), ["test_id"]) == [retake]
    expect class_sizes(head, since) == ["A1 true 0 0", "A2 true 0 0", "B1 true 0 1"]

    expect place_one(head, cy.test_id, "A2").status() == 200
    expect suggested(head).last() == "cy B1 61 A2" and suggested(head, since) == ["cy B1 61 null"]
    expect class_list(head, "A2") == ["cy"] and class_list(head, "A2", since) == []
  })
}

// Returns the id of a test that needs a teacher, but has missed its minimum.
fn cut_short(head: TestClient) -> Text {
  di = enrolled(head, "di")
  shown = di.post("/me/tests", "")
  retire_bank(head)
  expect respond(di, shown, right).text_at("status") == "needs_teacher"
  shown.text_at("id")
}

test "a test that missed a minimum is neither suggested nor placed" {
  with_three_waiting((School { head, ann, .. }) => {
    missed = cut_short(head)
    expect refusal(place_all(head, [(ann.test_id, "B1"), (missed, "A1")]))
      == "409 minimum_not_met placements[1]"
    expect refusal(place_all(head, [(missed, "C2")])) == "409 minimum_not_met placements[0]"
    expect suggested(head) == ["ann B1 61 null", "bo A1 41 null", "cy A1 71 null"]
  })
}

test "a teacher places several students together, and that outlasts a restart" {
  with_three_waiting(intake => {
    tom = enrolled(intake.head, "tom", "teacher")
    tom_id = tom.get("/people").text_at("items.4.id")
    reply = intake.place_three(tom)
    expect reply.status() == 200 and reply.int_at("placed") == 3

    for _ in 0..2 {
      expect lines(tom.get("/tests"), ["student_name", "class", "ruling.teacher_id", "ruling.note"])
        == ["cy A1 {tom_id} January", "bo A2 {tom_id} January", "ann B1 {tom_id} January"]
      expect intake.bo.client.get("/me/tests/{intake.bo.test_id}").text_at("class") == "A2"
      expect suggested(tom) == [] and close_calls(tom) == []
      expect class_sizes(tom) == ["A1 true 1 0", "A2 true 1 0", "B1 true 1 0"]
      kill()
      start([])
    }
  })
}

test "one refused entry refuses the whole list, and is named" {
  with_three_waiting(intake => {
    School { head, ann, bo, cy } = intake
    expect place_one(enrolled(head, "tom", "teacher"), bo.test_id, "A1").status() == 200
    set_enabled(head, cy.id, false)
    before = head.get("/tests").body

    expect refusal(intake.place_three(head)) == "409 not_waiting placements[1]"
    refused: List<(Text, Text, Text)> = [
      (ann.test_id, "B1", "409 not_waiting"),
      (bo.test_id, "C2", "409 not_waiting"),
      (cy.test_id, "A1", "409 not_waiting"),
      ("", "C2", "404 not_found"),
      ("x".repeat(40_000), "A1", "404 not_found"),
    ]

    for (test_id, class, reason) in refused {
      expect refusal(place_all(head, [(ann.test_id, "B1"), (test_id, class), ("later", "A1")]))
        == "{reason} placements[1]"
    }

    set_enabled(head, cy.id, true)
    for class in ["C2", "a1", ""] {
      expect refusal(place_all(head, [(ann.test_id, "B1"), (cy.test_id, class)]))
        == "400 unknown_class placements[1]"
    }

    for size in [0, 1_001] {
      expect place_all(head, List.filled(size, (ann.test_id, "B1"))).status() == 400
    }

    expect head.get("/tests").body == before
    expect suggested(head) == ["ann B1 61 null", "cy A1 71 null"]
  })
}

test "of two teachers who place the same student at once, one places a whole list and one nobody" {
  with_three_waiting((School { head, ann, bo, cy }) => {
    staff = [head, enrolled(head, "tom", "teacher")]
    lists: List<List<(Text, Text)>> = [
      [(ann.test_id, "A1"), (bo.test_id, "A1")],
      [(cy.test_id, "B1"), (bo.test_id, "B1")],
    ]
    replies = simulate(only: [], () => tasks.map_index(2, i => place_all(staff[i], lists[i])))

    expect replies.map(reply => reply.status()).sorted() == [200, 409]
    classes = lines(head.get("/tests"), ["class"]).join(" ")
    expect classes == if replies[0].status() == 200 { "null A1 A1" } else { "B1 B1 null" }
  })
}

// Each run has a different fault: a crash, a power loss, a full disk or a failed sync.
test "whatever fails, a list is placed whole or not at all, and a retry places it once" {
  with_three_waiting(intake => {
    staff = intake.head.with_header("idempotency-key", "January")
    reply = simulate(() => intake.place_three(staff))

    classes = lines(intake.head.get("/tests"), ["class"]).join(" ")
    expect classes == "A1 A2 B1" or (classes == "null null null" and reply.end is not :status(200))
    expect intake.place_three(staff).int_at("placed") == 3
    expect lines(intake.head.get("/tests"), ["class"]) == ["A1", "A2", "B1"]
  })
}

test "a student stays in their class until a retake gives them another, unless that's canceled" {
  with_three_waiting(intake => {
    School { head, ann, .. } = intake
    expect intake.place_three(head).status() == 200
    expect ann.client.post("/me/tests", "").status() == 201
    expect class_list(head, "B1") == ["ann"]

    retake = take_test(ann.client, [wrong, wrong]).id
    expect class_list(head, "B1") == ["ann"] and suggested(head) == ["ann A1 71 B1"]

    expect place_all(head, [(retake, "A1")]).status() == 200
    expect class_list(head, "A1") == ["cy", "ann"] and class_list(head, "B1") == []

    next = head.get("/class-list?class=A1&limit=1").text_at("next")
    last_page = head.get("/class-list?class=A1&limit=1&from={next}")
    expect last_page.json_at("items") == head.get("/tests?limit=1").json_at("items")
    expect last_page.json_at("next") == "null"

    expect cancel_test(head, retake).status() == 200
    expect class_list(head, "A1") == ["cy"] and class_list(head, "B1") == ["ann"]
  })
}

test "classes from earlier plans are listed while an enabled student has them" {
  with_three_waiting(intake => {
    School { head, ann, bo, .. } = intake
    expect intake.place_three(head).status() == 200
    _ = school(Plan { ..two_question_plan(), classes: ["A1", "Upper / evening"], boundaries: [0] })
    all_four: List<Text> = [
      "A1 true 1 0",
      "Upper / evening true 0 0",
      "A2 false 1 0",
      "B1 false 1 0",
    ]
    expect class_sizes(head) == all_four

    set_enabled(head, bo.id, false)
    expect class_list(head, "A2") == []
    expect class_sizes(head) == ["A1 true 1 0", "Upper / evening true 0 0", "B1 false 1 0"]
    set_enabled(head, bo.id, true)
    expect class_list(head, "A2") == ["bo"] and class_sizes(head) == all_four

    retake = take_test(ann.client, [right, right]).id
    expect refusal(place_all(head, [(retake, "B1")])) == "400 unknown_class placements[0]"
    expect place_all(head, [(retake, "Upper / evening")]).status() == 200
    expect class_list(head, "Upper / evening") == ["ann"]
  })
}

test "a new school has no classes, and a name that nobody has gives an empty list" {
  with_server(() => {
    head = logged_in("head")
    classes = head.get("/classes")
    expect classes.status() == 409 and classes.text_at("error") == "no_plan"
    expect suggested(head) == []
    for class in ["A1", "", "x".repeat(200)] { expect class_list(head, class) == [] }
  })
}
