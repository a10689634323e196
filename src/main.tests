// The whole server under races, faults and generated requests.
import json
import tasks
import server/access_test { Customer }
import server/request_search
import server/scenarios { Reply, TestClient, as_user, kill, set_disk_fault, start }
import ./samples
import ./scenes {
  cancel_test, enrolled, logged_in, place_one, respond, sit, stocked_school, upload, with_server,
}
import ./plan { Plan }
import ./state { Placement }

test "of several requests at once, one begins the test and one answers its question"
    with scenarios {
  with_server(() => {
    ann = enrolled(stocked_school(per_skill: 5), "ann")
    simulate(only: [], () => {
      begun = tasks.map_index(3, _ => ann.post("/me/tests", ""))
      expect begun.map(reply => reply.status()).sorted() == [200, 200, 201]
      expect begun.all(reply => reply.body == begun[0].body)

      statuses = tasks.map_index(3, choice => respond(ann, begun[0], choice).status())
      expect statuses.sorted() == [200, 409, 409]
    })

    expect ann.get("/me/tests").int_at("items.0.answered") == 1
  })
}

fn respond_with_key(student: TestClient, shown: Reply) -> Reply {
  respond(student.with_header("idempotency-key", "first answer"), shown, 1)
}

// Each run has a different fault: a crash, a power loss, a full disk or a failed sync.
test "whatever fails, an acknowledged answer is kept and a retry doesn't count it twice"
    with scenarios {
  with_server(() => {
    head = stocked_school(per_skill: 5)
    students = [enrolled(head, "ann"), enrolled(head, "bo")]
    shown = students.map(student => student.post("/me/tests", ""))
    replies = simulate(() => tasks.map_index(2, i => respond_with_key(students[i], shown[i])))

    for i, student in students {
      path = "/me/tests/{shown[i].text_at("id")}"
      if replies[i].end is :status(200) { expect student.get(path).body == replies[i].body }

      retry = respond_with_key(student, shown[i])
      expect retry.int_at("answered") == 1 and student.get(path).body == retry.body
    }
  })
}

fn with_stocked_school(scene: fn()) {
  with_server(() => {
    _ = stocked_school(per_skill: 8, plan: Plan { ..samples.plan(), max_questions: 5 })
    scene()
  })
}

fn add_two_questions(staff: TestClient) {
  size = staff.get("/questions").int_at("items.size")
  questions = List.filled_by(2, i => samples.question("grammar", 0, size + i))
  expect upload(staff, questions).status() == 201
}

// A student with one test that a teacher has decided, one that's canceled and one in progress.
fn set_up_student(name: Str) -> Customer {
  head = logged_in("head")
  add_two_questions(head)

  change = json.object().put("old_password", "{name} password").put("password", "{name} password")
  student = as_user(name).with_login(enrolled(head, name).put("/me/password", change.finish()))
  test_id = sit(student, 1.5).id
  together = json.object().put("placements", [Placement { test_id, class: "C" }])
  expect head.post("/placements", together.finish()).status() == 200
  expect place_one(head, test_id, "B").status() == 200
  abandoned = student.post("/me/tests", "").text_at("id")
  expect cancel_test(head, abandoned, "ill").status() == 200
  expect respond(student, student.post("/me/tests", ""), 1).status() == 200

  add_two_questions(head)
  Customer {
    people: [student],
    staff: [head],
    staff_only: ["/* except /me/* /login /logout /healthz"],
  }
}

// This finds every route by itself, including any that's added later.
test "no route lets a student at another's tests, or at what's for staff" with scenarios {
  set_time_limit(5m)
  access_test.run(with_stocked_school, set_up_student)
}

test "no sequence of requests breaks a rule or causes a panic" (seed: request_search.Seed)
    with scenarios {
  set_time_limit(5m)
  request_search.run(with_stocked_school, seed, set_up_student)
}

test "the server starts on a full disk, and students can still read their tests" with scenarios {
  with_server(() => {
    ann = enrolled(stocked_school(per_skill: 5), "ann")
    shown = ann.post("/me/tests", "")
    kill()
    set_disk_fault(:full)
    start([])
    expect ann.get("/me/tests/{shown.text_at("id")}").body == shown.body
  })
}
