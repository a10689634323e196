// Each test runs the whole server in two worlds that differ only in a secret. After its scene, the
// outsiders try every route, including any that's added later, and have to be sent the same bytes.
import server/scenarios { Reply, TestClient, anonymous }
import server/two_worlds
import ./plan { Plan, Skill }
import ./question { Question }
import ./samples
import ./scenes { enrolled, respond, school, sit, stocked_school, upload, with_server }

with scenarios

// Every id and word in a scene is tried in every route, so the school is as small as can be.
fn short_plan() -> Plan {
  skills = [Skill { name: "grammar", minimum: 1 }, Skill { name: "reading", minimum: 1 }]
  Plan { ..samples.plan(), skills, max_questions: 3, confidence_percent: 70 }
}

test "no student can tell what a teacher's note says, or who wrote it" {
  set_time_limit(5m)
  (action, first, second) = each(
    ("placement", `{"class":"B","note":"may have cheated"}`, `{"class":"B"}`),
    ("cancellation", `{"note":"may have cheated"}`, "\{}"),
  )

  two_worlds.run(with_server, worlds => {
    head = stocked_school(per_skill: 3, plan: short_plan())
    (tom, ann, bo) = (enrolled(head, "tom", "teacher"), enrolled(head, "ann"), enrolled(head, "bo"))
    id = sit(ann, 1.5).id
    _ = worlds.secretly_either(
      owner: head,
      outsiders: [ann, bo, anonymous()],
      () => head.post("/tests/{id}/{action}", first),
      () => tom.post("/tests/{id}/{action}", second),
    )

    _ = respond(ann, ann.post("/me/tests", ""), 1)
    for outsider in [ann, bo, anonymous()] { _ = outsider.post("/tests/{id}/placement", first) }
  })
}

fn ending_in(class: Str, take last: Reply) -> Reply {
  expect last.text_at("class") == class
  last
}

// No question is overused here. If one were, it would rest for Bo because Ann had been asked it.
test "Bo can't tell how Ann answered, or which class she got" {
  set_time_limit(5m)
  two_worlds.run(with_server, worlds => {
    head = stocked_school(per_skill: 3, plan: short_plan())
    (ann, bo) = (enrolled(head, "ann"), enrolled(head, "bo"))
    _ = bo.post("/me/tests", "")
    _ = worlds.secretly_either(
      owner: ann,
      outsiders: [bo, anonymous()],
      () => ending_in("A", sit(ann, -6.0).last),
      () => ending_in("B", sit(ann, 0.5).last),
    )

    _ = sit(bo, 0.0)
    _ = bo.post("/me/tests", "")
    worlds.also_get(["/me/tests?limit=1"])
  })
}

test "Bo can't tell whether Ann has a test, even by its id and its question's" {
  set_time_limit(5m)
  two_worlds.run(with_server, worlds => {
    head = stocked_school(per_skill: 3, plan: short_plan())
    (ann, bo) = (enrolled(head, "ann"), enrolled(head, "bo"))
    shown =
      worlds.secretly(owner: ann, outsiders: [bo, anonymous()], () => ann.post("/me/tests", ""))
    _ = respond(bo, shown, 1)
    _ = respond(bo, shown, 9)
    _ = bo.post("/me/tests", "")
  })
}

fn upload_with_right_choice(staff: TestClient, answer: Size) -> Reply {
  upload(staff, samples.bank(3).map(question => Question { ..question, answer }))
}

// Once an answer is saved, the next question depends on whether it was right. So the scene gives
// only answers that are refused, or wrong in both worlds, and that route is left out of the search.
test "a student can't tell which choice is right, until they have given it" {
  set_time_limit(5m)
  two_worlds.run(with_server, except: ["POST /me/tests/:id/answers"], worlds => {
    head = school(short_plan())
    (ann, bo) = (enrolled(head, "ann"), enrolled(head, "bo"))
    _ = worlds.secretly_either(
      owner: head,
      outsiders: [ann, bo, anonymous()],
      () => upload_with_right_choice(head, 1),
      () => upload_with_right_choice(head, 2),
    )

    first = ann.post("/me/tests", "")
    second = respond(ann, first, 0)
    for choice in [1, 2] {
      expect respond(ann, first, choice).status() == 409
      expect respond(bo, second, choice).status() == 404
    }

    expect respond(ann, second, 4).status() == 400
    expect respond(ann, second, 3).status() == 200
  })
}
