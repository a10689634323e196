import json
import server/scenarios
import ./plan { Plan }
import ./samples
import ./scenes { correct, enrolled, respond, school, sit, stocked_school, upload, with_server }
import ./question { Question }

test "students receive a class, or are marked for a teacher" with scenarios {
  with_server(() => {
    head = stocked_school()
    for (name, level, class) in [("ann", -4.0, "A"), ("bo", 0.4, "B"), ("cy", 4.5, "C")] {
      student = enrolled(head, name)
      expect sit(student, level).last.text_at("class") == class
      expect student.get("/me/tests").text_at("items.0.class") == class
    }

    unsure = sit(enrolled(head, "di"), 1.8).last
    expect unsure.text_at("status") == "needs_teacher" and unsure.json_at("class") == "null"
  })
}

test "retakes use new questions until too few are left, and more can then be added" with scenarios {
  with_server(() => {
    head = stocked_school(per_skill: 12)
    ann = enrolled(head, "ann")
    var prompts = List<Text>()
    while ann.post("/me/tests", "").status() == 201 { prompts.append(sit(ann, -6.0).prompts) }

    expect ann.get("/me/tests").int_at("items.size") >= 3
    expect Set.of(prompts).size == prompts.size and prompts.size >= 20
    expect ann.post("/me/tests", "").text_at("error") == "not_enough_questions"

    expect upload(head, samples.bank(3).map(it => Question { ..it, prompt: "{it.prompt} new" }))
        .status()
      == 201
    expect ann.post("/me/tests", "").status() == 201
  })
}

test "a student sees only their own test, and no marks or ratings" with scenarios {
  with_server(() => {
    head = stocked_school()
    (ann, bo) = (enrolled(head, "ann"), enrolled(head, "bo"))
    shown = ann.post("/me/tests", "")
    expect bo.get("/me/tests/{shown.text_at("id")}").status() == 404
    expect respond(bo, shown, 1).status() == 404 and respond(head, shown, 1).status() == 404
    expect head.post("/me/tests", "").status() == 403

    next = respond(ann, shown, 1)
    expect json.parse(next.body).root().entries().map(it => it.name).join(" ")
      == "id started status answered max_questions question class"
    expect json.parse(next.body).at("question").entries().map(it => it.name).join(" ")
      == "id skill prompt choices"
  })
}

test "a test in progress resumes as it was, whatever staff have changed" with scenarios {
  with_server(() => {
    head = stocked_school()
    ann = enrolled(head, "ann")
    shown = ann.post("/me/tests", "")
    rewritten = Question { ..samples.question("reading", 0), prompt: "other", choices: ["x", "y"] }
    expect correct(head, shown.text_at("question.id"), rewritten).status() == 200
    _ = school(Plan { ..samples.plan(), classes: ["X", "Y", "Z"] })

    resumed = ann.post("/me/tests", "")
    expect resumed.status() == 200 and resumed.body == shown.body
    expect respond(ann, shown, 3).status() == 200
    expect sit(ann, -6.0).last.text_at("class") == "A"
    expect sit(ann, -6.0).last.text_at("class") == "X"
  })
}

test "the opening question rests once five students have had it" with scenarios {
  with_server(() => {
    head = stocked_school()
    openers =
      List.filled_by(6, i => enrolled(head, "s{i}").post("/me/tests", "").text_at("question.id"))
    expect openers.count(id => id == openers[0]) == 5 and openers[5] != openers[0]
  })
}
