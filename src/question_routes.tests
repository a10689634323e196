import server/scenarios
import ./plan { Name, Plan, Skill }
import ./question { Choice, Prompt }
import ./samples { mixed, wrong }
import ./scenes {
  correct, enrolled, lines, refusal, school, set_retirement, sit, suggested, take_test, upload,
  with_grammar_school, with_server,
}

test "a batch is added whole or not at all, and only staff see it" with scenarios {
  with_server(() => {
    head = school()
    (easy, hard) = (samples.question("grammar", -2), samples.question("reading", 2))
    misspelled = upload(head, [easy, samples.question("gramar", 0)])
    expect misspelled.text_at("error") == "unknown_skill"
    expect misspelled.text_at("field") == "questions[1]"
    expect upload(head, [easy, hard, easy]).text_at("error") == "duplicate_question"
    expect head.get("/questions").int_at("items.size") == 0

    id = upload(head, [easy, hard]).text_at("ids.1")
    expect head.get("/questions/{id}").json_at("question") == json.encode(hard)

    ann = enrolled(head, "ann")
    expect ann.get("/questions").status() == 403 and ann.get("/questions/{id}").status() == 403
  })
}

test "a question can't come back under a new id, even once it's reworded or retired"
    with scenarios {
  with_server(() => {
    head = school()
    original = samples.question("grammar", 0)
    id = upload(head, [original]).text_at("ids.0")
    reworded = Question { ..original, prompt: "Better words" }
    for _ in 0..2 { expect correct(head, id, reworded).int_at("revision") == 2 }

    set_retirement(head, id, true)

    expect upload(head, [original]).status() == 409 and upload(head, [reworded]).status() == 409
    other = upload(head, [samples.question("grammar", 1)]).text_at("ids.0")
    expect correct(head, other, original).status() == 409
    expect correct(head, id, original).json_at("is_retired") == "true"
  })
}

test "a question that everyone fails is flagged, and starts afresh when it's corrected"
    with scenarios {
  with_server(() => {
    head = school(Plan { ..samples.plan(), max_questions: 5 })
    miskeyed = Question { ..samples.question("grammar", -3), answer: 2 }
    sound = [
      samples.question("grammar", 0),
      samples.question("grammar", 1),
      samples.question("reading", 0),
      samples.question("reading", 1),
    ]
    id = upload(head, [miskeyed] + sound).text_at("ids.0")
    for i in 0..20 {
      expect head.get("/misfits").int_at("items.size") == 0
      _ = sit(enrolled(head, "s{i}"), 0.5)
    }

    flagged = head.get("/misfits")
    expect flagged.text_at("items.0.id") == id
      and flagged.text_at("items.0.fit.verdict") == "harder_than_rated"
    expect flagged.int_at("items.0.fit.answered") == 20 and flagged.int_at("items.0.fit.right") == 0

    corrected = correct(head, id, Question { ..miskeyed, answer: 1 })
    expect corrected.int_at("fit.answered") == 0 and not head.get("/misfits").contains(id)
  })
}

test "a question can't come back with other spacing, other case or an invisible character"
    with scenarios {
  (first, again): (Prompt, Prompt) = each(
    ("Où est le café ?", "Où est le café?"),
    ("我 ___ 学生。", "我___学生。"),
    ("Wo ist der Bahnhof?", "Wo ist der Bahn\u{ad}hof?"),
    ("Işık ___ yanıyor.", "IŞIK ___ YANIYOR."),
  )

  with_server(() => {
    head = school()
    sample = samples.question("grammar", 0)
    expect upload(head, [Question { ..sample, prompt: first }]).status() == 201
    expect upload(head, [Question { ..sample, prompt: again }]).status() == 409
  })
}

test "a question can't have a wrong choice that looks just like the right one" with scenarios {
  choices: List<Choice> = each(["lives", "lives "], ["café", "cafe\u{301}"])
  with_server(() => {
    head = school()
    expect upload(head, [Question { ..samples.question("grammar", 0), choices }]).status() == 400
  })
}

test "a question that doesn't exist gets 404, before any fault in its correction" with scenarios {
  with_grammar_school(head => {
    sample = samples.question("grammar", 0, 99)
    for reply in [
      head.get("/questions/made-up"),
      correct(head, "made-up", sample),
      correct(head, "made-up", Question { ..sample, prompt: "Pick\u{1}" }),
      head.put("/questions/made-up/retirement", `{"is_retired":true}`),
    ] {
      expect refusal(reply) == "404 not_found"
    }
  })
}

fn pick_from(choices: List<Choice>, skill: Name = "grammar") -> Question {
  Question { skill, prompt: "Pick", choices, answer: 0, difficulty: 0 }
}

test "a question with several faults gets the same refusal, whether it's added or corrects another"
    with scenarios {
  with_grammar_school(head => {
    other = head.get("/questions").text_at("items.0.id")
    expect upload(head, [pick_from(["a b", "ab"])]).status() == 201

    for (question, reason) in [
      (pick_from(["a", "a ", "b\u{1}"], "writing"), "400 control_character"),
      (pick_from(["a", "a "], "writing"), "400 unknown_skill"),
      (pick_from(["a", "a "]), "400 look_alike"),
      (pick_from(["ab", "ab "]), "400 look_alike"),
      (pick_from(["ab", "a b"]), "409 duplicate_question"),
    ] {
      expect refusal(upload(head, [question])) == "{reason} questions[0]"
      expect refusal(correct(head, other, question)) == reason
    }
  })
}

test "once a skill is renamed, a test in progress goes on, and a new one waits for moved questions"
    with scenarios {
  with_grammar_school(head => {
    (ann, bo) = (enrolled(head, "ann"), enrolled(head, "bo"))
    _ = take_test(bo, mixed[..1])
    _ = school(Plan { ..samples.grammar_plan(), skills: [Skill { name: "syntax", minimum: 2 }] })
    _ = take_test(bo, mixed[1..])
    expect suggested(head) == ["bo A2 48 null"]

    ids = lines(head.get("/questions"), ["id"])
    expect correct(head, ids[0], samples.question("grammar", 1)).status() == 200
    expect refusal(upload(head, [samples.question("grammar", 0, 99)]))
      == "400 unknown_skill questions[0]"
    expect refusal(correct(head, ids[0], samples.question("writing", 0))) == "400 unknown_skill"

    for number in 0..2 {
      expect refusal(ann.post("/me/tests", "")) == "409 not_enough_questions"
      expect correct(head, ids[number], samples.question("syntax", 0, number)).status() == 200
    }

    expect ann.post("/me/tests", "").status() == 201
  })
}

test "a misfit keeps its fit while it's retired, and when it's sent again unchanged"
    with scenarios {
  with_server(() => {
    skills = [Skill { name: "grammar", minimum: 1 }]
    head = school(Plan { ..samples.grammar_plan(), skills, max_questions: 1 })
    question = samples.question("grammar", -3)
    id = upload(head, [question]).text_at("ids.0")
    for i in 0..20 { _ = take_test(enrolled(head, "s{i}"), [wrong]) }

    flagged = head.get("/misfits")
    expect lines(flagged, ["id", "revision", "fit.answered"]) == ["{id} 1 20"]
    expect lines(flagged, ["fit.verdict", "fit.expected_right", "fit.suggested_difficulty"])
      == ["harder_than_rated 13.2 0.89"]

    set_retirement(head, id, true)
    expect lines(head.get("/misfits"), ["id"]) == []
    expect head.get("/questions/{id}").json_at("fit") == flagged.json_at("items.0.fit")

    set_retirement(head, id, false)
    expect head.get("/misfits").body == flagged.body
    expect correct(head, id, question).status() == 200 and head.get("/misfits").body == flagged.body
  })
}
