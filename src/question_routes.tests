import server/scenarios
import ./plan { Plan }
import ./question { Choice, Prompt }
import ./samples
import ./scenes { enrolled, school, set_retirement, sit, upload, with_server }

test "a batch is added whole or not at all, and only staff see it" with scenarios {
  with_server(() => {
    head = school()
    (easy, hard) = (samples.question("grammar", -2), samples.question("reading", 2))
    misspelled = upload(head, [easy, samples.question("gramar", 0)])
    expect misspelled.text_at("error") == "unknown_skill"
    expect misspelled.text_at("field") == "questions[1]"
    expect upload(head, [easy, hard, easy]).text_at("error") == "duplicate_question"
    expect head.get("/questions").int_at("items.size") == 0

    id = upload(head, [easy, hard]).text_at("ids.1")
    expect head.get("/questions/{id}").json_at("question") == json.encode(hard)

    ann = enrolled(head, "ann")
    expect ann.get("/questions").status() == 403 and ann.get("/questions/{id}").status() == 403
  })
}

test "a question can't come back under a new id, even once it's reworded or retired"
    with scenarios {
  with_server(() => {
    head = school()
    original = samples.question("grammar", 0)
    id = upload(head, [original]).text_at("ids.0")
    reworded = Question { ..original, prompt: "Better words" }
    for _ in 0..2 {
      expect head.put("/questions/{id}", json.encode(reworded)).int_at("revision") == 2
    }

    set_retirement(head, id, true)

    expect upload(head, [original]).status() == 409 and upload(head, [reworded]).status() == 409
    other = upload(head, [samples.question("grammar", 1)]).text_at("ids.0")
    expect head.put("/questions/{other}", json.encode(original)).status() == 409
    expect head.put("/questions/{id}", json.encode(original)).json_at("is_retired") == "true"
  })
}

test "a question that everyone fails is flagged, and starts afresh when it's corrected"
    with scenarios {
  with_server(() => {
    head = school(Plan { ..samples.plan(), max_questions: 5 })
    miskeyed = Question { ..samples.question("grammar", -3), answer: 2 }
    sound = [
      samples.question("grammar", 0),
      samples.question("grammar", 1),
      samples.question("reading", 0),
      samples.question("reading", 1),
    ]
    id = upload(head, [miskeyed] + sound).text_at("ids.0")
    for i in 0..20 {
      expect head.get("/misfits").int_at("items.size") == 0
      _ = sit(enrolled(head, "s{i}"), 0.5)
    }

    flagged = head.get("/misfits")
    expect flagged.text_at("items.0.id") == id
      and flagged.text_at("items.0.fit.verdict") == "harder_than_rated"
    expect flagged.int_at("items.0.fit.answered") == 20 and flagged.int_at("items.0.fit.right") == 0

    corrected = head.put("/questions/{id}", json.encode(Question { ..miskeyed, answer: 1 }))
    expect corrected.int_at("fit.answered") == 0 and not head.get("/misfits").contains(id)
  })
}

test "a question can't come back with other spacing, other case or an invisible character"
    with scenarios {
  (first, again): (Prompt, Prompt) = each(
    ("Où est le café ?", "Où est le café?"),
    ("我 ___ 学生。", "我___学生。"),
    ("Wo ist der Bahnhof?", "Wo ist der Bahn\u{ad}hof?"),
    ("Işık ___ yanıyor.", "IŞIK ___ YANIYOR."),
  )

  with_server(() => {
    head = school()
    sample = samples.question("grammar", 0)
    expect upload(head, [Question { ..sample, prompt: first }]).status() == 201
    expect upload(head, [Question { ..sample, prompt: again }]).status() == 409
  })
}

test "a question can't have a wrong choice that looks just like the right one" with scenarios {
  choices: List<Choice> = each(["lives", "lives "], ["café", "cafe\u{301}"])
  with_server(() => {
    head = school()
    expect upload(head, [Question { ..samples.question("grammar", 0), choices }]).status() == 400
  })
}
