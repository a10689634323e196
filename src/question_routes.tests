import server/scenarios
import ./samples
import ./scenes { enrolled, school, upload, with_server }

test "a batch is added whole or not at all, and only staff see it" with scenarios {
  with_server(() => {
    head = school()
    (easy, hard) = (samples.question("grammar", -2), samples.question("reading", 2))
    misspelled = upload(head, [easy, samples.question("gramar", 0)])
    expect misspelled.text_at("error") == "unknown_skill"
    expect misspelled.text_at("field") == "questions[1]"
    expect upload(head, [easy, hard, easy]).text_at("error") == "duplicate_question"
    expect head.get("/questions").int_at("items.size") == 0

    id = upload(head, [easy, hard]).text_at("ids.1")
    expect head.get("/questions/{id}").json_at("question") == json.encode(hard)

    ann = enrolled(head, "ann")
    expect ann.get("/questions").status() == 403 and ann.get("/questions/{id}").status() == 403
  })
}

test "a question can't come back under a new id, even once it's reworded or retired"
    with scenarios {
  with_server(() => {
    head = school()
    original = samples.question("grammar", 0)
    id = upload(head, [original]).text_at("ids.0")
    reworded = Question { ..original, prompt: "Better words" }
    for _ in 0..2 {
      expect head.put("/questions/{id}", json.encode(reworded)).int_at("revision") == 2
    }

    expect head.put("/questions/{id}/retirement", `{"is_retired":true}`).status() == 200

    expect upload(head, [original]).status() == 409 and upload(head, [reworded]).status() == 409
    other = upload(head, [samples.question("grammar", 1)]).text_at("ids.0")
    expect head.put("/questions/{other}", json.encode(original)).status() == 409
    expect head.put("/questions/{id}", json.encode(original)).json_at("is_retired") == "true"
  })
}
