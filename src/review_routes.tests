import server/scenarios { Reply, TestClient, kill, start, wait }
import ./plan { Margin, Plan }
import ./samples { all_wrong, mixed }
import ./scenes {
  cancel_test, close_calls, enrolled, lines, logged_in, place_one, refusal, respond, school,
  set_retirement, sit, stocked_school, take_test, with_grammar_school, with_server,
}

test "close calls are listed, waiting students first, until a teacher decides them" with scenarios {
  with_server(() => {
    head = stocked_school(plan: Plan { ..samples.plan(), close_margin: 1.5 })
    (tom, di) = (enrolled(head, "tom", "teacher"), enrolled(head, "di"))
    near = sit(enrolled(head, "bo"), 0.4)
    clear = sit(enrolled(head, "ann"), -6.0)
    unsure = sit(di, 1.8)

    calls = tom.get("/close-calls")
    expect calls.int_at("items.size") == 2 and tom.get("/tests").int_at("items.size") == 3
    expect calls.text_at("items.0.student_name") == "di"
    expect calls.text_at("items.0.shortfall") == "reached_max_questions"
    expect calls.text_at("items.1.id") == near.id and calls.text_at("items.1.class") == "B"

    expect place_one(di, unsure.id, "C").status() == 403
    expect place_one(tom, unsure.id, "D").text_at("error") == "unknown_class"
    expect place_one(tom, unsure.id, "C", "we talked").text_at("ruling.note") == "we talked"
    seen = di.get("/me/tests/{unsure.id}")
    expect seen.text_at("class") == "C" and not seen.contains("we talked")

    expect place_one(tom, near.id, "B").status() == 200
    expect close_calls(tom) == []
    expect place_one(tom, clear.id, "B").text_at("class") == "B"
  })
}

// Follows the pages to their end, and calls `on_page` with each one's ids before it asks for more.
fn close_call_ids(staff: TestClient, limit: Int, on_page: fn([Text])) -> List<Text> {
  var ids = List<Text>(), from = ""
  loop {
    page = staff.get("/close-calls?limit={limit}&from={from}")
    found = lines(page, ["id"])
    on_page(found)
    ids.append(found)
    if page.json_at("next") == "null" { return ids }
    from = page.text_at("next")
  }
}

test "whoever waits is on some page of the close calls, whatever happens before a teacher rules"
    with scenarios {
  limit = each(1, 2, 50)
  with_server(() => {
    head = stocked_school(plan: Plan { ..samples.plan(), close_margin: 1.5 })
    (ann, bo) = (enrolled(head, "ann"), enrolled(head, "bo"))
    near = sit(bo, 0.4).id

    // This plan is too short to make a class clear, and calls no placement close.
    _ = school(Plan { ..samples.plan(), max_questions: 5, close_margin: 0 })
    waiting: List<Text> = [sit(ann, 1.5).id, sit(bo, 1.5).id, sit(ann, 1.5).id]

    // A retake that places Ann, a new plan, a crash and a long wait decide nothing.
    _ = school(Plan { ..samples.plan(), classes: ["X", "Y", "Z"], close_margin: 0 })
    expect sit(ann, -6.0).last.text_at("class") == "X"
    kill()
    start([])
    wait(400 * 24h)
    staff = logged_in("head")
    expect close_call_ids(staff, limit, _ => {}) == waiting + [near]

    // A teacher who rules on each page before turning it misses nobody. Only Bo's retake can be
    // placed, since each of the others has a newer test with a class by the time it's reached.
    ruled = close_call_ids(
      staff,
      limit,
      ids => for id in ids {
        reply = place_one(staff, id, "B")
        if id == waiting[1] {
          expect reply.status() == 200
        } else {
          expect reply.text_at("error") == "newer_test_placed"
          expect cancel_test(staff, id).status() == 200
        }
      },
    )

    expect ruled == waiting + [near] and close_call_ids(staff, limit, _ => {}) == []
  })
}

test "staff see the estimate after each answer" with scenarios {
  with_server(() => {
    head = stocked_school()
    ann = enrolled(head, "ann")
    shown = respond(ann, respond(ann, ann.post("/me/tests", ""), 1), 2)

    details = head.get("/tests/{shown.text_at("id")}")
    expect details.json_at("answers.0.is_right") == "true"
      and details.int_at("answers.1.choice") == 2
    expect details.json_at("answers.0.level") != details.json_at("answers.1.level")
    expect details.json_at("answers.1.level") == details.json_at("test.level")
    expect details.json_at("test.skills.1")
      == `{"skill":"reading","minimum":2,"answered":1,"right":0}`

    history = head.get("/people/{details.text_at("test.student_id")}/tests")
    expect history.json_at("items") == "[{details.json_at("test")}]"
  })
}

test "not even a teacher can place a student whose test missed a minimum" with scenarios {
  with_server(() => {
    head = stocked_school(per_skill: 3)
    ann = enrolled(head, "ann")
    id = ann.post("/me/tests", "").text_at("id")
    expect place_one(head, id, "A").text_at("error") == "test_in_progress"

    bank = head.get("/questions")
    for reading in [1, 3] {
      set_retirement(head, bank.text_at("items.{reading}.id"), true)
    }

    expect sit(ann, -6.0).last.text_at("status") == "needs_teacher"
    expect head.get("/close-calls").text_at("items.0.shortfall") == "minimum_not_met"
    expect place_one(head, id, "A").text_at("error") == "minimum_not_met"

    expect cancel_test(head, id).text_at("status") == "canceled"
    expect close_calls(head) == []
  })
}

test "a canceled test's unanswered question isn't shown again" with scenarios {
  with_server(() => {
    head = stocked_school()
    ann = enrolled(head, "ann")
    shown = ann.post("/me/tests", "")
    expect cancel_test(head, shown.text_at("id")).status() == 200
    expect respond(ann, shown, 1).text_at("error") == "test_ended"
    expect place_one(head, shown.text_at("id"), "A").text_at("error") == "test_canceled"
    expect not sit(ann, 0.0).prompts.has(shown.text_at("question.prompt"))
  })
}

test "a test or a person that doesn't exist gets 404" with scenarios {
  with_grammar_school(head => {
    for reply in [
      head.get("/tests/made-up"),
      place_one(head, "made-up", "A1"),
      cancel_test(head, "made-up"),
      head.get("/people/made-up/tests"),
    ] {
      expect refusal(reply) == "404 not_found"
    }
  })
}

test "a placement is a close call if it's strictly within the margin that its test began under"
    with scenarios {
  (close_margin, is_close): (Margin, Bool) = each((1.57, false), (1.58, true))
  with_grammar_school(Plan { ..samples.grammar_plan(), close_margin }, head => {
    id = take_test(enrolled(head, "ann"), all_wrong).id
    for _ in 0..2 {
      expect lines(head.get("/tests"), ["class", "level", "is_close_call"])
        == ["A1 -2.47 {is_close}"]
      expect close_calls(head).has(id) == is_close
      _ = school(Plan { ..samples.grammar_plan(), close_margin: 0 })
    }
  })
}

test "a test keeps only its latest ruling, and can be canceled only once" with scenarios {
  with_grammar_school(head => {
    tom = enrolled(head, "tom", "teacher")
    id = take_test(enrolled(head, "ann"), mixed).id
    people = lines(head.get("/people"), ["id"])
    (head_id, tom_id) = (people[0], people[1])
    fields = ["status", "class", "ruling.teacher_id", "ruling.note"]

    expect place_one(head, id, "B1", "we talked").status() == 200
    expect lines(head.get("/tests"), fields) == ["placed B1 {head_id} we talked"]
    expect place_one(tom, id, "A2").text_at("ruling.note") == ""
    expect lines(head.get("/tests"), fields) == ["placed A2 {tom_id} "]

    expect cancel_test(head, id, "ill").status() == 200
    expect refusal(cancel_test(head, id)) == "409 test_canceled"
    expect lines(head.get("/tests"), fields) == ["canceled null {head_id} ill"]
  })
}
