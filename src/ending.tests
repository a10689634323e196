// Staff end a test that its student has left.
import tasks
import server/scenarios { Reply, TestClient, kill, start, wait }
import ./samples { all_wrong, right, wrong }
import ./scenes {
  cancel_test, class_list, class_sizes, close_calls, end_test, enrolled, lines, logged_in,
  place_all, place_one, refusal, respond, set_enabled, student_id_of, suggested, take_test,
  with_grammar_school,
}

with scenarios

// `id` is that of Ann's test, and `left` is what she last saw of it.
data School { head: TestClient, tom: TestClient, ann: TestClient, id: Text, left: Reply }

// Ann has got three right, and has left with the fourth on screen. Tom is a teacher.
fn with_test_left(scene: fn(School)) {
  with_grammar_school(bank_size: 20, head => {
    (tom, ann) = (enrolled(head, "tom", "teacher"), enrolled(head, "ann"))
    sitting = take_test(ann, [right; 3])
    scene(School { head, tom, ann, id: sitting.id, left: sitting.last })
  })
}

fn expect_already_ended(staff: TestClient, id: Str) {
  before = staff.get("/tests/{id}").body
  expect refusal(end_test(staff, id)) == "409 test_ended"
  expect staff.get("/tests/{id}").body == before
}

test "an ended test needs a teacher and is suggested, and that outlasts a restart" {
  with_test_left((School { tom, id, .. }) => {
    expect suggested(tom) == []
    reply = end_test(tom, id)
    expect reply.status() == 200

    for _ in 0..2 {
      tests = tom.get("/tests")
      expect tests.json_at("items") == "[{reply.body}]"
      expect lines(tests, ["status", "shortfall", "class", "ruling", "is_close_call"])
        == ["needs_teacher ended_by_staff null null true"]
      expect lines(tests, ["level", "uncertainty"]) == ["1.63 1.53"]
      expect List.filled_by(3, i => reply.int_at("chances.{i}.percent")) == [4, 23, 71]

      expect close_calls(tom) == [id]
      expect suggested(tom) == ["ann B1 71 null"]
      expect class_sizes(tom) == ["A1 true 0 0", "A2 true 0 0", "B1 true 0 1"]
      kill()
      start([])
    }
  })
}

test "the question on screen is dropped, and the answers before it are kept" {
  with_test_left((School { tom, ann, id, left, .. }) => {
    answers = tom.get("/tests/{id}").json_at("answers")
    expect end_test(tom, id).status() == 200
    expect lines(ann.get("/me/tests"), ["status", "answered", "question", "class"])
      == ["needs_teacher 3 null null"]

    expect refusal(respond(ann, left, right)) == "409 test_ended"
    details = tom.get("/tests/{id}")
    expect details.int_at("answers.size") == 3 and details.json_at("answers") == answers
    expect_already_ended(tom, id)
  })
}

// Returns "answered right" for each question that has any answers, by its id.
fn tallies(staff: TestClient) -> Map<Text, Text> {
  bank = staff.get("/questions")
  (ids, counts) = (lines(bank, ["id"]), lines(bank, ["fit.answered", "fit.right"]))
  var found = Map.of_pairs(List.filled_by(ids.size, i => (ids[i], counts[i])))
  found.retain((_, count) => count != "0 0")
  found
}

// What `tallies` should give if this is the only test that has ended.
fn tallies_from(staff: TestClient, id: Str) -> Map<Text, Text> {
  details = staff.get("/tests/{id}")
  Map.of_pairs(List.filled_by(details.int_at("answers.size"), i => {
    is_right = details.int_at("answers.{i}.choice") == right
    (details.text_at("answers.{i}.question_id"), Text(if is_right { "1 1" } else { "1 0" }))
  }))
}

test "an ended test's answers count in the statistics from that moment, and only once" {
  with_test_left((School { tom, ann, id, left, .. }) => {
    expect tallies(tom).is_empty()
    expect end_test(tom, id).status() == 200
    expect tallies(tom).values() == ["1 1", "1 1", "1 1"] and tallies(tom) == tallies_from(tom, id)

    counted = tom.get("/questions").body
    expect end_test(tom, id).status() == 409 and respond(ann, left, right).status() == 409
    expect place_all(tom, [(id, "B1")]).status() == 200
    expect tom.get("/questions").body == counted
    expect cancel_test(tom, id).status() == 200
    expect tom.get("/questions").body == counted
  })
}

test "an ended test can be placed, and an ended retake leaves that class as it is" {
  with_test_left((School { tom, ann, id, .. }) => {
    expect end_test(tom, id).status() == 200
    expect place_all(tom, [(id, "B1")]).int_at("placed") == 1
    expect_already_ended(tom, id)
    expect ann.get("/me/tests/{id}").text_at("class") == "B1" and class_list(tom, "B1") == ["ann"]

    begun = ann.post("/me/tests", "")
    retake = begun.text_at("id")
    expect retake != id and begun.int_at("answered") == 0
    _ = take_test(ann, [wrong; 3])
    expect end_test(tom, retake).status() == 200
    expect class_list(tom, "B1") == ["ann"] and suggested(tom) == ["ann A1 81 B1"]

    expect cancel_test(tom, retake).status() == 200
    expect class_list(tom, "B1") == ["ann"] and suggested(tom) == []
    expect_already_ended(tom, retake)
  })
}

test "a test that's ended short of a minimum is a close call, but is neither suggested nor placed" {
  answered = each(0, 1)
  with_test_left((School { head, tom, .. }) => {
    short = take_test(enrolled(head, "bo"), List.filled(answered, right)).id
    expect end_test(tom, short).status() == 200
    expect lines(tom.get("/close-calls"), ["id", "shortfall"]) == ["{short} ended_by_staff"]
    expect suggested(tom) == []
    expect class_sizes(tom) == ["A1 true 0 0", "A2 true 0 0", "B1 true 0 0"]

    expect refusal(place_one(tom, short, "B1")) == "409 minimum_not_met"
    expect refusal(place_all(tom, [(short, "B1")])) == "409 minimum_not_met placements[0]"
    expect cancel_test(tom, short).status() == 200
    expect close_calls(tom) == []
  })
}

test "only staff end a test, and only one that's in progress" {
  with_test_left((School { head, tom, ann, id, left }) => {
    expect end_test(ann, id).status() == 403
    expect refusal(end_test(tom, "made-up")) == "404 not_found"
    expect tom.post("/tests/{id}/ending", `{"note":"went home"}`).status() == 400
    expect ann.get("/me/tests/{id}").body == left.body

    placed = take_test(enrolled(head, "bo"), all_wrong)
    expect placed.last.text_at("class") == "A1"
    expect_already_ended(tom, placed.id)
    expect class_list(tom, "A1") == ["bo"]
  })
}

test "a disabled student's test can be ended, and is suggested once they're enabled" {
  with_test_left((School { tom, id, .. }) => {
    ann_id = student_id_of(tom, id)
    set_enabled(tom, ann_id, false)
    expect end_test(tom, id).status() == 200 and suggested(tom) == []

    set_enabled(tom, ann_id, true)
    expect suggested(tom) == ["ann B1 71 null"]
  })
}

test "a test waits until staff end it, and a retake doesn't show the dropped question" {
  with_test_left((School { id, left, .. }) => {
    kill()
    start([])
    wait(400 * 24h)
    (tom, ann) = (logged_in("tom"), logged_in("ann"))
    expect ann.get("/me/tests/{id}").body == left.body
    expect end_test(tom, id).status() == 200

    retake = ann.post("/me/tests", "")
    expect retake.status() == 201
    expect retake.text_at("question.id") != left.text_at("question.id")
  })
}

test "an answer that races an ending is either kept and counted, or refused" {
  with_test_left((School { tom, ann, id, left, .. }) => {
    replies = simulate(only: [], () => {
      tasks.map_index(2, i => if i == 0 { respond(ann, left, wrong) } else { end_test(tom, id) })
    })

    (answer, ending) = (replies[0], replies[1])
    expect answer.status() == 200 or refusal(answer) == "409 test_ended"
    expect ending.status() == 200 and ending.text_at("shortfall") == "ended_by_staff"

    details = tom.get("/tests/{id}")
    expect details.int_at("answers.size") == if answer.status() == 200 { 4 } else { 3 }
    expect details.json_at("test") == ending.body and tallies(tom) == tallies_from(tom, id)
  })
}

test "of two teachers who end a test at once, one ends it, and its answers count once" {
  with_test_left((School { head, tom, id, .. }) => {
    staff = [head, tom]
    statuses = simulate(only: [], () => tasks.map_index(2, i => end_test(staff[i], id).status()))
    expect statuses.sorted() == [200, 409] and tallies(tom) == tallies_from(tom, id)
  })
}

// Each run has a different fault: a crash, a power loss, a full disk or a failed sync.
test "whatever fails, a test is ended and counted together or not at all, and a retry does it once" {
  with_test_left((School { tom, id, .. }) => {
    staff = tom.with_header("idempotency-key", "Ann went home")
    reply = simulate(() => end_test(staff, id))

    if tom.get("/tests/{id}").text_at("test.status") == "in_progress" {
      expect reply.end is not :status(200) and tallies(tom).is_empty()
    } else {
      expect tallies(tom) == tallies_from(tom, id)
    }

    expect end_test(staff, id).text_at("shortfall") == "ended_by_staff"
    expect tallies(tom).values() == ["1 1", "1 1", "1 1"]
  })
}
