// What a retake does to a student's earlier tests.
import tasks
import server/scenarios { TestClient }
import ./samples { all_wrong, mixed, right }
import ./scenes {
  cancel_test, class_list, class_sizes, close_calls, end_test, enrolled, lines, place_all,
  place_one, refusal, retire_bank, set_enabled, student_id_of, suggested, take_test,
  with_grammar_school,
}

with scenarios

// The student leaves after these choices, and staff end the test. Returns its id.
fn leave_test(staff: TestClient, student: TestClient, choices: [Int]) -> Text {
  id = take_test(student, choices).id
  expect end_test(staff, id).status() == 200
  id
}

fn suggested_tests(staff: TestClient) -> List<Text> {
  lines(staff.get("/suggestions"), ["test_id", "class", "percent"])
}

test "a student still waits on their first test when a retake is ended short of its minimum" {
  answered = each(0, 1)
  with_grammar_school(head => {
    ann = enrolled(head, "ann")
    first = take_test(ann, mixed).id
    retake = leave_test(head, ann, mixed[..answered])
    expect suggested_tests(head) == ["{first} A2 48"]
    expect class_sizes(head) == ["A1 true 0 0", "A2 true 0 1", "B1 true 0 0"]
    expect close_calls(head) == [first, retake]

    expect refusal(place_all(head, [(retake, "A2")])) == "409 minimum_not_met placements[0]"
    expect place_all(head, [(first, "A2")]).status() == 200
    expect class_list(head, "A2") == ["ann"] and suggested(head) == []
  })
}

test "a student still waits on their first test when a retake runs out short of its minimum" {
  with_grammar_school(head => {
    ann = enrolled(head, "ann")
    (first, retake) = (take_test(ann, mixed).id, take_test(ann, []).id)
    retire_bank(head)
    expect take_test(ann, [right]).id == retake
    expect head.get("/tests/{retake}").text_at("test.shortfall") == "minimum_not_met"
    expect suggested_tests(head) == ["{first} A2 48"]
    expect place_all(head, [(first, "A2")]).status() == 200
  })
}

test "a student waits on an ended retake that has had its minimum, even after a short one" {
  with_grammar_school(head => {
    ann = enrolled(head, "ann")
    first = take_test(ann, mixed).id
    retake = leave_test(head, ann, [right, right])
    expect suggested_tests(head) == ["{retake} B1 61"]
    expect refusal(place_all(head, [(first, "A2")])) == "409 not_waiting placements[0]"

    _ = leave_test(head, ann, [])
    expect suggested_tests(head) == ["{retake} B1 61"]
  })
}

fn classes_of(staff: TestClient, student: Str) -> List<Text> {
  classes: List<Text> = ["A1", "A2", "B1"]
  classes.filter(class => class_list(staff, class).has(student))
}

test "a test can't be placed while a newer one has a class, but can be canceled" {
  with_grammar_school(head => {
    ed = enrolled(head, "ed")
    (first, retake) = (take_test(ed, mixed).id, take_test(ed, all_wrong).id)
    before = head.get("/tests").body

    refused = place_one(head, first, "B1")
    expect refusal(refused) == "409 newer_test_placed"
    expect refused.text_at("message").contains(retake)
    expect refusal(place_one(head, first, "Z9")) == "400 unknown_class"
    expect head.get("/tests").body == before and classes_of(head, "ed") == ["A1"]
    expect head.get("/tests/{first}").text_at("test.status") == "needs_teacher"
    expect close_calls(head) == [first]

    expect place_one(head, retake, "B1").status() == 200 and classes_of(head, "ed") == ["B1"]
    expect cancel_test(head, first).status() == 200
    expect refusal(place_one(head, first, "B1")) == "409 test_canceled"
    expect close_calls(head) == [] and classes_of(head, "ed") == ["B1"]
  })
}

test "a retake's class replaces one that staff gave, which they then can't give again" {
  with_grammar_school(head => {
    ed = enrolled(head, "ed")
    first = take_test(ed, mixed).id
    expect place_one(head, first, "B1").status() == 200

    _ = take_test(ed, all_wrong)
    expect classes_of(head, "ed") == ["A1"] and close_calls(head) == []
    expect refusal(place_one(head, first, "B1")) == "409 newer_test_placed"
  })
}

test "a test can be placed if its retakes are canceled, in progress or without a class" {
  with_grammar_school(head => {
    ed = enrolled(head, "ed")
    (first, retake) = (take_test(ed, mixed).id, take_test(ed, all_wrong).id)
    expect cancel_test(head, retake).status() == 200
    expect place_one(head, first, "B1").status() == 200 and classes_of(head, "ed") == ["B1"]

    third = take_test(ed, []).id
    expect place_one(head, first, "A2").status() == 200 and classes_of(head, "ed") == ["A2"]
    expect end_test(head, third).status() == 200
    expect place_one(head, first, "A2").status() == 200 and classes_of(head, "ed") == ["A2"]
  })
}

test "a test can't be placed over several newer ones, and the newest with a class is named" {
  with_grammar_school(head => {
    ed = enrolled(head, "ed")
    ids = List.filled_by(3, _ => take_test(ed, all_wrong).id)
    _ = take_test(ed, mixed)

    // A disabled account can be enabled again, and its newest class would then stand.
    for is_enabled in [true, false] {
      set_enabled(head, student_id_of(head, ids[0]), is_enabled)
      refused = place_one(head, ids[0], "B1")
      expect refusal(refused) == "409 newer_test_placed"
      expect refused.text_at("message").contains(ids[2])
    }
  })
}

test "when a test and its retake are placed at once, the retake gives the class" {
  with_grammar_school(head => {
    (tom, ed) = (enrolled(head, "tom", "teacher"), enrolled(head, "ed"))
    (staff, ids) = ([head, tom], [take_test(ed, mixed).id, take_test(ed, mixed).id])
    replies = simulate(only: [], () => {
      tasks.map_index(2, i => place_one(staff[i], ids[i], if i == 0 { "B1" } else { "A1" }))
    })

    expect replies[1].status() == 200 and classes_of(head, "ed") == ["A1"]
    if replies[0].status() != 200 {
      expect refusal(replies[0]) == "409 newer_test_placed" and close_calls(head) == [ids[0]]
    }
  })
}
