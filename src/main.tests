// The whole server under races, faults and generated requests.
import tasks
import server/scenarios { Reply, TestClient }
import ./scenes { enrolled, respond, stocked_school, with_server }

test "of several requests at once, one begins the test and one answers its question"
    with scenarios {
  with_server(() => {
    ann = enrolled(stocked_school(per_skill: 5), "ann")
    simulate(only: [], () => {
      begun = tasks.map_index(3, _ => ann.post("/me/tests", ""))
      expect begun.map(reply => reply.status()).sorted() == [200, 200, 201]
      expect begun.all(reply => reply.body == begun[0].body)

      statuses = tasks.map_index(3, choice => respond(ann, begun[0], choice).status())
      expect statuses.sorted() == [200, 409, 409]
    })

    expect ann.get("/me/tests").int_at("items.0.answered") == 1
  })
}

fn respond_with_key(student: TestClient, shown: Reply) -> Reply {
  respond(student.with_header("idempotency-key", "first answer"), shown, 1)
}

// Each run has a different fault: a crash, a power loss, a full disk or a failed sync.
test "whatever fails, an acknowledged answer is kept and a retry doesn't count it twice"
    with scenarios {
  with_server(() => {
    head = stocked_school(per_skill: 5)
    students = [enrolled(head, "ann"), enrolled(head, "bo")]
    shown = students.map(student => student.post("/me/tests", ""))
    replies = simulate(() => tasks.map_index(2, i => respond_with_key(students[i], shown[i])))

    for i, student in students {
      path = "/me/tests/{shown[i].text_at("id")}"
      if replies[i].end is :status(200) { expect student.get(path).body == replies[i].body }

      retry = respond_with_key(student, shown[i])
      expect retry.int_at("answered") == 1 and student.get(path).body == retry.body
    }
  })
}
