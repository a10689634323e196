import server/scenarios { anonymous }
import ./samples { right }
import ./scenes {
  enrolled, logged_in, set_enabled, student_id_of, take_test, try_enrolling, with_grammar_school,
  with_server,
}

fn login_status(name: Str, password: Str) -> Int {
  anonymous()
    .post("/login", json.object().put("name", name).put("password", password).finish())
    .status()
}

test "staff enroll only people of a lower role, and each name once" with scenarios {
  with_server(() => {
    teacher = enrolled(logged_in("head"), "tom", "teacher")
    ann = enrolled(teacher, "ann")
    expect try_enrolling(teacher, "Ann", "student").status() == 409
    expect try_enrolling(teacher, "tim", "teacher").status() == 403
    expect try_enrolling(ann, "bo", "student").status() == 403
    expect try_enrolling(anonymous(), "bo", "student").status() == 401

    first = teacher.get("/people?limit=2")
    expect first.text_at("items.0.role") == "admin" and first.text_at("items.1.role") == "teacher"
    expect teacher.get("/people?from={first.text_at("next")}").text_at("items.0.name") == "ann"
  })
}

test "a student changes their password, and staff replace a forgotten one" with scenarios {
  with_server(() => {
    head = logged_in("head")
    id = try_enrolling(head, "ann", "student").text_at("id")
    change = `{"old_password":"ann password","password":"only I know"}`
    expect logged_in("ann").put("/me/password", change).status() == 200
    expect login_status("ann", "ann password") == 401 and login_status("ann", "only I know") == 200

    expect head.put("/people/{id}/password", `{"password":"start again"}`).status() == 204
    expect login_status("ann", "only I know") == 401 and login_status("ann", "start again") == 200
  })
}

test "a teacher who has left is shut out, and can't do that to the admin" with scenarios {
  with_server(() => {
    head = logged_in("head")
    tom = enrolled(head, "tom", "teacher")
    people = head.get("/people")
    (head_id, tom_id) = (people.text_at("items.0.id"), people.text_at("items.1.id"))
    expect tom.put("/people/{head_id}/access", `{"is_enabled":false}`).status() == 403
    expect tom.put("/people/{head_id}/password", `{"password":"mine from now"}`).status() == 403

    set_enabled(head, tom_id, false)
    expect tom.get("/people").status() == 401 and login_status("tom", "tom password") == 403
    set_enabled(head, tom_id, true)
    expect logged_in("tom").get("/people").status() == 200
  })
}

test "signing out or a reset password ends a student's session, and not their test" with scenarios {
  with_grammar_school(head => {
    (tom, ann) = (enrolled(head, "tom", "teacher"), enrolled(head, "ann"))
    left = take_test(ann, [right])
    expect ann.post("/logout", "").status() == 204 and ann.post("/me/tests", "").status() == 401

    returned = logged_in("ann")
    resumed = returned.post("/me/tests", "")
    expect resumed.status() == 200 and resumed.body == left.last.body

    reset = tom.put("/people/{student_id_of(tom, left.id)}/password", `{"password":"start again"}`)
    expect reset.status() == 204 and returned.post("/me/tests", "").status() == 401

    after_reset = logged_in("ann", "start again").post("/me/tests", "")
    expect after_reset.status() == 200 and after_reset.body == left.last.body
  })
}
