// A student takes a test, and sees their class. Each handler only passes its caller and its inputs
// to student_replies.stet, so put any new logic there.
import server/http { Request, Response, SignedIn }
import server/verbs { Verbs }
import ./access
import ./paging { Page, Wanted }
import ./state { database }
import ./student_replies as replies { NewAnswer, StudentView }

pub fn add_routes(edit router: http.Router<Text>) {
  router.write("POST /me/tests", begin)
  router.read("GET /me/tests", list)
  router.read("GET /me/tests/:id", show)
  router.write("POST /me/tests/:id/answers", answer)
}

// A student who has a test in progress gets that one back.
fn begin(caller: SignedIn<Text>, request: Request) -> Response {
  access.permit_sitting(caller)
  database.write(request, caller, (state, tx) => {
    if replies.resume(state, tx.user_id) is some(resumed) { return http.json_of(200, resumed) }

    id = tx.new_id()
    http.json_of(201, replies.begin(edit state, tx.user_id, id, tx.now))
  })
}

fn list(caller: SignedIn<Text>, request: Request, wanted: Wanted) -> Page<StudentView> {
  database.read(request, state => replies.list(state, caller.id, wanted))
}

fn show(caller: SignedIn<Text>, request: Request, id: Str) -> StudentView {
  database.read(request, state => replies.show(state, caller.id, id))
}

fn answer(caller: SignedIn<Text>, request: Request, id: Str, new: NewAnswer) -> Response {
  database.write(request, caller, (state, tx) => {
    http.json_of(200, replies.answer(edit state, tx.user_id, id, new))
  })
}
