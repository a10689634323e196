// A student takes a test, and sees their class.
import json { Json }
import server/http { Request, Response, SignedIn }
import server/verbs { Verbs }
import ./access
import ./attempt { Attempt, Progress }
import ./paging { Page, Wanted }
import ./state { database }

pub fn add_routes(edit router: http.Router<Text>) {
  router.write("POST /me/tests", begin)
  router.read("GET /me/tests", list)
  router.read("GET /me/tests/:id", show)
  router.write("POST /me/tests/:id/answers", answer)
}

// A student isn't sent the marks or the estimate, which would give the right answers away.
data StudentView {
  id: Text,
  started: Moment,
  status: Progress,
  answered: Int,
  max_questions: Int,
  question: QuestionView?,
  class: Text?,
}

StudentView is Json { writes_null = true }

data QuestionView { id: Text, skill: Text, prompt: Text, choices: List<Text> }

fn view(id: Str, attempt: Attempt) -> StudentView {
  StudentView {
    id,
    started: attempt.started,
    status: attempt.status.progress(),
    answered: attempt.answers.size,
    max_questions: attempt.plan.max_questions,
    question: attempt.current_question().map(asked => QuestionView {
      id: asked.id,
      skill: asked.question.skill,
      prompt: asked.question.prompt,
      choices: asked.question.choices.map(choice => Text(choice)),
    }),
    class: attempt.class_name(),
  }
}

// A student who has a test in progress gets that one back.
fn begin(caller: SignedIn<Text>, request: Request) -> Response {
  access.permit_sitting(caller)
  database.write(request, caller, (state, tx) => {
    if state.attempts.find(it => it.in_progress, tx.user_id) is some((id, attempt)) {
      return http.json_of(200, view(id, attempt))
    }

    id = tx.new_id()
    http.json_of(201, view(id, state.start_attempt(id, tx.user_id, tx.now)))
  })
}

fn list(caller: SignedIn<Text>, request: Request, wanted: Wanted) -> Page<StudentView> {
  database.read(request, state => {
    rows = state.attempts.all_with_key(it => it.student, caller.id).reversed()
    Page.of(rows.page(wanted.from, wanted.limit, (id, attempt) => some(view(id, attempt))))
  })
}

fn show(caller: SignedIn<Text>, request: Request, id: Str) -> StudentView {
  database.read(request, state => view(id, access.own_attempt(caller.id, state.attempts.get(id))))
}

data NewAnswer is Json { question_id: Text, choice: Size }

fn answer(caller: SignedIn<Text>, request: Request, id: Str, new: NewAnswer) -> Response {
  database.write(request, caller, (state, tx) => {
    http.json_of(200, view(id, state.answer(id, tx.user_id, new.question_id, new.choice)))
  })
}
