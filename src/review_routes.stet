// Staff look into tests, end those that students have left, and decide the close calls.
import error
import json { Json }
import server/http { Request, Response, Staff }
import server/verbs { Verbs }
import ./attempt { Attempt, Note, Ruling }
import ./paging { Page, Wanted }
import ./plan { Logits }
import ./staff_replies { Summary, summaries, summary }
import ./state { database }

pub fn add_routes(edit router: http.Router<Text>) {
  router.read("GET /tests", list)
  router.read("GET /people/:id/tests", list_for_student)
  router.read("GET /close-calls", list_close_calls)
  router.read("GET /tests/:id", show)
  router.write("POST /tests/:id/ending", end_early)
  router.write("POST /tests/:id/placement", place)
  router.write("POST /tests/:id/cancellation", cancel)
}

fn row(id: Str, attempt: Attempt) -> (Text, Attempt)? { (id, attempt) }

fn list(_: Staff<Text>, request: Request, wanted: Wanted) -> Page<Summary> {
  summaries(
    database.read(
      request,
      state => state.attempts.all().reversed().page(wanted.from, wanted.limit, row),
    )
  )
}

fn list_for_student(_: Staff<Text>, request: Request, id: Str, wanted: Wanted) -> Page<Summary> {
  _ = error.found(database.members().get(id))
  summaries(database.read(request, state => {
    state.attempts
      .all_with_key(it => it.student, id)
      .reversed()
      .page(wanted.from, wanted.limit, row)
  }))
}

fn list_close_calls(_: Staff<Text>, request: Request, wanted: Wanted) -> Page<Summary> {
  summaries(database.read(request, state => {
    state.close_calls().page(wanted.from, wanted.limit, row)
  }))
}

data Details is Json { test: Summary, answers: List<AnswerView> }

data AnswerView {
  question_id: Text,
  skill: Text,
  difficulty: Logits,
  choice: Int,
  is_right: Bool,
  level: Logits,
  uncertainty: Logits,
}

fn show(_: Staff<Text>, request: Request, id: Str) -> Details {
  attempt = database.read(request, state => error.found(state.attempts.get(id)))
  answers = attempt.answers.map(answer => AnswerView {
    question_id: answer.question_id,
    skill: answer.skill,
    difficulty: answer.outcome.rating.difficulty,
    choice: answer.choice,
    is_right: answer.outcome.is_right,
    level: answer.level,
    uncertainty: answer.uncertainty,
  })

  Details { test: summary(database.members(), id, attempt), answers }
}

// It has no fields, so a note is refused and not silently lost.
data Ending is Json {}

fn end_early(caller: Staff<Text>, request: Request, id: Str, _: Ending) -> Response {
  database.write(request, caller, (state, tx) => {
    http.json_of(200, summary(tx.members, id, state.end_early(id)))
  })
}

data ChosenClass is Json { class: Text, note: Note = "" }

fn place(caller: Staff<Text>, request: Request, id: Str, chosen: ChosenClass) -> Response {
  database.write(request, caller, (state, tx) => {
    ruling = Ruling.made_in(tx, chosen.note)
    http.json_of(200, summary(tx.members, id, state.place(id, chosen.class, ruling)))
  })
}

data Cancellation is Json { note: Note = "" }

fn cancel(caller: Staff<Text>, request: Request, id: Str, cancellation: Cancellation) -> Response {
  database.write(request, caller, (state, tx) => {
    ruling = Ruling.made_in(tx, cancellation.note)
    http.json_of(200, summary(tx.members, id, state.cancel(id, ruling)))
  })
}
