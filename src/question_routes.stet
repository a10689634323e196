// Staff supply the questions, correct them and retire them.
import error
import json { Json }
import server/http { Request, Response, Staff }
import server/verbs { Verbs }
import ./paging { Page, Wanted }
import ./question { Question }
import ./state { database, State }

pub fn add_routes(edit router: http.Router<Text>) {
  router.read("GET /questions", list)
  router.read("GET /questions/:id", show)
  router.write("PUT /questions/:id/retirement", set_retired)

  router.with(http.Options { max_body: 2_000_000, cpu: 1s }, group => {
    // allow(mass-assignment): every field of a question is for staff to choose
    group.write("POST /questions", add)

    // allow(mass-assignment): as above
    group.write("PUT /questions/:id", replace_question)
  })
}

data QuestionView is Json { id: Text, question: Question, revision: Int, is_retired: Bool }

fn view(state: State, id: Str) -> QuestionView {
  entry = error.found(state.questions.get(id))
  QuestionView {
    id,
    question: entry.question,
    revision: entry.revision,
    is_retired: entry.is_retired,
  }
}

fn list(_: Staff<Text>, request: Request, wanted: Wanted) -> Page<QuestionView> {
  database.read(request, state => {
    Page.of(state.questions.all().page(wanted.from, wanted.limit, (id, _) => some(view(state, id))))
  })
}

fn show(_: Staff<Text>, request: Request, id: Str) -> QuestionView {
  database.read(request, state => view(state, id))
}

data Batch is Json { questions: List<Question> }
  where 1 <= questions.size <= 1_000, "needs 1 to 1,000 questions"

data Added is Json { ids: List<Text> }

// Adds all of the batch or none of it.
fn add(caller: Staff<Text>, request: Request, batch: Batch) -> Response {
  database.write(request, caller, (state, tx) => {
    var ids = List<Text>()
    for index, question in batch.questions {
      id = tx.new_id()
      state.add_question(id, question) catch e { fail error.with_field(e, "questions[{index}]") }
      ids.push(id)
    }

    http.json_of(201, Added { ids })
  })
}

fn replace_question(
  caller: Staff<Text>,
  request: Request,
  id: Str,
  question: Question,
) -> Response {
  database.write(request, caller, (state, _) => {
    state.edit_question(id, question)
    http.json_of(200, view(state, id))
  })
}

data Retirement is Json { is_retired: Bool }

fn set_retired(caller: Staff<Text>, request: Request, id: Str, wanted: Retirement) -> Response {
  database.write(request, caller, (state, _) => {
    state.set_retired(id, wanted.is_retired)
    http.json_of(200, view(state, id))
  })
}
