// Staff supply the questions, correct them and retire them.
import error
import json { Json }
import server/http { Request, Response, Staff }
import server/verbs { Verbs }
import ./fit { Verdict }
import ./paging { Page, Wanted }
import ./plan { Level }
import ./question { Question }
import ./state { BankEntry, database, State }

pub fn add_routes(edit router: http.Router<Text>) {
  router.read("GET /questions", list)
  router.read("GET /questions/:id", show)
  router.read("GET /misfits", list_misfits)
  router.write("PUT /questions/:id/retirement", set_retired)

  router.with(http.Options { max_body: 2_000_000, cpu: 1s }, group => {
    // allow(mass-assignment): every field of a question is for staff to choose
    group.write("POST /questions", add)

    // allow(mass-assignment): as above
    group.write("PUT /questions/:id", replace_question)
  })
}

data BankEntryView is Json {
  id: Text,
  question: Question,
  revision: Int,
  is_retired: Bool,
  fit: Fit,
}

data Fit {
  verdict: Verdict,
  answered: Int,
  right: Int,
  expected_right: Tenths,
  suggested_difficulty: Level?,
}

Fit is Json { writes_null = true }

type Tenths = Decimal(1)

fn view(state: State, id: Str) -> BankEntryView {
  BankEntry { question, revision, is_retired } = error.found(state.questions.get(id))
  tally = state.tally(id)
  fit = Fit {
    verdict: tally.verdict(question.rating()),
    answered: tally.answered,
    right: tally.right,
    expected_right: Tenths.from_float(tally.expected_right, :half_even)
      else panic("it's at most a count"),
    suggested_difficulty: tally.suggested_difficulty(question.rating()),
  }

  BankEntryView { id, question, revision, is_retired, fit }
}

// The questions in use that behave differently from their ratings.
fn list_misfits(_: Staff<Text>, request: Request, wanted: Wanted) -> Page<BankEntryView> {
  database.read(request, state => {
    Page.of(state.questions.all().page(wanted.from, wanted.limit, (id, entry) => {
      is_misfit = state.tally(id).verdict(entry.question.rating()).is_misfit()
      if is_misfit and not entry.is_retired { some(view(state, id)) } else { none }
    }))
  })
}

fn list(_: Staff<Text>, request: Request, wanted: Wanted) -> Page<BankEntryView> {
  database.read(request, state => {
    Page.of(state.questions.all().page(wanted.from, wanted.limit, (id, _) => some(view(state, id))))
  })
}

fn show(_: Staff<Text>, request: Request, id: Str) -> BankEntryView {
  database.read(request, state => view(state, id))
}

data NewQuestions is Json { questions: List<Question> }
  where 1 <= questions.size <= 1_000, "needs 1 to 1,000 questions"

data Added is Json { ids: List<Text> }

// Adds all of the questions or none of them.
fn add(caller: Staff<Text>, request: Request, new: NewQuestions) -> Response {
  database.write(request, caller, (state, tx) => {
    var ids = List<Text>()
    for index, question in new.questions {
      id = tx.new_id()
      state.add_question(id, question) catch e { fail error.with_field(e, "questions[{index}]") }
      ids.push(id)
    }

    http.json_of(201, Added { ids })
  })
}

fn replace_question(
  caller: Staff<Text>,
  request: Request,
  id: Str,
  question: Question,
) -> Response {
  database.write(request, caller, (state, _) => {
    state.edit_question(id, question)
    http.json_of(200, view(state, id))
  })
}

data Retirement is Json { is_retired: Bool }

fn set_retired(caller: Staff<Text>, request: Request, id: Str, wanted: Retirement) -> Response {
  database.write(request, caller, (state, _) => {
    state.set_retired(id, wanted.is_retired)
    http.json_of(200, view(state, id))
  })
}
