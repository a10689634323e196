// Everything that a student is sent about their tests, as a function of the stored data.
// privacy.stet proves what it doesn't depend on, so add any new reply to its `Call`.
import json { Json }
import ./access
import ./attempt { Attempt, Progress }
import ./paging { Page, Wanted }
import ./state { State }

// A student isn't sent the marks or the estimate, which would give the right answers away.
pub data StudentView {
  id: Text,
  started: Moment,
  status: Progress,
  answered: Int,
  max_questions: Int,
  question: QuestionView?,
  class: Text?,
}

pub StudentView is Json { writes_null = true }

pub data QuestionView { id: Text, skill: Text, prompt: Text, choices: List<Text> }

pub fn view(id: Str, attempt: Attempt) -> StudentView {
  StudentView {
    id,
    started: attempt.started,
    status: attempt.status.progress(),
    answered: attempt.answers.size,
    max_questions: attempt.plan.max_questions,
    question: attempt.current_question().map(asked => QuestionView {
      id: asked.id,
      skill: asked.question.skill,
      prompt: asked.question.prompt,
      choices: asked.question.choices.map(choice => Text(choice)),
    }),
    class: attempt.class_name(),
  }
}

pub fn list(state: State, student: Str, wanted: Wanted) -> Page<StudentView> {
  // Each item is the view of one of the student's own tests.
  claim every item in result.items { state.attempts.row(item.id)?.student == student }
  claim every item in result.items {
    if state.attempts.row(item.id) is some(own) and item_for(item.id, own) returns some(shown) {
      item == shown
    }
  }

  rows = state.attempts.all_with_key(it => it.student, student).reversed()

  prove every id: Text {
    if rows.plan.rows.get(id) is some(row) { row.student == student }
  }

  page = rows.page(wanted.from, wanted.limit, item_for)
  Page.of(page)
}

// A claim about a page can call this and not `view`, since it's optional.
fn item_for(id: Str, attempt: Attempt) -> StudentView? {
  claim if result is some(item) { item.id == id }

  view(id, attempt)
}

pub fn show(state: State, student: Str, id: Str) -> StudentView {
  view(id, access.own_attempt(student, state.attempts.get(id)))
}

// Returns none if the student has no test in progress.
pub fn resume(state: State, student: Str) -> StudentView? {
  (id, attempt) = try state.attempts.find(it => it.in_progress, student)
  view(id, attempt)
}

pub fn begin(edit state: State, student: Str, id: Str, now: Moment) -> StudentView {
  view(id, state.start_attempt(id, student, now))
}

pub data NewAnswer is Json { question_id: Text, choice: Size }

pub fn answer(edit state: State, student: Str, id: Str, new: NewAnswer) -> StudentView {
  view(id, state.answer(id, student, new.question_id, new.choice))
}
