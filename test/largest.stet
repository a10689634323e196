// Runs the built server at the largest sizes that it allows: a full bank of the longest questions,
// the longest test, and the longest that staff can end.
import exec
import json { Json }
import web
import ./school {
  Answer, NewQuestions, Plan, Progress, Question, Rows, Skill, logged_in, login, start,
}

const bank_size = 10_000
const batch_size = 125
const skill_count = 20
const longest_test = 200

fn longest_question(number: Int) -> Question {
  Question {
    skill: "skill {number % skill_count}",
    prompt: "{number}".pad_end(8_000, 'x'),
    choices: List.filled_by(10, choice => "{choice}".pad_end(500, 'x')),
    answer: 0,
    difficulty: number % 13 - 6,
  }
}

fn fill_bank(head: web.Client) {
  plan = Plan {
    skills: List.filled_by(skill_count, i => Skill {
      name: "skill {i}",
      minimum: longest_test / skill_count,
    }),
    classes: ["low", "high"],
    boundaries: [0],
    max_questions: longest_test,
  }

  _ = head.request("/plan", web.Request { method: "PUT", body: :json(json.encode(plan)) })
  for first in 0..bank_size by batch_size {
    batch = NewQuestions { questions: List.filled_by(batch_size, i => longest_question(first + i)) }
    _ = head.post("/questions", :json(json.encode(batch)))
  }

  one_more = json.encode(NewQuestions { questions: [longest_question(bank_size)] })
  sent = head.send("/questions", web.Request { method: "POST", body: :json(one_more) })
  is_refused = sent is :response(response) and response.status == 409
  if not is_refused { panic("a full bank didn't refuse another question") }
}

// Begins a test and gives this many answers. Returns the test's id.
fn sit(student: web.Client, answer_count: Int) -> Text {
  began = Clock.monotonic()
  var progress = student.post_json<Progress>("/me/tests", "\{}"), met = Set<Text>()
  while progress.question is some(question) {
    if not met.add(question.id) { panic("a question came twice") }
    if progress.answered == answer_count { break }
    answer = json.encode(Answer { question_id: question.id, choice: progress.answered % 2 })
    progress = student.post_json<Progress>("/me/tests/{progress.id}/answers", answer)
  }

  if progress.answered != answer_count { panic("the test ended before its minimums") }
  Console.print("each answer took {(Clock.monotonic() - began) / answer_count}")
  progress.id
}

data Summary is Json { shortfall: Text? }

fn end_early(head: web.Client, id: Str) {
  began = Clock.monotonic()
  ended = head.post_json<Summary>("/tests/{id}/ending", "\{}")
  if ended.shortfall != "ended_by_staff" { panic("the test wasn't ended") }
  Console.print("ending a test took {Clock.monotonic() - began}")
}

fn main() {
  var server = start()
  head = logged_in("head")
  fill_bank(head)
  _ = head.post("/people", :json(login("ann")))
  ann = logged_in("ann")
  ids = [sit(ann, longest_test), sit(ann, longest_test - 1)]
  end_early(head, ids[1])
  before = ids.map(id => head.get("/tests/{id}").body)

  // It's all really on the disk.
  _ = exec.stop(server, :kill, 0s)
  server = start()
  if ids.map(id => head.get("/tests/{id}").body) != before { panic("a test changed in a restart") }
  if head.get_json<Rows>("/questions?limit=200").items.is_empty() { panic("the bank is lost") }
  if not head.get_json<Rows>("/misfits").items.is_empty() { panic("one answer made a misfit") }
  if exec.stop(server, :term, 10s) is not :exited(0) { panic("the server didn't stop cleanly") }
}
