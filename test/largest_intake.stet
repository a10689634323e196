// Runs the built server with 10,000 tests saved, and places the longest list that it allows.
import exec
import json { Json }
import tasks
import web
import ./school {
  Answer, NewQuestions, Plan, Progress, Question, Rows, Skill, logged_in, login, start,
}

const student_count = 1_000
const tests_each = 10
const at_once = 4

data Placement { test_id: Text, class: Text }
data Placements is Json { placements: List<Placement>, note: Text }
data Suggestions is Json { items: List<Placement>, next: Text? }
data ClassSize { class: Text, students: Int, suggested: Int }
data Classes is Json { items: List<ClassSize> }

// One question can't make a class this clear, so every test needs a teacher.
fn open_school(head: web.Client) {
  plan = Plan {
    skills: [Skill { name: "grammar", minimum: 1 }],
    classes: ["low".pad_end(80, '"'), "high".pad_end(80, '"')],
    boundaries: [0],
    max_questions: 1,
  }

  _ = head.request("/plan", web.Request { method: "PUT", body: :json(json.encode(plan)) })
  questions = List.filled_by(tests_each, number => Question {
    skill: "grammar",
    prompt: "{number}",
    choices: ["right", "wrong"],
    answer: 0,
    difficulty: 0,
  })

  _ = head.post("/questions", :json(json.encode(NewQuestions { questions })))
}

fn enroll_and_sit(head: web.Client, number: Int) {
  _ = head.post("/people", :json(login("student{number}")))
  student = logged_in("student{number}")
  for _ in 0..tests_each {
    progress = student.post_json<Progress>("/me/tests", "\{}")
    question = progress.question else panic("a test began with no question")
    answer = json.encode(Answer { question_id: question.id, choice: number % 2 })
    _ = student.post("/me/tests/{progress.id}/answers", :json(answer))
  }
}

fn every_suggestion(head: web.Client) -> List<Placement> {
  var items = List<Placement>(), from = ""
  loop {
    page = head.get_json<Suggestions>("/suggestions?limit=200&from={from}")
    items.append(page.items)
    from = page.next else return items
  }
}

fn main() {
  var server = start()
  head = logged_in("head")
  open_school(head)
  _ = tasks.map_index(at_once, first => {
    for number in first..student_count by at_once { enroll_and_sit(head, number) }
  })

  began = Clock.monotonic()
  placements = every_suggestion(head)
  if placements.size != student_count { panic("each student should have one suggestion") }
  _ = head.post("/placements", :json(json.encode(Placements {
    placements,
    note: "x".repeat(2_000),
  })))

  Console.print("reading and confirming the suggestions took {Clock.monotonic() - began}")

  _ = exec.stop(server, :kill, 0s)
  server = start()
  sizes = head.get_json<Classes>("/classes").items
  if sizes.map(size => (size.students, size.suggested)) != [(500, 0), (500, 0)] {
    panic("half of the students should be in each class")
  }

  for size in sizes {
    listed = head.get_json<Rows>("/class-list?limit=200&class={size.class}").items
    confirmed = placements.filter(it => it.class == size.class).map(it => it.test_id)
    if listed.map(row => row.id) != confirmed.first_items(200) { panic("a class list is wrong") }
  }

  if exec.stop(server, :term, 10s) is not :exited(0) { panic("the server didn't stop cleanly") }
}
