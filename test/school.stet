// What the scripts share. PROGRAM, PORT and URL say what to run and where it listens.
import exec
import json { Json }
import settings
import web

pub data Skill { name: Text, minimum: Int }

pub data Plan is Json {
  skills: List<Skill>,
  classes: List<Text>,
  boundaries: List<Int>,
  max_questions: Int,
}

pub data Question { skill: Text, prompt: Text, choices: List<Text>, answer: Int, difficulty: Int }
pub data NewQuestions is Json { questions: List<Question> }
data Login is Json { name: Text, password: Text }
data Session is Json { token: Text }
pub data Row is Json { id: Text }
pub data Rows is Json { items: List<Row> }
pub data Progress is Json { id: Text, status: Text, answered: Int, question: Row? }
pub data Answer is Json { question_id: Text, choice: Int }

// Starts the server, and waits until it says that it's ready.
pub fn start() -> exec.Child {
  program = settings.program("PROGRAM") else panic("PROGRAM isn't set")
  options = exec.Start {
    output: :pipe,
    error: :inherit,
    overrides: exec.any_environment(),
    settings: [
      exec.EnvVar { name: "ADMIN_NAME", value: "head" },
      exec.EnvVar { name: "ADMIN_PASSWORD", value: "head password" },
    ],
  }

  :started(server) = exec.start(program, options) else panic("the server didn't start")
  if Exec.stream(server, :output)?.next() is none { panic("the server didn't start") }
  server
}

pub fn login(name: Str) -> Text { json.encode(Login { name, password: "{name} password" }) }

pub fn logged_in(name: Str) -> web.Client {
  url = settings.url("URL") else panic("URL isn't set")
  var client = web.Client { site: web.site(url) }
  session = client.post_json<Session>("/login", login(name))
  client.auth = web.bearer_from_secret(copy session.token, url)
  client
}
