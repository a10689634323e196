# Adaptive placement test

An HTTP service that places a language school's newcomers in classes. After each answer it updates
its estimate of the student's level, picks the most revealing question, and stops when the class is
clear. Staff see the close calls, and the questions that behave differently from their ratings.

## Running it

    stet build
    ADMIN_NAME=head ADMIN_PASSWORD='a long password' tmp/main

It listens on 127.0.0.1:8080 and keeps its data in data/. HOST, PORT and DATA change those. In
another shell, set up a very small school and take its test:

    field() { python3 -c "import json, sys; print(json.load(sys.stdin)$1)"; }
    log_in() { curl -s 127.0.0.1:8080/login --json "$1" | field '["token"]'; }
    call() { curl -s -H "Authorization: Bearer $1" -X "$2" "127.0.0.1:8080$3" ${4:+--json "$4"}; echo; }

    head=$(log_in '{"name": "head", "password": "a long password"}')
    call $head PUT /plan '{"skills": [{"name": "grammar", "minimum": 1}],
      "classes": ["A1", "A2", "B1"], "boundaries": [-1, 1]}'
    call $head POST /questions '{"questions": [{"skill": "grammar", "prompt": "She ___ here.",
      "choices": ["live", "lives", "living"], "answer": 1, "difficulty": -1.5}]}'
    call $head POST /people '{"name": "ann", "password": "her first password"}'

    ann=$(log_in '{"name": "ann", "password": "her first password"}')
    shown=$(call $ann POST /me/tests)
    id=$(echo "$shown" | field '["id"]')
    question=$(echo "$shown" | field '["question"]["id"]')
    call $ann POST /me/tests/$id/answers '{"question_id": "'$question'", "choice": 1}'

    call $head GET /close-calls   # One question can't make a class clear.
    call $head POST /tests/$id/placement '{"class": "A2", "note": "Spoke with her"}'
    call $ann GET /me/tests

## Routes

| Who | Route | What it takes or does |
|-|-|-|
| Anyone | `POST /login`, `GET /healthz` | `name` and `password` give a bearer `token` |
| Signed in | `POST /logout`, `PUT /me/password` | `old_password`, `password` |
| Student | `POST /me/tests` | Begins a test, or resumes the one in progress |
| Student | `POST /me/tests/:id/answers` | `question_id`, `choice`. Gives the next question or the outcome |
| Student | `GET /me/tests`, `GET /me/tests/:id` | Their tests and classes, newest first |
| Staff | `GET /plan`, `PUT /plan` | The skills, classes and settings, as below |
| Staff | `GET /questions`, `POST /questions` | `questions`, which are added all together or not at all |
| Staff | `GET /questions/:id`, `PUT /questions/:id` | A question and its fit, or its corrected version |
| Staff | `PUT /questions/:id/retirement` | `is_retired` |
| Staff | `GET /misfits` | Questions that are easier or harder than rated, with a suggested difficulty |
| Staff | `GET /close-calls` | Tests that wait for a teacher, and then placements near a boundary |
| Staff | `GET /tests`, `GET /people/:id/tests` | Estimates, each class's chance and scores by skill |
| Staff | `GET /tests/:id` | The same, with every answer and the estimate after it |
| Staff | `POST /tests/:id/placement` | `class`, and a `note` if wanted |
| Staff | `POST /tests/:id/cancellation` | A `note`, or `{}` |
| Staff | `GET /people`, `POST /people` | `name`, `password`, and `"role": "teacher"` if the admin wants one |
| Staff | `PUT /people/:id/password`, `PUT /people/:id/access` | `password`, or `is_enabled` |

Choices are counted from 0. A list has `items` and `next`, and takes `?from=NEXT&limit=50`. A refusal
has an `error` code and a `message`. Send an `idempotency-key` header to retry a write safely. A test's
`status` is `in_progress`, `placed`, `needs_teacher` or `canceled`.

## The plan

Difficulties, boundaries and levels are in logits, with two decimal places. The first two run from -6
to 6. A student knows half of the answers at their own level, and guesses at the rest.

| Field | Default | Meaning |
|-|-|-|
| `skills` | | Up to 20, each with a `name` and its `minimum` number of questions |
| `classes` | | 2 to 30 names, lowest first |
| `boundaries` | | The level between each class and the next |
| `max_questions` | 40 | The longest test, up to 200 |
| `confidence_percent` | 90 | A class is clear once its chance reaches this |
| `rest_after` | 5 | A question rests while it's this many of the school's last 500 asked |
| `close_margin` | 0.75 | A placement this near a boundary is a close call |

### How wide the classes can be

A narrow class takes many answers to make clear. These figures are for 600 simulated students, spread
evenly from -4 to 4, who behave as the model says. The bank has 200 truly rated questions of four
choices, and a test has at most 40 of them. Whoever isn't placed goes to a teacher.

| Classes | Width of an inner class | `confidence_percent` | Placed | Of those, in their true class |
|-|-|-|-|-|
| 3 | 3 | 90 | 490 (82%) | 460 (94%) |
| 6 | 1.5 | 90 | 181 (30%) | 162 (just under 90%) |
| 6 | 1.5 | 80 | 461 (77%) | 359 (78%) |
| 6 | 1 | 90 | 227 (38%), all in the lowest or highest class | 219 (96%) |

So with six classes and the defaults, teachers place most students. `confidence_percent` is the
model's own belief, and the share of right placements can fall a little short of it. At 90, nobody was
placed more than one class off.

The bank holds up to 10,000 questions, each with 2 to 10 choices. With a full bank of the longest
ones, an answer takes about 12 ms and the server about 175 MB.

## What's proved and what's tested

**Proved,** taking the store and sign-in libraries on trust:
- No route puts a question to a student who has met it, in this test or an earlier one. That goes by
  the question's id. Refusing the same wording under a second id is only tested.
- Nobody is placed, even by a teacher, before every skill has had its minimum.
- The service places a student as soon as the minimums are met and a class's estimated chance has
  reached the plan's confidence, and never otherwise. An answer that ends a test in any other way
  marks it for a teacher. Working out those chances is only tested.
- No test runs past `max_questions`, and no retired question is chosen.
- An answer is taken only for the current question, is marked by the version that was shown, and is
  never changed or removed.
- Only its student answers a test. Only staff change the plan or the questions, place a student by
  hand or cancel a test.

The rules about repeats, kept answers and who changes what are also checked at every write.

**Only tested:**
- The estimates, which are compared with a separate calculation, and tried on simulated students under
  the four plans in the table above.
- Choosing the most revealing question, taking turns among skills, and resting.
- Which tests are close calls, which questions are misfits, and what the replies say.
- Who may read what, and the rules about accounts.
- That answers survive crashes, power cuts, a full disk and simultaneous requests.
