# Adaptive placement test

This HTTP service places a language school's newcomers in classes, without giving each of them a
hundred questions. Staff supply multiple-choice questions with difficulty ratings, and a *plan* that
lists the school's skills and classes. After each answer, the service updates its estimate of the
student's level and picks the most revealing question. It stops when the class is clear, and asks a
teacher to decide if the test runs out first. It also shows staff the *misfits*, which are the questions
that behave differently from their ratings.

A student's level, a question's difficulty and the boundaries between classes share one scale, whose
unit is the *logit*. A student knows half of the answers at their own level, and guesses at the rest.
They know about 73% of those that are one logit easier, and 27% of those that are one logit harder.

A *close call* is a test that a teacher should look at. Either it ended without a class, or the service
placed its student very near a boundary. It stops being one when staff place or cancel it.

## Running it

Build the service, and start it with a name and a password for its admin:

    stet build
    ADMIN_NAME=head ADMIN_PASSWORD='a long password' tmp/main

It listens on 127.0.0.1:8080 and keeps its data in data/. The variables HOST, PORT and DATA
change those.

This example takes a new school as far as its first class list. Run it in another shell. It needs
python3 and curl 7.82 or later, and begins with three helpers:

    field() { python3 -c "import json, sys; print(json.load(sys.stdin)$1)"; }
    log_in() { curl -s 127.0.0.1:8080/login --json "$1" | field '["token"]'; }
    call() { curl -s -H "Authorization: Bearer $1" -X "$2" "127.0.0.1:8080$3" ${4:+--json "$4"}; echo; }

The admin sets a plan of three classes, adds one question and enrolls Ann. You should see the plan with
its defaults filled in, the question's id, and Ann's account.

    head=$(log_in '{"name": "head", "password": "a long password"}')
    call $head PUT /plan '{"skills": [{"name": "grammar", "minimum": 1}],
      "classes": ["A1", "A2", "B1"], "boundaries": [-1, 1]}'
    call $head POST /questions '{"questions": [{"skill": "grammar", "prompt": "She ___ here.",
      "choices": ["live", "lives", "living"], "answer": 1, "difficulty": -1.5}]}'
    call $head POST /people '{"name": "ann", "password": "her first password"}'

Ann begins a test and answers the question. One answer can't make her class clear, and the bank has no
more to ask, so her reply should have `"status":"needs_teacher"` and `"class":null`.

    ann=$(log_in '{"name": "ann", "password": "her first password"}')
    shown=$(call $ann POST /me/tests)
    id=$(echo "$shown" | field '["id"]')
    question=$(echo "$shown" | field '["question"]["id"]')
    call $ann POST /me/tests/$id/answers '{"question_id": "'$question'", "choice": 1}'

Her test should now be the only close call, with `"shortfall":"no_questions_left"` as the reason. The
suggestion should be `"class":"A2"` with `"percent":41`, which is the chance that this class is right.

    call $head GET /close-calls
    call $head GET /suggestions

The admin confirms that class, and should get `{"placed":1}`. The list for A2 should then have one item,
with `"student_name":"ann"`, and Ann's own list should show `"status":"placed"` and `"class":"A2"`.

    call $head POST /placements '{"placements": [{"test_id": "'$id'", "class": "A2"}]}'
    call $head GET '/class-list?class=A2'
    call $ann GET /me/tests

## Routes

Staff are the teachers and the admin.

| Who | Route | What it takes or does |
|-|-|-|
| Anyone | `POST /login`, `GET /healthz` | `name` and `password` give a bearer `token` |
| Signed in | `POST /logout`, `PUT /me/password` | `old_password`, `password` |
| Student | `POST /me/tests` | Begins a test, or resumes the one in progress |
| Student | `POST /me/tests/:id/answers` | `question_id`, `choice`. Gives the next question or the outcome |
| Student | `GET /me/tests`, `GET /me/tests/:id` | Their tests and classes, newest first |
| Staff | `GET /plan`, `PUT /plan` | The skills, classes and settings, as below |
| Staff | `GET /questions`, `POST /questions` | `questions`, which are added all together or not at all |
| Staff | `GET /questions/:id`, `PUT /questions/:id` | A question and its fit, or its corrected version |
| Staff | `PUT /questions/:id/retirement` | `is_retired` |
| Staff | `GET /misfits` | Questions that are easier or harder than rated, with a suggested difficulty |
| Staff | `GET /close-calls` | Tests that wait for a teacher, and then placements near a boundary |
| Staff | `GET /tests`, `GET /people/:id/tests` | Estimates, each class's chance and scores by skill |
| Staff | `GET /tests/:id` | The same, with every answer and the estimate after it |
| Staff | `POST /tests/:id/ending` | `{}`. Ends a test that its student has left |
| Staff | `POST /tests/:id/placement` | `class`, and a `note` if wanted |
| Staff | `POST /tests/:id/cancellation` | A `note`, or `{}` |
| Staff | `GET /suggestions` | Each waiting student's likeliest `class` and its `percent`. Takes `min_percent` |
| Staff | `POST /placements` | 1 to 1,000 `placements`, each a `test_id` and a `class`, and a `note` if wanted |
| Staff | `GET /class-list?class=NAME` | For each student in the class, the test that put them there, oldest first |
| Staff | `GET /classes` | Each `class`, with `is_in_plan` and how many `students` and `suggested` it has |
| Staff | `GET /people`, `POST /people` | `name`, `password`, and `"role": "teacher"` if the admin wants one |
| Staff | `PUT /people/:id/password`, `PUT /people/:id/access` | `password`, or `is_enabled` |

Choices are counted from 0. A list has `items` and `next`, and takes `?from=NEXT&limit=50`. A refusal
has an `error` code and a `message`. Send an `idempotency-key` header to retry a write safely. A test's
`status` is `in_progress`, `placed`, `needs_teacher` or `canceled`.

### When a student leaves a test

It stays in progress until staff end or cancel it. Ending it drops the question on screen, and keeps
the answers and the estimate. The answers then count in the questions' statistics, and the test needs
a teacher, with the `shortfall` `ended_by_staff`. The student may begin a retake. Ending a test that
isn't in progress gets 409 `test_ended`, and so does a late answer.

The minimums still hold, so compare `answered` with `minimum` in the test's `skills` before you end it.
If one is short, the test will be a close call, but it won't be suggested and can't be placed.

### Where a student stands

Leave out disabled accounts, and tests that are in progress or canceled. Of the tests that remain, a
student's class is that of their newest test that has one. They're waiting on a test that needs a
teacher, unless a newer one has had every minimum. So after a retake they can both have a class and be
waiting, and a retake that's short of a minimum leaves them waiting on the test before it.

`/suggestions` lists the waiting students whose test has had every minimum, oldest test first, each
with any `current_class`. On a tie it suggests the lowest class. A suggestion places nobody, and
students never see it.

`/placements` places waiting students, in any class of their test's own plan. If an entry is refused,
nothing changes, and `field` names the first one, such as `placements[2]`. The reasons, in order, are
404 `not_found`, 409 `not_waiting`, 409 `minimum_not_met` and 400 `unknown_class`. After `not_waiting`,
read the suggestions again, since a colleague may have ruled or the student may have finished a retake.

`/tests/:id/placement` places any test that has ended and had every minimum, unless its student has a
newer test with a class. That gets 409 `newer_test_placed`, after any other refusal, and the `message`
names the test that gives them their class. Place that one instead. If the old test is a close call,
it stays one until you cancel it.

Classes of the same name are the same class, under any plan. `/classes` sends them all at once: the
plan's, lowest first, and then any other that has a student or a suggestion, in byte order.

To look at one intake, add `since=2027-01-04T00:00:00Z` to `/suggestions`, `/class-list` or `/classes`.
Tests begun before it are then left out too.

### When two questions count as one

Two questions are the same if their prompts and choices differ only in case, spacing, invisible
characters, how an accented letter was typed, or the order of the choices. Their skills, difficulties
and right answers don't matter. The second gets 409 `duplicate_question`, even if it differs only as
"a lot" does from "alot".

Apart from the known limits below, any other difference makes a new question, such as ’ for ', another
accent, a longer gap (`____` for `___`) or one other choice. A student can then meet both.

### When two choices look the same

No two of a question's choices may look the same, and nor may two classes or two skills. They get 400
`look_alike` if they differ only in invisible characters, in how an accented letter was typed, or in the
white space around and between their words. A difference in case is enough.

The joiners U+200C and U+200D make a difference only beside a letter or mark of a script that they
reshape, or as U+200D between two emoji, and doubling one makes none. Those scripts are Arabic, Syriac,
N'Ko, Mandaic, Adlam, Hanifi Rohingya, Mongolian, Devanagari, Bengali, Gurmukhi, Gujarati, Odia, Tamil,
Telugu, Kannada, Malayalam, Sinhala, Myanmar, Khmer, Balinese and Javanese. There a joiner always
counts, even if a font shows nothing of it.

A control character other than white space, in a prompt, choice, class or skill, gets 400
`control_character`.

## The plan

Difficulties, boundaries and levels are in logits, with two decimal places. The first two run from -6
to 6. A plan has these fields:

| Field | Default | Meaning |
|-|-|-|
| `skills` | | Up to 20, each with a `name` and its `minimum` number of questions |
| `classes` | | 2 to 30 names, lowest first |
| `boundaries` | | The level between each class and the next |
| `max_questions` | 40 | The longest test, up to 200 |
| `confidence_percent` | 90 | A class is clear once its chance reaches this |
| `rest_after` | 5 | A question rests while it's this many of the school's last 500 asked |
| `close_margin` | 0.75 | A placement less than this far from a boundary is a close call |

### How wide the classes can be

A narrow class takes many answers to make clear. These figures are for 600 simulated students, spread
evenly from -4 to 4, who behave as the model says. The bank has 200 truly rated questions of four
choices, and a test has at most 40 of them. Whoever isn't placed goes to a teacher.

| Classes | Width of an inner class | `confidence_percent` | Placed | Of those, in their true class |
|-|-|-|-|-|
| 3 | 3 | 90 | 490 (82%) | 460 (94%) |
| 6 | 1.5 | 90 | 181 (30%) | 162 (just under 90%) |
| 6 | 1.5 | 80 | 461 (77%) | 359 (78%) |
| 6 | 1 | 90 | 227 (38%), all in the lowest or highest class | 219 (96%) |

So with six classes and the defaults, teachers place most students. `confidence_percent` is the
model's own belief, and the share of right placements can fall a little short of it. At 90, nobody was
placed more than one class off.

## Sizes and speed

The bank holds up to 10,000 questions, each with 2 to 10 choices, and one request adds up to 1,000 of
them or 2 MB. With a full bank of the longest ones, an answer takes 12 to 30 ms, depending on the
machine, and the server about 200 MB. It then starts in 1 s, or in 8 s if they're all in accented Greek.

With 10,000 tests saved, `/suggestions`, `/class-list` and `/classes` each take up to about 40 ms.
Placing 1,000 students takes under 0.2 s if their tests have 40 answers. With 200 answers each and the
longest names it takes about 0.6 s, of the 1 s that a write may use. Ending the longest test takes
about 3 ms, and while such tests wait for a class, every 200 add about 7 ms to `/suggestions` and
`/classes`.

## Known limits

- Letters of different scripts that look alike, as in "cop" and the Cyrillic "сор", count as different.
- Questions that differ only by ı and i, or ß and ss, count as one, and so do the flags of England,
  Scotland and Wales, as choices too.
- Ending many tests after a few answers can make sound questions misfits, and canceling them instead
  doesn't.
- Luck alone makes up to one sound question in 400 a misfit, however easy it is, so read a question
  before you change it.
- A leaked question, or one that's unrelated to level, can stay `as_rated`.
- Renaming a skill doesn't rename its questions, so no test begins until they're moved to the new name.

## Upgrading

Start the new release on the old data. You can't always go back. Once any test has been ended, a
release from before `/tests/:id/ending` won't start on the data. Once the copies described below have
been found, nor will a release from before the server looked for them.

**Copies of a question.** An older release may have accepted a question twice. The server finds such
copies as it starts, and the log names each extra one until staff retire it.
- Whoever has met one is never asked another, even once it's retired or reworded, though a question
  that's already on screen stays there.
- Copies count once toward a minimum, and not at all if they're in different skills of the plan. So a
  test that's in progress when they're found may miss a minimum.
- Finding a copy takes the wording's text, in the bank or on a student's screen. If an older release
  replaced a wording and its text is gone, a copy with other spacing or invisible characters may count
  as a new question. It can then be added, and a student who met the old wording can be asked it.

**Control characters and look-alikes.** Questions and plans that are already saved work as they are. One
that has a control character can't be sent again, even unchanged, until that's taken out. Nor can a
question be added to a skill whose name has one.

## What's proved and what's tested

`stet prove --thorough` checks the proofs, and `stet test --thorough --scripts` runs the tests. A proof
covers every input, and a test covers only those that it tries.

The proofs take the store, the router and the sign-in library on trust. They cover how the saved data
may change, and the code that decides each reply. That a route passes that code the real caller and what
was sent, and then saves and sends the outcome, is only tested. So is cutting any list into pages.

The numbers below are those of the rules in NOTES.md.

### 1. No question comes twice

Proved:
- A student is never asked a question that they've met, in this test or an earlier one, even under
  another id. Each wording in the bank is reserved for its question, for good.
- A question is chosen only if it isn't retired, and is asked as the bank has it then. A later edit or
  retirement doesn't take it off the student's screen.
- Whatever bank the server starts on, questions that share a wording are then met as one, and whoever
  had met one has met them all. That can't cover a wording whose text is gone.

Only tested:
- The right wordings count as the same, and no other questions are joined.
- A replaced wording that's still on screen counts as met.
- Copies count toward a minimum as "Upgrading" says.

### 2. Every skill has its minimum

It's proved that nobody is placed, even by a teacher, before every skill has had its minimum.

### 3. The service never guesses

Proved:
- The service places a student as soon as the minimums are met and a class's estimated chance has
  reached the plan's confidence, and never otherwise.
- That estimate is the model's result for the test's own plan and all of its answers.
- No test runs past `max_questions`.
- An answer that ends a test without a class marks it for a teacher, and it's then among the close calls
  until staff place or cancel it.

Only tested:
- The model's arithmetic is compared with a separate calculation, and tried on simulated students under
  the four plans in "How wide the classes can be".
- An uncertain test goes on while there are questions for it, and isn't sent to a teacher early.
- The placements that are near a boundary are close calls, and the others aren't.

### 4. Answers are kept

Proved:
- An answer is taken only for the current question, is marked and rated by the version that was shown,
  and is never changed or removed.
- A test moves on only by one such answer, or when staff end, place or cancel it.
- Staff can end any test in progress, and no other. It then needs a teacher, and its estimate is as it
  was. No test gains or loses an answer or a class by that.

Only tested:
- An ended test's answers count in the statistics once, and the dropped question not at all.
- Answers survive crashes, power cuts, a full disk and simultaneous requests, and an ending comes
  through those whole or not at all.

### 5. A test is private

Proved:
- Only its student's account answers a test, though staff can reset that account's password.
- A student's list has only their own tests.
- When they read, begin, resume or answer one, the reply or refusal doesn't depend on anyone else's
  tests, on the school's statistics, or on a ruling's note, teacher or time. The exception is resting,
  since what others were asked lately affects which question comes next. Nothing is proved about how
  long a reply takes.

Only tested:
- The whole server keeps the secrets of rules 5 and 6, even in the length and order of a student's list.
  It's run with and without a secret, and students have to be sent the same bytes by every route.

### 6. Only staff are in charge

Proved:
- Only staff change the plan or the questions, place a student by hand, end a test early or cancel it.
- They can place a student only once the test has ended, and a canceled test never changes again.
- Every route needs staff, apart from a student's four, signing in and out, changing one's password and
  `/healthz`.
- Until a student's answer to a question is taken, the replies in rule 5 don't depend on its right
  choice.

Only tested:
- After it's taken, they aren't sent the right choice, their mark or their estimate.
- The right roles count as staff, and the rules about accounts hold.

### 7. A list is placed whole

Proved:
- Placing students together never changes a test that has a class.
- If it succeeds, every entry's test has the class that was sent, by that ruling.

Only tested:
- A refused list changes nothing, which is the store's job.
- A list comes through crashes, power cuts, a full disk and simultaneous requests whole or not at all.
- Which entry is refused, and why, is compared with a plain model on generated histories.

### 8. A student has one class

Proved:
- The test that gives a student their class is their newest that has one, and no student has two such
  tests.
- When a test is placed by hand, it has the class that was sent, and no newer test of its student has
  one.

Only tested:
- The disabled accounts are found.
- The class lists that are made from those tests, and a suggestion's `current_class`, are compared with
  the same plain model.
- No other placement gets `newer_test_placed`, and that refusal names the right test.

### 9. A short retake costs no suggestion

Proved:
- A test that needs a teacher and has had every minimum is suggested, unless its student is disabled,
  `since` leaves it out, or a newer test has a class or could be given one.
- A test that was ended short of a minimum is never suggested.

Only tested:
- The lists and counts that `/suggestions` and `/classes` make from those tests, and which class is
  suggested, are compared with the same plain model.
- `/placements` then takes those tests.

### What else is only tested

- The most revealing question is chosen, skills take turns, and overused questions rest.
- The right questions are misfits. That's tried on simulated intakes of weak, middling and strong
  students. The one in 400 is also added up exactly, for students whose chances are as the model
  predicts.
- Choices, classes and skills that look the same are refused, and so are control characters.
- The replies say what this page says that they do.

### What's checked as the server runs

Every write is checked against the fifteen named rules in src/rules.stet. Thirteen of them are also
proved for every route. The other two are that a test begins under the plan in force, and that a test
which staff place gives its student their class.

Three things are proved and never checked as the server runs. Every wording is reserved, no wording
comes twice, and, starting from an empty store, each estimate is its test's own.
