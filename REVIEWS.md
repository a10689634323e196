# Reviews

## 2027-01-06, at e0a0cca

Three small bugs. None loses an answer, or breaks one of the ten rules in NOTES.md.

### Bugs, worst first

1. **Ending weak students' very short tests gets sound questions listed as misfits.**
   - Input: two skills with a minimum of 3, boundaries -1.5 and 1.5, and the other defaults. There are
     200 questions of four choices, truly rated evenly from -5 to 5, in alternate skills. 2,000 students
     answer as README.md's model says. Every other one has a level from -4 to -1 and leaves after 1, 2
     or 3 answers, and staff end that test. The rest have a level from 1 to 4, and finish.
   - Right answer: about one misfit in 400 questions, as README.md says, so one or two in three runs.
   - Seen: 3, 3 and 9 misfits in three runs. All 15 were `harder_than_rated`, and rated -1.48 to -0.18.
     The one rated -0.58 was flagged every time, with about -0.03 suggested. When staff canceled those
     tests instead, the same students and answers gave no misfit. With 800 students, five runs gave 2
     to 4 each.
   - It takes such an intake. It didn't show when they left after 1 to 10 answers, or when the levels
     had no gap and the weaker half left after 1 to 5.
2. **A wrong choice can look just like the right one.**
   - Input: `POST /questions` with the prompt `She ___ here.`, the choices
     `["lives", "lives\u200d", "live"]` and `answer` 0. A student picks choice 1.
   - Right answer: 400 `look_alike`, as for `"lives\u200b"`. NOTES.md says that no two choices, classes
     or skills may look the same, and a joiner after a Latin word can't be seen.
   - Seen: 201. The student was offered "lives" twice, and was marked wrong for picking it. `\u200c`
     gets in too, and `PUT /plan` takes the classes `["A1", "A1\u200c", "B1"]`.
3. **Questions about different Turkish words are refused as duplicates.**
   - Input: add `What does "sınır" mean?` and then `What does "sinir" mean?`, both with the choices
     "border" and "nerve".
   - Right answer: 201 for both. ı and i are two small letters, and README.md says that any difference
     but those it lists makes a new question.
   - Seen: the second gets 409 `duplicate_question`. So does "kir" after "kır", and the German "Masse"
     after "Maße". These pairs match in capitals, so the owner may prefer to change README.md.

### For the owner to decide

Each of these follows README.md or NOTES.md, and could still hurt a user. I saw each one happen.

- **A test that's ended short of a minimum can never be placed,** as NOTES.md's open question says.
  With four skills of minimum 6, a student who left after 20 right answers had B1 at 99, and placing
  them got 409 `minimum_not_met`. The ending got a plain 200, and can't be undone.
- **Ending a retake that has no answers drops a waiting student from the suggestions.** Ann was
  suggested for A2, opened a retake and left. Once it was ended, she wasn't in `/suggestions` or counted
  in `/classes`, and `/placements` refused both tests. A single placement of the first still worked.
- **Placing an outdated close call gets 200, and doesn't move the student.** Ed's first test needed a
  teacher, and his retake put him in A1. The first stayed among the close calls. Staff placed it in B1,
  and he stayed on A1's list.
- **A student can replace a teacher's decision by a retake.** Staff placed Ann in B1. Her retake moved
  her to A1's list, with no close call. Retakes also let one student read all 20 questions of a bank.
- **Correcting or retiring a question doesn't reach a student who has it on screen.** Staff corrected
  its right choice, and retired it. The student resumed, gave the corrected choice and was marked wrong.
- **Near copies count as new questions,** such as `It's` and `It’s`, or `你好?` and `你好？`.
- **Any teacher can reset a student's password, and then answer their test.**

### What I tried, and found sound

All of it ran against the built server, over HTTP.

- Four random histories of 4,000 steps, with about 2,500 tests, against a separate model. They mixed
  answers, repeats, endings, both kinds of placement, cancellations, new plans, edits to the question on
  screen, retirements, disabled accounts and 42 kills. No question came twice. The lists, their pages,
  `since` and each question's counts all matched, and the estimates matched to their rounding.
- Two endings and an answer at the same moment, 372 times.
- Strangers, other students and teachers where they don't belong. Odd numbers, times, cursors, ids and
  bodies, names in several scripts, and classes such as `B1+` and `%`. Nothing panicked.
- Among 200 questions, three with the wrong `answer` and two misrated. 500 students exposed all five.
- 1,000 ended tests of 199 answers, with 20 skills, 30 classes and the longest names. Placing them
  together took 0.7 s. A full bank in several scripts took up to 0.25 s for each 1,000 questions, and
  300 students at once then began and gave three answers each in 13 s.
- A second server on the same data is refused, and data behind a link works. A journal that's cut in
  half is refused after a clean stop. After a kill, the store logs a torn end and serves what's left.

## 2027-01-07, at ee37908

A second look, where the first review didn't go. Three more small bugs, and no code has changed since
the three above. None loses an answer. The first breaks rule 1, but only on data from an older release.

### Bugs, worst first

1. **After an upgrade, a student can meet a question twice, even when staff do as the log says.**
   - Input: run the release at 6d9c4cb, with one skill of minimum 1, boundaries -1.5 and 1.5, and
     `max_questions` 1. Add `She ___ here.` at difficulty 3 and `She ___ here .` at 0, with the same
     choices. Ann takes a test, and gets the second. Start today's release on that data, retire the
     second as the log asks, and have Ann retake the test.
   - Right answer: she isn't asked the first. README.md counts the two as one question, and NOTES.md
     says that students can meet both only "until staff retire it".
   - Seen: her retake asked `She ___ here.`
   - A second way: under the old release, Bo answers `He ___ there.`, and staff then reword it. After
     the upgrade, adding `He ___ there .` with the same choices should get 409 `duplicate_question`,
     since NOTES.md says that a wording can't be added again after it's reworded. It got 201, and Bo's
     retake asked it. Only the old spacing got 409.
2. **One or two slips by strong students get a sound, easy question listed as a misfit.**
   - Input: two skills with a minimum of 3, boundaries -1.5 and 1.5, and the other defaults. Each has
     100 questions of four choices, truly and evenly rated, one from -5 to 5 and the other from -4 to
     -3. 150 students with levels from 1 to 4 answer as README.md's model says, and all finish.
   - Right answer: about one misfit in 400, as README.md says. With both skills rated from -5 to 5, 40
     runs gave 10 among the 3,628 questions that had 20 answers, which agrees.
   - Seen: 40 runs gave 26 among 3,970, or one in 150. 23 of those were in the easy skill, and 21 of the
     23 had just one or two wrong answers. One rated -3.49 had 20 right of 21, and was
     `harder_than_rated` with -2.26 suggested.
   - It passes as answers build up. Four runs of 1,000 students flagged nothing in the easy skill.
3. **The flags of England, Scotland and Wales are taken for one another.**
   - Input: add `Which is the flag of Wales?` with those three emoji as its choices. Each is U+1F3F4,
     then the tag letters for `gbeng`, `gbsct` or `gbwls`, and then U+E007F.
   - Right answer: 201, as for the flags of France and Italy. They don't look the same.
   - Seen: 400 `look_alike`. And `Which country is this?` with the Welsh flag gets 409
     `duplicate_question` after the same prompt and choices with the Scottish one.

The first review's bug 2 is wider than joiners. "lives" with U+0001 or U+007F after it is accepted
beside "lives", and so is the Cyrillic "сор" beside "cop". A prompt or a choice can also be just a soft
hyphen (U+00AD), which shows as nothing.

### For the owner to decide

Each of these follows README.md or NOTES.md, and could still hurt a user. I saw each one happen.

- **A question whose answer leaks isn't noticed once it has a long history.** After 1,500 honest
  students, the next 500 all knew three questions. Each was answered right 134 to 150 times in a row,
  and was still `as_rated`, in both runs.
- **A question that has nothing to do with level can pass as sound.** Three were answered right 60% of
  the time by weak and strong students alike. One was still `as_rated` after 400 answers, in both runs.
- **Renaming a skill stops every new test, with no warning to staff.** `PUT /plan` with "Grammar" for
  "grammar" got 200. A student who had met nothing then got 409 `not_enough_questions`, which says that
  there aren't enough that they haven't met. The questions keep the old name.
- **Canceling a test can leave a student with no way to a class.** Bo's test used all 40 questions of a
  bank. Once it was canceled, he couldn't retake it and staff couldn't place him, short of adding more.
- **Resuming just after the last answer begins a retake.** A client that loses that reply and calls
  `POST /me/tests` gets a new test, and the student has met one more question.
- **A class that's added later can't be given to a student who is already waiting.** Staff added B2, and
  placing an earlier test in it got 400 `unknown_class`.

### What I tried, and found sound

All of it ran against the built server, over HTTP.

- The choice of each question, against a separate model of skills' turns, information and resting. That
  was 13,900 questions under 14 random plans of 2 to 30 classes, with kills between. Where 1,200 tests
  stopped, their classes and which were close calls matched too.
- Upgrades from the two earlier layouts (6d9c4cb and a7049f2), after a kill, with 120 tests in every
  status. The lists read the same, and old tests could be resumed, ended and retaken.
- Idempotency keys: 20 repeats at once, a repeat after a kill, one key from two students, another body
  under a used key, and 1,000 questions sent twice. A student who sent 150,000 keys got 429 after
  100,000, and another student could still take a test.
- 300 logins at once from one address, 150 mistyped passwords, and names and passwords in several scripts.
- SIGTERM while 20 students answered, and the data's folder swapped for a copy while in use, which
  gave 503. Every acknowledged answer was kept. A copy that was made while they answered started too.
- Misfits with two-choice questions, tests of six answers, small banks, students who come in groups of
  one level, and 30 who only guess. Two classes at `confidence_percent` 80 flagged a few too many, 6 of
  760. Taking `suggested_difficulty` moved each misrated question toward its true rating.

I didn't try a clock that's set back, or a full disk.
