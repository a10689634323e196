# Reviews

## 2027-01-06, at e0a0cca

Three small bugs. None loses an answer, or breaks one of the ten rules in NOTES.md.

### Bugs, worst first

1. **Ending weak students' very short tests gets sound questions listed as misfits.**
   - Input: two skills with a minimum of 3, boundaries -1.5 and 1.5, and the other defaults. There are
     200 questions of four choices, truly rated evenly from -5 to 5, in alternate skills. 2,000 students
     answer as README.md's model says. Every other one has a level from -4 to -1 and leaves after 1, 2
     or 3 answers, and staff end that test. The rest have a level from 1 to 4, and finish.
   - Right answer: about one misfit in 400 questions, as README.md says, so one or two in three runs.
   - Seen: 3, 3 and 9 misfits in three runs. All 15 were `harder_than_rated`, and rated -1.48 to -0.18.
     The one rated -0.58 was flagged every time, with about -0.03 suggested. When staff canceled those
     tests instead, the same students and answers gave no misfit. With 800 students, five runs gave 2
     to 4 each.
   - It takes such an intake. It didn't show when they left after 1 to 10 answers, or when the levels
     had no gap and the weaker half left after 1 to 5.
2. **A wrong choice can look just like the right one.**
   - Input: `POST /questions` with the prompt `She ___ here.`, the choices
     `["lives", "lives\u200d", "live"]` and `answer` 0. A student picks choice 1.
   - Right answer: 400 `look_alike`, as for `"lives\u200b"`. NOTES.md says that no two choices, classes
     or skills may look the same, and a joiner after a Latin word can't be seen.
   - Seen: 201. The student was offered "lives" twice, and was marked wrong for picking it. `\u200c`
     gets in too, and `PUT /plan` takes the classes `["A1", "A1\u200c", "B1"]`.
3. **Questions about different Turkish words are refused as duplicates.**
   - Input: add `What does "sınır" mean?` and then `What does "sinir" mean?`, both with the choices
     "border" and "nerve".
   - Right answer: 201 for both. ı and i are two small letters, and README.md says that any difference
     but those it lists makes a new question.
   - Seen: the second gets 409 `duplicate_question`. So does "kir" after "kır", and the German "Masse"
     after "Maße". These pairs match in capitals, so the owner may prefer to change README.md.

### For the owner to decide

Each of these follows README.md or NOTES.md, and could still hurt a user. I saw each one happen.

- **A test that's ended short of a minimum can never be placed,** as NOTES.md's open question says.
  With four skills of minimum 6, a student who left after 20 right answers had B1 at 99, and placing
  them got 409 `minimum_not_met`. The ending got a plain 200, and can't be undone.
- **Ending a retake that has no answers drops a waiting student from the suggestions.** Ann was
  suggested for A2, opened a retake and left. Once it was ended, she wasn't in `/suggestions` or counted
  in `/classes`, and `/placements` refused both tests. A single placement of the first still worked.
- **Placing an outdated close call gets 200, and doesn't move the student.** Ed's first test needed a
  teacher, and his retake put him in A1. The first stayed among the close calls. Staff placed it in B1,
  and he stayed on A1's list.
- **A student can replace a teacher's decision by a retake.** Staff placed Ann in B1. Her retake moved
  her to A1's list, with no close call. Retakes also let one student read all 20 questions of a bank.
- **Correcting or retiring a question doesn't reach a student who has it on screen.** Staff corrected
  its right choice, and retired it. The student resumed, gave the corrected choice and was marked wrong.
- **Near copies count as new questions,** such as `It's` and `It’s`, or `你好?` and `你好？`.
- **Any teacher can reset a student's password, and then answer their test.**

### What I tried, and found sound

All of it ran against the built server, over HTTP.

- Four random histories of 4,000 steps, with about 2,500 tests, against a separate model. They mixed
  answers, repeats, endings, both kinds of placement, cancellations, new plans, edits to the question on
  screen, retirements, disabled accounts and 42 kills. No question came twice. The lists, their pages,
  `since` and each question's counts all matched, and the estimates matched to their rounding.
- Two endings and an answer at the same moment, 372 times.
- Strangers, other students and teachers where they don't belong. Odd numbers, times, cursors, ids and
  bodies, names in several scripts, and classes such as `B1+` and `%`. Nothing panicked.
- Among 200 questions, three with the wrong `answer` and two misrated. 500 students exposed all five.
- 1,000 ended tests of 199 answers, with 20 skills, 30 classes and the longest names. Placing them
  together took 0.7 s. A full bank in several scripts took up to 0.25 s for each 1,000 questions, and
  300 students at once then began and gave three answers each in 13 s.
- A second server on the same data is refused, and data behind a link works. A journal that's cut in
  half is refused after a clean stop. After a kill, the store logs a torn end and serves what's left.
