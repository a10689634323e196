# Notes

## Open questions
- **How many students should teachers place?** With six classes and the default settings it's most of
  them, and a class that's 1 logit wide is never clear (README.md has the figures). The defaults stay,
  since a lower confidence means more wrong classes. That choice is the school's, in its plan.
- **May a teacher place a student whose test missed a skill's minimum?** That happens only if staff
  retire questions, or move them to another skill, during the test. The spec says that no placement is
  made, so teachers are held to it too: the test is marked for them, and they can only cancel it and
  ask for a retake.
- **Who makes accounts?** Staff do, since a student with a second account would meet the same
  questions again. So any teacher can reset a student's password, sign in with it and answer their
  test. The student is signed out, but the test doesn't show who answered.
- **How alike must two questions be to count as one?** They may differ in case, spacing, invisible
  characters and the order of their choices. So a second question that differs only as "a lot" does
  from "alot" is refused. But one with ’ for ', a longer gap or one other choice counts as new, and a
  student can meet both. Catching those would also refuse some fair questions on punctuation.
- **How often may a student retake the test?** The spec gives no limit, so as often as there are
  enough questions that they haven't met. One student can therefore read nearly the whole bank.
- **Is anything ever erased?** No. An account can be disabled, but erasing a student would forget
  which questions they have met. Retired questions still count toward the bank's 10,000.

## Rules that must always hold
1. I never meet the same question twice, even on a retake.
2. I'm not placed before every skill has had its minimum number of questions.
3. If my test runs out while my class is uncertain, a teacher decides. The service never guesses.
4. An answer that I gave is counted once, and is never changed or lost.
5. Only I can answer my test, and only staff and I can see it.
6. Only staff can change the questions, the classes or a placement, or see the right answers.

## Other rules
- A question counts as met once it's shown. Resuming a test shows the unanswered question again.
- A wording can't be added again, even after its question is reworded or retired.
- If a bank from an older release has a wording twice, the log names the extra question at each start.
  Students can meet both until staff retire it.
- No two choices, classes or skills may look the same. A difference in case is enough.
- An edited question is still the same question, and its statistics start afresh.
- A test keeps the plan that it began under, and the question on screen stays as it was shown.
- A test doesn't begin unless the student has enough unmet questions for every minimum.
- A test never expires. Staff can cancel any test, for good, and it then gives no class.
- A retake starts from no estimate, and leaves earlier tests and their classes as they are.
- Skills that are short of their minimum go first. Otherwise the skill with the fewest questions does.
- A question is suitable if it reveals at least half as much as its skill's best. If all the suitable
  ones are resting, the least used is asked anyway.
- Students see their status and class, but no marks, estimates or teachers' notes. An easier or harder
  next question can still hint at how the last answer went.
- Other students affect a test only by making questions rest. So with a very low `rest_after`, a student
  could work out which questions were asked lately, though not of whom.
- A teacher can change the class of a finished test. Only the latest ruling is kept, and any ruling
  takes the test off the close calls.
- A question is a misfit after at least 20 answers, if its right answers are 3 standard errors and
  half a logit from what its rating predicts. Answers count when their test runs to its end. The
  prediction allows for the levels of the school's recent students, which never affect a placement.
- A suggested difficulty is rough. If students do no better than guessing, it can be far too high.
- Staff can't take the test, and manage only the accounts of lower roles.
