# Notes

## Rules that must always hold
1. I never meet the same question twice, even on a retake or across an upgrade.
2. I'm not placed before every skill has had its minimum number of questions.
3. If my test runs out while my class is uncertain, a teacher decides. The service never guesses.
4. An answer that I gave is counted once, and is never changed or lost, even if staff end my test. An
   ending marks nothing that I didn't answer, and never gives me a class or takes one away.
5. Only I can answer my test, and only staff and I can see it.
6. Only staff can change the questions, the classes or a placement, end a test early, or see the
   right answers.
7. Placing students together places my whole list or none of it, and never replaces a class that a
   test already has.
8. When staff place my test and get 200, that class is mine. While I have a class and my account is
   enabled, I'm on that class's list once, and on no other.
9. A retake that's too short to be placed never costs me my suggestion.

## Other rules

### Questions
- A question counts as met once it's shown, even if its test is then ended or canceled. Resuming a test
  shows the unanswered question again.
- A wording can't be added again, even after its question is reworded or retired.
- An edited question is still the same question, and its statistics start afresh.
- Skills that are short of their minimum go first. Otherwise the skill with the fewest questions does.
- A question is suitable if it reveals at least half as much as its skill's best. If all the suitable
  ones are resting, the least used is asked anyway.
- A question is a misfit after at least 20 answers, if its right answers are 3 standard errors and
  half a logit from what its rating predicts, and luck would take them that far that way at most once
  in 800. The prediction allows for the levels of the school's recent students, which never affect a
  placement. A test with no answers doesn't count toward those levels.
- Answers count toward a question's statistics when their test runs to its end or staff end it, even
  short of a minimum, and still count if it's canceled later.
- A suggested difficulty is rough. If students do no better than guessing, it can be far too high.

### Tests
- A test keeps the plan that it began under, and the question on screen stays as it was shown.
- A test doesn't begin unless the student has enough unmet questions for every minimum.
- A student may retake the test as often as they have such questions, and so can read nearly the whole
  bank. A retake starts from no estimate.
- A test misses a minimum only if staff end it early, or if during it they retire questions or move them
  to another skill, apart from the case in README.md's "Upgrading". It's marked for a teacher, who can
  only cancel it and ask for a retake.
- Staff can cancel any test, and it then gives no class. Neither that nor an ending can be undone, and
  a test doesn't show who ended it.
- A test keeps only its latest ruling.
- Tests are older or newer by the order in which they began, even if the clock was set back between
  them. `since` goes by each test's own `started`.

### Classes
- `since` applies to `current_class` too, so a class from an earlier intake shows as null. An empty
  `since` or `min_percent` gets 400.
- A class's name has to match exactly, so "a1" under one plan and "A1" under another are two classes.
- A disabled student's test gets `not_waiting` from `POST /placements`. It can still be placed by
  itself, unless a newer test of theirs has a class.

### People
- Students see their status and class, but no marks, estimates or teachers' notes. An easier or harder
  next question can still hint at how the last answer went.
- Other students affect a test only by making questions rest. So with a very low `rest_after`, a student
  could work out which questions were asked lately, though not of whom.
- Staff can't take the test, and manage only the accounts of lower roles.
- Staff make the accounts. So any teacher can reset a student's password, sign in with it and answer
  their test. The student is signed out, but the test doesn't show who answered.
- Nothing is erased. An account can be disabled, and retired questions count toward the bank's 10,000.
