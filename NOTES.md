# Notes

## Open questions
- **May a teacher place a student whose test missed a skill's minimum?** That happens only if staff
  retire questions during the test. The spec says that no placement is made, so teachers are held to
  it too: the test is marked for them, and they can only cancel it and ask for a retake.
- **Who makes accounts?** Staff do, since a student with a second account would meet the same
  questions again. Whoever sets a password can sign in with it until its owner changes it.
- **How often may a student retake the test?** The spec gives no limit, so as often as there are
  enough questions that they haven't met.
- **Is anything ever erased?** No. An account can be disabled, but erasing a student would forget
  which questions they have met.

## Rules that must always hold
1. I never meet the same question twice, even on a retake.
2. I'm not placed before every skill has had its minimum number of questions.
3. If my test runs out while my class is uncertain, a teacher decides. The service never guesses.
4. An answer that I gave is counted once, and is never changed or lost.
5. Only I can answer my test, and only staff and I can see it.
6. Only staff can change the questions, the classes or a placement, or see the right answers.
