# Notes

## Open questions for the owner
- **Which two failures suspend a qualification?** We count any two failed welds that were made under
  it, however far apart. A failure counts only against the qualification that its weld was made
  under, so one failure under each of two qualifications suspends neither.
- **Does a failed extra inspection order more?** The brief only says that a failed sample does. We
  order the set number after every failure, since that inspects more and not less.
- **What if the student has too few welds to call in?** The rest stay owed, and the next welds that
  the student finishes are called in, under whichever qualification.
- **Does "who was qualified for every joint" mean the welder, or everyone who could have been?** The
  report names each joint's welder, with the qualification that cleared them at the time.

## Rules that must always hold
1. Nobody claims or finishes a joint unless one current qualification of theirs covers all of it.
   Ranges from separate tests are never combined.
2. A qualification comes only from a passed test piece, and reaches no further than the instructors'
   standard says. Once it has lapsed or been suspended, it never comes back.
3. A failed weld orders exactly the set number of extra inspections of that student's work, and
   none of them is lost.
4. A second failure suspends that qualification, and no other.
5. Nobody takes a joint that someone else is working on.
6. The record of who welded a joint, under which qualification and with what result, is never lost
   or rewritten.
7. Only instructors set standards and judge work, never their own. A student sees no other
   student's record.
