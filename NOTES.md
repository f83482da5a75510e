# Notes
README.md explains the terms that are used here.

## Open questions
None.

## Rules that must always hold
**Roles and records**

1. Only instructors set standards, correct joints and judge work, and nobody judges their own.
2. A student sees no other student's record, and no job's movements.
3. The record of who welded a joint, under which qualification and with what result, is never lost
   or rewritten, even by a replacement. Nor are a job's movements.

**Qualifications**

4. A qualification comes only from a passed test piece, and reaches no further than the instructors'
   standard says. The student then has just one current qualification under that standard.
5. Only a finished weld renews a qualification. Once it has been suspended, revoked or replaced, it
   never comes back. Nor does one that has lapsed, unless the clock is set back.

**Joints and claims**

6. Nobody claims or finishes a joint unless one current qualification of theirs covers all of it.
   Ranges from separate tests are never combined.
7. No correction takes a joint outside the range that it's claimed under, or that any of its welds
   was made under. It never changes a label or features that it didn't send, and one that's refused
   changes nothing. Neither a correction nor a replacement changes any other joint.
8. Nobody takes a joint that someone else is working on.
9. Marking someone as `left` releases all of their claims, and nobody else's.

**Verdicts and inspection**

10. A second failure suspends that qualification, and no other.
11. Once a qualification has a failure, only welds that were finished after its latest failing
    verdict can ease its sampling. That goes by the order of events, whatever the clock says.
12. Every failed weld orders exactly the set number of extra inspections of that student's work, on
    top of any rework. None of them is lost or taken from a weld that's away, and one stays owed
    only while its student has no weld in the workshop that could be taken.
13. A suspension leaves each of that qualification's welds in the workshop inspected or waiting. So
    does a return, for those that come back.
14. After a revocation, every weld made under that qualification has been inspected or is waiting to
    be.
15. No weld that an instructor or a head finishes goes home uninspected, unless an earlier release
    saved it.

**Jobs**

16. A job is never reported ready while a joint that's still wanted is unwelded, has failed or waits
    for inspection.
17. A job leaves only when it's ready, and nobody claims or welds a joint of it while it's away.

## Other rules
### Accounts and privacy
- A password can't be changed or reset, and an account is never deleted. Someone who has left is
  shut out and keeps their record. Letting them back in restores no claim, nor does setting the
  clock back.
- The shared board may hint at a classmate's result. A joint comes back to it if its weld fails, or
  if its claimant leaves or their qualification ends. No reply says whose it was or what was wrong,
  but someone who saw them take it could tell.

### Standards and qualifications
- A thickness is 0.01 to 1,000 mm, in hundredths. A range includes both of its ends, which are
  rounded inward.
- A standard is retired and never edited, and the qualifications that it gave keep their range,
  lapse time and sampling.
- A new qualification has no failures, even after a suspension, but any extras that the student owes
  are still owed. A failed piece ends nothing.
- A weld renews its qualification even if it later fails. A qualification lapses at the very moment
  that its days are up.
- Where several statuses apply, the order is `suspended`, `revoked`, `replaced`, `lapsed`.

### Claims
- A claim is tied to one qualification. If that lapses, or is suspended, revoked or replaced, the
  claim ends and the joint is back on the board, even if another of the student's would cover it.
  They can then claim it again. Otherwise a claim has no time limit.
- A student may have any number of claims, even the whole board. A job's page doesn't say whose a
  claim is.

### Corrections, replacements and withdrawals
- A correction keeps no history, and may be made while the job is away. Its `features` need all
  three of their lists. A withdrawn joint's is refused even if it would change nothing.
- `welder_not_qualified` is tested first. It goes by the range of each of the joint's welds, failed
  ones included, whatever that qualification's status is today. `claimant_not_qualified` goes by the
  qualification of a claim that still stands, even if another of the student's would do.
- A claim that has ended holds up no correction. If its qualification doesn't cover the new
  features, it's released, so that setting the clock back can't revive it.
- A replacement needs no reason, so its features may be the same as before. Any instructor may make
  one, even of a joint that they welded. The new joint is like any other, and no reply says which
  one it replaced.
- A welded joint is withdrawn only by replacing it, and a withdrawn one doesn't come back.

### Verdicts
- An instructor may inspect any weld, even one that wasn't called in or is away, and the result
  counts like any other.
- A failure counts only against the qualification that its weld was made under, even after a retest.
  Any two under one suspend it, however far apart, and one under each of two suspends neither.
- A pass that doesn't count toward easing the sampling is recorded, and doesn't break the run.

### Calling welds in
An unchecked weld is one that has been neither called in nor inspected.
- A new weld is called in as `rework` if it redoes a failed weld or a replaced joint, whoever makes
  it, or else as an `extra` if one is owed, or else as a `sample`, or else as `instructor`. The last
  goes by its welder's role as it's finished, and a later change of role makes no difference.
- A failure takes its extras from unchecked welds in the workshop: the newest under the same
  qualification first, and then the student's newest others. That may hold up a job that was ready.
  If there are too few, the rest stay owed, for their next welds or returns under any qualification.
- A return takes the job's unchecked welds for any extras that their students owe, newest first.
- At a failure or a return, extras are taken before any weld is called in as `suspended`. Only a
  weld that's called in as an `extra` counts toward what's owed.

### Jobs
- If a weld fails while it's away, its joint reads `open` and can be withdrawn.
- Movements are listed in the order that they happened, whatever the clock says.
- The report names each joint's welders, with the qualification that cleared them at the time, and
  not everyone who could have welded it.
- An empty `status` in the jobs list's query is unknown, and gets 400.

### Sizes
- A job is taken in with up to 200 joints, and replacements may add any number. A name has up to
  200 bytes, and a verdict's remarks up to 4,000.
- A revocation is one change, and so are a failure that suspends and marking someone as `left`. The
  store gives each about a second, which is enough for tens of thousands of welds or claims. Past
  that it gets 422, and nothing is saved.

### Data from earlier releases
- A student who has several qualifications under one standard keeps them until their next pass under
  it. Someone who left with claims keeps those until they're marked as `left` again.
- The first release saved only clock times, which can't tell whether a weld or a failure came first.
  So after a failure, the pass of a weld that it saved counts only if the failed joint had been
  welded again, by that weld or an earlier one.

### Limits that the owner has accepted
- A correction beyond the range of a joint's welds is refused, and the joint has to be replaced. One
  beyond a standing claim is refused too, and neither ends the claim nor moves it.
- Withdrawing a failed joint of a job that's away ends its recall, though the customer still has the
  failed weld. So does withdrawing its replacement. The job then reads `handed_over`.
- Older data can send unseen welds home. If it's from before there were handovers, it opens with
  every job in the workshop, and nothing is called in. A qualification that was already suspended
  keeps its unchecked welds until its next failure, its revocation or their job's return. One that
  the first release revoked keeps them until it's revoked again. Their jobs can be handed over
  meanwhile, as can one with an instructor's saved weld that wasn't called in.
- A wrong clock changes who may weld, and nothing warns of it. A lapse isn't saved, so if the clock
  is set back, a qualification that had only lapsed is current again, and a weld made then renews
  it. A piece or a weld that's recorded while the clock is fast keeps one current that much longer.
- Nobody approves an account, so one person can have two, and an instructor could qualify and pass
  their own second one. Anyone can take any free name, even one that looks like a classmate's, so
  check an id before recording a test piece.
- A student can sometimes tell where a job is. A weld of theirs that stays unchecked while they owe
  an extra is away, and is called in as it returns. They see no movement, note or customer.
- `GET /joints/:id/cleared` goes by qualifications alone. It lists people even for a joint that
  can't be claimed, and lists someone once for each of their qualifications that covers it.
