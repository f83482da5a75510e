# Notes

## Open questions
None.

## Rules that must always hold
1. Nobody claims or finishes a joint unless one current qualification of theirs covers all of it.
   Ranges from separate tests are never combined. No correction takes a joint outside the range
   that it's claimed under, or that any of its welds was made under.
2. A qualification comes only from a passed test piece, and reaches no further than the instructors'
   standard says. Only a finished weld renews it. Once it has been suspended, revoked or replaced,
   it never comes back. Nor does one that has lapsed, unless the clock is set back.
3. A failed weld orders exactly the set number of extra inspections of that student's work, on top
   of any rework. None of them is lost or taken from a weld that's away, and one stays owed only
   while its student has no weld in the workshop that could be taken.
4. A second failure suspends that qualification, and no other.
5. Nobody takes a joint that someone else is working on.
6. The record of who welded a joint, under which qualification and with what result, is never lost
   or rewritten.
7. Only instructors set standards and judge work, never their own. A student sees no other
   student's record, and no job's movements.
8. A job is never reported ready while a joint that's still wanted is unwelded, has failed or waits
   for inspection.
9. After a passed piece, that student has just one current qualification under its standard.
10. After a revocation, every weld made under that qualification has been inspected or is waiting to
    be.
11. Once a qualification has a failure, only welds that were finished after its latest failing
    verdict can ease its sampling. That goes by the order of events, whatever the clock says.
12. A job leaves only when it's ready, and nobody claims or welds a joint of it while it's away. Its
    movements are never changed or removed.
13. A suspension leaves each of that qualification's welds in the workshop inspected or waiting. So
    does a return, for those that come back.
14. Only an instructor corrects a joint. A correction never changes a label or features that it
    didn't send, or any other joint, and one that's refused changes nothing.
15. A replacement loses or rewrites no weld or verdict, and changes no other joint.
16. No weld that an instructor or a head finishes goes home uninspected, unless an earlier release
    saved it.
17. Marking someone as `left` releases all of their claims, and nobody else's.

## Other rules
- A joint can be corrected at any stage, even while its job is away, and no history is kept. A
  withdrawn joint gets 409 `withdrawn`, even for what it already has.
- A correction's `features` are replaced whole, so they need all three of their lists.
- A correction gets 409 `welder_not_qualified` if the new features are outside the qualification of
  any of the joint's welds, failed ones included. Only its range counts, and not its status today.
  Otherwise it gets 409 `claimant_not_qualified` if they're outside that of a claim that still
  stands, even if another of the student's would cover them.
- A claim that has ended holds up no correction. If its qualification doesn't cover the new
  features, it's released, so that setting the clock back can't revive it.
- A replacement needs no reason, so its features may be the same as before, or still within the
  welder's range. Any instructor may make one, even of a joint that they welded. The new joint can
  be corrected, withdrawn or replaced like any other, and no reply says which one it replaced.
- A job is away from a handover until its next return, and so are its joints and welds. Movements
  are listed in the order that they happened, whatever the clock says.
- A weld that's away can be given a verdict, which counts like any other. If it fails, its joint
  reads `open` and can be withdrawn, but is on nobody's board until the job returns.
- A revocation calls in welds that are away too, which recalls their jobs. They're left out of the
  inspections list until they return.
- Each failure that leaves a qualification suspended orders its extras first. It then calls in the
  rest of that qualification's unchecked welds in the workshop as `suspended`, and leaves those that
  are away alone. An unchecked weld is one that has been neither called in nor inspected.
- A return takes the job's unchecked welds for any extras that their students owe, newest first, and
  then calls in those that are left under a suspended qualification. Neither a `suspended` nor a
  `revoked` weld is an extra.
- An empty `status` in the jobs list's query is unknown, and gets 400.
- A claim is tied to one qualification. If that lapses, or is suspended, revoked or replaced, the
  claim ends and the joint is back on the board, even if another of the student's would cover it.
  They can then claim it again. Otherwise a claim lasts until it's finished, released or withdrawn.
- A student may hold any number of claims, even the whole board, until an instructor releases each
  joint or the head marks them as `left`. A job's page doesn't say who holds one.
- Any two failed welds under one qualification suspend it, however far apart. A failure counts only
  against the qualification that its weld was made under, so one under each of two suspends neither.
- Where several statuses apply, the order is `suspended`, `revoked`, `replaced`, `lapsed`.
- A retest calls in no welds. One that fails later counts against the old qualification alone, and
  orders extras as usual. A failed piece ends nothing.
- A student whose saved data has several qualifications under one standard keeps them until their
  next pass under it.
- A finished weld renews only the qualification that it was claimed under, even if it later fails.
  A claim alone renews nothing. A qualification lapses at the very moment that its days are up, and
  a weld never brings that forward, even if the clock has gone back.
- Every new qualification starts at the normal level with no failures, even after a suspension, and
  any extras that the student owes are still owed.
- A test piece counts from when it's recorded, and can't be backdated.
- A thickness is 0.01 to 1,000 mm, in hundredths. A range includes both of its ends, which are
  rounded inward.
- A standard has to qualify for its own test piece. It's retired and never edited, and the
  qualifications that it gave keep their range, lapse time and sampling.
- Every failure orders the set number of extras, whatever its weld was called in for, if at all.
- Extras are taken from unchecked welds in the workshop: the newest under the same qualification
  first, and then the student's newest others. That may hold up a job that was ready. If there are
  too few, the rest stay owed, for their next welds or returns under whichever qualification.
- A new weld is called in as rework if it redoes a failed weld or a replaced joint, whoever makes
  it, or else as an extra if one is owed, or else by the random sample, or else as `instructor` if
  its welder is then an instructor or a head. That isn't an extra, and a later change of role
  neither calls a weld in nor lets one off. So an instructor who welds needs a colleague.
- Revoking works whatever the qualification's status, so revoking again calls in any welds that an
  earlier release left. What the student owes doesn't change.
- An instructor may inspect any weld, called in or not, and the result counts like any other.
- A pass that doesn't count toward easing the sampling is recorded, and doesn't break the run.
- The first release saved only clock times, which can't tell whether a weld or a failure came first.
  So after a failure, the pass of a weld that it saved counts only if the failed joint had been
  welded again, by that weld or an earlier one. Saved levels and runs stand.
- Verdicts are final. A welded joint is withdrawn only by replacing it, and a withdrawn one doesn't
  come back.
- The report names each joint's welders, with the qualification that cleared them at the time, and
  not everyone who could have welded it.
- A password can't be changed or reset. A new account has no failures and owes no extras, and its
  board is empty until it passes a test piece.
- Students see a job's title and joints, but not its customer.
- The shared board may hint at a classmate's result. A joint comes back to it if its weld fails, or
  if its claimant leaves or their qualification ends. The next weld of a failed or replaced joint is
  marked as rework. No reply says whose it was or what was wrong, but someone who saw them take it
  could tell.
- Accounts are never deleted. Someone who has left is shut out, and keeps their record apart from
  their claims. Letting them back in restores none, nor does setting the clock back, and no other
  change of role releases any. If an earlier release left them with claims, those stay until
  they're marked as `left` again.
- A revocation is one change, and so are a failure that suspends and marking someone as `left`. The
  store gives each about a second, which is enough for tens of thousands of welds or claims. Past
  that it gets 422, and nothing is saved.
- A job is taken in with up to 200 joints, and replacements may add any number. A name has up to
  200 bytes, and a verdict's remarks up to 4,000.

### Limits that the owner has accepted
- A correction beyond the range of a joint's welds is refused, and the joint has to be replaced. One
  beyond a standing claim is refused too, and neither ends the claim nor moves it.
- Withdrawing a failed joint of a job that's away ends its recall, though the customer still has the
  failed weld. So does withdrawing its replacement. The job then reads `handed_over`.
- Older data can send unseen welds home. If it's from before there were handovers, it opens with
  every job in the workshop, and nothing is called in. A qualification that was already suspended
  keeps its unchecked welds until its next failure, its revocation or their job's return. One that
  the first release revoked keeps them until it's revoked again. Their jobs can be handed over
  meanwhile, as can one with an instructor's saved weld that wasn't called in.
- A wrong clock changes who may weld, and nothing warns of it. A lapse isn't saved, so if the clock
  is set back, a qualification that had only lapsed is current again, and a weld made then renews
  it. A piece or a weld that's recorded while the clock is fast keeps one current that much longer.
- Nobody approves an account, so one person can have two, and an instructor could qualify and pass
  their own second one. Anyone can take any free name, even one that looks like a classmate's, so
  check an id before recording a test piece.
- A student can sometimes tell where a job is. A weld of theirs that stays unchecked while they owe
  an extra is away, and is called in as it returns. They see no movement, note or customer.
- `GET /joints/:id/cleared` goes by qualifications alone. It lists people even for a joint that
  can't be claimed, and lists someone once for each of their qualifications that covers it.
