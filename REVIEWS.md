# Reviews

## 2027-01-09, of 68310dc
**No bug found.**

### What was tried
All of it was on the built server, apart from clock changes, which were simulated.
- Thirty random terms of work, about 6,000 steps in all, against a model written for this review.
  It checked boards, extras, suspensions, revocations, corrections, returns, job statuses and pages.
  Most terms began on data saved by real builds of up to three earlier releases.
- Range ends, odd numbers and text, unknown and repeated fields, odd ids and cursors, strangers and
  students on instructors' routes, a reused `idempotency-key`, and replacing the head.
- Eight students claiming at once, and a weld racing itself, a withdrawal and a correction.
- Five kills under load, which lost no accepted weld, and data reached through a link. A second
  server on the same data, and a data file cut short, each refuse to start and say why.
- 40,000 welds under one qualification, among 40,200 jobs. Suspending it and revoking it each took
  about 0.7 s, of the second or so that's allowed. A board or a filtered jobs list took under 0.1 s.

### For the owner to decide
Each was seen, and none is counted as a bug. Most follow from README.md or NOTES.md. Worst first:
1. **A joint that's known to be beyond its welder can go home as ready.** Ann is cleared to 20 mm.
   Her weld of a "6 mm" joint passes, and the plate turns out to be 30 mm. The correction, a
   withdrawal and a new verdict each get 409, and revoking her qualification calls nothing in. The
   joint still says 6 mm, and the handover gets 201. Should there be a way to have it redone? This
   is the first open question in NOTES.md.
2. **Older data can send unseen welds home.** If the first release saved a qualification as revoked
   or suspended, the jobs with its unchecked welds read `ready`, and their handover gets 201. Should
   README.md tell whoever upgrades to revoke each of those, which calls the welds in?
3. **A wrong clock changes who may weld.** Setting it back undoes a lapse, as NOTES.md says. Also, a
   piece recorded while it's 25 days fast stays current 25 days too long once it's put right: under
   a 10-day standard, a weld was accepted after 20 idle days. Nothing warns of it.
4. **One person can have two accounts.** An instructor can sign up again, qualify that account and
   pass its welds. And `аnn`, with a Cyrillic first letter, can sign up beside `ann`, and looks the
   same in a report. Should an instructor have to approve each account?
5. **A student who has left keeps their claims.** One held 200 joints, which stayed off every board.
   Each needs its own release. Should leaving release them all?
6. **A student can sometimes tell where a job is.** Bob had an unchecked weld while he owed two
   extras, which means that its job was away. It turned to `extra` as the job came back. He saw no
   note or customer. Is that within rule 7, that a student sees no job's movements?
7. **`GET /joints/:id/cleared` goes by qualifications alone.** README.md says "who could weld it
   today", but it lists people for a withdrawn joint too, and a student once for each qualification
   that covers it. Should it list just those who could claim it, once each?
