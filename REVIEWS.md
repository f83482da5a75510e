# Reviews
The owner has settled every point below, and none is open. The first review's points 1 and 5 and the
second's 1, 3 and 4 were mended. The rest stay as the program has them, and are limits in NOTES.md.

## 2027-01-09, of 68310dc
**No bug found.**

### What was tried
All of it was on the built server, apart from clock changes, which were simulated.
- Thirty random terms of work, about 6,000 steps in all, against a model written for this review.
  It checked boards, extras, suspensions, revocations, corrections, returns, job statuses and pages.
  Most terms began on data saved by real builds of up to three earlier releases.
- Range ends, odd numbers and text, unknown and repeated fields, odd ids and cursors, strangers and
  students on instructors' routes, a reused `idempotency-key`, and replacing the head.
- Eight students claiming at once, and a weld racing itself, a withdrawal and a correction.
- Five kills under load, which lost no accepted weld, and data reached through a link. A second
  server on the same data, and a data file cut short, each refuse to start and say why.
- 40,000 welds under one qualification, among 40,200 jobs. Suspending it and revoking it each took
  about 0.7 s, of the second or so that's allowed. A board or a filtered jobs list took under 0.1 s.

### Points put to the owner
Each was seen, and none is counted as a bug. Most follow from README.md or NOTES.md. Worst first:
1. **A joint that's known to be beyond its welder can go home as ready.** Ann is cleared to 20 mm.
   Her weld of a "6 mm" joint passes, and the plate turns out to be 30 mm. The correction, a
   withdrawal and a new verdict each get 409, and revoking her qualification calls nothing in. The
   joint still says 6 mm, and the handover gets 201. Should there be a way to have it redone? This
   is the first open question in NOTES.md.
2. **Older data can send unseen welds home.** If the first release saved a qualification as revoked
   or suspended, the jobs with its unchecked welds read `ready`, and their handover gets 201. Should
   README.md tell whoever upgrades to revoke each of those, which calls the welds in?
3. **A wrong clock changes who may weld.** Setting it back undoes a lapse, as NOTES.md says. Also, a
   piece recorded while it's 25 days fast stays current 25 days too long once it's put right: under
   a 10-day standard, a weld was accepted after 20 idle days. Nothing warns of it.
4. **One person can have two accounts.** An instructor can sign up again, qualify that account and
   pass its welds. And `аnn`, with a Cyrillic first letter, can sign up beside `ann`, and looks the
   same in a report. Should an instructor have to approve each account?
5. **A student who has left keeps their claims.** One held 200 joints, which stayed off every board.
   Each needs its own release. Should leaving release them all?
6. **A student can sometimes tell where a job is.** Bob had an unchecked weld while he owed two
   extras, which means that its job was away. It turned to `extra` as the job came back. He saw no
   note or customer. Is that within rule 7, that a student sees no job's movements?
7. **`GET /joints/:id/cleared` goes by qualifications alone.** README.md says "who could weld it
   today", but it lists people for a withdrawn joint too, and a student once for each qualification
   that covers it. Should it list just those who could claim it, once each?

## 2027-01-09, of 73bafdb
**No bug found.** This looked where the review above didn't.

### What was tried
All of it was on the built server.
- Changing the server's own clock: a weld just before a lapse and one just after, the board's order
  after a renewal, a lapse of 3,650 days, and restarts in years from 1970 to 2057. The one oddity
  was that someone who joins after the clock is set back may be listed early in `GET /people`.
- 600 races of three requests, drawn from verdicts, a handover, a return, a revocation, a retest, a
  weld and a correction. Each ended as the same three had in some order when sent one at a time.
- Sampling at 1, 20, 50, 99 and 100%, with 2,000 welds each. The shares called in were 0.95, 18.8,
  48.35, 99.3 and 100%, and the draws differed after each restart.
- Going back to each of three earlier releases, and forward again. Nothing was lost, since one that
  can't keep all of the data refuses to start.
- A limit on file size, standing in for a full disk, and full memory. Writes got 507, and every
  accepted job was there after a kill. With memory full, verdicts and a revocation still worked.
- Removing, replacing and cutting short the data while it was in use (point 3).
- Retrying the largest job after a kill, and a write after its instructor was demoted. Odd names, a
  new head whose name is taken, secrets in the log, and README.md's example.
- A job with 600 movements, and a report of 2,000 failed welds with the longest remarks (0.1 s).

### Points put to the owner
Each was seen, and none is counted as a bug. Worst first:
1. **An instructor who welds can clear themselves for a joint.** Di is an instructor, qualified for
   MAG up to 20 mm. Her claim on a TIG joint of 60 mm got 403. She corrected it to MAG of 6 mm,
   welded it, wasn't sampled, and handed the job over. Nobody else had a part in it, and the report
   shows no sign of the correction. Should a weld be called in if its welder corrected that joint?
2. **Withdrawing a failed joint ends its recall.** A weld failed while its job was away, so the job
   read `recalled`. Once the joint was withdrawn, it read `handed_over` with `is_ready: true`, and
   left `/jobs?status=recalled`, though the customer still had the failed weld. That's also the
   first half of NOTES.md's way to redo a joint: fail, withdraw, and take it in again. Should such
   a job stay recalled until it returns?
3. **README.md says nothing about backups, and the data is the only record of who welded what.**
   With the live data file cut short under a running server, three more jobs got 201. The next
   start refused, and asked for a backup. With the folder swapped for an earlier copy, one job got
   201 before writes got 503, and it wasn't there after a restart. The log warns at each start that
   there's no backup. Should README.md say how to take one, and to stop the server to restore it?
4. **Mending a label can undo a colleague's correction.** One instructor corrected 6 mm to 30 mm.
   Another then mended the label, sending the 6 mm that the joint had before, as both fields are
   needed. That got 200, even with an `If-Match` that matched nothing, and the joint was 6 mm again,
   so students cleared to 20 mm could claim it. Should a correction from a stale page be refused?
