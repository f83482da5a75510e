# Welds You Are Cleared For

This is a job board for a college workshop that takes in real repairs for its welding students. It
offers each student only the joints that they're qualified to weld, picks which of their welds an
instructor has to inspect, and keeps the record of who welded what. It's an HTTP service that takes
and sends JSON, and it has no web page.

## Running it
Build the server and start it:

    stet build
    HEAD_NAME=head HEAD_PASSWORD='a long head password' tmp/main

It listens on `HOST` and `PORT` (127.0.0.1:8080) and saves to the folder `DATA` (data). The two
`HEAD_` settings make the head, who is the first instructor and appoints the others. Anyone who
signs up is a student. To replace a head who has left, or whose password is lost or known, start it
with a name that's not yet in use. That head can then shut out any earlier one.

## A job from start to finish
With a new server running, paste this into `sh` or `bash` in another terminal. It needs python3, and
curl 7.82 or later. It signs up Ann, so it works once for each data folder.

```sh
api() { token=$1 route=$2; shift 2; curl -sS "127.0.0.1:8080$route" -H "Authorization: Bearer $token" "$@"; }
field() { python3 -c "import json, sys; print(json.load(sys.stdin)$1)"; }

# The head logs in, and Ann signs up.
head=$(curl -sS 127.0.0.1:8080/login --json '{"name": "head", "password": "a long head password"}' | field '["token"]')
joined=$(curl -sS 127.0.0.1:8080/join --json '{"name": "ann", "password": "a long password"}')
ann=$(echo "$joined" | field '["token"]') ann_id=$(echo "$joined" | field '["id"]')

# The head defines a standard, which samples every weld at first, and passes Ann's test piece.
standard=$(api $head /standards --json '{
  "name": "MAG plate, vertical up",
  "piece": {"process": "mag", "position": "vertical_up", "min_mm": 3, "max_mm": 12},
  "qualifies": {"processes": ["mag", "mig"], "positions": ["flat", "vertical_up"],
                "thinnest": {"mm": 3}, "thickest": {"percent": 200}},
  "lapse_days": 180,
  "inspection": {"reduced_percent": 20, "normal_percent": 100, "tightened_percent": 100,
                 "passes_to_lower": 5, "extras_after_failure": 2}}' | field '["id"]')
piece=$(api $head /students/$ann_id/test-pieces --json '{"standard": "'$standard'", "thickness_mm": 10, "result": "passed"}')
echo "Ann is qualified up to $(echo "$piece" | field '["qualification"]["range"]["max_mm"]') mm."

# The head takes in a job, and Ann finds its joint on her board.
job=$(api $head /jobs --json '{"title": "Farm gate", "customer": "Hill Farm", "joints": [
  {"label": "Top hinge", "features": {"processes": ["mag"], "positions": ["flat"], "thicknesses_mm": [6, 10]}}]}' | field '["id"]')
joint=$(api $ann /board | field '["items"][0]["joint"]')

# She claims it and welds it. Her first weld fails its inspection, so she does it again.
for result in failed passed; do
  echo "She claims: $(api $ann /joints/$joint/claim -X POST | field '["label"]')"
  weld=$(api $ann /joints/$joint/weld -X POST)
  echo "  Her weld is called in as: $(echo "$weld" | field '["called_for"]')"
  verdict=$(api $head /welds/$(echo "$weld" | field '["id"]')/verdict --json '{"result": "'$result'"}')
  echo "  The verdict is: $(echo "$verdict" | field '["verdict"]["result"]')"
  echo "  The job is: $(api $head /jobs/$job | field '["status"]')"
done

# The customer collects it.
echo "The job is: $(api $head /jobs/$job/handover --json '{"note": "Mr Hill"}' | field '["status"]')"
echo "Its report names: $(api $head /jobs/$job/report | field '["joints"][0]["welds"][1]["welder"]')"
```

It prints:

```text
Ann is qualified up to 20.0 mm.
She claims: Top hinge
  Her weld is called in as: sample
  The verdict is: failed
  The job is: in_progress
She claims: Top hinge
  Her weld is called in as: rework
  The verdict is: passed
  The job is: ready
The job is: handed_over
Its report names: ann
```

To see the whole report, run `api $head /jobs/$job/report | python3 -m json.tool`.

## How it works
NOTES.md has the finer rules and the limits.

### Qualifications
An instructor defines a **standard**, which describes a test piece and what passing it qualifies
someone for. A student who passes gets a **qualification**, which is a range of processes, positions
and thicknesses. The processes are `mma`, `mig`, `mag`, `flux_cored`, `tig` and `gas`. The positions
are `flat`, `horizontal`, `vertical_up`, `vertical_down` and `overhead`. Each end of the thickness
range is a fixed `mm`, or a `percent` of the test piece.

A qualification is **current** until one of these ends it:
- It lapses, once it has gone `lapse_days` without a weld.
- It's suspended, when a second weld that was made under it fails.
- An instructor revokes it, because it was recorded wrongly.
- It's replaced, when the student passes another piece under the same standard, even if the new
  range is narrower. So keeping both a thin and a thick range takes two standards.

### Jobs and claims
A **job** is one customer's repair, and has one or more **joints** to weld. A joint's **features**
are its processes, positions and thicknesses. A student is **cleared** for a joint if one current
qualification of theirs covers all of those. They **claim** it from their **board**, which keeps it
from everyone else, and then either weld it or release it.

A **handover** sends a ready job home with its customer. The job, its joints and its welds are then
**away** until a **return** brings them back to the workshop. Those two are its **movements**. A
job's `status` is the first of these that applies:

| Status | The job |
|-|-|
| `handed_over` | Is away, and has nothing left to weld or to inspect |
| `recalled` | Is away, and is wanted back for one of those |
| `in_progress` | Has a joint that's open or claimed |
| `awaiting_inspection` | Has a weld that's waiting for an instructor |
| `ready` | Can be handed over |

### Inspection
Not every weld is inspected. One that's **called in** has to be, and its job isn't ready until an
instructor has given it a **verdict** of `passed` or `failed`. A failure opens its joint again. A
weld's `called_for` says why it was called in, or is null if it wasn't:

| Reason | The weld |
|-|-|
| `sample` | Was picked at random as it was finished |
| `rework` | Redoes a weld that failed, or a joint that was replaced |
| `extra` | Is one of the `extras_after_failure` more that a failure orders of that student's work. If they have too few welds to take, they **owe** the rest |
| `instructor` | Was made by an instructor or a head, so a colleague has to judge it |
| `suspended`, `revoked` | Hadn't been called in or inspected when that happened to its qualification |

A standard has three sampling rates, and a qualification starts at the normal one. A failure raises
it to tightened, and each run of `passes_to_lower` passes lowers it one level. After a failure, only
passes of welds that were finished since then count.

Extras and suspensions call in only the welds that are in the workshop, and catch up when a job
returns. A revocation calls in those that are away too. So to get a student's work back from
customers, revoke the qualification, and see `/jobs?status=recalled`.

### Putting a joint right
If a joint was written down wrongly, an instructor can **correct** its label, its features or both,
at any stage. One that's left out or null stays as it is. The last correction wins, so send only
what has changed. New features have to stay within the qualification that the joint is claimed
under, and those that its welds were made under. To correct a claimed joint beyond that, release it
first.

If a welded joint turns out to be beyond its welder, give its weld a verdict if it has none, and
**replace** the joint. The old one is withdrawn, ending any claim, and keeps its label, features and
welds. The new one is open, at the end of the same job, so the job can't go home, or reads
`recalled` if it's away. A replacement counts against nobody.

If a joint that's still to be welded is no longer wanted, **withdraw** it. It can't then be
corrected or replaced.

## Routes
A request says who it's from by the header `Authorization: Bearer TOKEN`, with the token from
`/join` or `/login`.

| Route | Who | What for |
|-|-|-|
| `POST /join`, `/login`, `/logout`; `GET /healthz` | Anyone | Accounts, and readiness |
| `GET /standards` | Signed in | What each test qualifies for |
| `GET /board` | Signed in | Joints that you're cleared for, with the skill nearest to lapsing first |
| `POST /joints/:id/claim` | Signed in | Claim one, under the covering qualification that would lapse first |
| `DELETE /joints/:id/claim` | Its claimant, instructors | Release it |
| `POST /joints/:id/weld` | Its claimant | Finish it. `called_for` says if it's to be inspected |
| `GET /students/:id/qualifications`, `/test-pieces`, `/claims`, `/welds` | That student, instructors | Their record. The last has `extras_owed` |
| `POST /standards`, `/standards/:id/retirement` | Instructors | Define a standard, or retire it |
| `POST /students/:id/test-pieces` | Instructors | Record a piece as `passed` or `failed` |
| `POST /students/:id/qualifications/:id/revocation` | Instructors | End one that was recorded wrongly. Its welds that were neither called in nor inspected are called in as `revoked` |
| `POST /jobs`; `GET /jobs`, `/jobs/:id` | Instructors | Repair work. The list takes a `status` |
| `POST /jobs/:id/handover`, `/jobs/:id/return` | Instructors | `{"note": …}`: who collected a ready job, or why it came back. The job and its report list these as `movements` |
| `PUT /joints/:id` | Instructors | `{"label": …, "features": …}`, or just one of them: correct a joint. A 409 is `withdrawn`, `welder_not_qualified` or `claimant_not_qualified` |
| `POST /joints/:id/replacement` | Instructors | `{"label": …, "features": …}`: have a joint redone as a new one. A 409 is `withdrawn`, or `not_inspected` unless its latest weld has a verdict |
| `POST /joints/:id/withdrawal` | Instructors | Take a joint off the board |
| `GET /joints/:id/cleared` | Instructors | Each current qualification that covers it, whatever its stage |
| `GET /inspections` | Instructors | Welds that are waiting in the workshop, oldest first |
| `POST /welds/:id/verdict` | Instructors | Pass or fail a weld. A failed joint goes back on the board, once it's in the workshop |
| `GET /jobs/:id/report` | Instructors | Each joint's welders, their test pieces and their results |
| `GET /people` | Instructors | Names and ids |
| `PUT /people/:id/role` | The head | `{"role": …}`: `student`, `instructor` or `left`. The last releases all of their claims, even if they had already left |

A list takes `limit`, and `from` with the last page's `next`. The board takes `limit` and `skip`. A
`limit` is 1 to 200, and 50 if it's left out. To retry a write safely, send an `idempotency-key`
header. A refusal has an `error` code and a `message`.

## Keeping the record safe
The data folder is the only record of who welded what, so back it up often, and before each upgrade.

**Don't change the data folder while the server runs.** If its files are edited, cut short, removed
or swapped for a copy, the server can go on accepting writes that are then lost. A copy that's made
while it runs may be incomplete too.

Run these steps in the folder where you start the server, as the same user and with the same `DATA`
and `PORT`. Each ends with starting it again, by `DATA_THERE=1 tmp/main`. That setting has it refuse
to start if its data is missing, where it would otherwise start with none.

### Taking a backup
Stop the server with Ctrl-C or SIGTERM, and wait until it has exited. Then run:

```sh
(
  set -eu
  if curl -s "127.0.0.1:${PORT:-8080}/healthz"; then echo "Stop the server first."; exit 1; fi
  umask 077
  mkdir -p backups
  tar -czf backups/partial -C "${DATA:-data}" .
  sync
  mv backups/partial "backups/$(date -u +%Y%m%dT%H%M%SZ).tar.gz"
)
```

Start the server again. If it says that the data is damaged, then so is this backup: delete it, and
restore an earlier one. Otherwise copy the new file from backups/ to another machine, and keep it
private, since it has everyone's record and password hash. The server doesn't know of these backups,
so its log warns that it has none unless you set `BACKUP_SENT=none`.

### Restoring a backup
Stop the server, and wait until it has exited. This restores the newest backup in backups/, or the
file that you've named by `export BACKUP=…`. It keeps the data that was there, in a folder whose
name starts with `data.old.` and the time.

```sh
(
  set -eu
  if curl -s "127.0.0.1:${PORT:-8080}/healthz"; then echo "Stop the server first."; exit 1; fi
  backup=${BACKUP:-$(ls backups/*.tar.gz | tail -n 1)}
  data=$(realpath "${DATA:-data}")
  unpacked=$(mktemp -d "$data.new.XXXXXX")
  tar -xzf "$backup" -C "$unpacked"
  kept="$data.old.$(date -u +%Y%m%dT%H%M%SZ).${unpacked##*.}"
  if [ -e "$data" ]; then mv "$data" "$kept"; fi
  mv "$unpacked" "$data"
  sync
)
```

Start the server again. Everything since the backup is undone, including logouts, changes of role,
revocations and verdicts. So repeat those before anyone goes back to work.

## What's proved, and what's only tested
Stet's prover shows that a statement holds for every input, where a test tries only some. The main
things that it has proved are these:
- Nobody claims or welds a joint unless one current qualification of theirs covers all of it.
- A failed weld orders exactly the set number of extras, and each is either called in or still owed.
  A second failure suspends that qualification.
- A job isn't handed over while a joint of it is open, claimed or waiting for inspection.
- No weld or verdict is removed, and nothing changes who made a weld or how it was judged.
- Only an instructor judges work, and never that of their own account.

Much else is only tested. That includes who may call each route, what the replies and reports say,
which welds are picked as extras, that the data outlasts a crash, and the backup steps. The proofs
also trust Stet's library and the machine's clock, and a few don't cover data that an earlier
release saved. The rest of this page has the details.

To check it all, run `stet prove --thorough` and then `stet test --thorough --scripts`.

### What's proved
The proofs trust the library's store, paging, sign-in and random numbers, and the machine's clock:
setting that back can undo a lapse. They take each account to be a different person, though anyone
can sign up twice. A request that's "accepted" below can still fail and save nothing: if it panics,
if the disk is full, or if it changes more rows than can be saved in about a second (NOTES.md).

**Of every change, by any route** (src/rules/). These are checked again before each is saved.
- Only instructors set standards, take in and move jobs, correct and replace joints, and judge work.
  Nobody judges their own.
- Test pieces, welds, verdicts and movements are never backdated, removed or rewritten.
- A qualification comes only from a passed test piece, with just the range that its standard gives,
  and a passed piece always gives one. A standard covers its own piece, and takes none once retired.
- A passed piece replaces that student's other qualifications under its standard, and nothing else
  replaces one. A replaced one stays so, whatever the clock says.
- A corrected joint stays in its job, and within the range of its claim and of each of its welds. A
  withdrawn one isn't corrected.
- A joint is replaced only once it has a weld and each of its welds has a verdict. It's withdrawn
  just as it was, and the new one is open in the same job. A welded joint stays welded until its
  weld fails or it's replaced.
- A joint is claimed or welded only under one current qualification of that student's, which covers
  all of its processes, positions and thicknesses. It becomes welded only by a new weld of its own.
- Nobody takes over a claim that still stands, and only its student or an instructor releases it.
- A finished weld renews the qualification that it was made under, and nothing else renews one. No
  change brings its lapse forward, or makes it current again once it has ended.
- Each failed weld counts against its own qualification alone, and the second suspends it. Its joint
  is open again.
- Only a verdict moves the sampling level. A failure brings the highest rate, and that eases one
  level at a time, after a full run of passes. After a failure, a pass counts just if its weld was
  finished since the latest failure. For a weld that the first release saved, which came first is
  only tested.
- Each failure orders exactly the set number of extras. Each is called in from that student's welds
  in the workshop that had been neither called in nor inspected, or stays owed only while there's no
  such weld.
- A new weld that redoes a failed weld or a replaced joint is called in as rework, and doesn't use
  up an extra. Any other is called in as an extra if one is owed.
- A weld that an instructor or a head finishes is called in, and stays so until it has a verdict.
- A revocation leaves every weld under that qualification inspected or waiting to be, and no other
  weld is called in as `revoked`.
- A failure that leaves a qualification suspended leaves each of its welds in the workshop inspected
  or waiting to be. So does a return, for those that come back. A weld is called in as `suspended`
  only in the workshop, under a suspended qualification, and once its student owes no extras.
- A job leaves only when it's ready, and nobody claims or welds a joint of it while it's away. Its
  handovers and returns alternate, and its welds go and come back with it.

**Of all the stored data** (src/soundness.stet), if it began empty and only this release has changed
it.
- A joint that reads `welded` has a weld of its own that hasn't failed.
- No joint is withdrawn or replaced while a weld of it has no verdict. So a job that's ready has no
  weld that's called in and unjudged, and none that an instructor finished leaves uninspected.
- No weld or claim is outside its qualification's range, and nobody has qualified themselves.
- No qualification with two failed welds is current. A weld that was made before a failure is never
  recorded as made after it.
- A student who owes an extra has no weld in the workshop that could be taken for it.
- No joint of a job that's away is claimed, and a weld is marked as away just when its job is.

Some other rules here rest on those facts, so they aren't proved for data from an earlier release:
that an extra stays owed only while no weld can be taken, that a ready job has no failed joint, that
a job's welds go with it and nobody works on it while it's away, and that a label can be corrected.

**Of the functions that the routes call.** That a route passes them the request, and sends their
answer, is only tested.
- A claim is accepted just when the joint is free and in the workshop, and the student is cleared
  for it. A valid weld, verdict or test piece is accepted too, and a verdict or a piece is stored
  with the result that the instructor gave.
- An instructor's job is accepted, and has an open joint with each label and features that they
  gave. That it has just as many joints as they gave, even if two are alike, is only tested, and so
  are its title and customer.
- A standard is stored as the instructor gave it.
- An instructor's correction is accepted just when the joint isn't withdrawn, and the new features
  are within the range of each of its welds and of any claim that still stands. So one of the label
  alone is accepted unless the joint is withdrawn, and sending what it has changes nothing.
- A correction is stored as it was given, and changes no label or features that it didn't send, and
  no other joint or record. The joint keeps its stage, except that a claim which had already ended
  may be released. A refused one changes nothing.
- An instructor's replacement is accepted just when the joint isn't withdrawn, has a weld, and has
  none without a verdict. It withdraws that joint, adds an open one to its job with the label and
  features that they gave, and changes nothing else. The job is then not ready. That the new joint
  is listed last is only tested.
- Releasing a leaver's claims opens each joint that they had claimed, and changes nothing else. That
  marking them as `left` does this, and that no other change of role does, is only tested.
- A joint is offered and claimed under the student's covering qualification that lapses first.
- A board has every joint that the student could claim and no other, in order of when the offered
  qualification lapses. Its pages, its order within a tie, and that it has no joint twice are only
  tested.
- An instructor can revoke any qualification, which ends that one and no other. Even if it was
  already revoked, each of its welds is then inspected or waiting to be.
- After a passed piece, the new qualification is the student's only current one under its standard.
- Each new weld gets one random number from 0 to 99, and is called in if that's under its
  qualification's sampling percentage. It's called in as `instructor` only if it isn't, and its
  welder is an instructor or a head.
- A job isn't called ready while a joint that's still wanted is unwelded, has failed or waits for
  inspection. Its status is the first that applies, in the order given above.
- An instructor's handover is accepted just when the job's status is `ready`, and a return just when
  it's away. Each is stored with their note.

**Of what a student is shown** (src/privacy.stet, and the claims on each list).
- A student's lists of test pieces, qualifications, claims and welds are made only for that student
  or an instructor. Every item in them, and `extras_owed`, is that student's own.
- No such item, and no offer on the board, shows anything from another student's record, a job's
  `customer` or its `movements`.

That a weld doesn't say whether its job is away is only tested, and a student's own record can still
give hints. `rework` means that an earlier weld failed or a joint was replaced, and a weld that
isn't called in while they owe an extra must be away. The proofs also leave out refusals, the
board's total, a list's order and cursors, timing, and any route that's added later.

### What's only tested
- That no refusal, total, order or cursor gives away another student's record. Scenes are played
  twice with one secret changed, and every route has to answer an outsider the same. Timing isn't
  tested, and a joint's return to the board is a known hint (NOTES.md).
- Who may call each route, who may appoint an instructor, that the newest head can shut out anyone
  else, and that a session which has logged out or a person who has left is shut out.
- Which of a student's welds are picked as extras, at a failure or a return, and that a valid
  release, withdrawal or retirement is accepted.
- That a retest calls in no welds, and what becomes of data that earlier releases saved. The tests
  make such rows by hand.
- What replies and reports say, which jobs and inspections are listed, and who is listed as cleared
  for a joint.
- The example, and the steps to take and restore a backup, which test/readme.sh reads from this page
  and runs.

The tests break each rule on purpose, and compare random terms of work with a plain model, under
standards that differ in range, lapse time and sampling. They also have simultaneous requests,
crashes and disk faults. The built server is tried with a board of nearly 10,000 joints, a
revocation and a suspension that each call in some 1,500 to 2,000 welds, a leaver with 5,600 claims,
and the handover, correction, replacement and return of a job with 200 joints.
