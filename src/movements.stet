// The routes by which instructors hand a job over to its customer, and take it back.
import error
import json { Json }
import server/http { Created, Reply, Request, Response, Staff }
import server/saved_state { Tx }
import server/verbs { Verbs }
import ./access
import ./call_ins
import ./edits { edits_just }
import ./job_views { job_view }
import ./progress
import ./state { database, Direction, Movement, Name, State, Weld }

pub fn add_routes(edit router: http.Router<Text>) {
  router.write("POST /jobs/:id/handover", create_handover)
  router.write("POST /jobs/:id/return", create_return)
}

pub fn hand_over(edit state: State, tx: Tx, job: Str, note: Name) {
  claim succeeds
    == (tx.role >= access.instructor
      and (old state).jobs.row(job) is not none
      and progress.status(old state, job) is :ready)
  claim if succeeds {
    state.has_gone(job) and is_noted(old state, state, job, note)
  }

  access.require_instructor(tx)
  _ = error.found(state.jobs.get(job))
  if state.is_away(job) {
    fail error.conflict("this job is already away", code: "away")
  }

  if not progress.is_ready(state, job) {
    fail error.conflict("this job has a joint to weld or to inspect", code: "not_ready")
  }

  record(edit state, tx, job, :handover, note)
  send_away(edit state, job)
}

fn send_away(edit state: State, job: Str) {
  claim edits_just(
    old state.welds,
    state.welds,
    (id, _) => (old state).is_weld_of(id, job),
    weld => Weld { ..weld, is_away: true },
  )

  ids = state.welds_of(job)
  for done, id in ids {
    invariant edits_just(
      old state.welds,
      state.welds,
      (other, _) => ids[..done].has(other),
      weld => Weld { ..weld, is_away: true },
    )

    weld = state.weld(id)
    state.welds.put(id, Weld { ..weld, is_away: true })
  }
}

pub fn take_back(edit state: State, tx: Tx, job: Str, note: Name) {
  claim succeeds
    == (tx.role >= access.instructor
      and (old state).jobs.row(job) is not none
      and (old state).has_gone(job))
  claim if succeeds {
    not state.has_gone(job) and is_noted(old state, state, job, note)
  }

  access.require_instructor(tx)
  _ = error.found(state.jobs.get(job))
  if not state.is_away(job) {
    fail error.conflict("this job is in the workshop", code: "not_away")
  }

  record(edit state, tx, job, :comeback, note)
  call_ins.bring_back(edit state, job)
}

fn record(edit state: State, tx: Tx, job: Str, kind: Direction, note: Name) {
  claim every other: Text {
    (state.has_gone(other) != (old state).has_gone(other)) == (other == job)
  }

  number = state.movements.count_under(job)
  state.movements.insert((job, number), Movement { kind, at: tx.now, instructor: tx.user_id, note })
}

spec fn is_noted(before: State, after: State, job: Str, note: Name) -> Bool {
  after.movements.row((job, before.movements.count_in(:under(job))))?.note == note
}

data NewMovement is Json { note: Name }

fn create_handover(caller: Staff<Text>, request: Request, id: Str, new: NewMovement) -> Response {
  database.write(request, caller, (state, tx) => {
    hand_over(edit state, tx, id, new.note)
    Created(job_view(state, id, tx.now)).respond()
  })
}

fn create_return(caller: Staff<Text>, request: Request, id: Str, new: NewMovement) -> Response {
  database.write(request, caller, (state, tx) => {
    take_back(edit state, tx, id, new.note)
    Created(job_view(state, id, tx.now)).respond()
  })
}
