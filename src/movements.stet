// The routes by which instructors hand a job over to its customer, and take it back.
import error
import json { Json }
import server/http { Created, Reply, Request, Response, Staff }
import server/saved_state { Tx }
import server/verbs { Verbs }
import ./access
import ./extras
import ./jobs { job_view }
import ./progress
import ./state { database, Direction, Movement, Name, State, Weld }

pub fn add_routes(edit router: http.Router<Text>) {
  router.write("POST /jobs/:id/handover", create_handover)
  router.write("POST /jobs/:id/return", create_return)
}

pub fn hand_over(edit state: State, tx: Tx, job: Str, note: Name) {
  access.require_instructor(tx)
  _ = error.found(state.jobs.get(job))
  if state.is_away(job) {
    fail error.conflict("this job is already away", code: "away")
  }

  if not progress.is_ready(state, job) {
    fail error.conflict("this job has a joint to weld or to inspect", code: "not_ready")
  }

  record(edit state, tx, job, :handover, note)
  for id in state.welds_of(job) {
    state.welds.put(id, Weld { ..state.weld(id), is_away: true })
  }
}

pub fn take_back(edit state: State, tx: Tx, job: Str, note: Name) {
  access.require_instructor(tx)
  _ = error.found(state.jobs.get(job))
  if not state.is_away(job) {
    fail error.conflict("this job is in the workshop", code: "not_away")
  }

  record(edit state, tx, job, :comeback, note)
  for id in state.welds_of(job).reversed() { bring_back(edit state, id) }
}

// Catches up with any extras and suspension that passed the weld by while it was away.
fn bring_back(edit state: State, id: Str) {
  var weld = state.weld(id)
  weld.is_away = false
  if weld.is_unchecked() {
    if extras.settle_one(edit state, weld.made.student) {
      weld.called_for = :extra
    } else if state.qualification(weld.made).is_suspended() {
      weld.called_for = :suspended
    }
  }

  state.welds.put(id, weld)
}

fn record(edit state: State, tx: Tx, job: Str, kind: Direction, note: Name) {
  number = state.movements.count_under(job)
  state.movements.insert((job, number), Movement { kind, at: tx.now, instructor: tx.user_id, note })
}

data NewMovement is Json { note: Name }

fn create_handover(caller: Staff<Text>, request: Request, id: Str, new: NewMovement) -> Response {
  database.write(request, caller, (state, tx) => {
    hand_over(edit state, tx, id, new.note)
    Created(job_view(state, id, tx.now)).respond()
  })
}

fn create_return(caller: Staff<Text>, request: Request, id: Str, new: NewMovement) -> Response {
  database.write(request, caller, (state, tx) => {
    take_back(edit state, tx, id, new.note)
    Created(job_view(state, id, tx.now)).respond()
  })
}
