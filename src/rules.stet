// How the stored data may change. `State.rules` holds every change to each of these.
import server/saved_state { Tx }
import ./access
import ./progress
import ./rules/roles
import ./rules/records
import ./rules/test_pieces
import ./rules/joints
import ./rules/work
import ./rules/lapses
import ./rules/verdicts
import ./rules/extras
import ./soundness { is_sound }
import ./state { State }

pub inline fn enforce(before: State, after: State, edit tx: Tx) {
  // A new table won't compile until it's listed here.
  State {
    standards: _,
    test_pieces: _,
    qualifications: _,
    jobs: _,
    movements: _,
    joints: _,
    welds: _,
    extras_owed: _,
  } = after

  roles.enforce(before, after, edit tx)
  records.enforce(before, after, edit tx)
  test_pieces.enforce(before, after, edit tx)
  joints.enforce(before, after, edit tx)
  work.enforce(before, after, edit tx)
  lapses.enforce(before, after, edit tx)
  verdicts.enforce(before, after, edit tx)
  extras.enforce(before, after, edit tx)

  new_welds_are_called_in =
    tx.keeps_rule("new welds are called in", new_welds_are_called_in(before, after))
  proved require new_welds_are_called_in

  instructors_are_inspected =
    tx.keeps_rule("instructors are inspected", instructors_are_inspected(before, after, tx))
  proved require instructors_are_inspected

  revocations_call_in_welds =
    tx.keeps_rule("revocations call in welds", revocations_call_in_welds(before, after))
  proved require revocations_call_in_welds

  suspensions_call_in_welds =
    tx.keeps_rule("suspensions call in welds", suspensions_call_in_welds(before, after))
  proved require suspensions_call_in_welds

  movements_are_in_order =
    tx.keeps_rule("movements are in order", movements_are_in_order(before, after, tx))
  proved require movements_are_in_order

  jobs_leave_ready = tx.keeps_rule("jobs leave ready", jobs_leave_ready(before, after))
  proved require jobs_leave_ready

  // The proofs of these need to know about rows that the change doesn't touch.
  no_work_while_away = no_work_while_away(before, after)
  tx.guard_rule("no work while away", no_work_while_away)

  welds_go_with_jobs = welds_go_with_jobs(before, after)
  tx.guard_rule("welds go with their jobs", welds_go_with_jobs)

  // Only the tests that break a rule on purpose skip these. package.stet lets no route do so.
  if not tx.skips_proof {
    proved require if is_sound(before) { no_work_while_away }
    proved require if is_sound(before) { welds_go_with_jobs }
  }
}

// A new weld is rework if it redoes a failed weld or a replaced joint, and otherwise an extra if
// one is owed. So by `extras_add_up`, rework leaves what's owed as it was.
pub inline fn new_welds_are_called_in(before: State, after: State) -> Bool {
  after.welds.all_changes(before.welds, (_, was, now) => {
    if was is not none { return true }
    weld = now else return true
    if before.welds.count_by(it => it.joint, weld.joint) > 0
        or before.joints.get(weld.joint)?.replaces is not none {
      return weld.called_for is some(:rework)
    }

    before.owed_by(weld.made.student) == 0 or weld.called_for is some(:extra)
  })
}

// An instructor can correct a joint and hand over its job, so a colleague has to see each of their
// welds. By `records_are_kept` it stays called in, and by `jobs_leave_ready` it's judged before it
// goes home.
pub inline fn instructors_are_inspected(before: State, after: State, tx: Tx) -> Bool {
  after.welds.all_changes(before.welds, (_, was, now) => {
    weld = now else return true
    was is not none or not access.is_instructor_now(tx) or weld.is_waiting()
  })
}

// A revocation leaves each weld under that qualification inspected or waiting to be, and no other
// weld is called in for it.
pub inline fn revocations_call_in_welds(before: State, after: State) -> Bool {
  after.qualifications.all_changes(before.qualifications, (key, was, now) => {
    was is none or was?.revoked_at == now?.revoked_at or has_none_unchecked(after, key)
  })
    and after.welds.all_changes(before.welds, (_, was, now) => {
      weld = now else return true
      weld.called_for is not some(:revoked)
        or was?.called_for is some(:revoked)
        or after.qualifications.get(weld.made.qualification_key())?.revoked_at is not none
    })
}

// A failure that leaves a qualification suspended leaves each of its welds in the workshop
// inspected or waiting to be. So does a return, for those that come back. No other weld is called
// in for it.
pub inline fn suspensions_call_in_welds(before: State, after: State) -> Bool {
  after.qualifications.all_changes(before.qualifications, (key, was, now) => {
    later = now else return true
    was?.results.failures == later.results.failures
      or not later.is_suspended()
      or has_none_unchecked_here(after, key)
  })
    and after.welds.all_changes(before.welds, (_, was, now) => {
      weld = now else return true
      qualification = after.qualifications.get(weld.made.qualification_key())
      is_suspended = qualification is some(held) and held.is_suspended()
      if was?.is_away == true and weld.is_unchecked_here() { return not is_suspended }
      if weld.called_for is not some(:suspended) or was?.called_for is some(:suspended) {
        return true
      }

      // Any extras that its student owes come first.
      is_suspended and not weld.is_away and after.owed_by(weld.made.student) == 0
    })
}

fn has_none_unchecked(state: State, qualification: (Text, Text)) -> Bool {
  claim result == every id: Text {
    if state.welds.row(id) is some(weld) and weld.made.qualification_key() == qualification {
      not weld.is_unchecked()
    }
  }

  state.welds.all_with_key(it => it.unchecked_under, qualification).keys().is_empty()
}

fn has_none_unchecked_here(state: State, qualification: (Text, Text)) -> Bool {
  claim result == every id: Text {
    if state.welds.row(id) is some(weld) and weld.made.qualification_key() == qualification {
      weld.is_away or not weld.is_unchecked()
    }
  }

  state.welds.all_with_key(it => it.unchecked_here_under, qualification).keys().is_empty()
}

// A movement is recorded as of now, as its job's next. It's a return just if the job was away.
pub inline fn movements_are_in_order(before: State, after: State, tx: Tx) -> Bool {
  after.movements.all_changes(before.movements, ((job, number), _, now) => {
    movement = now else return true
    before.jobs.has(job)
      and number == before.movements.count_under(job)
      and movement.at == tx.now
      and (movement.kind is :comeback) == before.is_away(job)
  })
}

// A job is handed over only if it was ready.
pub inline fn jobs_leave_ready(before: State, after: State) -> Bool {
  after.movements.all_changes(before.movements, ((job, _), _, now) => {
    now?.kind is not some(:handover) or progress.is_ready(before, job)
  })
}

// Nobody claims or welds a joint of a job that's away.
pub inline fn no_work_while_away(before: State, after: State) -> Bool {
  after.joints.all_changes(before.joints, (_, was, now) => {
    joint = now else return true
    was?.stage == joint.stage or joint.stage is :open | :withdrawn or not after.is_away(joint.job)
  })
}

// A weld is marked as away just while its job is.
pub inline fn welds_go_with_jobs(before: State, after: State) -> Bool {
  after.movements.all_changes(before.movements, ((job, _), _, _) => {
    after.welds_of(job).all(id => after.welds.get(id)?.is_away == after.is_away(job))
  })
    and after.welds.all_changes(before.welds, (_, was, now) => {
      weld = now else return true
      if was?.is_away == weld.is_away { return true }
      after.joints.get(weld.joint) is some(joint) and weld.is_away == after.is_away(joint.job)
    })
}
