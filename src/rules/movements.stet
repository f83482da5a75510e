// How a job leaves the workshop, and comes back.
import server/saved_state { Tx }
import ../progress
import ../soundness { is_sound }
import ../state { State }

pub inline fn enforce(before: State, after: State, edit tx: Tx) {
  movements_are_in_order =
    tx.keeps_rule("movements are in order", movements_are_in_order(before, after, tx))
  proved require movements_are_in_order

  jobs_leave_ready = tx.keeps_rule("jobs leave ready", jobs_leave_ready(before, after))
  proved require jobs_leave_ready

  no_work_while_away = no_work_while_away(before, after)
  tx.guard_rule("no work while away", no_work_while_away)

  welds_go_with_jobs = welds_go_with_jobs(before, after)
  tx.guard_rule("welds go with their jobs", welds_go_with_jobs)

  // The proofs of the last two need to know about rows that the change doesn't touch.
  if not tx.skips_proof {
    proved require if is_sound(before) { no_work_while_away }
    proved require if is_sound(before) { welds_go_with_jobs }
  }
}

// A movement is recorded as of now, as its job's next. It's a return just if the job was away.
inline fn movements_are_in_order(before: State, after: State, tx: Tx) -> Bool {
  after.movements.all_changes(before.movements, ((job, number), _, now) => {
    movement = now else return true
    before.jobs.has(job)
      and number == before.movements.count_under(job)
      and movement.at == tx.now
      and (movement.kind is :comeback) == before.is_away(job)
  })
}

// A job is handed over only if it was ready.
inline fn jobs_leave_ready(before: State, after: State) -> Bool {
  after.movements.all_changes(before.movements, ((job, _), _, now) => {
    now?.kind is not some(:handover) or progress.is_ready(before, job)
  })
}

// Nobody claims or welds a joint of a job that's away.
inline fn no_work_while_away(before: State, after: State) -> Bool {
  after.joints.all_changes(before.joints, (_, was, now) => {
    joint = now else return true
    was?.stage == joint.stage or joint.stage is :open | :withdrawn or not after.is_away(joint.job)
  })
}

// A weld is marked as away just while its job is.
inline fn welds_go_with_jobs(before: State, after: State) -> Bool {
  after.movements.all_changes(before.movements, ((job, _), _, _) => {
    after.welds_of(job).all(id => after.welds.get(id)?.is_away == after.is_away(job))
  })
    and after.welds.all_changes(before.welds, (_, was, now) => {
      weld = now else return true
      if was?.is_away == weld.is_away { return true }
      after.joints.get(weld.joint) is some(joint) and weld.is_away == after.is_away(joint.job)
    })
}
