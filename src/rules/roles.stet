// What only an instructor may do.
import server/saved_state { Tx }
import ../access
import ../state { State }
import ./changes { is_corrected }

pub inline fn enforce(before: State, after: State, edit tx: Tx) {
  only_instructors_set_standards = tx.keeps_rule(
    "only instructors set standards",
    only_instructors_set_standards(before, after, tx),
  )
  proved require only_instructors_set_standards

  only_instructors_manage_jobs =
    tx.keeps_rule("only instructors manage jobs", only_instructors_manage_jobs(before, after, tx))
  proved require only_instructors_manage_jobs

  only_instructors_judge =
    tx.keeps_rule("only instructors judge", only_instructors_judge(before, after, tx))
  proved require only_instructors_judge
}

inline fn only_instructors_set_standards(before: State, after: State, tx: Tx) -> Bool {
  after.standards.all_changes(before.standards, (_, _, _) => access.is_instructor(tx.role))
}

// Only instructors take in and move jobs, and add, correct and withdraw their joints.
inline fn only_instructors_manage_jobs(before: State, after: State, tx: Tx) -> Bool {
  by_instructor = access.is_instructor(tx.role)
  after.jobs.all_changes(before.jobs, (_, _, _) => by_instructor)
    and after.movements.all_changes(before.movements, (_, _, now) => {
      movement = now else return true
      by_instructor and movement.instructor == tx.user_id
    })
    and after.joints.all_changes(before.joints, (_, was, now) => {
      if by_instructor { return true }
      earlier = was else return false
      joint = now else return true
      joint.stage is not :withdrawn and not is_corrected(earlier, joint)
    })
}

// Only instructors judge welds and test pieces, call a finished weld in, or revoke a qualification.
// Nobody judges their own work.
inline fn only_instructors_judge(before: State, after: State, tx: Tx) -> Bool {
  by_instructor = access.is_instructor(tx.role)
  after.welds.all_changes(before.welds, (_, was, now) => {
    weld = now else return true
    if was is not none and not by_instructor { return false }
    verdict = weld.verdict else return true
    was?.verdict == verdict
      or (by_instructor
        and weld.made.student != tx.user_id
        and verdict.inspector == tx.user_id
        and verdict.inspected_at == tx.now)
  })
    and after.qualifications.all_changes(before.qualifications, (_, was, now) => {
      by_instructor or (was?.results == now?.results and was?.revoked_at == now?.revoked_at)
    })
    and after.test_pieces.all_changes(before.test_pieces, ((student, _), _, piece) => {
      by_instructor and student != tx.user_id and piece?.examiner == tx.user_id
    })
}
