// Who may claim a joint, and weld it.
import server/saved_state { Tx }
import ../access
import ../state { State }
import ./changes { any_change }

pub inline fn enforce(before: State, after: State, edit tx: Tx) {
  claims_are_cleared = tx.keeps_rule("claims are cleared", claims_are_cleared(before, after, tx))
  proved require claims_are_cleared

  claims_are_respected =
    tx.keeps_rule("claims are respected", claims_are_respected(before, after, tx))
  proved require claims_are_respected

  welds_are_cleared = tx.keeps_rule("welds are cleared", welds_are_cleared(before, after, tx))
  proved require welds_are_cleared

  welded_joints_have_welds =
    tx.keeps_rule("welded joints have welds", welded_joints_have_welds(before, after))
  proved require welded_joints_have_welds
}

// A student claims only for themselves, under one current qualification that covers the whole
// joint.
inline fn claims_are_cleared(before: State, after: State, tx: Tx) -> Bool {
  after.joints.all_changes(before.joints, (_, was, now) => {
    joint = now else return true
    :claimed(made) = joint.stage else return true
    if was?.stage == joint.stage { return true }
    qualification = before.qualifications.get(made.qualification_key()) else return false
    made.student == tx.user_id
      and made.claimed_at == tx.now
      and qualification.clears(joint.features, tx.now)
  })
}

// A joint is claimed only from the board. While a claim lasts, only its student or an instructor
// can end it. A welded joint stays so until its weld fails or the joint is replaced.
inline fn claims_are_respected(before: State, after: State, tx: Tx) -> Bool {
  after.joints.all_changes(before.joints, (joint_id, was, now) => {
    earlier = was else return true
    joint = now else return false
    if joint.stage == earlier.stage { return true }
    match (earlier.stage, joint.stage) {
      (:open, _) => true
      (:claimed(made), :claimed(_)) => {
        before.qualifications.get(made.qualification_key()) is some(qualification)
          and qualification.status(tx.now) is not :current
      }
      (:claimed(made), _) => made.student == tx.user_id or access.is_instructor(tx.role)
      (:welded(id), _) => {
        (after.welds.get(id) is some(weld) and weld.has_failed())
          or has_new_replacement(before, after, joint_id)
      }
      (:withdrawn, _) => false
    }
  })
}

inline fn has_new_replacement(before: State, after: State, joint: Text) -> Bool {
  any_change(before.joints, after.joints, (_, was, now) => was is none and now?.replaces == joint)
}

// A weld is finished by its joint's claimant, while the claim's qualification still clears them.
inline fn welds_are_cleared(before: State, after: State, tx: Tx) -> Bool {
  after.welds.all_changes(before.welds, (id, was, now) => {
    if was is not none { return true }
    weld = now else return true
    joint = before.joints.get(weld.joint) else return false
    qualification = before.qualifications.get(weld.made.qualification_key()) else return false
    weld.made.student == tx.user_id
      and joint.stage == :claimed(weld.made)
      and after.joints.get(weld.joint)?.stage == some(:welded(id))
      and qualification.clears(joint.features, tx.now)
      and weld.finished_at == tx.now
      and weld.qualified_until == qualification.lapses_at()
      and weld.failures_before == qualification.results.failures
  })
}

// A joint becomes welded only by a new weld of that joint, which `welds_are_cleared` then tests.
inline fn welded_joints_have_welds(before: State, after: State) -> Bool {
  after.joints.all_changes(before.joints, (id, was, now) => {
    joint = now else return true
    :welded(weld_id) = joint.stage else return true
    if was?.stage == joint.stage { return true }
    weld = after.welds.get(weld_id) else return false
    weld.joint == id and not before.welds.has(weld_id)
  })
}
