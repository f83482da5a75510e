// What has been recorded stays as it is.
import server/saved_state { Tx }
import ../state { Joint, Standard, State, Weld }

pub inline fn enforce(before: State, after: State, edit tx: Tx) {
  records_are_kept = tx.keeps_rule("records are kept", records_are_kept(before, after))
  proved require records_are_kept
}

// What has been recorded is never removed or rewritten. A joint's label and features are left to
// `corrections_stay_in_range`.
inline fn records_are_kept(before: State, after: State) -> Bool {
  after.standards.all_changes(before.standards, (_, was, now) => {
    earlier = was else return true
    now == Standard { ..earlier, is_retired: true }
  })
    and after.test_pieces.all_old_rows(before.test_pieces, _ => false)
    and after.qualifications.all_changes(before.qualifications, (_, was, now) => {
      earlier = was else return true
      later = now else return false
      later.range == earlier.range
        and later.lapse_days == earlier.lapse_days
        and later.inspection == earlier.inspection
        and (earlier.revoked_at is none or later.revoked_at == earlier.revoked_at)
        and (later.is_replaced or not earlier.is_replaced)
    })
    and after.welds.all_changes(before.welds, (_, was, now) => {
      earlier = was else return true
      weld = now else return false
      moved = Weld { ..earlier, is_away: weld.is_away }
      if earlier.verdict is not none { return weld == moved }
      (earlier.called_for is none or weld.called_for == earlier.called_for)
        and weld == Weld { ..moved, called_for: weld.called_for, verdict: weld.verdict }
    })
    and after.jobs.all_old_rows(before.jobs, _ => false)
    and after.movements.all_old_rows(before.movements, _ => false)
    and after.joints.all_changes(before.joints, (_, was, now) => {
      earlier = was else return true
      joint = now else return false
      joint == Joint { ..earlier, label: joint.label, features: joint.features, stage: joint.stage }
    })
}
