// How a joint that was taken in wrongly is put right.
import server/saved_state { Tx }
import ../state { Joint, State }
import ./changes { is_corrected }

pub inline fn enforce(before: State, after: State, edit tx: Tx) {
  corrections_stay_in_range =
    tx.keeps_rule("corrections stay in range", corrections_stay_in_range(before, after))
  proved require corrections_stay_in_range

  replacements_are_in_order =
    tx.keeps_rule("replacements are in order", replacements_are_in_order(before, after))
  proved require replacements_are_in_order
}

// A corrected joint is still wanted, and is within the range that it's claimed under and that each
// of its welds was made under.
inline fn corrections_stay_in_range(before: State, after: State) -> Bool {
  after.joints.all_changes(before.joints, (id, was, now) => {
    earlier = was else return true
    joint = now else return true
    if not is_corrected(earlier, joint) { return true }
    if joint.stage is :withdrawn { return false }
    if joint.stage is :claimed(made) and not after.is_in_range(made, joint.features) {
      return false
    }

    after.welds_allow(id, joint.features)
  })
}

// A replacement is an open joint of the same job. The one that it replaces was inspected and still
// wanted, and is withdrawn just as it was.
inline fn replacements_are_in_order(before: State, after: State) -> Bool {
  after.joints.all_changes(before.joints, (_, was, now) => {
    if was is not none { return true }
    joint = now else return true
    id = joint.replaces else return true
    replaced = before.joints.get(id) else return false
    joint.stage is :open
      and joint.job == replaced.job
      and replaced.stage is not :withdrawn
      and before.is_inspected(id)
      and after.joints.get(id) == Joint { ..replaced, stage: :withdrawn }
  })
}
