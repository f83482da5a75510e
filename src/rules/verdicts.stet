// What a verdict does to its weld's qualification and joint.
import server/saved_state { Tx }
import ../state { State }
import ./changes { any_change, new_verdict }

pub inline fn enforce(before: State, after: State, edit tx: Tx) {
  failures_are_counted = tx.keeps_rule("failures are counted", failures_are_counted(before, after))
  proved require failures_are_counted

  verdicts_set_sampling =
    tx.keeps_rule("verdicts set sampling", verdicts_set_sampling(before, after))
  proved require verdicts_set_sampling

  failures_reopen_joints =
    tx.keeps_rule("failures reopen joints", failures_reopen_joints(before, after))
  proved require failures_reopen_joints
}

// Each failed weld counts once, against the qualification that it was made under and no other.
inline fn failures_are_counted(before: State, after: State) -> Bool {
  after.welds.totals_match(
    before.welds,
    key: weld => weld.made.qualification_key(),
    amount: weld => if weld.has_failed() { 1 } else { 0 },
    totals: after.qualifications,
    totals_before: before.qualifications,
    total: qualification => qualification.results.failures,
  )
}

// A verdict takes its qualification's sampling level one step, and nothing else moves that. But a
// pass of a weld from before the latest failure leaves it alone.
inline fn verdicts_set_sampling(before: State, after: State) -> Bool {
  after.welds.all_changes(before.welds, (id, was, now) => {
    weld = now else return true
    verdict = new_verdict(was, weld) else return true
    earlier = before.qualifications.get(weld.made.qualification_key()) else return false
    later = after.qualifications.get(weld.made.qualification_key()) else return false
    later.results == match verdict.outcome {
      :passed if before.follows_failures(id, weld, earlier.results.failures) =>
        earlier.results.after_pass(earlier.inspection)
      :passed => earlier.results
      :failed => earlier.results.after_failure()
    }
  })
    and after.qualifications.all_changes(before.qualifications, (key, was, now) => {
      earlier = was else return true
      later = now else return false

      // `failures_are_counted` asks for the verdict behind a new failure.
      later.results == earlier.results
        or later.results.failures > earlier.results.failures
        or has_new_verdict(before, after, key)
    })
}

inline fn has_new_verdict(before: State, after: State, qualification: (Text, Text)) -> Bool {
  any_change(before.welds, after.welds, (_, was, now) => {
    weld = now else return false
    new_verdict(was, weld) is not none and weld.made.qualification_key() == qualification
  })
}

// A weld that fails leaves its joint open again.
inline fn failures_reopen_joints(before: State, after: State) -> Bool {
  after.welds.all_changes(before.welds, (_, was, now) => {
    weld = now else return true
    new_verdict(was, weld)?.outcome is not some(:failed)
      or after.joints.get(weld.joint)?.stage is some(:open)
  })
}
