// The extra inspections that a failure orders.
import server/saved_state { Tx }
import ../soundness { is_sound }
import ../state { State }
import ./changes { new_verdict }

pub inline fn enforce(before: State, after: State, edit tx: Tx) {
  failures_order_extras =
    tx.keeps_rule("failures order extras", failures_order_extras(before, after))
  proved require failures_order_extras

  extras_add_up = tx.keeps_rule("extras add up", extras_add_up(before, after))
  proved require extras_add_up

  extras_are_still_to_inspect =
    tx.keeps_rule("extras are still to be inspected", extras_are_still_to_inspect(before, after))
  proved require extras_are_still_to_inspect

  extras_are_not_put_off = extras_are_not_put_off(before, after)
  tx.guard_rule("extras aren't put off", extras_are_not_put_off)

  // The proof of the last needs to know about rows that the change doesn't touch.
  if not tx.skips_proof {
    proved require if is_sound(before) { extras_are_not_put_off }
  }
}

// A failure orders the number of extras that's set for its qualification, and a pass orders none.
inline fn failures_order_extras(before: State, after: State) -> Bool {
  after.welds.all_changes(before.welds, (_, was, now) => {
    weld = now else return true
    verdict = new_verdict(was, weld) else return true
    qualification = before.qualifications.get(weld.made.qualification_key()) else return false
    verdict.extras_ordered
      == if verdict.outcome is :failed { qualification.inspection.extras_after_failure } else { 0 }
  })
}

// Each extra that's ordered is either called in from the same student's welds, or still owed.
inline fn extras_add_up(before: State, after: State) -> Bool {
  after.welds.totals_match(
    before.welds,
    key: weld => weld.made.student,
    amount: weld => {
      ordered = weld.verdict?.extras_ordered else 0
      if weld.called_for is some(:extra) { ordered - 1 } else { ordered }
    },
    totals: after.extras_owed,
    totals_before: before.extras_owed,
    total: owed => owed,
  )
}

// A weld has no verdict yet when it becomes an extra, so a failed one isn't one of its own. And
// it's in the workshop, where it can be inspected.
inline fn extras_are_still_to_inspect(before: State, after: State) -> Bool {
  after.welds.all_changes(before.welds, (_, was, now) => {
    weld = now else return true
    weld.called_for is not some(:extra)
      or was?.called_for is some(:extra)
      or (weld.verdict is none and not weld.is_away)
  })
}

// Extras stay owed only while the student has no weld in the workshop that could be called in.
inline fn extras_are_not_put_off(before: State, after: State) -> Bool {
  after.extras_owed.all_changes(
    before.extras_owed,
    (student, _, _) => is_up_to_date(after, student),
  )
    and after.welds.all_changes(before.welds, (_, _, now) => {
      weld = now else return true
      is_up_to_date(after, weld.made.student)
    })
}

fn is_up_to_date(state: State, student: Str) -> Bool {
  claim if is_sound(state) { result }

  state.owed_by(student) == 0 or state.welds.count_by(it => it.unchecked_here_by, student) == 0
}
