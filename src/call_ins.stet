// How a weld comes to be called in for inspection. That happens as it's finished, when another of
// its student's fails, when its qualification is revoked, or as its job returns, and the four `pub`
// functions here are in that order.
import server/saved_state { Tx }
import ./access
import ./edits { edits_just }
import ./qualifications { Qualification }
import ./sampling { Count, Roll }
import ./state { Claim, Joint, Reason, State, Weld }

// Why the weld that the caller is finishing is called in, if it is. It may use up an extra.
pub fn reason_for_new_weld(
  edit state: State,
  tx: Tx,
  joint_id: Str,
  joint: Joint,
  qualification: Qualification,
  roll: Roll,
) -> Reason? {
  if joint.replaces is not none or state.welds.count_by(it => it.joint, joint_id) > 0 {
    return :rework
  }

  if settle_extra(edit state, tx.user_id) { return :extra }
  if qualification.inspection.samples(qualification.results.level, roll) { return :sample }
  if access.is_instructor_now(tx) { :instructor } else { none }
}

// `made` is the failed weld's claim, and `qualification` already has this failure against it.
pub fn after_failure(edit state: State, made: Claim, qualification: Qualification) {
  order_extras(edit state, made, qualification.inspection.extras_after_failure)
  if qualification.is_suspended() { after_suspension(edit state, made.qualification_key()) }
}

// Calls in what the extras have left unchecked in the workshop.
fn after_suspension(edit state: State, qualification: (Text, Text)) {
  claim edits_just(
    old state.welds,
    state.welds,
    (_, weld) => weld.is_unchecked_here() and weld.made.qualification_key() == qualification,
    weld => Weld { ..weld, called_for: :suspended },
  )

  unchecked = state.welds.all_with_key(it => it.unchecked_here_under, qualification).keys()
  call_in(edit state, unchecked, :suspended)
}

// Unlike a suspension, this calls in the welds that are away too, which recalls their jobs.
pub fn after_revocation(edit state: State, qualification: (Text, Text)) {
  unchecked = state.welds.all_with_key(it => it.unchecked_under, qualification).keys()
  call_in(edit state, unchecked, :revoked)
}

// Marks a returning job's welds as back in the workshop, newest first, and catches up with any
// extras and suspensions that passed them by while it was away.
pub fn bring_back(edit state: State, job: Str) {
  claim every id: Text {
    is_back_if(old state, state, id, (old state).is_weld_of(id, job))
  }

  claim owes_no_more(old state, state)

  ids = state.welds_of(job).reversed()
  for done, id in ids {
    invariant every other: Text { is_back_if(old state, state, other, ids[..done].has(other)) }
    invariant owes_no_more(old state, state)

    var weld = state.weld(id)
    weld.is_away = false
    if weld.is_unchecked() {
      if settle_extra(edit state, weld.made.student) {
        weld.called_for = :extra
      } else if state.qualification(weld.made).is_suspended() {
        weld.called_for = :suspended
      }
    }

    state.welds.put(id, weld)
  }
}

// A weld that comes back unchecked is an extra, or else none is owed and it's called in just if its
// qualification is suspended.
spec fn is_back_if(before: State, after: State, id: Text, is_due: Bool) -> Bool {
  if not is_due { return after.welds.row(id) == before.welds.row(id) }
  before.welds.row(id) is some(was)
    and after.welds.row(id) is some(weld)
    and weld == Weld { ..was, is_away: false, called_for: weld.called_for }
    and if was.is_unchecked() {
      weld.called_for is some(:extra)
        or ((after.extras_owed.row(was.made.student) else 0) == 0
          and before.qualifications.row(was.made.qualification_key()) is some(held)
          and if held.results.failures >= 2 {
            weld.called_for is some(:suspended)
          } else {
            weld.called_for is none
          })
    } else {
      weld.called_for == was.called_for
    }
}

spec fn owes_no_more(before: State, after: State) -> Bool {
  every student: Text {
    (after.extras_owed.row(student) else 0) <= (before.extras_owed.row(student) else 0)
  }
}

fn call_in(edit state: State, ids: [Text], reason: Reason) {
  claim edits_just(
    old state.welds,
    state.welds,
    (id, _) => ids.has(id),
    weld => Weld { ..weld, called_for: reason },
  )

  for done, id in ids {
    invariant edits_just(
      old state.welds,
      state.welds,
      (other, _) => ids[..done].has(other),
      weld => Weld { ..weld, called_for: reason },
    )

    weld = state.weld(id)
    if not weld.is_unchecked() { panic("the index has only unchecked welds") }
    state.welds.put(id, Weld { ..weld, called_for: reason })
  }
}

// Each extra is owed by its student until a weld of theirs is called in for it. This calls in welds
// in the workshop for as many as it can.
fn order_extras(edit state: State, made: Claim, count: Count) {
  claim only_calls_in(old state, state)
  claim state.extras_owed.differs_only_at(old state.extras_owed, made.student)
  claim if state.owed_by(made.student) > 0 { has_none_to_call(state, made.student) }

  state.extras_owed.put(made.student, state.owed_by(made.student) + count)
  while state.owed_by(made.student) > 0 {
    invariant only_calls_in(old state, state)

    id = next_to_call(state, made) else break
    weld = state.weld(id)
    if weld.made.student != made.student or not weld.is_unchecked_here() {
      panic("the index has only this student's unchecked welds in the workshop")
    }

    state.welds.put(id, Weld { ..weld, called_for: :extra })
    state.extras_owed.put(made.student, state.owed_by(made.student) - 1)
  }
}

// The newest welds under the same qualification are the likeliest to share the fault.
fn next_to_call(state: State, made: Claim) -> Text? {
  claim if result is none { has_none_to_call(state, made.student) }

  same_skill = state.welds.all_with_key(it => it.unchecked_here_under, made.qualification_key())
  any_skill = state.welds.all_with_key(it => it.unchecked_here_by, made.student)
  same_skill.reversed().limit(1).keys().first() else any_skill.reversed().limit(1).keys().first()
}

spec fn only_calls_in(before: State, after: State) -> Bool {
  every id: Text {
    after.welds.row(id) == before.welds.row(id)
      or (before.welds.row(id) is some(weld)
        and weld.is_unchecked_here()
        and after.welds.row(id) == Weld { ..weld, called_for: :extra })
  }
}

spec fn has_none_to_call(state: State, student: Str) -> Bool {
  every id: Text {
    if state.welds.row(id) is some(weld) and weld.made.student == student {
      not weld.is_unchecked_here()
    }
  }
}

// Takes one off the extras that the student owes. Returns false if they owe none.
fn settle_extra(edit state: State, student: Str) -> Bool {
  owed = state.owed_by(student)
  if owed == 0 { return false }
  state.extras_owed.put(student, owed - 1)
  true
}
