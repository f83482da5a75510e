// The extra inspections that a failure orders. Each is owed by its student until a weld of theirs
// is called in for it.
import ./sampling { Count }
import ./state { Claim, State, Weld }

// Calls in welds in the workshop for as many as it can. `made` is the failed weld's claim.
pub fn order(edit state: State, made: Claim, count: Count) {
  claim only_calls_in(old state, state)
  claim state.extras_owed.differs_only_at(old state.extras_owed, made.student)
  claim if state.owed_by(made.student) > 0 { has_none_to_call(state, made.student) }

  state.extras_owed.put(made.student, state.owed_by(made.student) + count)
  while state.owed_by(made.student) > 0 {
    invariant only_calls_in(old state, state)

    id = next_to_call(state, made) else break
    weld = state.weld(id)
    if weld.made.student != made.student or not weld.is_unchecked_here() {
      panic("the index has only this student's unchecked welds in the workshop")
    }

    state.welds.put(id, Weld { ..weld, called_for: :extra })
    state.extras_owed.put(made.student, state.owed_by(made.student) - 1)
  }
}

// The newest welds under the same qualification are the likeliest to share the fault.
fn next_to_call(state: State, made: Claim) -> Text? {
  claim if result is none { has_none_to_call(state, made.student) }

  same_skill = state.welds.all_with_key(it => it.unchecked_here_under, made.qualification_key())
  any_skill = state.welds.all_with_key(it => it.unchecked_here_by, made.student)
  same_skill.reversed().limit(1).keys().first() else any_skill.reversed().limit(1).keys().first()
}

// For a new weld that isn't rework, or an unchecked weld as it comes back. Returns true if it
// has to be called in as an extra.
pub fn settle_one(edit state: State, student: Str) -> Bool {
  owed = state.owed_by(student)
  if owed == 0 { return false }
  state.extras_owed.put(student, owed - 1)
  true
}

spec fn only_calls_in(before: State, after: State) -> Bool {
  every id: Text {
    after.welds.row(id) == before.welds.row(id)
      or (before.welds.row(id) is some(weld)
        and weld.is_unchecked_here()
        and after.welds.row(id) == Weld { ..weld, called_for: :extra })
  }
}

spec fn has_none_to_call(state: State, student: Str) -> Bool {
  every id: Text {
    if state.welds.row(id) is some(weld) and weld.made.student == student {
      not weld.is_unchecked_here()
    }
  }
}
