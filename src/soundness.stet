// What's true of all the stored data, whatever changes led to it. rules.stet says what one change
// may do, and these name the harm that must never come of any number of them. None of this runs.
import ./state { State }

pub spec fn is_sound(state: State) -> Bool {
  no_joint_rests_on_a_bad_weld(state)
    and no_weld_is_set_aside_unjudged(state)
    and no_weld_is_out_of_range(state)
    and no_claim_is_out_of_range(state)
    and nobody_qualifies_themselves(state)
    and no_failure_is_forgotten(state)
    and no_extra_is_put_off(state)
    and no_weld_follows_a_later_failure(state)
    and no_claim_is_away(state)
    and no_weld_is_parted_from_its_job(state)
}

pub proof fn new_state_is_sound() { claim is_sound(State {}) }

// A joint that counts as welded has a weld of its own that hasn't failed.
spec fn no_joint_rests_on_a_bad_weld(state: State) -> Bool {
  every id: Text {
    if state.joints.row(id) is some(joint) and joint.stage is :welded(weld_id) {
      state.welds.row(weld_id) is some(weld)
        and weld.joint == id
        and weld.verdict?.outcome is not some(:failed)
    }
  }
}

// A joint rests on its weld until that has a verdict. So withdrawing or replacing a joint never
// hides a weld that's still to be inspected.
spec fn no_weld_is_set_aside_unjudged(state: State) -> Bool {
  every id: Text {
    if state.welds.row(id) is some(weld) and weld.verdict is none {
      state.joints.row(weld.joint)?.stage == some(:welded(id))
    }
  }
}

// One qualification of the welder's covers the whole of each joint that they've welded.
spec fn no_weld_is_out_of_range(state: State) -> Bool {
  every id: Text {
    if state.welds.row(id) is some(weld) {
      state.joints.row(weld.joint) is some(joint)
        and state.qualifications.row((weld.made.student, weld.made.qualification)) is some(held)
        and held.range.covers(joint.features)
    }
  }
}

// No student holds a joint that's beyond the qualification that they claimed it under.
spec fn no_claim_is_out_of_range(state: State) -> Bool {
  every id: Text {
    if state.joints.row(id) is some(joint) and joint.stage is :claimed(made) {
      state.qualifications.row((made.student, made.qualification)) is some(held)
        and held.range.covers(joint.features)
    }
  }
}

// Behind each qualification is a test piece that someone else passed.
spec fn nobody_qualifies_themselves(state: State) -> Bool {
  every key: (Text, Text) {
    if state.qualifications.row(key) is not none {
      state.test_pieces.row(key) is some(piece)
        and piece.outcome is :passed
        and piece.examiner != key.0
    }
  }
}

spec fn has_failed_under(state: State, id: Text, key: (Text, Text)) -> Bool {
  state.welds.row(id) is some(weld)
    and weld.verdict?.outcome is some(:failed)
    and (weld.made.student, weld.made.qualification) == key
}

// A qualification with two failed welds has at least two failures against it, which suspends it.
spec fn no_failure_is_forgotten(state: State) -> Bool {
  every key: (Text, Text) {
    every first: Text {
      if has_failed_under(state, first, key) {
        state.qualifications.row(key) is some(held)
          and held.results.failures >= 1
          and every second: Text {
            if second != first and has_failed_under(state, second, key) {
              held.results.failures >= 2
            }
          }
      }
    }
  }
}

// A student who still owes an extra inspection has no weld in the workshop that was neither called
// in nor inspected.
spec fn no_extra_is_put_off(state: State) -> Bool {
  every id: Text {
    if state.welds.row(id) is some(weld)
        and weld.called_for is none
        and weld.verdict is none
        and not weld.is_away {
      (state.extras_owed.row(weld.made.student) else 0) == 0
    }
  }
}

// No weld has counted a failure that's still to come. So after the next one, none of these welds
// can ease its qualification's sampling.
spec fn no_weld_follows_a_later_failure(state: State) -> Bool {
  every id: Text {
    if state.welds.row(id) is some(weld) and weld.failures_before is some(count) {
      state.qualifications.row((weld.made.student, weld.made.qualification)) is some(held)
        and count <= held.results.failures
    }
  }
}

// No student holds a joint of a job that's away.
spec fn no_claim_is_away(state: State) -> Bool {
  every id: Text {
    if state.joints.row(id) is some(joint) and joint.stage is :claimed(_) {
      not state.has_gone(joint.job)
    }
  }
}

// The other claims and rules can take a weld's word for where it is.
spec fn no_weld_is_parted_from_its_job(state: State) -> Bool {
  every id: Text {
    if state.welds.row(id) is some(weld) and state.joints.row(weld.joint) is some(joint) {
      weld.is_away == state.has_gone(joint.job)
    }
  }
}
