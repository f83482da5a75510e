// Which welds have to be called in for inspection. extras.stet accounts for the extras.
import server/saved_state { Tx }
import ../access
import ../state { State }

pub inline fn enforce(before: State, after: State, edit tx: Tx) {
  new_welds_are_called_in =
    tx.keeps_rule("new welds are called in", new_welds_are_called_in(before, after))
  proved require new_welds_are_called_in

  instructors_are_inspected =
    tx.keeps_rule("instructors are inspected", instructors_are_inspected(before, after, tx))
  proved require instructors_are_inspected

  revocations_call_in_welds =
    tx.keeps_rule("revocations call in welds", revocations_call_in_welds(before, after))
  proved require revocations_call_in_welds

  suspensions_call_in_welds =
    tx.keeps_rule("suspensions call in welds", suspensions_call_in_welds(before, after))
  proved require suspensions_call_in_welds
}

// A new weld is rework if it redoes a failed weld or a replaced joint, and otherwise an extra if
// one is owed. So by `extras_add_up`, rework leaves what's owed as it was.
inline fn new_welds_are_called_in(before: State, after: State) -> Bool {
  after.welds.all_changes(before.welds, (_, was, now) => {
    if was is not none { return true }
    weld = now else return true
    if before.welds.count_by(it => it.joint, weld.joint) > 0
        or before.joints.get(weld.joint)?.replaces is not none {
      return weld.called_for is some(:rework)
    }

    before.owed_by(weld.made.student) == 0 or weld.called_for is some(:extra)
  })
}

// An instructor can correct a joint and hand over its job, so a colleague has to see each of their
// welds. By `records_are_kept` it stays called in, and by `jobs_leave_ready` it's judged before it
// goes home.
inline fn instructors_are_inspected(before: State, after: State, tx: Tx) -> Bool {
  after.welds.all_changes(before.welds, (_, was, now) => {
    weld = now else return true
    was is not none or not access.is_instructor_now(tx) or weld.is_waiting()
  })
}

// A revocation leaves each weld under that qualification inspected or waiting to be, and no other
// weld is called in for it.
inline fn revocations_call_in_welds(before: State, after: State) -> Bool {
  after.qualifications.all_changes(before.qualifications, (key, was, now) => {
    was is none or was?.revoked_at == now?.revoked_at or has_none_unchecked(after, key, :anywhere)
  })
    and after.welds.all_changes(before.welds, (_, was, now) => {
      weld = now else return true
      weld.called_for is not some(:revoked)
        or was?.called_for is some(:revoked)
        or after.qualifications.get(weld.made.qualification_key())?.revoked_at is not none
    })
}

// A failure that leaves a qualification suspended leaves each of its welds in the workshop
// inspected or waiting to be. So does a return, for those that come back. No other weld is called
// in for it.
inline fn suspensions_call_in_welds(before: State, after: State) -> Bool {
  after.qualifications.all_changes(before.qualifications, (key, was, now) => {
    later = now else return true
    was?.results.failures == later.results.failures
      or not later.is_suspended()
      or has_none_unchecked(after, key, :in_workshop)
  })
    and after.welds.all_changes(before.welds, (_, was, now) => {
      weld = now else return true
      qualification = after.qualifications.get(weld.made.qualification_key())
      is_suspended = qualification is some(held) and held.is_suspended()
      if was?.is_away == true and weld.is_unchecked_here() { return not is_suspended }
      if weld.called_for is not some(:suspended) or was?.called_for is some(:suspended) {
        return true
      }

      // Any extras that its student owes come first.
      is_suspended and not weld.is_away and after.owed_by(weld.made.student) == 0
    })
}

type Place = anywhere | in_workshop

// The code that calls welds in reads these indexes too. It doesn't share this function, so that one
// slip can't change both.
fn has_none_unchecked(state: State, qualification: (Text, Text), place: Place) -> Bool {
  claim result == every id: Text {
    if state.welds.row(id) is some(weld) and weld.made.qualification_key() == qualification {
      not weld.is_unchecked() or (place is :in_workshop and weld.is_away)
    }
  }

  unchecked = match place {
    :anywhere => state.welds.all_with_key(it => it.unchecked_under, qualification).keys()
    :in_workshop => state.welds.all_with_key(it => it.unchecked_here_under, qualification).keys()
  }

  unchecked.is_empty()
}
