// How far a job has got. This is worked out from its movements, joints and welds, and isn't saved.
import ./soundness { is_sound }
import ./state { Joint, State }

pub type Status = handed_over | recalled | in_progress | awaiting_inspection | ready

pub fn status(state: State, job: Str) -> Status {
  claim result == match (state.has_gone(job), has_work(state, job), has_waiting(state, job)) {
    (true, false, false) => Status.handed_over
    (true, _, _) => :recalled
    (false, true, _) => :in_progress
    (false, false, true) => :awaiting_inspection
    (false, false, false) => :ready
  }

  if not state.is_away(job) { return work_status(state, job) }
  if is_ready(state, job) { :handed_over } else { :recalled }
}

// What its status would be in the workshop.
fn work_status(state: State, job: Str) -> Status {
  claim result
    == if has_work(state, job) {
      Status.in_progress
    } else if has_waiting(state, job) {
      :awaiting_inspection
    } else {
      :ready
    }

  var is_waiting = false
  for row in state.joints.all_with_key(it => it.job, job) {
    invariant every id: Text {
      if state.joints.row(id) is some(joint)
          and joint.job == job
          and not _rest.rows_left().has(id) {
        joint.stage is :welded(_) | :withdrawn and (is_waiting or not waits(state, joint))
      }
    }

    invariant if is_waiting { has_waiting(state, job) }

    match row.value().stage {
      :open | :claimed(_) => return :in_progress
      :welded(weld) => if state.weld(weld).is_waiting() { is_waiting = true }
      :withdrawn => {}
    }
  }

  if is_waiting { :awaiting_inspection } else { :ready }
}

pub fn is_ready(state: State, job: Str) -> Bool {
  claim result == not (has_work(state, job) or has_waiting(state, job))

  // A job is never called ready with a joint that's unwelded, has failed or waits for inspection.
  claim if result and is_sound(state) {
    every id: Text {
      if state.joints.row(id) is some(joint)
          and joint.job == job
          and joint.stage is not :withdrawn {
        joint.stage is :welded(weld_id)
          and state.welds.row(weld_id) is some(weld)
          and weld.joint == id
          and if weld.verdict is some(verdict) {
            verdict.outcome is :passed
          } else {
            weld.called_for is none
          }
      }
    }
  }

  // Nor with a weld that was called in and never judged, even on a joint that's no longer wanted.
  claim if result and is_sound(state) {
    every id: Text {
      if state.is_weld_of(id, job) and state.welds.row(id) is some(weld) {
        weld.called_for is none or weld.verdict is not none
      }
    }
  }

  work_status(state, job) is :ready
}

spec fn has_work(state: State, job: Str) -> Bool {
  any id: Text {
    state.joints.row(id) is some(joint) and joint.job == job and joint.stage is :open | :claimed(_)
  }
}

spec fn has_waiting(state: State, job: Str) -> Bool {
  any id: Text {
    state.joints.row(id) is some(joint) and joint.job == job and waits(state, joint)
  }
}

spec fn waits(state: State, joint: Joint) -> Bool {
  joint.stage is :welded(id)
    and state.welds.row(id) is some(weld)
    and weld.called_for is not none
    and weld.verdict is none
}
