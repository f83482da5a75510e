// How far a job has got. This is worked out from its movements, joints and welds, and isn't saved.
import ./soundness { is_sound }
import ./state { State }

pub type Status = handed_over | recalled | in_progress | awaiting_inspection | ready

pub fn status(state: State, job: Str) -> Status {
  if not state.is_away(job) { return work_status(state, job) }
  if is_ready(state, job) { :handed_over } else { :recalled }
}

// What its status would be in the workshop.
fn work_status(state: State, job: Str) -> Status {
  var is_waiting = false
  for row in state.joints.all_with_key(it => it.job, job) {
    match row.value().stage {
      :open | :claimed(_) => return :in_progress
      :welded(weld) => if state.weld(weld).is_waiting() { is_waiting = true }
      :withdrawn => {}
    }
  }

  if is_waiting { :awaiting_inspection } else { :ready }
}

pub fn is_ready(state: State, job: Str) -> Bool {
  // A job is never handed back with a joint that's unwelded, has failed or waits for inspection.
  claim if result and is_sound(state) {
    every id: Text {
      if state.joints.row(id) is some(joint)
          and joint.job == job
          and joint.stage is not :withdrawn {
        joint.stage is :welded(weld_id)
          and state.welds.row(weld_id) is some(weld)
          and weld.joint == id
          and if weld.verdict is some(verdict) {
            verdict.outcome is :passed
          } else {
            weld.called_for is none
          }
      }
    }
  }

  work_status(state, job) is :ready
}
