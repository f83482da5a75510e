// How a job, its joints and its movements are shown to instructors.
import error
import json { Json }
import ./progress { Status }
import ./ranges { Features }
import ./state { Direction, Job, Joint, State }

pub type JointStatus = open | claimed | welded | withdrawn

pub data JointView is Json { id: Text, label: Text, features: Features, status: JointStatus }

pub fn joint_view(state: State, id: Str, joint: Joint, now: Moment) -> JointView {
  status: JointStatus = match joint.stage {
    :open => :open
    :claimed(_) => if state.live_claim(joint, now) is none { :open } else { :claimed }
    :welded(_) => :welded
    :withdrawn => :withdrawn
  }

  JointView { id, label: joint.label, features: joint.features, status }
}

pub data MovementView { kind: Direction, at: Moment, instructor: Text, note: Text }

pub fn movement_views(state: State, job: Str) -> List<MovementView> {
  state.movements.all().under(job).values().map(it => {
    MovementView { kind: it.kind, at: it.at, instructor: it.instructor, note: it.note }
  })
}

pub data JobView is Json {
  id: Text,
  title: Text,
  customer: Text,
  taken_in_at: Moment,
  status: Status,
  joints: List<JointView>,
  movements: List<MovementView>,
}

pub fn job_view(state: State, id: Str, now: Moment) -> JobView {
  Job { title, customer, taken_in_at } = error.found(state.jobs.get(id))
  joints = state.joints
    .all_with_key(it => it.job, id)
    .map(row => joint_view(state, row.key(), row.value(), now))
  JobView {
    id,
    title,
    customer,
    taken_in_at,
    status: progress.status(state, id),
    joints,
    movements: movement_views(state, id),
  }
}
