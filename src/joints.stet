// The routes by which instructors correct, replace or withdraw a joint.
import error
import json { Json }
import server/http { Created, Reply, Request, Response, Staff }
import server/saved_state { Tx }
import server/verbs { Verbs }
import ./access
import ./job_views { joint_view }
import ./jobs { NewJoint }
import ./progress
import ./ranges { Features }
import ./soundness { is_sound }
import ./state { Claim, database, Joint, Name, State }

pub fn add_routes(edit router: http.Router<Text>) {
  router.write("PUT /joints/:id", correct)
  router.write("POST /joints/:id/replacement", create_replacement)
  router.write("POST /joints/:id/withdrawal", withdraw)
}

pub data Correction is Json { label: Name?, features: Features? }
  where label is not none or features is not none, "needs a label or features"

// Mends the label or the features of a joint that was written down wrongly, or both.
pub fn correct_joint(edit state: State, tx: Tx, id: Str, new: Correction) {
  claim succeeds
    == (tx.role >= access.instructor
      and (old state).joints.row(id) is some(was)
      and was.stage is not :withdrawn
      and (old state).welds_allow(id, new.features else was.features)
      and if standing_claim(old state, was, tx.now) is some(made) {
        (old state).is_in_range(made, new.features else was.features)
      })

  // No claim or weld ever stands in the way of mending a label.
  claim if is_sound(old state)
      and tx.role >= access.instructor
      and (old state).joints.row(id) is some(was)
      and was.stage is not :withdrawn
      and (new.features is none or new.features == was.features) {
    succeeds and state.joints.row(id) == Joint { ..was, label: new.label else was.label }
  }

  // What was sent is stored, and the rest is kept. Nobody loses a claim that stands, or a weld.
  claim if succeeds {
    (old state).joints.row(id) is some(was)
      and state.joints.row(id) is some(joint)
      and joint.label == (new.label else was.label)
      and joint.features == (new.features else was.features)
      and joint == Joint { ..was, label: joint.label, features: joint.features, stage: joint.stage }
      and (joint.stage == was.stage
        or (was.stage is :claimed(_)
          and standing_claim(old state, was, tx.now) is none
          and joint.stage is :open))
  }

  claim every other: Text {
    if other != id { state.joints.row(other) == (old state).joints.row(other) }
  }

  claim identical(state, State { ..old state, joints: state.joints })
  claim if fails { identical(state, old state) }

  access.require_instructor(tx)
  var joint = wanted_joint(state, id)
  if new.label is some(label) { joint.label = label }
  if new.features is some(features) { joint.features = features }
  if not state.welds_allow(id, joint.features) {
    fail error.conflict(
      "this joint was welded under a qualification that doesn't cover those features",
      code: "welder_not_qualified",
    )
  }

  if joint.stage is :claimed(made) and not state.is_in_range(made, joint.features) {
    if state.live_claim(joint, tx.now) is not none {
      fail error.conflict(
        "this joint is claimed under a qualification that doesn't cover those features",
        code: "claimant_not_qualified",
      )
    }

    joint.stage = :open  // The claim has ended, but setting the clock back could revive it.
  }

  state.joints.put(id, joint)
}

spec fn standing_claim(state: State, joint: Joint, now: Moment) -> Claim? {
  :claimed(made) = joint.stage else return none
  held = state.qualifications.row(made.qualification_key()) else return none
  if held.status(now) is :current { made } else { none }
}

// Withdraws a joint, and adds one to be welded in its place. Returns the new joint's id.
pub fn replace_joint(edit state: State, edit tx: Tx, id: Str, new: NewJoint) -> Text {
  claim succeeds
    == ((old tx).role >= access.instructor
      and (old state).joints.row(id) is some(was)
      and was.stage is not :withdrawn
      and (old state).is_inspected(id))

  claim if succeeds {
    (old state).joints.row(id) is some(was)
      and state.joints.row(id) == Joint { ..was, stage: :withdrawn }
      and (old state).joints.row(result) is none
      and state.joints.row(result)
        == Joint { job: was.job, label: new.label, features: new.features, replaces: Text(id) }
      and every other: Text {
        if other != id and other != result {
          state.joints.row(other) == (old state).joints.row(other)
        }
      }
  }

  // No weld or verdict is touched, and nothing counts against a welder.
  claim identical(state, State { ..old state, joints: state.joints })
  claim if fails { identical(state, old state) }

  // The job can't go home as it is.
  claim if succeeds and state.joints.row(id) is some(joint) {
    if progress.is_ready(state, joint.job) returns is_ready { not is_ready }
  }

  access.require_instructor(tx)
  joint = wanted_joint(state, id)
  if not state.is_inspected(id) {
    fail error.conflict(
      "this joint has no weld, or its latest has no verdict",
      code: "not_inspected",
    )
  }

  new_id = tx.new_id()
  state.joints.insert(new_id, Joint {
    job: joint.job,
    label: new.label,
    features: new.features,
    replaces: Text(id),
  })

  state.joints.put(id, Joint { ..joint, stage: :withdrawn })
  new_id
}

fn wanted_joint(state: State, id: Str) -> Joint {
  joint = error.found(state.joints.get(id))
  if joint.stage is :withdrawn {
    fail error.conflict("this joint has been withdrawn", code: "withdrawn")
  }

  joint
}

// Takes a joint off the board for good.
pub fn withdraw_joint(edit state: State, tx: Tx, id: Str) {
  access.require_instructor(tx)
  joint = error.found(state.joints.get(id))
  if joint.stage is :welded(_) {
    fail error.conflict("this joint is already welded", code: "welded")
  }

  state.joints.put(id, Joint { ..joint, stage: :withdrawn })
}

fn correct(caller: Staff<Text>, request: Request, id: Str, new: Correction) -> Response {
  database.write(request, caller, (state, tx) => {
    correct_joint(edit state, tx, id, new)
    http.json_of(200, joint_view(state, id, state.joint(id), tx.now))
  })
}

fn create_replacement(caller: Staff<Text>, request: Request, id: Str, new: NewJoint) -> Response {
  database.write(request, caller, (state, tx) => {
    new_id = replace_joint(edit state, edit tx, id, new)
    Created(joint_view(state, new_id, state.joint(new_id), tx.now)).respond()
  })
}

fn withdraw(caller: Staff<Text>, request: Request, id: Str) -> Response {
  database.write(request, caller, (state, tx) => {
    withdraw_joint(edit state, tx, id)
    http.empty(204)
  })
}
