// A State with no server around it, for tests that choose the time and the sampling rolls.
import error
import server/saved_state { fake_tx }
import ./access
import ./claims
import ./inspections { NewVerdict }
import ./jobs { NewJob, NewJoint }
import ./joints { Correction }
import ./movements
import ./ranges { Features, Piece, Reach, Thickness }
import ./sampling { Policy, Roll }
import ./standards
import ./state { Outcome, Standard, State }
import ./students { NewTestPiece }
import ./welds

pub const flat_mag = Standard {
  name: "MAG",
  piece: Piece { process: :mag, position: :flat, min_mm: 3, max_mm: 12 },
  qualifies: Reach {
    processes: [:mag],
    positions: [:flat],
    thinnest: :mm(3),
    thickest: :percent(200),
  },
  lapse_days: 10,
  inspection: Policy {
    reduced_percent: 5,
    normal_percent: 20,
    tightened_percent: 50,
    passes_to_lower: 2,
    extras_after_failure: 2,
  },
}

pub const flat_6mm = Features { processes: [:mag], positions: [:flat], thicknesses_mm: [6] }

pub data Workshop { state: State = State {}, now: Moment = Moment.from_seconds(1_800_000_000) }

// The name of the first rule that `who` would break by this change.
pub fn Workshop.broken_rule(self, who: Str, after: State) -> Text? {
  var tx = @tx_for(who)
  saved_state.run_rules(@state, after, edit tx)
  tx.broken_rule.map(broken => Text(broken.text()))
}

// Only "tutor" and "di" are instructors.
fn Workshop.tx_for(self, who: Str) -> saved_state.Tx {
  fake_tx(who, @now, if who == "tutor" or who == "di" { access.instructor } else { access.student })
}

// Makes a change as the store would. Returns its result, or none if it was refused.
pub fn Workshop.change(
  edit self,
  who: Str,
  act: fn(edit State, edit saved_state.Tx) -> Text fails error.Error,
) -> Text? {
  var after = copy @state, tx = @tx_for(who)
  made = act(edit after, edit tx) catch _ { return none }
  expect @broken_rule(who, after) is none
  @state = after
  @now += 1ms  // A fake change makes its ids from the time alone.
  made
}

pub fn Workshop.define(edit self, standard: Standard) -> Text {
  @change("tutor", (state, tx) => standards.define(edit state, edit tx, standard))
    else panic("refused")
}

pub fn Workshop.test_piece(
  edit self,
  student: Str,
  standard: Str,
  mm: Thickness,
  outcome: Outcome,
) -> Text? {
  new = NewTestPiece { standard, thickness_mm: mm, result: outcome }
  @change("tutor", (state, tx) => students.record_test_piece(edit state, edit tx, student, new))
}

pub fn Workshop.add_joint(edit self, features: Features) -> Text { @add_joints(features, 1)[0] }

// Takes in one job with that many joints.
pub fn Workshop.add_joints(edit self, features: Features, count: Size) -> List<Text> {
  joints = List.filled(count, NewJoint { label: "Hinge", features })
  new = NewJob { title: "Gate", customer: "Farm", joints }
  job = @change("tutor", (state, tx) => jobs.take_in(edit state, edit tx, new))
    else panic("refused")
  @state.joints.all_with_key(it => it.job, job).keys()
}

pub fn Workshop.job_of(self, joint: Str) -> Text { @state.joint(joint).job }

// Returns the qualification that it's claimed under.
pub fn Workshop.claim_joint(edit self, student: Str, joint: Str) -> Text? {
  @change(student, (state, tx) => claims.claim_joint(edit state, tx, joint).qualification)
}

pub fn Workshop.finish(edit self, student: Str, joint: Str, roll: Roll) -> Text? {
  @change(student, (state, tx) => welds.finish_weld(edit state, edit tx, joint, roll))
}

// Claims the joint and finishes it, with a roll that isn't sampled. Returns the weld's id.
pub fn Workshop.weld(edit self, student: Str, joint: Str) -> Text {
  expect @claim_joint(student, joint) is not none
  @finish(student, joint, 99) else panic("refused")
}

pub fn Workshop.inspect(edit self, weld: Str, outcome: Outcome) -> Text? {
  @change("tutor", (state, tx) => {
    inspections.inspect(edit state, tx, weld, NewVerdict { result: outcome })
    weld
  })
}

// Makes a change that has no result. Returns false if it was refused.
fn Workshop.accepts(
  edit self,
  who: Str,
  act: fn(edit State, saved_state.Tx) fails error.Error,
) -> Bool {
  made = @change(who, (state, tx) => {
    act(edit state, tx)
    ""
  })

  made is not none
}

pub fn Workshop.release(edit self, who: Str, joint: Str) -> Bool {
  @accepts(who, (state, tx) => claims.release_joint(edit state, tx, joint))
}

pub fn Workshop.correct(edit self, who: Str, joint: Str, new: Correction) -> Bool {
  @accepts(who, (state, tx) => joints.correct_joint(edit state, tx, joint, new))
}

// Returns the new joint's id.
pub fn Workshop.replace_joint(edit self, who: Str, joint: Str, new: NewJoint) -> Text? {
  @change(who, (state, tx) => joints.replace_joint(edit state, edit tx, joint, new))
}

pub fn Workshop.withdraw(edit self, who: Str, joint: Str) -> Bool {
  @accepts(who, (state, tx) => joints.withdraw_joint(edit state, tx, joint))
}

pub fn Workshop.revoke(edit self, who: Str, student: Str, id: Str) -> Bool {
  @accepts(who, (state, tx) => students.revoke_qualification(edit state, tx, student, id))
}

pub fn Workshop.retire(edit self, who: Str, standard: Str) -> Bool {
  @accepts(who, (state, tx) => standards.retire_standard(edit state, tx, standard))
}

pub fn Workshop.hand_over(edit self, who: Str, job: Str) -> Bool {
  @accepts(who, (state, tx) => movements.hand_over(edit state, tx, job, "Collected"))
}

pub fn Workshop.take_back(edit self, who: Str, job: Str) -> Bool {
  @accepts(who, (state, tx) => movements.take_back(edit state, tx, job, "Brought back"))
}
