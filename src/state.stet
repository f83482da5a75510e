// The saved types, and their tables and indexes. queries.stet reads them, and rules.stet says how
// they may change.
part queries, rules

import json { Json }
import server/saved_state
import server/store
import ./qualifications { Held, LapseDays, Qualification }
import ./ranges { Features, Piece, Reach, Thickness }
import ./sampling { Policy }

pub type Name = Text where 1 <= it.size <= 200
pub type Outcome = passed | failed

// The instructors' rule for one kind of test piece.
pub data Standard {
  name: Name,
  piece: Piece,
  qualifies: Reach,
  lapse_days: LapseDays,
  inspection: Policy,
  is_retired: Bool = false,
}

pub fn Standard.qualification_for(self, tested: Thickness, now: Moment) -> Qualification {
  // The rule that qualifications are earned calls this too, so it can't catch a slip here.
  claim result.range == @qualifies.range_for(tested) and result.inspection == @inspection
  claim result.lapses_at() == now + 24h * @lapse_days
  claim result.lapse_days == @lapse_days and result.revoked_at is none and not result.is_replaced
  claim result.results.failures == 0 and result.results.level is :normal and result.results.run == 0

  Qualification {
    range: @qualifies.range_for(tested),
    lapse_days: @lapse_days,
    inspection: @inspection,
    last_used: now,
  }
}

pub data TestPiece {
  standard: Text,
  thickness_mm: Thickness,
  outcome: Outcome,
  examiner: Text,
  tested_at: Moment,
}

pub data Job { title: Name, customer: Name, taken_in_at: Moment }

pub type Direction = handover | comeback
pub Direction is Json { comeback as "return" }

// A job's leaving the workshop, or coming back to it.
pub data Movement { kind: Direction, at: Moment, instructor: Text, note: Name }

// Who took a joint, and the one qualification that cleared them for it.
pub data Claim { student: Text, qualification: Text, claimed_at: Moment }

pub fn Claim.qualification_key(self) -> (Text, Text) { (@student, @qualification) }

pub type Stage = open | claimed(Claim) | welded(weld: Text) | withdrawn

// `replaces` is the joint that was withdrawn for this one, so that its work would be redone.
pub data Joint {
  job: Text,
  label: Name,
  features: Features,
  stage: Stage = :open,
  replaces: Text? = none,
}

pub data JointIndexes {
  job: store.Index<Text>,
  claimed_by: store.Index<Text>,
  is_to_do: store.Index<Bool>,
}

pub JointIndexes is store.Indexes<Text, Joint> {
  fn add_keys(edit self, _id: Text, joint: Joint) {
    @job.add(joint.job)
    if joint.stage is :claimed(made) { @claimed_by.add(made.student) }
    @is_to_do.add(joint.stage is :open | :claimed(_))
  }
}

// Why a weld was called in for inspection. `rework` redoes a weld that failed or a joint that was
// replaced. `revoked` and `suspended` say what has since become of its qualification, and
// `instructor` is for an instructor's weld that had no other reason.
pub type Reason = sample | extra | rework | revoked | suspended | instructor

pub type Remarks = Text where it.size <= 4_000

pub data Verdict {
  outcome: Outcome,
  remarks: Remarks,
  inspector: Text,
  inspected_at: Moment,
  extras_ordered: Size,
}

// `qualified_until` is when its qualification was due to lapse, before this weld renewed it.
// `failures_before` is how many failures that had by then, which orders the weld among them without
// a clock. The first release didn't save it. `is_away` repeats its job's, so that the indexes can
// leave out the welds that have gone home, which in time are most of them.
pub data Weld {
  joint: Text,
  made: Claim,
  finished_at: Moment,
  qualified_until: Moment,
  called_for: Reason?,
  verdict: Verdict? = none,
  failures_before: Size? = none,
  is_away: Bool = false,
} where finished_at < qualified_until

pub fn Weld.has_failed(self) -> Bool { @verdict?.outcome is some(:failed) }
pub fn Weld.is_unchecked(self) -> Bool { @called_for is none and @verdict is none }
pub fn Weld.is_unchecked_here(self) -> Bool { @is_unchecked() and not @is_away }
pub fn Weld.is_waiting(self) -> Bool { @called_for is not none and @verdict is none }

// "Here" is in the workshop.
pub data WeldIndexes {
  joint: store.Index<Text>,
  student: store.Index<Text>,
  is_waiting_here: store.Index<Bool>,
  unchecked_under: store.Index<(Text, Text)>,
  unchecked_here_by: store.Index<Text>,
  unchecked_here_under: store.Index<(Text, Text)>,
}

pub WeldIndexes is store.Indexes<Text, Weld> {
  fn add_keys(edit self, _id: Text, weld: Weld) {
    @joint.add(weld.joint)
    @student.add(weld.made.student)
    @is_waiting_here.add(weld.is_waiting() and not weld.is_away)
    if weld.is_unchecked() { @unchecked_under.add(weld.made.qualification_key()) }
    if weld.is_unchecked_here() {
      @unchecked_here_by.add(weld.made.student)
      @unchecked_here_under.add(weld.made.qualification_key())
    }
  }
}

pub type State {
  pub standards: store.Table<Text, Standard> = store.Table(),
  // These two are by student and id. A qualification has the key of the piece that earned it.
  pub test_pieces: store.Table<(Text, Text), TestPiece> = store.Table(),
  pub qualifications: store.Table<(Text, Text), Qualification> = store.Table(),
  pub jobs: store.Table<Text, Job> = store.Table(),
  // By job, and then numbered from 0 in the order that they happened.
  pub movements: store.Table<(Text, Int), Movement> = store.Table(),
  pub joints: store.Table<Text, Joint, store.InMemory, JointIndexes> = store.Table(),
  pub welds: store.Table<Text, Weld, store.InMemory, WeldIndexes> = store.Table(),
  pub extras_owed: store.Table<Text, Size> = store.Table(),  // by student
}

pub State is store.Tables

pub const database = saved_state.Database<State>.new()
