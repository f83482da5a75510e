// The stored data. rules.stet says how it may change.
import server/saved_state { Tx }
import server/store
import ./qualifications { LapseDays, Qualification }
import ./ranges { Features, Piece, Reach, Thickness }
import ./rules

pub type Name = Text where 1 <= it.size <= 200
pub type Outcome = passed | failed

// The instructors' rule for one kind of test piece.
pub data Standard { name: Name, piece: Piece, qualifies: Reach, lapse_days: LapseDays }

pub fn Standard.qualification_for(self, tested: Thickness, now: Moment) -> Qualification {
  Qualification { range: @qualifies.range_for(tested), lapse_days: @lapse_days, last_used: now }
}

pub data TestPiece {
  standard: Text,
  thickness_mm: Thickness,
  outcome: Outcome,
  examiner: Text,
  tested_at: Moment,
}

pub data Job { title: Name, customer: Name, taken_in_at: Moment }

pub type Stage = open | withdrawn
pub data Joint { job: Text, label: Name, features: Features, stage: Stage = :open }

pub data JointIndexes { job: store.Index<Text> }

pub JointIndexes is store.Indexes<Text, Joint> {
  fn add_keys(edit self, _id: Text, joint: Joint) { @job.add(joint.job) }
}

pub type State {
  pub standards: store.Table<Text, Standard> = store.Table(),
  // These two are by student and id. A qualification has the key of the piece that earned it.
  pub test_pieces: store.Table<(Text, Text), TestPiece> = store.Table(),
  pub qualifications: store.Table<(Text, Text), Qualification> = store.Table(),
  pub jobs: store.Table<Text, Job> = store.Table(),
  pub joints: store.Table<Text, Joint, store.InMemory, JointIndexes> = store.Table(),
}

pub State is store.Tables

pub const database = saved_state.Database<State>.new()

pub State is saved_state.Stored {
  keeps_members = true

  // This runs after every change, whichever route made it. If a rule is broken, nothing is saved.
  fn rules(before: State, after: State, edit tx: Tx) {
    // A new table won't compile until it's listed here.
    State { standards: _, test_pieces: _, qualifications: _, jobs: _, joints: _ } = after

    tx.guard_rule("only instructors judge", rules.only_instructors_judge(before, after, tx))

    records_are_kept = tx.keeps_rule("records are kept", rules.records_are_kept(before, after))
    proved require records_are_kept

    qualifications_are_earned =
      tx.keeps_rule("qualifications are earned", rules.qualifications_are_earned(before, after, tx))
    proved require qualifications_are_earned
  }
}
