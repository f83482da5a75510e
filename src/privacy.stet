// Proves that how an item is shown to a student depends on no other student's record, and on no
// customer or movement. Each list has its own claim, that its items are the student's and are shown
// this way. Nothing calls this. privacy.tests covers the rest: refusals, counts, order and cursors.
import ./board { Offer }
import ./claims
import ./state { Claim, State }
import ./students
import ./welds

// Whether two states have the same record for the student, and the same work. They may differ in
// any way in other students' test pieces, qualifications, claims, welds and extras, and in
// customers and movements.
spec fn agree_on(student: Text, real: State, other: State) -> Bool {
  real.extras_owed.row(student) == other.extras_owed.row(student) and every id: Text {
    real.test_pieces.row((student, id)) == other.test_pieces.row((student, id))
      and real.qualifications.row((student, id)) == other.qualifications.row((student, id))
      and real.jobs.row(id)?.title == other.jobs.row(id)?.title
      and if real.welds.row(id) is some(weld) and weld.made.student == student {
        other.welds.row(id) == weld
      }
      and if real.joints.row(id) is some(joint) {
        other.joints.row(id) is some(same)
          and same.job == joint.job
          and same.label == joint.label
          and same.features == joint.features
      }
  }
}

pub proof fn test_piece_hides_others(
  real: State,
  other: State,
  student: Text,
  id: Text,
  now: Moment,
) {
  require agree_on(student, real, other)
  claim if students.test_piece_view(real, student, id, now) returns shown {
    shown == students.test_piece_view(other, student, id, now)
  }
}

pub proof fn claim_hides_others(real: State, other: State, joint: Text, made: Claim) {
  require agree_on(made.student, real, other)
  claim if claims.view(real, joint, made) returns shown { shown == claims.view(other, joint, made) }
}

pub proof fn weld_hides_others(real: State, other: State, student: Text, id: Text) {
  require agree_on(student, real, other), real.welds.row(id)?.made.student == student
  claim if welds.weld_view(real, id) returns shown { shown == welds.weld_view(other, id) }
}

pub proof fn offer_hides_others(real: State, other: State, student: Text, offer: Offer) {
  require agree_on(student, real, other)
  claim if board.view(real, offer) returns shown { shown == board.view(other, offer) }
}
