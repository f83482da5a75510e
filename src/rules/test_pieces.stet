// How a test piece earns a qualification.
import server/saved_state { Tx }
import ../state { State }
import ./changes { any_change }

pub inline fn enforce(before: State, after: State, edit tx: Tx) {
  standards_cover_pieces =
    tx.keeps_rule("standards cover their pieces", standards_cover_pieces(before, after))
  proved require standards_cover_pieces

  test_pieces_are_in_order =
    tx.keeps_rule("test pieces are in order", test_pieces_are_in_order(before, after, tx))
  proved require test_pieces_are_in_order

  qualifications_are_earned =
    tx.keeps_rule("qualifications are earned", qualifications_are_earned(before, after, tx))
  proved require qualifications_are_earned

  passes_replace_qualifications =
    tx.keeps_rule("passes replace qualifications", passes_replace_qualifications(before, after))
  proved require passes_replace_qualifications
}

// A new standard qualifies for its own test piece.
inline fn standards_cover_pieces(before: State, after: State) -> Bool {
  after.standards.all_changes(before.standards, (_, was, now) => {
    standard = now else return true
    was is not none or standard.qualifies.includes(standard.piece)
  })
}

// A test piece is recorded as of now, under a standard that's in use, and a pass always qualifies.
inline fn test_pieces_are_in_order(before: State, after: State, tx: Tx) -> Bool {
  after.test_pieces.all_changes(before.test_pieces, (key, _, now) => {
    piece = now else return true
    standard = after.standards.get(piece.standard) else return false
    piece.tested_at == tx.now
      and not standard.is_retired
      and (piece.outcome is :failed or after.qualifications.has(key))
  })
}

// A new qualification is just what its standard gives for a test piece that has now been passed.
inline fn qualifications_are_earned(before: State, after: State, tx: Tx) -> Bool {
  after.qualifications.all_changes(before.qualifications, (key, was, qualification) => {
    if was is not none { return true }
    piece = after.test_pieces.get(key) else return false
    standard = after.standards.get(piece.standard) else return false
    piece.outcome is :passed
      and not before.test_pieces.has(key)
      and standard.piece.admits(piece.thickness_mm)
      and qualification == standard.qualification_for(piece.thickness_mm, tx.now)
  })
}

// A new qualification replaces its student's others under that standard, and nothing else does.
inline fn passes_replace_qualifications(before: State, after: State) -> Bool {
  after.qualifications.all_changes(before.qualifications, ((student, id), was, now) => {
    standard = after.test_pieces.get((student, id))?.standard
    if was is not none {
      return was?.is_replaced == now?.is_replaced or has_new_pass(before, after, student, standard)
    }

    after.qualifications.all().under(student).to_list().all(((key, other)) => {
      key.1 == id or after.test_pieces.get(key)?.standard != standard or other.is_replaced
    })
  })
}

inline fn has_new_pass(before: State, after: State, student: Str, standard: Text?) -> Bool {
  any_change(before.test_pieces, after.test_pieces, (key, _, now) => {
    piece = now else return false
    key.0 == student and piece.standard == standard and piece.outcome is :passed
  })
}
