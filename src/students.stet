// The routes for a student's test pieces, and the qualifications that they earn.
import error
import json { Json }
import server/http { Created, MaybeStaff, Reply, Request, Response, Staff }
import server/saved_state { Tx }
import server/verbs { Verbs }
import ./access { Permit }
import ./call_ins
import ./edits { edits_just }
import ./paging { Page, Wanted }
import ./qualifications { Qualification, Status }
import ./ranges { Range, Thickness }
import ./sampling { Level }
import ./state { database, Outcome, State, TestPiece }

pub fn add_routes(edit router: http.Router<Text>) {
  router.write("POST /students/:student/test-pieces", create_test_piece)
  router.read("GET /students/:student/test-pieces", list_test_pieces)
  router.read("GET /students/:student/qualifications", list_qualifications)
  router.write("POST /students/:student/qualifications/:id/revocation", revoke)
}

pub data NewTestPiece is Json { standard: Text, thickness_mm: Thickness, result: Outcome }

// Returns the piece's id, which is also its qualification's if it passed.
pub fn record_test_piece(edit state: State, edit tx: Tx, student: Str, new: NewTestPiece) -> Text {
  // The rules take the stored piece at its word, so it has to be what the instructor said.
  claim if succeeds {
    state.test_pieces.row((student, result)) is some(piece)
      and piece.standard == new.standard
      and piece.thickness_mm == new.thickness_mm
      and piece.outcome == new.result
  }

  claim succeeds
    == ((old tx).role >= access.instructor
      and (old tx).user_id != student
      and (old state).standards.row(new.standard) is some(wanted)
      and not wanted.is_retired
      and wanted.piece.min_mm <= new.thickness_mm <= wanted.piece.max_mm)

  // After a pass, the student's new welds under that standard all count against one qualification.
  claim if succeeds and new.result is :passed {
    every id: Text {
      (id == result)
        == (state.test_pieces.row((student, id))?.standard == new.standard
          and state.qualifications.row((student, id)) is some(held)
          and held.status(tx.now) is :current)
    }
  }

  access.require_instructor(tx)
  access.refuse_own_work(tx, student)
  standard = error.found(state.standards.get(new.standard))
  if standard.is_retired {
    fail error.conflict("that standard is retired", code: "retired")
  }

  error.check(
    standard.piece.admits(new.thickness_mm),
    "the standard doesn't take a test piece of that thickness",
    code: "wrong_thickness",
  )

  id = tx.new_id()
  state.test_pieces.insert((student, id), TestPiece {
    standard: new.standard,
    thickness_mm: new.thickness_mm,
    outcome: new.result,
    examiner: tx.user_id,
    tested_at: tx.now,
  })

  if new.result is :passed {
    replace_qualifications(edit state, student, new.standard)
    state.qualifications.insert((student, id), standard.qualification_for(new.thickness_mm, tx.now))
  }

  id
}

// This marks those that have ended too, since a lapse is undone if the clock is set back.
fn replace_qualifications(edit state: State, student: Str, standard: Str) {
  claim edits_just(
    old state.qualifications,
    state.qualifications,
    (key, _) => key.0 == student and state.test_pieces.row(key)?.standard == standard,
    held => Qualification { ..held, is_replaced: true },
  )

  keys = state.qualifications.all().under(student).keys()
  for done, key in keys {
    invariant edits_just(
      old state.qualifications,
      state.qualifications,
      (other, _) => keys[..done].has(other) and state.test_pieces.row(other)?.standard == standard,
      held => Qualification { ..held, is_replaced: true },
    )

    if state.test_pieces.get(key)?.standard == standard {
      _ = state.qualifications.update(key, held => held.is_replaced = true)
    }
  }
}

// For a piece that was recorded wrongly, which would otherwise clear work that it shouldn't.
pub fn revoke_qualification(edit state: State, tx: Tx, student: Str, id: Str) {
  // An instructor can end any qualification, and it then clears nothing.
  claim succeeds
    == (tx.role >= access.instructor and (old state).qualifications.row((student, id)) is not none)
  claim if succeeds {
    state.qualifications.row((student, id))?.revoked_at is not none
  }

  // Nothing that was welded under it goes out unseen, even if it had been revoked before.
  claim if succeeds {
    every weld_id: Text {
      if state.welds.row(weld_id) is some(weld)
          and weld.made.student == student
          and weld.made.qualification == id {
        weld.verdict is not none or weld.called_for is not none
      }
    }
  }

  claim state.qualifications.differs_only_at(old state.qualifications, (Text(student), Text(id)))

  access.require_instructor(tx)
  held = error.found(state.qualifications.get((student, id)))
  if held.revoked_at is none {
    state.qualifications.put((student, id), Qualification { ..held, revoked_at: tx.now })
  }

  call_ins.after_revocation(edit state, (student, id))
}

pub data QualificationView {
  id: Text,
  status: Status,
  range: Range,
  lapses_at: Moment,
  inspection_level: Level,
  sample_percent: Int,
  failures: Int,
  revoked_at: Moment?,
}

pub QualificationView is Json { writes_null = true }

fn qualification_view(id: Str, qualification: Qualification, now: Moment) -> QualificationView {
  QualificationView {
    id,
    status: qualification.status(now),
    range: qualification.range,
    lapses_at: qualification.lapses_at(),
    inspection_level: qualification.results.level,
    sample_percent: qualification.inspection.percent(qualification.results.level),
    failures: qualification.results.failures,
    revoked_at: qualification.revoked_at,
  }
}

pub data TestPieceView {
  id: Text,
  standard: Text,
  thickness_mm: Thickness,
  result: Outcome,
  examiner: Text,
  tested_at: Moment,
  qualification: QualificationView?,
}

pub TestPieceView is Json { writes_null = true }

pub fn test_piece_view(state: State, student: Str, id: Str, now: Moment) -> TestPieceView {
  piece = state.test_pieces.get((student, id)) else panic("a test piece is never removed")
  TestPieceView {
    id,
    standard: piece.standard,
    thickness_mm: piece.thickness_mm,
    result: piece.outcome,
    examiner: piece.examiner,
    tested_at: piece.tested_at,
    qualification: state.qualifications.get((student, id)).map(q => qualification_view(id, q, now)),
  }
}

fn create_test_piece(
  caller: Staff<Text>,
  request: Request,
  student: Str,
  new: NewTestPiece,
) -> Response {
  database.write(request, caller, (state, tx) => {
    _ = error.found(tx.members.get(student))
    id = record_test_piece(edit state, edit tx, student, new)
    Created(test_piece_view(state, student, id, tx.now)).respond()
  })
}

fn list_test_pieces(
  caller: MaybeStaff<Text>,
  request: Request,
  student: Str,
  wanted: Wanted,
) -> Page<TestPieceView> {
  (permit, now) = (access.permit_record(caller, student), Clock.now())
  database.read(request, state => test_pieces_of(state, permit, wanted, now))
}

pub fn test_pieces_of(
  state: State,
  permit: Permit,
  wanted: Wanted,
  now: Moment,
) -> Page<TestPieceView> {
  claim every item in result.items { item == test_piece_view(state, permit.student, item.id, now) }

  rows = state.test_pieces.all().under(permit.student)
  page = rows.page(wanted.from, wanted.limit, ((_, id), _) => id)
  Page {
    items: page.items.map(id => test_piece_view(state, permit.student, id, now)),
    next: page.next,
  }
}

fn list_qualifications(
  caller: MaybeStaff<Text>,
  request: Request,
  student: Str,
  wanted: Wanted,
) -> Page<QualificationView> {
  (permit, now) = (access.permit_record(caller, student), Clock.now())
  database.read(request, state => qualifications_of(state, permit, wanted, now))
}

pub fn qualifications_of(
  state: State,
  permit: Permit,
  wanted: Wanted,
  now: Moment,
) -> Page<QualificationView> {
  claim every item in result.items {
    state.qualifications.row((permit.student, item.id)) is some(held)
      and item == qualification_view(item.id, held, now)
  }

  rows = state.qualifications.all().under(permit.student)
  paging.reply(
    rows.page(wanted.from, wanted.limit, ((_, id), row) => qualification_view(id, row, now))
  )
}

fn revoke(caller: Staff<Text>, request: Request, student: Str, id: Str) -> Response {
  database.write(request, caller, (state, tx) => {
    revoke_qualification(edit state, tx, student, id)
    http.empty(204)
  })
}
