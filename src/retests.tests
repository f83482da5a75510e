import server/scenarios { day, move_clock, wait }
import ./bodies { mag_standard, plate, sampled_at }
import ./scene { column, created_id, log_in, refusal, sign_up, with_server }

with scenarios

test "a retest doesn't shield a student from suspension" {
  with_server(() => {
    (head, ann) = (log_in("head"), sign_up("ann"))
    standard = created_id(head.define(mag_standard))
    for _ in 0..2 { expect head.judge_piece(ann, standard, "10").status() == 201 }
    expect ann.statuses() == ["replaced", "current"]

    welds = List.filled_by(2, _ => created_id(ann.weld(head.add_joint())))
    for weld in welds { expect head.inspect(weld, "failed").status() == 201 }
    expect ann.statuses() == ["replaced", "suspended"] and ann.board() == []
    expect refusal(ann.claim_joint(head.add_joint())) == "403 not_qualified"
  })
}

test "a narrower retest ends the old claims, and revoking it brings nothing back" {
  with_server(() => {
    (head, ann) = (log_in("head"), sign_up("ann"))
    (standard, thick) = (created_id(head.define(mag_standard)), head.add_joint(plate("18")))
    expect head.judge_piece(ann, standard, "10").status() == 201
    expect ann.claim_joint(thick).status() == 201

    narrower = created_id(head.judge_piece(ann, standard, "5"))
    expect head.status_of(thick) == "open"
    expect refusal(ann.finish(thick)) == "409 claim_ended"
    expect refusal(ann.claim_joint(thick)) == "403 not_qualified"

    expect head.revoke(ann, narrower).status() == 204
    expect ann.statuses() == ["replaced", "revoked"]
    expect refusal(ann.claim_joint(head.add_joint())) == "403 not_qualified"
  })
}

test "only a pass replaces anything, and only that student's under that standard" {
  with_server(() => {
    (head, ann, bob) = (log_in("head"), sign_up("ann"), sign_up("bob"))
    standard = created_id(head.define(mag_standard))
    for student in [ann, bob] {
      expect head.judge_piece(student, standard, "10").status() == 201
    }

    _ = head.qualify(ann)

    expect head.judge_piece(ann, standard, "10", "failed").status() == 201
    expect ann.statuses() == ["current", "current"] and bob.statuses() == ["current"]
    expect head.judge_piece(ann, standard, "10").status() == 201
    expect ann.statuses() == ["replaced", "current", "current"] and bob.statuses() == ["current"]
  })
}

test "a weld that fails after a retest counts against the old qualification alone" {
  with_server(() => {
    (head, ann) = (log_in("head"), sign_up("ann"))
    standard = created_id(head.define(sampled_at(1, 1, 1)))
    expect head.judge_piece(ann, standard, "10").status() == 201
    (_, welds) = head.jobs_welded_by(ann, 3)
    expect head.judge_piece(ann, standard, "10").status() == 201
    expect head.waiting() == []

    expect head.inspect(welds[2], "failed").status() == 201
    expect head.waiting() == [welds[0], welds[1]] and ann.owed() == 0
    expect column(head.get("/inspections"), "called_for") == ["extra", "extra"]
    held = ann.qualifications()
    expect ann.statuses() == ["replaced", "current"]
    expect (held.int_at("items.0.failures"), held.int_at("items.1.failures")) == (1, 0)
    expect held.text_at("items.1.inspection_level") == "normal"

    expect head.inspect(welds[0], "failed").status() == 201
    expect ann.statuses() == ["suspended", "current"]
  })
}

test "a lapsed qualification is replaced too, so setting the clock back doesn't restore it" {
  with_server(() => {
    (head, ann) = (log_in("head"), sign_up("ann"))
    standard = created_id(head.define(mag_standard))
    lapsed = created_id(head.judge_piece(ann, standard, "10"))
    wait(day * 11)
    expect head.judge_piece(ann, standard, "10").status() == 201
    expect ann.statuses() == ["replaced", "current"]
    move_clock(day * -5)
    expect ann.statuses() == ["replaced", "current"]
    expect head.revoke(ann, lapsed).status() == 204
    expect ann.statuses() == ["revoked", "current"]
  })
}
