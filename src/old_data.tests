// Rows that an earlier release saved, and that no route would save today. They're made by hand.
import ./progress
import ./sampling { Policy }
import ./state { Reason, Standard, TestPiece }
import ./workshop { flat_6mm, flat_mag, Workshop }

fn statuses(shop: Workshop) -> List<Text> {
  shop.state.qualifications.all().values().map(held => Text(held.status(shop.now).name))
}

test "several qualifications under one standard are kept until the next pass under it" {
  var shop = Workshop {}
  mag = shop.define(flat_mag)
  piece = TestPiece {
    standard: mag,
    thickness_mm: 10,
    outcome: :passed,
    examiner: "tutor",
    tested_at: shop.now,
  }

  for id in ["00", "01"] {
    shop.state.test_pieces.put(("ann", id), piece)
    shop.state.qualifications.put(("ann", id), flat_mag.qualification_for(10, shop.now))
  }

  _ = shop.weld("ann", shop.add_joint(flat_6mm))
  expect shop.test_piece("ann", mag, 10, :failed) is not none
  expect statuses(shop) == ["current", "current"]
  expect shop.test_piece("ann", mag, 10, :passed) is not none
  expect statuses(shop) == ["replaced", "replaced", "current"]
}

test "revoking again calls in the welds that an earlier revocation left" {
  var shop = Workshop {}
  held = shop.test_piece("ann", shop.define(flat_mag), 10, :passed) else panic("refused")
  weld = shop.weld("ann", shop.add_joint(flat_6mm))
  revoked_at = shop.now
  _ = shop.state.qualifications.update(("ann", held), it => it.revoked_at = revoked_at)

  shop.now += 1h
  expect shop.revoke("tutor", "ann", held)
  expect shop.state.weld(weld).called_for is some(:revoked)
  expect shop.state.qualifications.get(("ann", held))?.revoked_at == revoked_at
}

fn forget_order(edit shop: Workshop) {
  for id in shop.state.welds.all().keys() {
    _ = shop.state.welds.update(id, weld => weld.failures_before = none)
  }
}

fn run_after_pass(edit shop: Workshop, weld: Str) -> Int {
  expect shop.inspect(weld, :passed) is not none
  shop.state.qualification(shop.state.weld(weld).made).results.run
}

// Its run of passes is long enough to show each one that counts.
const slow_to_ease = Standard {
  ..flat_mag,
  inspection: Policy { ..flat_mag.inspection, passes_to_lower: 9 },
}

test "after a saved failure, a saved weld's pass counts only from when that joint was redone" {
  var shop = Workshop {}
  mag = shop.define(slow_to_ease)
  for student in ["ann", "bob"] {
    expect shop.test_piece(student, mag, 10, :passed) is not none
  }

  joint = shop.add_joint(flat_6mm)
  (failed, older) = (shop.weld("ann", joint), shop.weld("ann", shop.add_joint(flat_6mm)))
  expect shop.inspect(failed, :failed) is not none
  unknown = shop.weld("ann", shop.add_joint(flat_6mm))
  redone_by = each("ann", "bob")
  rework = shop.weld(redone_by, joint)
  later = shop.weld("ann", shop.add_joint(flat_6mm))
  forget_order(edit shop)
  newest = shop.weld("ann", shop.add_joint(flat_6mm))

  runs = [older, unknown, later, newest, rework].map(weld => run_after_pass(edit shop, weld))
  expect runs == [0, 0, 1, 2, if redone_by == "ann" { 3 } else { 1 }]
}

test "a saved weld's pass counts until its qualification has a failure" {
  var shop = Workshop {}
  expect shop.test_piece("ann", shop.define(slow_to_ease), 10, :passed) is not none
  joints = List.filled_by(3, _ => shop.add_joint(flat_6mm))
  welds = joints.map(joint => shop.weld("ann", joint))
  forget_order(edit shop)

  expect run_after_pass(edit shop, welds[0]) == 1
  expect shop.inspect(welds[1], :failed) is not none
  _ = shop.weld("ann", joints[1])
  expect run_after_pass(edit shop, welds[2]) == 0
}

test "a saved suspension calls in its unchecked welds at its next failure" {
  var shop = Workshop {}
  expect shop.test_piece("ann", shop.define(flat_mag), 10, :passed) is not none
  welds = List.filled_by(8, _ => shop.weld("ann", shop.add_joint(flat_6mm)))
  for at in [7, 6] { expect shop.inspect(welds[at], :failed) is not none }
  for id in welds[..3] {
    _ = shop.state.welds.update(id, weld => weld.called_for = none)
  }

  // A pass calls nothing in.
  if each(false, true) { expect shop.inspect(welds[4], :passed) is not none }
  expect welds[3..6].all(id => shop.state.weld(id).called_for is some(:extra))
  for id in welds[..3] {
    expect progress.status(shop.state, shop.job_of(shop.state.weld(id).joint)) is :ready
  }

  expect shop.inspect(welds[5], :failed) is not none
  expect welds[..3].map(id => shop.state.weld(id).called_for)
    == [some(Reason.suspended), some(Reason.extra), some(Reason.extra)]
  expect shop.state.owed_by("ann") == 0
}
