// Rows that an earlier release saved, and that no route would save today. They're made by hand.
import ./state { TestPiece }
import ./workshop { plate, flat_mag, Workshop }

fn statuses(shop: Workshop) -> List<Text> {
  shop.state.qualifications.all().values().map(held => Text(held.status(shop.now).name))
}

test "several qualifications under one standard are kept until the next pass under it" {
  var shop = Workshop {}
  mag = shop.define(flat_mag)
  piece = TestPiece {
    standard: mag,
    thickness_mm: 10,
    outcome: :passed,
    examiner: "tutor",
    tested_at: shop.now,
  }

  for id in ["00", "01"] {
    shop.state.test_pieces.put(("ann", id), piece)
    shop.state.qualifications.put(("ann", id), flat_mag.qualification_for(10, shop.now))
  }

  _ = shop.weld("ann", shop.add_joint(plate))
  expect shop.test_piece("ann", mag, 10, :failed) is not none
  expect statuses(shop) == ["current", "current"]
  expect shop.test_piece("ann", mag, 10, :passed) is not none
  expect statuses(shop) == ["replaced", "replaced", "current"]
}

test "revoking again calls in the welds that an earlier revocation left" {
  var shop = Workshop {}
  held = shop.test_piece("ann", shop.define(flat_mag), 10, :passed) else panic("refused")
  weld = shop.weld("ann", shop.add_joint(plate))
  revoked_at = shop.now
  _ = shop.state.qualifications.update(("ann", held), it => it.revoked_at = revoked_at)

  shop.now += 1h
  expect shop.revoke("tutor", "ann", held)
  expect shop.state.weld(weld).called_for is some(:revoked)
  expect shop.state.qualifications.get(("ann", held))?.revoked_at == revoked_at
}
