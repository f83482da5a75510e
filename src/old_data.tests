// Rows that an earlier release saved, and that no route would save today. They're made by hand.
import ./state { TestPiece }
import ./workshop { plate, flat_mag, Workshop }

fn statuses(shop: Workshop) -> List<Text> {
  shop.state.qualifications.all().values().map(held => Text(held.status(shop.now).name))
}

test "several qualifications under one standard are kept until the next pass under it" {
  var shop = Workshop {}
  mag = shop.define(flat_mag)
  piece = TestPiece {
    standard: mag,
    thickness_mm: 10,
    outcome: :passed,
    examiner: "tutor",
    tested_at: shop.now,
  }

  for id in ["00", "01"] {
    shop.state.test_pieces.put(("ann", id), piece)
    shop.state.qualifications.put(("ann", id), flat_mag.qualification_for(10, shop.now))
  }

  joint = shop.add_joint(plate)
  expect shop.claim_joint("ann", joint) is not none and shop.finish("ann", joint, 99) is not none
  expect shop.test_piece("ann", mag, 10, :failed) is not none
  expect statuses(shop) == ["current", "current"]
  expect shop.test_piece("ann", mag, 10, :passed) is not none
  expect statuses(shop) == ["replaced", "replaced", "current"]
}
