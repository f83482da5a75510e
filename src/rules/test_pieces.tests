import ../ranges { Millimeters, Reach }
import ../state { Claim, Outcome, Standard, TestPiece }
import ../workshop { flat_mag }
import ./setup { Setup }

test "a standard qualifies for its own test piece" {
  swapped = Standard { ..flat_mag, qualifies: Reach { ..flat_mag.qualifies, thinnest: :mm(4) } }
  (new, broken) = each((flat_mag, "nothing"), (swapped, "standards cover their pieces"))
  expect Setup().broken_by("tutor", state => state.standards.put("new", new)) == broken
}

test "a test piece is recorded today, under a standard that's in use, and a pass qualifies" {
  var setup = Setup()
  setup.shop.state.standards.put("retired", Standard { ..flat_mag, is_retired: true })
  (rule, fair) = ("test pieces are in order", setup.piece())
  (piece, broken) = each(
    (fair, "nothing"),
    (TestPiece { ..fair, tested_at: setup.shop.now - 1ms }, rule),
    (TestPiece { ..fair, standard: "retired" }, rule),
    (TestPiece { ..fair, standard: "no such standard" }, rule),
    (TestPiece { ..fair, outcome: :passed }, rule),
  )

  expect setup.broken_by("tutor", state => state.test_pieces.put(("cy", "1"), piece)) == broken
}

test "a qualification is earned" {
  setup = Setup()
  (outcome, earned_at, broken) = each(
    (Outcome.passed, 10, "nothing"),
    (Outcome.failed, 10, "qualifications are earned"),
    (Outcome.passed, 11, "qualifications are earned"),
  )

  expect broken == setup.broken_by("tutor", state => {
    state.test_pieces.put(("cy", "1"), TestPiece { ..setup.piece(), outcome })
    state.qualifications.put(
      ("cy", "1"),
      flat_mag.qualification_for(Millimeters.units(earned_at * 100), setup.shop.now),
    )
  })
}

test "a qualification needs a new test piece of its own" {
  var setup = Setup()
  setup.shop.state.test_pieces.put(("cy", "old"), TestPiece { ..setup.piece(), outcome: :passed })
  earned = flat_mag.qualification_for(10, setup.shop.now)
  key = ("cy", each("old", "none"))
  expect setup.broken_by("tutor", state => state.qualifications.put(key, earned))
    == "qualifications are earned"
}

test "a pass replaces its student's qualifications under that standard, and nothing else does" {
  var setup = Setup()
  setup.shop.state.standards.put("other", flat_mag)
  rule = "passes replace qualifications"
  (tested_for, outcome, replaced, broken) = each<(Text, Outcome, List<Claim>, Text)>(
    ("mag", :passed, [setup.anns], "nothing"),
    ("mag", :passed, [], rule),
    ("mag", :passed, [setup.anns, setup.bobs], rule),
    ("mag", :failed, [setup.anns], rule),
    ("other", :passed, [], "nothing"),
    ("other", :passed, [setup.anns], rule),
  )

  expect broken == setup.broken_by("tutor", state => {
    state.test_pieces.put(("ann", "1"), TestPiece {
      ..setup.piece(),
      standard: tested_for,
      outcome,
    })

    if outcome is :passed {
      state.qualifications.put(("ann", "1"), flat_mag.qualification_for(10, setup.shop.now))
    }

    for made in replaced {
      _ = state.qualifications.update(made.qualification_key(), held => held.is_replaced = true)
    }
  })
}

test "a replaced qualification doesn't come back" {
  var setup = Setup()
  expect setup.shop.test_piece("ann", "mag", 10, :passed) is not none
  expect setup.broken_by_edit("tutor", held => held.is_replaced = false) == "records are kept"
}
