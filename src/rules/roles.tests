import ../ranges { Thickness }
import ../state { Claim, Job, Name, TestPiece, Verdict, Weld }
import ../workshop { flat_mag }
import ./setup { Setup }

test "only instructors set standards" {
  expect Setup().broken_by("ann", state => state.standards.put("easy", flat_mag))
    == "only instructors set standards"
}

test "only an instructor takes in a job, or adds or withdraws a joint" {
  setup = Setup()
  rule = "only instructors manage jobs"
  job = Job { title: "Trailer", customer: "Ann", taken_in_at: setup.shop.now }
  expect setup.broken_by("ann", state => state.jobs.put("new", job)) == rule
  expect setup.broken_by("ann", state => state.joints.put("new", state.joint(setup.open))) == rule
  expect setup.broken_by_move("ann", setup.open, :withdrawn) == rule
}

test "only an instructor corrects a joint" {
  setup = Setup()
  joint = each(setup.open, setup.claimed, setup.welded)
  (label, mm) = each<(Name, Thickness)>(("Latch", 6), ("Hinge", 8))
  expect setup.broken_by_correction("tutor", joint, label, mm) == "nothing"
  expect setup.broken_by_correction("ann", joint, label, mm) == "only instructors manage jobs"
}

test "only instructors judge" {
  setup = Setup()
  rule = "only instructors judge"
  expect setup.broken_by_edit("ann", held => held.results.level = :reduced) == rule
  expect setup.broken_by_failure("bob", 1, 2, 2) == rule
  expect setup.broken_by_edit("bob", held => held.revoked_at = setup.shop.now) == rule
  called_in = Weld { ..setup.shop.state.weld(setup.weld), called_for: :sample }
  expect setup.broken_by("bob", state => state.welds.put(setup.weld, called_in)) == rule
}

test "nobody judges their own work, or in another's name" {
  var setup = Setup()
  rule = "only instructors judge"
  for (who, student, examiner) in [
    ("bob", "cy", "bob"),
    ("tutor", "tutor", "tutor"),
    ("tutor", "cy", "bob"),
  ] {
    piece = TestPiece { ..setup.piece(), examiner }
    expect setup.broken_by(who, state => state.test_pieces.put((student, "1"), piece)) == rule
  }

  expect setup.broken_by("tutor", state => setup.fail_by_hand(edit state, who: "bob")) == rule
  setup.shop.state.welds.put(setup.weld, Weld {
    ..setup.shop.state.weld(setup.weld),
    made: Claim { ..setup.anns, student: "tutor" },
  })

  expect setup.broken_by_failure("tutor", 1, 2, 2) == rule
}

test "a verdict isn't backdated" {
  setup = Setup()
  expect "only instructors judge" == setup.broken_by("tutor", state => {
    setup.fail_by_hand(edit state)
    verdict = Verdict { ..setup.failure(), inspected_at: setup.shop.now - 1ms }
    state.welds.put(setup.weld, Weld { ..state.weld(setup.weld), verdict })
  })
}
