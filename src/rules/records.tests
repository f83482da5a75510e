import ../state { Joint, Weld }
import ./setup { Setup }

test "records are kept" {
  setup = Setup()
  rule = "records are kept"
  expect setup.broken_by("tutor", state => state.welds.remove(setup.weld)) == rule
  expect setup.broken_by("tutor", state => state.joints.remove(setup.open)) == rule
  expect setup.broken_by("tutor", state => state.standards.remove("mag")) == rule
  expect setup.broken_by_edit("tutor", held => held.range.max_mm = 21) == rule
  blamed = Weld { ..setup.shop.state.weld(setup.weld), made: setup.bobs }
  expect setup.broken_by("tutor", state => state.welds.put(setup.weld, blamed)) == rule

  key = setup.anns.qualification_key()
  expect setup.broken_by("tutor", state => state.test_pieces.put(key, setup.piece())) == rule
  expect setup.broken_by("tutor", state => state.qualifications.remove(key)) == rule
  expect setup.broken_by_edit("tutor", held => held.lapse_days = 11) == rule
  expect setup.broken_by_edit("tutor", held => held.inspection.extras_after_failure = 1) == rule
  expect setup.broken_by("tutor", state => state.jobs.remove(state.joint(setup.open).job)) == rule
  moved = Joint { ..setup.shop.state.joint(setup.open), job: setup.shop.job_of(setup.claimed) }
  expect setup.broken_by("tutor", state => state.joints.put(setup.open, moved)) == rule
}

test "a verdict is final" {
  var setup = Setup()
  expect setup.shop.inspect(setup.weld, :passed) is not none
  expect setup.broken_by_failure("tutor", 1, 2, 2) == "records are kept"
}
