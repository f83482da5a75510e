import ../jobs { NewJoint }
import ../state { Joint, Outcome, Reason, Stage }
import ../workshop { flat_6mm }
import ./setup { move, replace_by_hand, Setup }

test "a correction stays within the range of a joint's claim and welds, and it's still wanted" {
  var setup = Setup()
  rule = "corrections stay in range"
  expect setup.broken_by_correction("tutor", setup.open, "Hinge", 21) == "nothing"
  for joint in [setup.claimed, setup.welded] {
    expect setup.broken_by_correction("tutor", joint, "Hinge", 21) == rule
  }

  expect setup.shop.inspect(setup.weld, :failed) is not none
  expect setup.broken_by_correction("tutor", setup.welded, "Hinge", 21) == rule
  expect setup.shop.withdraw("tutor", setup.open)
  expect setup.broken_by_correction("tutor", setup.open, "Latch", 6) == rule
}

test "only an instructor replaces a joint, and only one that's inspected and still wanted" {
  var setup = Setup()
  rule = "replacements are in order"
  for joint in [setup.open, setup.claimed, setup.welded] {
    expect setup.broken_by("tutor", state => replace_by_hand(edit state, joint)) == rule
  }

  expect setup.shop.inspect(setup.weld, each(Outcome.passed, :failed)) is not none
  for (who, broken) in [("tutor", "nothing"), ("bob", "only instructors manage jobs")] {
    expect setup.broken_by(who, state => replace_by_hand(edit state, setup.welded)) == broken
  }

  move(edit setup.shop.state, setup.welded, :withdrawn)
  expect setup.broken_by("tutor", state => replace_by_hand(edit state, setup.welded)) == rule
}

test "a replacement is in the same job, and a passed joint is withdrawn for nothing else" {
  var setup = Setup()
  rule = "replacements are in order"
  expect setup.shop.inspect(setup.weld, :passed) is not none
  welded = setup.shop.state.joint(setup.welded)
  fair = Joint { ..welded, stage: :open, replaces: setup.welded }
  (new, stage, broken) = each<(Joint, Stage, Text)>(
    (fair, :withdrawn, "nothing"),
    (fair, :open, rule),
    (fair, welded.stage, rule),
    (Joint { ..fair, stage: :withdrawn }, :withdrawn, rule),
    (Joint { ..fair, job: setup.shop.job_of(setup.open) }, :withdrawn, rule),
    (Joint { ..fair, replaces: "no such joint" }, welded.stage, rule),
    (Joint { ..fair, replaces: none }, :withdrawn, "claims are respected"),
  )

  expect broken == setup.broken_by("tutor", state => {
    state.joints.put("new", new)
    move(edit state, setup.welded, stage)
  })
}

test "a replacement stays one, and its first weld is rework" {
  var setup = Setup()
  expect setup.shop.inspect(setup.weld, :passed) is not none
  new = setup.shop.replace_joint("tutor", setup.welded, NewJoint {
    label: "Hinge",
    features: flat_6mm,
  }) else panic("refused")

  forgotten = Joint { ..setup.shop.state.joint(new), replaces: none }
  expect setup.broken_by("tutor", state => state.joints.put(new, forgotten)) == "records are kept"

  expect setup.shop.claim_joint("bob", new) is not none
  (reason, broken) = each((some(Reason.rework), "nothing"), (none, "new welds are called in"))
  expect setup.broken_by("bob", state => setup.weld_by_hand(edit state, new, reason)) == broken
}
