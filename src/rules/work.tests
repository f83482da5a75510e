import ../state { Claim, Joint, Stage, Weld }
import ./setup { move, Setup }

test "claims are cleared and respected" {
  var setup = Setup()
  expect setup.broken_by_move("bob", setup.open, :claimed(setup.bobs)) == "nothing"
  expect setup.broken_by_move("bob", setup.too_thick, :claimed(setup.bobs)) == "claims are cleared"
  expect setup.broken_by_move("bob", setup.open, :claimed(setup.anns)) == "claims are cleared"
  expect setup.broken_by_move("bob", setup.claimed, :claimed(setup.bobs)) == "claims are respected"
  expect setup.broken_by_move("bob", setup.claimed, :open) == "claims are respected"
  expect setup.broken_by_move("tutor", setup.welded, :open) == "claims are respected"

  setup.shop.now += 240h
  late = Claim { ..setup.bobs, claimed_at: setup.shop.now }
  expect setup.broken_by_move("bob", setup.open, :claimed(late)) == "claims are cleared"
}

test "a claim needs a qualification that exists, and a joint that's still wanted" {
  var setup = Setup()
  made_up = Claim { ..setup.bobs, qualification: setup.anns.qualification }
  expect setup.broken_by_move("bob", setup.open, :claimed(made_up)) == "claims are cleared"
  expect setup.shop.withdraw("tutor", setup.open)
  expect setup.broken_by_move("tutor", setup.open, :open) == "claims are respected"
}

test "a weld needs its joint's claim" {
  setup = Setup()
  (joint, broken) = each((setup.claimed, "nothing"), (setup.open, "welds are cleared"))
  expect setup.broken_by("ann", state => setup.weld_by_hand(edit state, joint)) == broken
}

test "a weld is its claimant's, and is made while the qualification is current" {
  var setup = Setup()
  rule = "welds are cleared"
  var after = copy setup.shop.state
  setup.weld_by_hand(edit after, setup.claimed)
  expect setup.shop.broken_rule("tutor", after) == rule

  expect rule == setup.broken_by("ann", state => {
    setup.weld_by_hand(edit state, setup.claimed)
    move(edit state, setup.claimed, :open)
  })

  expect setup.shop.revoke("tutor", "ann", setup.anns.qualification)
  expect rule == setup.broken_by("ann", state => {
    state.welds.put("new", Weld { ..after.weld("new"), finished_at: setup.shop.now })
    move(edit state, setup.claimed, :welded("new"))
  })
}

test "a weld says how many failures came before it" {
  setup = Setup()
  failures_before = each<Size?>(none, 1)
  expect "welds are cleared" == setup.broken_by("ann", state => {
    setup.weld_by_hand(edit state, setup.claimed)
    state.welds.put("new", Weld { ..state.weld("new"), failures_before })
  })
}

test "a joint isn't welded without a new weld of its own" {
  setup = Setup()
  rule = "welded joints have welds"
  stage = Stage.welded(each(setup.weld, "no such weld"))
  expect setup.broken_by_move("bob", setup.too_thick, stage) == rule
  expect setup.broken_by_move("tutor", setup.open, stage) == rule
  expect setup.broken_by_move("ann", setup.claimed, stage) == rule

  taken_in_welded = Joint { ..setup.shop.state.joint(setup.too_thick), stage }
  expect setup.broken_by("tutor", state => state.joints.put("new", taken_in_welded)) == rule
}

test "one weld doesn't finish two joints" {
  setup = Setup()
  expect "welded joints have welds" == setup.broken_by("ann", state => {
    setup.weld_by_hand(edit state, setup.claimed)
    move(edit state, setup.too_thick, :welded("new"))
  })
}
