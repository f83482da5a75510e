// These break each rule on purpose. The routes never do, so nothing else would notice if a rule
// were weakened.
import ./jobs { NewJoint }
import ./qualifications { Qualification }
import ./ranges { Features, Millimeters, Reach, Thickness }
import ./sampling { Results }
import ./state { Claim, Job, Movement, Name, Outcome, Reason, Stage, TestPiece, Verdict }
import ./workshop { plate, flat_mag, Workshop }

// Ann has claimed one joint and welded another, which wasn't sampled. Bo is qualified too.
data Scene {
  shop: Workshop,
  anns: Claim,
  bos: Claim,
  welded: Text,
  claimed: Text,
  open: Text,
  too_thick: Text,
  weld: Text,
}

fn Scene.new() -> Scene {
  var shop = Workshop {}
  shop.state.standards.put("mag", flat_mag)
  anns = shop.test_piece("ann", "mag", 10, :passed) else panic("refused")
  bos = shop.test_piece("bo", "mag", 10, :passed) else panic("refused")
  (welded, claimed, open) = (shop.add_joint(plate), shop.add_joint(plate), shop.add_joint(plate))
  too_thick = shop.add_joint(Features { ..plate, thicknesses_mm: [6, 21] })
  for joint in [welded, claimed] { expect shop.claim_joint("ann", joint) is not none }
  weld = shop.finish("ann", welded, 99) else panic("refused")
  Scene {
    shop,
    anns: Claim { student: "ann", qualification: anns, claimed_at: shop.now },
    bos: Claim { student: "bo", qualification: bos, claimed_at: shop.now },
    welded,
    claimed,
    open,
    too_thick,
    weld,
  }
}

fn Scene.broken_by(self, who: Str, make_edit: fn(edit State)) -> Text {
  var after = copy @shop.state
  make_edit(edit after)
  @shop.broken_rule(who, after) else "nothing"
}

fn move(edit state: State, joint: Str, stage: Stage) {
  state.joints.put(joint, Joint { ..state.joint(joint), stage })
}

fn set_last_used(edit state: State, made: Claim, last_used: Moment) {
  _ = state.qualifications.update(made.qualification_key(), held => held.last_used = last_used)
}

fn set_results(edit state: State, made: Claim, results: Results) {
  _ = state.qualifications.update(made.qualification_key(), held => held.results = results)
}

// Welds the joint under its claim, or else under Ann's claim on another. The weld's id is "new".
fn Scene.weld_by_hand(self, edit state: State, joint: Str, called_for: Reason? = none) {
  made = state.live_claim(state.joint(joint), @shop.now)
    else state.live_claim(state.joint(@claimed), @shop.now)
    else panic("Ann has claimed it")
  held = state.qualification(made)
  weld = Weld {
    joint,
    made,
    finished_at: @shop.now,
    qualified_until: held.lapses_at(),
    called_for,
    failures_before: held.results.failures,
  }

  state.welds.put("new", weld)
  move(edit state, joint, :welded("new"))
  set_last_used(edit state, made, @shop.now)
}

fn Scene.broken_by_move(self, who: Str, joint: Str, stage: Stage) -> Text {
  @broken_by(who, state => move(edit state, joint, stage))
}

fn Scene.broken_by_edit(self, who: Str, make_edit: fn(edit Qualification)) -> Text {
  @broken_by(who, state => {
    _ = state.qualifications.update(@anns.qualification_key(), make_edit)
  })
}

fn Scene.piece(self) -> TestPiece {
  TestPiece {
    standard: "mag",
    thickness_mm: 10,
    outcome: :failed,
    examiner: "tutor",
    tested_at: @shop.now,
  }
}

fn Scene.failure(self) -> Verdict {
  Verdict {
    outcome: :failed,
    remarks: "",
    inspector: "tutor",
    inspected_at: @shop.now,
    extras_ordered: 2,
  }
}

// Fails Ann's weld by hand, with the given numbers.
fn Scene.fail_by_hand(
  self,
  edit state: State,
  who: Str = "tutor",
  failures: Size = 1,
  ordered: Size = 2,
  owed: Size = 2,
) {
  verdict = Verdict { ..@failure(), inspector: who, extras_ordered: ordered }
  state.welds.put(@weld, Weld { ..state.weld(@weld), verdict })
  move(edit state, @welded, :open)
  set_results(edit state, @anns, Results { level: :tightened, failures })
  state.extras_owed.put("ann", owed)
}

fn Scene.broken_by_failure(self, who: Str, failures: Size, ordered: Size, owed: Size) -> Text {
  @broken_by(who, state => @fail_by_hand(edit state, who, failures, ordered, owed))
}

test "only instructors judge" {
  scene = Scene()
  rule = "only instructors judge"
  expect scene.broken_by("ann", state => state.standards.put("easy", flat_mag)) == rule
  expect scene.broken_by_move("ann", scene.open, :withdrawn) == rule
  expect scene.broken_by_edit("ann", held => held.results.level = :reduced) == rule
  expect scene.broken_by_failure("bo", 1, 2, 2) == rule
  expect scene.broken_by_edit("bo", held => held.revoked_at = scene.shop.now) == rule
  called_in = Weld { ..scene.shop.state.weld(scene.weld), called_for: :sample }
  expect scene.broken_by("bo", state => state.welds.put(scene.weld, called_in)) == rule

  job = Job { title: "Trailer", customer: "Ann", taken_in_at: scene.shop.now }
  expect scene.broken_by("ann", state => state.jobs.put("new", job)) == rule
  expect scene.broken_by("ann", state => state.joints.put("new", state.joint(scene.open))) == rule
}

test "nobody judges their own work, or in another's name" {
  var scene = Scene()
  rule = "only instructors judge"
  for (who, student, examiner) in [
    ("bo", "cy", "bo"),
    ("tutor", "tutor", "tutor"),
    ("tutor", "cy", "bo"),
  ] {
    piece = TestPiece { ..scene.piece(), examiner }
    expect scene.broken_by(who, state => state.test_pieces.put((student, "1"), piece)) == rule
  }

  expect scene.broken_by("tutor", state => scene.fail_by_hand(edit state, who: "bo")) == rule
  scene.shop.state.welds.put(scene.weld, Weld {
    ..scene.shop.state.weld(scene.weld),
    made: Claim { ..scene.anns, student: "tutor" },
  })

  expect scene.broken_by_failure("tutor", 1, 2, 2) == rule
}

test "a verdict isn't backdated" {
  scene = Scene()
  expect "only instructors judge" == scene.broken_by("tutor", state => {
    scene.fail_by_hand(edit state)
    verdict = Verdict { ..scene.failure(), inspected_at: scene.shop.now - 1ms }
    state.welds.put(scene.weld, Weld { ..state.weld(scene.weld), verdict })
  })
}

test "records are kept" {
  scene = Scene()
  rule = "records are kept"
  expect scene.broken_by("tutor", state => state.welds.remove(scene.weld)) == rule
  expect scene.broken_by("tutor", state => state.joints.remove(scene.open)) == rule
  expect scene.broken_by("tutor", state => state.standards.remove("mag")) == rule
  expect scene.broken_by_edit("tutor", held => held.range.max_mm = 21) == rule
  blamed = Weld { ..scene.shop.state.weld(scene.weld), made: scene.bos }
  expect scene.broken_by("tutor", state => state.welds.put(scene.weld, blamed)) == rule

  key = scene.anns.qualification_key()
  expect scene.broken_by("tutor", state => state.test_pieces.put(key, scene.piece())) == rule
  expect scene.broken_by("tutor", state => state.qualifications.remove(key)) == rule
  expect scene.broken_by_edit("tutor", held => held.lapse_days = 11) == rule
  expect scene.broken_by_edit("tutor", held => held.inspection.extras_after_failure = 1) == rule
  expect scene.broken_by("tutor", state => state.jobs.remove(state.joint(scene.open).job)) == rule
  moved = Joint { ..scene.shop.state.joint(scene.open), job: scene.shop.job_of(scene.claimed) }
  expect scene.broken_by("tutor", state => state.joints.put(scene.open, moved)) == rule
}

fn Scene.broken_by_correction(self, who: Str, joint: Str, label: Name, mm: Thickness) -> Text {
  features = Features { ..plate, thicknesses_mm: [mm] }
  @broken_by(who, state => state.joints.put(joint, Joint { ..state.joint(joint), label, features }))
}

test "only an instructor corrects a joint" {
  scene = Scene()
  joint = each(scene.open, scene.claimed, scene.welded)
  (label, mm) = each<(Name, Thickness)>(("Latch", 6), ("Hinge", 8))
  expect scene.broken_by_correction("tutor", joint, label, mm) == "nothing"
  expect scene.broken_by_correction("ann", joint, label, mm) == "only instructors judge"
}

test "a correction stays within the range of a joint's claim and welds, and it's still wanted" {
  var scene = Scene()
  rule = "corrections stay in range"
  expect scene.broken_by_correction("tutor", scene.open, "Hinge", 21) == "nothing"
  for joint in [scene.claimed, scene.welded] {
    expect scene.broken_by_correction("tutor", joint, "Hinge", 21) == rule
  }

  expect scene.shop.inspect(scene.weld, :failed) is not none
  expect scene.broken_by_correction("tutor", scene.welded, "Hinge", 21) == rule
  expect scene.shop.withdraw("tutor", scene.open)
  expect scene.broken_by_correction("tutor", scene.open, "Latch", 6) == rule
}

// Withdraws the joint, and adds one with the id "new" in its place.
fn replace_by_hand(edit state: State, joint: Str) {
  state.joints.put("new", Joint { ..state.joint(joint), stage: :open, replaces: Text(joint) })
  move(edit state, joint, :withdrawn)
}

test "only an instructor replaces a joint, and only one that's inspected and still wanted" {
  var scene = Scene()
  rule = "replacements are in order"
  for joint in [scene.open, scene.claimed, scene.welded] {
    expect scene.broken_by("tutor", state => replace_by_hand(edit state, joint)) == rule
  }

  expect scene.shop.inspect(scene.weld, each(Outcome.passed, :failed)) is not none
  for (who, broken) in [("tutor", "nothing"), ("bo", "only instructors judge")] {
    expect scene.broken_by(who, state => replace_by_hand(edit state, scene.welded)) == broken
  }

  move(edit scene.shop.state, scene.welded, :withdrawn)
  expect scene.broken_by("tutor", state => replace_by_hand(edit state, scene.welded)) == rule
}

test "a replacement is in the same job, and a passed joint is withdrawn for nothing else" {
  var scene = Scene()
  rule = "replacements are in order"
  expect scene.shop.inspect(scene.weld, :passed) is not none
  welded = scene.shop.state.joint(scene.welded)
  fair = Joint { ..welded, stage: :open, replaces: scene.welded }
  (new, stage, broken) = each<(Joint, Stage, Text)>(
    (fair, :withdrawn, "nothing"),
    (fair, :open, rule),
    (fair, welded.stage, rule),
    (Joint { ..fair, stage: :withdrawn }, :withdrawn, rule),
    (Joint { ..fair, job: scene.shop.job_of(scene.open) }, :withdrawn, rule),
    (Joint { ..fair, replaces: "no such joint" }, welded.stage, rule),
    (Joint { ..fair, replaces: none }, :withdrawn, "claims are respected"),
  )

  expect broken == scene.broken_by("tutor", state => {
    state.joints.put("new", new)
    move(edit state, scene.welded, stage)
  })
}

test "a replacement stays one, and its first weld is rework" {
  var scene = Scene()
  expect scene.shop.inspect(scene.weld, :passed) is not none
  new = scene.shop.replace_joint("tutor", scene.welded, NewJoint {
    label: "Hinge",
    features: plate,
  }) else panic("refused")

  forgotten = Joint { ..scene.shop.state.joint(new), replaces: none }
  expect scene.broken_by("tutor", state => state.joints.put(new, forgotten)) == "records are kept"

  expect scene.shop.claim_joint("bo", new) is not none
  (reason, broken) = each((some(Reason.rework), "nothing"), (none, "new welds are called in"))
  expect scene.broken_by("bo", state => scene.weld_by_hand(edit state, new, reason)) == broken
}

test "a verdict is final" {
  var scene = Scene()
  expect scene.shop.inspect(scene.weld, :passed) is not none
  expect scene.broken_by_failure("tutor", 1, 2, 2) == "records are kept"
}

test "a qualification is earned" {
  scene = Scene()
  (outcome, earned_at, broken) = each(
    (Outcome.passed, 10, "nothing"),
    (Outcome.failed, 10, "qualifications are earned"),
    (Outcome.passed, 11, "qualifications are earned"),
  )

  expect broken == scene.broken_by("tutor", state => {
    state.test_pieces.put(("cy", "1"), TestPiece { ..scene.piece(), outcome })
    state.qualifications.put(
      ("cy", "1"),
      flat_mag.qualification_for(Millimeters.units(earned_at * 100), scene.shop.now),
    )
  })
}

test "a qualification needs a new test piece of its own" {
  var scene = Scene()
  scene.shop.state.test_pieces.put(("cy", "old"), TestPiece { ..scene.piece(), outcome: :passed })
  earned = flat_mag.qualification_for(10, scene.shop.now)
  key = ("cy", each("old", "none"))
  expect scene.broken_by("tutor", state => state.qualifications.put(key, earned))
    == "qualifications are earned"
}

test "a test piece is recorded today, under a standard that's in use, and a pass qualifies" {
  var scene = Scene()
  scene.shop.state.standards.put("retired", Standard { ..flat_mag, is_retired: true })
  (rule, fair) = ("test pieces are in order", scene.piece())
  (piece, broken) = each(
    (fair, "nothing"),
    (TestPiece { ..fair, tested_at: scene.shop.now - 1ms }, rule),
    (TestPiece { ..fair, standard: "retired" }, rule),
    (TestPiece { ..fair, standard: "no such standard" }, rule),
    (TestPiece { ..fair, outcome: :passed }, rule),
  )

  expect scene.broken_by("tutor", state => state.test_pieces.put(("cy", "1"), piece)) == broken
}

test "a pass replaces its student's qualifications under that standard, and nothing else does" {
  var scene = Scene()
  scene.shop.state.standards.put("other", flat_mag)
  rule = "passes replace qualifications"
  (tested_for, outcome, replaced, broken) = each<(Text, Outcome, List<Claim>, Text)>(
    ("mag", :passed, [scene.anns], "nothing"),
    ("mag", :passed, [], rule),
    ("mag", :passed, [scene.anns, scene.bos], rule),
    ("mag", :failed, [scene.anns], rule),
    ("other", :passed, [], "nothing"),
    ("other", :passed, [scene.anns], rule),
  )

  expect broken == scene.broken_by("tutor", state => {
    state.test_pieces.put(("ann", "1"), TestPiece {
      ..scene.piece(),
      standard: tested_for,
      outcome,
    })

    if outcome is :passed {
      state.qualifications.put(("ann", "1"), flat_mag.qualification_for(10, scene.shop.now))
    }

    for made in replaced {
      _ = state.qualifications.update(made.qualification_key(), held => held.is_replaced = true)
    }
  })
}

test "a replaced qualification doesn't come back" {
  var scene = Scene()
  expect scene.shop.test_piece("ann", "mag", 10, :passed) is not none
  expect scene.broken_by_edit("tutor", held => held.is_replaced = false) == "records are kept"
}

test "a standard qualifies for its own test piece" {
  swapped = Standard { ..flat_mag, qualifies: Reach { ..flat_mag.qualifies, thinnest: :mm(4) } }
  (new, broken) = each((flat_mag, "nothing"), (swapped, "standards cover their pieces"))
  expect Scene().broken_by("tutor", state => state.standards.put("new", new)) == broken
}

test "claims are cleared and respected" {
  var scene = Scene()
  expect scene.broken_by_move("bo", scene.open, :claimed(scene.bos)) == "nothing"
  expect scene.broken_by_move("bo", scene.too_thick, :claimed(scene.bos)) == "claims are cleared"
  expect scene.broken_by_move("bo", scene.open, :claimed(scene.anns)) == "claims are cleared"
  expect scene.broken_by_move("bo", scene.claimed, :claimed(scene.bos)) == "claims are respected"
  expect scene.broken_by_move("bo", scene.claimed, :open) == "claims are respected"
  expect scene.broken_by_move("tutor", scene.welded, :open) == "claims are respected"

  scene.shop.now += 240h
  late = Claim { ..scene.bos, claimed_at: scene.shop.now }
  expect scene.broken_by_move("bo", scene.open, :claimed(late)) == "claims are cleared"
}

test "a claim needs a qualification that exists, and a joint that's still wanted" {
  var scene = Scene()
  made_up = Claim { ..scene.bos, qualification: scene.anns.qualification }
  expect scene.broken_by_move("bo", scene.open, :claimed(made_up)) == "claims are cleared"
  expect scene.shop.withdraw("tutor", scene.open)
  expect scene.broken_by_move("tutor", scene.open, :open) == "claims are respected"
}

test "a weld needs its joint's claim" {
  scene = Scene()
  (joint, broken) = each((scene.claimed, "nothing"), (scene.open, "welds are cleared"))
  expect scene.broken_by("ann", state => scene.weld_by_hand(edit state, joint)) == broken
}

test "a weld is its claimant's, and is made while the qualification is current" {
  var scene = Scene()
  rule = "welds are cleared"
  var after = copy scene.shop.state
  scene.weld_by_hand(edit after, scene.claimed)
  expect scene.shop.broken_rule("tutor", after) == rule

  expect rule == scene.broken_by("ann", state => {
    scene.weld_by_hand(edit state, scene.claimed)
    move(edit state, scene.claimed, :open)
  })

  expect scene.shop.revoke("tutor", "ann", scene.anns.qualification)
  expect rule == scene.broken_by("ann", state => {
    state.welds.put("new", Weld { ..after.weld("new"), finished_at: scene.shop.now })
    move(edit state, scene.claimed, :welded("new"))
  })
}

test "a joint isn't welded without a new weld of its own" {
  scene = Scene()
  rule = "welded joints have welds"
  stage = Stage.welded(each(scene.weld, "no such weld"))
  expect scene.broken_by_move("bo", scene.too_thick, stage) == rule
  expect scene.broken_by_move("tutor", scene.open, stage) == rule
  expect scene.broken_by_move("ann", scene.claimed, stage) == rule

  taken_in_welded = Joint { ..scene.shop.state.joint(scene.too_thick), stage }
  expect scene.broken_by("tutor", state => state.joints.put("new", taken_in_welded)) == rule
}

test "one weld doesn't finish two joints" {
  scene = Scene()
  expect "welded joints have welds" == scene.broken_by("ann", state => {
    scene.weld_by_hand(edit state, scene.claimed)
    move(edit state, scene.too_thick, :welded("new"))
  })
}

test "a lapsed qualification isn't renewed" {
  var scene = Scene()
  scene.shop.now += 239h
  expect scene.broken_by("ann", state => scene.weld_by_hand(edit state, scene.claimed)) == "nothing"
  scene.shop.now += 1h
  expect scene.broken_by_edit("ann", held => held.last_used = scene.shop.now)
    == "nothing is revived"
}

test "a weld doesn't bring a lapse forward, even if the clock has gone back" {
  var scene = Scene()
  scene.shop.now -= 1h
  expect scene.broken_by("ann", state => scene.weld_by_hand(edit state, scene.claimed))
    == "no lapse is hastened"
}

test "a suspended or revoked qualification doesn't come back" {
  var scene = Scene()
  second = scene.shop.finish("ann", scene.claimed, 99) else panic("refused")
  for weld in [scene.weld, second] { expect scene.shop.inspect(weld, :failed) is not none }
  expect scene.broken_by_edit("tutor", held => held.results.failures = 1) == "nothing is revived"
  expect scene.shop.revoke("tutor", "ann", scene.anns.qualification)
  expect scene.broken_by_edit("tutor", held => held.revoked_at = none) == "records are kept"
}

test "a failure counts against no other qualification" {
  scene = Scene()
  expect "failures are counted" == scene.broken_by("tutor", state => {
    scene.fail_by_hand(edit state)
    set_results(edit state, scene.bos, Results { level: :tightened, failures: 1 })
  })
}

test "a qualification is renewed by a weld under it, and by nothing else" {
  var scene = Scene()
  rule = "welds renew qualifications"
  other =
    scene.shop.test_piece("ann", scene.shop.define(flat_mag), 3, :passed) else panic("refused")
  scene.shop.now += 24h
  expect scene.broken_by_edit("ann", held => held.last_used = scene.shop.now) == rule

  expect rule == scene.broken_by("ann", state => {
    scene.weld_by_hand(edit state, scene.claimed)
    set_last_used(edit state, Claim { ..scene.anns, qualification: other }, scene.shop.now)
  })

  expect rule == scene.broken_by("ann", state => {
    scene.weld_by_hand(edit state, scene.claimed)
    set_last_used(edit state, scene.anns, scene.shop.state.qualification(scene.anns).last_used)
  })
}

test "a failure is counted, and its extras are all accounted for" {
  scene = Scene()
  expect scene.broken_by_failure("tutor", 1, 2, 2) == "nothing"
  expect scene.broken_by_failure("tutor", 0, 2, 2) == "failures are counted"
  expect scene.broken_by_failure("tutor", 1, 1, 1) == "failures order extras"
  expect scene.broken_by_failure("tutor", 1, 2, 1) == "extras add up"
}

test "the sampling level follows the verdicts, and nothing else" {
  scene = Scene()
  rule = "verdicts set sampling"
  expect scene.broken_by_edit("tutor", held => held.results.level = :reduced) == rule
  expect scene.broken_by_edit("tutor", held => held.results.run = 1) == rule
  expect rule == scene.broken_by("tutor", state => {
    scene.fail_by_hand(edit state)
    set_results(edit state, scene.anns, Results { level: :normal, failures: 1 })
  })

  // Ann's first pass starts a run. It doesn't lower her level yet, or count for Bo.
  (made, results, broken) = each(
    (scene.anns, Results { run: 1 }, "nothing"),
    (scene.anns, Results {}, rule),
    (scene.anns, Results { level: :reduced }, rule),
    (scene.bos, Results { run: 1 }, rule),
  )

  expect broken == scene.broken_by("tutor", state => {
    verdict = Verdict { ..scene.failure(), outcome: :passed, extras_ordered: 0 }
    state.welds.put(scene.weld, Weld { ..state.weld(scene.weld), verdict })
    set_results(edit state, scene.anns, Results { run: 1 })
    set_results(edit state, made, results)
  })
}

test "a weld says how many failures came before it" {
  scene = Scene()
  failures_before = each<Size?>(none, 1)
  expect "welds are cleared" == scene.broken_by("ann", state => {
    scene.weld_by_hand(edit state, scene.claimed)
    state.welds.put("new", Weld { ..state.weld("new"), failures_before })
  })
}

test "after a failure, a pass counts just if its weld was made since" {
  var scene = Scene()
  older = scene.shop.finish("ann", scene.claimed, 99) else panic("refused")
  expect scene.shop.inspect(scene.weld, :failed) is not none
  newer = scene.shop.weld("ann", scene.open)
  rule = "verdicts set sampling"
  (weld, run, broken) =
    each((older, 0, "nothing"), (older, 1, rule), (newer, 1, "nothing"), (newer, 0, rule))
  expect broken == scene.broken_by("tutor", state => {
    verdict = Verdict { ..scene.failure(), outcome: :passed, extras_ordered: 0 }
    state.welds.put(weld, Weld { ..state.weld(weld), verdict })
    set_results(edit state, scene.anns, Results { level: :tightened, run, failures: 1 })
  })
}

test "a failed weld doesn't leave its joint welded, or take it off the board" {
  scene = Scene()
  stage = each(Stage.welded(scene.weld), Stage.withdrawn)
  expect "failures reopen joints" == scene.broken_by("tutor", state => {
    scene.fail_by_hand(edit state)
    move(edit state, scene.welded, stage)
  })
}

test "a failed weld isn't one of its own extras" {
  scene = Scene()
  expect "extras are still to be inspected" == scene.broken_by("tutor", state => {
    scene.fail_by_hand(edit state, owed: 1)
    state.welds.put(scene.weld, Weld { ..state.weld(scene.weld), called_for: :extra })
  })
}

test "a weld that was already called in or inspected isn't an extra" {
  var scene = Scene()
  (roll, is_passed, broken) =
    each((99, false, "nothing"), (0, false, "records are kept"), (99, true, "records are kept"))
  other = scene.shop.finish("ann", scene.claimed, roll) else panic("refused")
  if is_passed { expect scene.shop.inspect(other, :passed) is not none }
  expect broken == scene.broken_by("tutor", state => {
    scene.fail_by_hand(edit state, owed: 1)
    state.welds.put(other, Weld { ..state.weld(other), called_for: :extra })
  })
}

test "while an extra is owed, a new weld is called in as one" {
  var scene = Scene()
  expect scene.shop.inspect(scene.weld, :failed) is not none
  (reason, owed, broken) =
    each((Reason.extra, 1, "nothing"), (Reason.sample, 2, "new welds are called in"))
  expect broken == scene.broken_by("ann", state => {
    scene.weld_by_hand(edit state, scene.claimed, reason)
    state.extras_owed.put("ann", owed)
  })
}

test "a weld that replaces a failed one is called in" {
  var scene = Scene()
  expect scene.shop.inspect(scene.weld, :failed) is not none
  expect scene.shop.claim_joint("bo", scene.welded) is not none
  (reason, broken) = each((some(Reason.rework), "nothing"), (none, "new welds are called in"))
  expect scene.broken_by("bo", state => scene.weld_by_hand(edit state, scene.welded, reason))
    == broken
}

test "an instructor's weld is called in" {
  var scene = Scene()
  key = ("tutor", Text("held"))
  scene.shop.state.qualifications.put(key, flat_mag.qualification_for(10, scene.shop.now))
  expect scene.shop.claim_joint("tutor", scene.open) is not none
  (reason, broken) = each<(Reason?, Text)>(
    (:instructor, "nothing"),
    (:sample, "nothing"),
    (none, "instructors are inspected"),
  )

  expect scene.broken_by("tutor", state => scene.weld_by_hand(edit state, scene.open, reason))
    == broken
}

test "rework isn't an extra" {
  var scene = Scene()
  expect scene.shop.inspect(scene.weld, :failed) is not none
  expect scene.shop.claim_joint("ann", scene.welded) is not none
  (reason, owed, broken) = each(
    (Reason.rework, 2, "nothing"),
    (Reason.rework, 1, "extras add up"),
    (Reason.extra, 1, "new welds are called in"),
  )

  expect broken == scene.broken_by("ann", state => {
    scene.weld_by_hand(edit state, scene.welded, reason)
    state.extras_owed.put("ann", owed)
  })
}

test "an extra isn't left owed while there's a weld to call in" {
  var scene = Scene()
  expect scene.shop.finish("ann", scene.claimed, 99) is not none
  expect scene.broken_by_failure("tutor", 1, 2, 2) == "extras aren't put off"
}

test "a revocation calls in its qualification's welds, and no others" {
  scene = Scene()
  rule = "revocations call in welds"
  (revoked, called_for, broken) = each<(Claim, Reason?, Text)>(
    (scene.anns, :revoked, "nothing"),
    (scene.anns, none, rule),
    (scene.bos, none, "nothing"),
    (scene.bos, :revoked, rule),
  )

  expect broken == scene.broken_by("tutor", state => {
    _ = state.qualifications.update(
      revoked.qualification_key(),
      held => held.revoked_at = scene.shop.now,
    )
    state.welds.put(scene.weld, Weld { ..state.weld(scene.weld), called_for })
  })
}

test "a suspension calls in its qualification's welds, once the extras have been taken" {
  var scene = Scene()
  older = List.filled_by(3, _ => scene.shop.weld("ann", scene.shop.add_joint(plate)))
  set_results(edit scene.shop.state, scene.anns, Results { level: :tightened, failures: 1 })
  rule = "suspensions call in welds"
  (reasons, owed, broken) = each<(List<Reason?>, Size, Text)>(
    ([:suspended, :extra, :extra], 0, "nothing"),
    ([none, :extra, :extra], 0, rule),
    ([:suspended, :suspended, :extra], 1, rule),
  )

  expect broken == scene.broken_by("tutor", state => {
    scene.fail_by_hand(edit state, failures: 2, owed: owed)
    for at, id in older {
      state.welds.put(id, Weld { ..state.weld(id), called_for: reasons[at] })
    }
  })
}

test "no weld is called in as suspended under a qualification that isn't" {
  scene = Scene()
  held = Weld { ..scene.shop.state.weld(scene.weld), called_for: :suspended }
  expect scene.broken_by("tutor", state => state.welds.put(scene.weld, held))
    == "suspensions call in welds"
}

fn Scene.handover(self) -> Movement {
  Movement { kind: :handover, at: @shop.now, instructor: "tutor", note: "Collected" }
}

test "an instructor records a job's next movement, as of now, and it leaves only if it's ready" {
  var scene = Scene()
  expect scene.shop.withdraw("tutor", scene.too_thick)
  (ready, fair, rule) =
    (scene.shop.job_of(scene.too_thick), scene.handover(), "movements are in order")
  (who, job, number, movement, broken) = each<(Text, Text, Int, Movement, Text)>(
    ("tutor", ready, 0, fair, "nothing"),
    ("ann", ready, 0, Movement { ..fair, instructor: "ann" }, "only instructors judge"),
    ("tutor", ready, 0, Movement { ..fair, instructor: "bo" }, "only instructors judge"),
    ("tutor", ready, 0, Movement { ..fair, at: fair.at - 1ms }, rule),
    ("tutor", ready, 0, Movement { ..fair, kind: :comeback }, rule),
    ("tutor", ready, 1, fair, rule),
    ("tutor", "no such job", 0, fair, rule),
    ("tutor", scene.shop.job_of(scene.open), 0, fair, "jobs leave ready"),
    ("tutor", scene.shop.job_of(scene.claimed), 0, fair, "jobs leave ready"),
  )

  expect scene.broken_by(who, state => state.movements.put((job, number), movement)) == broken
}

test "a handover isn't changed, removed or repeated" {
  var scene = Scene()
  job = scene.shop.job_of(scene.welded)
  expect scene.shop.hand_over("tutor", job)
  again = Movement { ..scene.handover(), note: "Someone else" }
  expect scene.broken_by("tutor", state => state.movements.put((job, 0), again))
    == "records are kept"
  expect scene.broken_by("tutor", state => state.movements.remove((job, 0))) == "records are kept"
  expect scene.broken_by("tutor", state => state.movements.put((job, 1), again))
    == "movements are in order"
}

test "a joint that's away can be withdrawn, but not claimed or welded" {
  var scene = Scene()
  rule = "no work while away"
  for joint in [scene.open, scene.claimed] {
    scene.shop.state.movements.put((scene.shop.job_of(joint), 0), scene.handover())
  }

  expect scene.broken_by_move("tutor", scene.open, :withdrawn) == "nothing"
  expect scene.broken_by_move("bo", scene.open, :claimed(scene.bos)) == rule
  expect scene.broken_by("ann", state => scene.weld_by_hand(edit state, scene.claimed)) == rule
}

test "a welded joint that's away can be corrected" {
  var scene = Scene()
  expect scene.shop.hand_over("tutor", scene.shop.job_of(scene.welded))
  expect scene.broken_by_correction("tutor", scene.welded, "Latch", 8) == "nothing"
}

test "a weld leaves with its job, and not without it" {
  scene = Scene()
  rule = "welds go with their jobs"
  (job_leaves, is_away, broken) =
    each((true, true, "nothing"), (true, false, rule), (false, true, rule))
  expect broken == scene.broken_by("tutor", state => {
    if job_leaves {
      state.movements.put((scene.shop.job_of(scene.welded), 0), scene.handover())
    }

    state.welds.put(scene.weld, Weld { ..state.weld(scene.weld), is_away })
  })
}

test "a weld that's away isn't taken as an extra, or held by a suspension" {
  var scene = Scene()
  away = scene.shop.finish("ann", scene.claimed, 99) else panic("refused")
  expect scene.shop.hand_over("tutor", scene.shop.job_of(scene.claimed))
  set_results(edit scene.shop.state, scene.anns, Results { level: :tightened, failures: 1 })
  (called_for, owed, broken) = each<(Reason?, Size, Text)>(
    (none, 2, "nothing"),
    (:extra, 1, "extras are still to be inspected"),
    (:suspended, 2, "suspensions call in welds"),
  )

  expect broken == scene.broken_by("tutor", state => {
    scene.fail_by_hand(edit state, failures: 2, owed: owed)
    state.welds.put(away, Weld { ..state.weld(away), called_for })
  })
}

test "a return leaves no weld unchecked that an extra or a suspension was waiting for" {
  var scene = Scene()
  (job, rule) = (scene.shop.job_of(scene.welded), "suspensions call in welds")
  expect scene.shop.hand_over("tutor", job)
  (failures, owed, called_for, is_away, broken) = each<(Size, Size, Reason?, Bool, Text)>(
    (1, 0, none, false, "nothing"),
    (1, 1, none, false, "extras aren't put off"),
    (2, 0, :suspended, false, "nothing"),
    (2, 0, :suspended, true, rule),
    (2, 0, none, false, rule),
  )

  set_results(edit scene.shop.state, scene.anns, Results { level: :tightened, failures })
  scene.shop.state.extras_owed.put("ann", owed)
  expect broken == scene.broken_by("tutor", state => {
    if not is_away {
      state.movements.put((job, 1), Movement { ..scene.handover(), kind: :comeback })
    }

    state.welds.put(scene.weld, Weld { ..state.weld(scene.weld), called_for, is_away })
  })
}
