// Where the rules' tests start from, and the edits that they make by hand.
import ../qualifications { Qualification }
import ../ranges { Features, Thickness }
import ../sampling { Results }
import ../state { Claim, Joint, Movement, Name, Reason, Stage, State, TestPiece, Verdict, Weld }
import ../workshop { flat_6mm, flat_mag, Workshop }

// Ann has claimed one joint and welded another, which wasn't sampled. Bob is qualified too.
pub data Setup {
  shop: Workshop,
  anns: Claim,
  bobs: Claim,
  welded: Text,
  claimed: Text,
  open: Text,
  too_thick: Text,
  weld: Text,
}

pub fn Setup.new() -> Setup {
  var shop = Workshop {}
  shop.state.standards.put("mag", flat_mag)
  anns = shop.test_piece("ann", "mag", 10, :passed) else panic("refused")
  bobs = shop.test_piece("bob", "mag", 10, :passed) else panic("refused")
  (welded, claimed, open) =
    (shop.add_joint(flat_6mm), shop.add_joint(flat_6mm), shop.add_joint(flat_6mm))
  too_thick = shop.add_joint(Features { ..flat_6mm, thicknesses_mm: [6, 21] })
  for joint in [welded, claimed] { expect shop.claim_joint("ann", joint) is not none }
  weld = shop.finish("ann", welded, 99) else panic("refused")
  Setup {
    shop,
    anns: Claim { student: "ann", qualification: anns, claimed_at: shop.now },
    bobs: Claim { student: "bob", qualification: bobs, claimed_at: shop.now },
    welded,
    claimed,
    open,
    too_thick,
    weld,
  }
}

pub fn Setup.piece(self) -> TestPiece {
  TestPiece {
    standard: "mag",
    thickness_mm: 10,
    outcome: :failed,
    examiner: "tutor",
    tested_at: @shop.now,
  }
}

pub fn Setup.failure(self) -> Verdict {
  Verdict {
    outcome: :failed,
    remarks: "",
    inspector: "tutor",
    inspected_at: @shop.now,
    extras_ordered: 2,
  }
}

pub fn Setup.handover(self) -> Movement {
  Movement { kind: :handover, at: @shop.now, instructor: "tutor", note: "Collected" }
}

pub fn move(edit state: State, joint: Str, stage: Stage) {
  state.joints.put(joint, Joint { ..state.joint(joint), stage })
}

pub fn set_last_used(edit state: State, made: Claim, last_used: Moment) {
  _ = state.qualifications.update(made.qualification_key(), held => held.last_used = last_used)
}

pub fn set_results(edit state: State, made: Claim, results: Results) {
  _ = state.qualifications.update(made.qualification_key(), held => held.results = results)
}

// Welds the joint under its claim, or else under Ann's claim on another. The weld's id is "new".
pub fn Setup.weld_by_hand(self, edit state: State, joint: Str, called_for: Reason? = none) {
  made = state.live_claim(state.joint(joint), @shop.now)
    else state.live_claim(state.joint(@claimed), @shop.now)
    else panic("Ann has claimed it")
  held = state.qualification(made)
  weld = Weld {
    joint,
    made,
    finished_at: @shop.now,
    qualified_until: held.lapses_at(),
    called_for,
    failures_before: held.results.failures,
  }

  state.welds.put("new", weld)
  move(edit state, joint, :welded("new"))
  set_last_used(edit state, made, @shop.now)
}

// Fails Ann's weld by hand, with the given numbers.
pub fn Setup.fail_by_hand(
  self,
  edit state: State,
  who: Str = "tutor",
  failures: Size = 1,
  ordered: Size = 2,
  owed: Size = 2,
) {
  verdict = Verdict { ..@failure(), inspector: who, extras_ordered: ordered }
  state.welds.put(@weld, Weld { ..state.weld(@weld), verdict })
  move(edit state, @welded, :open)
  set_results(edit state, @anns, Results { level: :tightened, failures })
  state.extras_owed.put("ann", owed)
}

// Withdraws the joint, and adds one with the id "new" in its place.
pub fn replace_by_hand(edit state: State, joint: Str) {
  state.joints.put("new", Joint { ..state.joint(joint), stage: :open, replaces: Text(joint) })
  move(edit state, joint, :withdrawn)
}

// The name of the first rule that `who` would break by that edit, or "nothing".
pub fn Setup.broken_by(self, who: Str, make_edit: fn(edit State)) -> Text {
  var after = copy @shop.state
  make_edit(edit after)
  @shop.broken_rule(who, after) else "nothing"
}

pub fn Setup.broken_by_move(self, who: Str, joint: Str, stage: Stage) -> Text {
  @broken_by(who, state => move(edit state, joint, stage))
}

pub fn Setup.broken_by_edit(self, who: Str, make_edit: fn(edit Qualification)) -> Text {
  @broken_by(who, state => {
    _ = state.qualifications.update(@anns.qualification_key(), make_edit)
  })
}

pub fn Setup.broken_by_failure(self, who: Str, failures: Size, ordered: Size, owed: Size) -> Text {
  @broken_by(who, state => @fail_by_hand(edit state, who, failures, ordered, owed))
}

pub fn Setup.broken_by_correction(self, who: Str, joint: Str, label: Name, mm: Thickness) -> Text {
  features = Features { ..flat_6mm, thicknesses_mm: [mm] }
  @broken_by(who, state => state.joints.put(joint, Joint { ..state.joint(joint), label, features }))
}
