import ../sampling { Results }
import ../state { Claim, Movement, Reason, Weld }
import ../workshop { flat_mag, flat_6mm }
import ./setup { set_results, Setup }

test "a weld that redoes a failed one is called in" {
  var setup = Setup()
  expect setup.shop.inspect(setup.weld, :failed) is not none
  expect setup.shop.claim_joint("bob", setup.welded) is not none
  (reason, broken) = each((some(Reason.rework), "nothing"), (none, "new welds are called in"))
  expect setup.broken_by("bob", state => setup.weld_by_hand(edit state, setup.welded, reason))
    == broken
}

test "rework isn't an extra" {
  var setup = Setup()
  expect setup.shop.inspect(setup.weld, :failed) is not none
  expect setup.shop.claim_joint("ann", setup.welded) is not none
  (reason, owed, broken) = each(
    (Reason.rework, 2, "nothing"),
    (Reason.rework, 1, "extras add up"),
    (Reason.extra, 1, "new welds are called in"),
  )

  expect broken == setup.broken_by("ann", state => {
    setup.weld_by_hand(edit state, setup.welded, reason)
    state.extras_owed.put("ann", owed)
  })
}

test "while an extra is owed, a new weld is called in as one" {
  var setup = Setup()
  expect setup.shop.inspect(setup.weld, :failed) is not none
  (reason, owed, broken) =
    each((Reason.extra, 1, "nothing"), (Reason.sample, 2, "new welds are called in"))
  expect broken == setup.broken_by("ann", state => {
    setup.weld_by_hand(edit state, setup.claimed, reason)
    state.extras_owed.put("ann", owed)
  })
}

test "an instructor's weld is called in" {
  var setup = Setup()
  key = ("tutor", Text("held"))
  setup.shop.state.qualifications.put(key, flat_mag.qualification_for(10, setup.shop.now))
  expect setup.shop.claim_joint("tutor", setup.open) is not none
  (reason, broken) = each<(Reason?, Text)>(
    (:instructor, "nothing"),
    (:sample, "nothing"),
    (none, "instructors are inspected"),
  )

  expect setup.broken_by("tutor", state => setup.weld_by_hand(edit state, setup.open, reason))
    == broken
}

test "a revocation calls in its qualification's welds, and no others" {
  setup = Setup()
  rule = "revocations call in welds"
  (revoked, called_for, broken) = each<(Claim, Reason?, Text)>(
    (setup.anns, :revoked, "nothing"),
    (setup.anns, none, rule),
    (setup.bobs, none, "nothing"),
    (setup.bobs, :revoked, rule),
  )

  expect broken == setup.broken_by("tutor", state => {
    _ = state.qualifications.update(
      revoked.qualification_key(),
      held => held.revoked_at = setup.shop.now,
    )
    state.welds.put(setup.weld, Weld { ..state.weld(setup.weld), called_for })
  })
}

test "a suspension calls in its qualification's welds, once the extras have been taken" {
  var setup = Setup()
  older = List.filled_by(3, _ => setup.shop.weld("ann", setup.shop.add_joint(flat_6mm)))
  set_results(edit setup.shop.state, setup.anns, Results { level: :tightened, failures: 1 })
  rule = "suspensions call in welds"
  (reasons, owed, broken) = each<(List<Reason?>, Size, Text)>(
    ([:suspended, :extra, :extra], 0, "nothing"),
    ([none, :extra, :extra], 0, rule),
    ([:suspended, :suspended, :extra], 1, rule),
  )

  expect broken == setup.broken_by("tutor", state => {
    setup.fail_by_hand(edit state, failures: 2, owed: owed)
    for at, id in older {
      state.welds.put(id, Weld { ..state.weld(id), called_for: reasons[at] })
    }
  })
}

test "no weld is called in as suspended under a qualification that isn't" {
  setup = Setup()
  called_in = Weld { ..setup.shop.state.weld(setup.weld), called_for: :suspended }
  expect setup.broken_by("tutor", state => state.welds.put(setup.weld, called_in))
    == "suspensions call in welds"
}

test "a return leaves no weld unchecked that an extra or a suspension was waiting for" {
  var setup = Setup()
  (job, rule) = (setup.shop.job_of(setup.welded), "suspensions call in welds")
  expect setup.shop.hand_over("tutor", job)
  (failures, owed, called_for, is_away, broken) = each<(Size, Size, Reason?, Bool, Text)>(
    (1, 0, none, false, "nothing"),
    (1, 1, none, false, "extras aren't put off"),
    (2, 0, :suspended, false, "nothing"),
    (2, 0, :suspended, true, rule),
    (2, 0, none, false, rule),
  )

  set_results(edit setup.shop.state, setup.anns, Results { level: :tightened, failures })
  setup.shop.state.extras_owed.put("ann", owed)
  expect broken == setup.broken_by("tutor", state => {
    if not is_away {
      state.movements.put((job, 1), Movement { ..setup.handover(), kind: :comeback })
    }

    state.welds.put(setup.weld, Weld { ..state.weld(setup.weld), called_for, is_away })
  })
}
