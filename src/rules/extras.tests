import ../sampling { Results }
import ../state { Reason, Weld }
import ./setup { set_results, Setup }

test "a failure's extras are all accounted for" {
  setup = Setup()
  expect setup.broken_by_failure("tutor", 1, 1, 1) == "failures order extras"
  expect setup.broken_by_failure("tutor", 1, 2, 1) == "extras add up"
}

test "a failed weld isn't one of its own extras" {
  setup = Setup()
  expect "extras are still to be inspected" == setup.broken_by("tutor", state => {
    setup.fail_by_hand(edit state, owed: 1)
    state.welds.put(setup.weld, Weld { ..state.weld(setup.weld), called_for: :extra })
  })
}

test "a weld that was already called in or inspected isn't an extra" {
  var setup = Setup()
  (roll, is_passed, broken) =
    each((99, false, "nothing"), (0, false, "records are kept"), (99, true, "records are kept"))
  other = setup.shop.finish("ann", setup.claimed, roll) else panic("refused")
  if is_passed { expect setup.shop.inspect(other, :passed) is not none }
  expect broken == setup.broken_by("tutor", state => {
    setup.fail_by_hand(edit state, owed: 1)
    state.welds.put(other, Weld { ..state.weld(other), called_for: :extra })
  })
}

test "a weld that's away isn't taken as an extra, or called in by a suspension" {
  var setup = Setup()
  away = setup.shop.finish("ann", setup.claimed, 99) else panic("refused")
  expect setup.shop.hand_over("tutor", setup.shop.job_of(setup.claimed))
  set_results(edit setup.shop.state, setup.anns, Results { level: :tightened, failures: 1 })
  (called_for, owed, broken) = each<(Reason?, Size, Text)>(
    (none, 2, "nothing"),
    (:extra, 1, "extras are still to be inspected"),
    (:suspended, 2, "suspensions call in welds"),
  )

  expect broken == setup.broken_by("tutor", state => {
    setup.fail_by_hand(edit state, failures: 2, owed: owed)
    state.welds.put(away, Weld { ..state.weld(away), called_for })
  })
}

test "an extra isn't left owed while there's a weld to call in" {
  var setup = Setup()
  expect setup.shop.finish("ann", setup.claimed, 99) is not none
  expect setup.broken_by_failure("tutor", 1, 2, 2) == "extras aren't put off"
}
