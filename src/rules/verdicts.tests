import ../sampling { Results }
import ../state { Stage, Verdict, Weld }
import ./setup { move, set_results, Setup }

test "a failure is counted" {
  setup = Setup()
  expect setup.broken_by_failure("tutor", 1, 2, 2) == "nothing"
  expect setup.broken_by_failure("tutor", 0, 2, 2) == "failures are counted"
}

test "a failure counts against no other qualification" {
  setup = Setup()
  expect "failures are counted" == setup.broken_by("tutor", state => {
    setup.fail_by_hand(edit state)
    set_results(edit state, setup.bobs, Results { level: :tightened, failures: 1 })
  })
}

test "the sampling level follows the verdicts, and nothing else" {
  setup = Setup()
  rule = "verdicts set sampling"
  expect setup.broken_by_edit("tutor", held => held.results.level = :reduced) == rule
  expect setup.broken_by_edit("tutor", held => held.results.run = 1) == rule
  expect rule == setup.broken_by("tutor", state => {
    setup.fail_by_hand(edit state)
    set_results(edit state, setup.anns, Results { level: :normal, failures: 1 })
  })

  // Ann's first pass starts a run. It doesn't lower her level yet, or count for Bob.
  (made, results, broken) = each(
    (setup.anns, Results { run: 1 }, "nothing"),
    (setup.anns, Results {}, rule),
    (setup.anns, Results { level: :reduced }, rule),
    (setup.bobs, Results { run: 1 }, rule),
  )

  expect broken == setup.broken_by("tutor", state => {
    verdict = Verdict { ..setup.failure(), outcome: :passed, extras_ordered: 0 }
    state.welds.put(setup.weld, Weld { ..state.weld(setup.weld), verdict })
    set_results(edit state, setup.anns, Results { run: 1 })
    set_results(edit state, made, results)
  })
}

test "after a failure, a pass counts just if its weld was made since" {
  var setup = Setup()
  older = setup.shop.finish("ann", setup.claimed, 99) else panic("refused")
  expect setup.shop.inspect(setup.weld, :failed) is not none
  newer = setup.shop.weld("ann", setup.open)
  rule = "verdicts set sampling"
  (weld, run, broken) =
    each((older, 0, "nothing"), (older, 1, rule), (newer, 1, "nothing"), (newer, 0, rule))
  expect broken == setup.broken_by("tutor", state => {
    verdict = Verdict { ..setup.failure(), outcome: :passed, extras_ordered: 0 }
    state.welds.put(weld, Weld { ..state.weld(weld), verdict })
    set_results(edit state, setup.anns, Results { level: :tightened, run, failures: 1 })
  })
}

test "a failed weld doesn't leave its joint welded, or take it off the board" {
  setup = Setup()
  stage = each(Stage.welded(setup.weld), Stage.withdrawn)
  expect "failures reopen joints" == setup.broken_by("tutor", state => {
    setup.fail_by_hand(edit state)
    move(edit state, setup.welded, stage)
  })
}
