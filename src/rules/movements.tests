import ../state { Movement, Weld }
import ./setup { Setup }

test "an instructor records a job's next movement, as of now, and it leaves only if it's ready" {
  var setup = Setup()
  expect setup.shop.withdraw("tutor", setup.too_thick)
  (ready, fair, rule) =
    (setup.shop.job_of(setup.too_thick), setup.handover(), "movements are in order")
  (who, job, number, movement, broken) = each<(Text, Text, Int, Movement, Text)>(
    ("tutor", ready, 0, fair, "nothing"),
    ("ann", ready, 0, Movement { ..fair, instructor: "ann" }, "only instructors manage jobs"),
    ("tutor", ready, 0, Movement { ..fair, instructor: "bob" }, "only instructors manage jobs"),
    ("tutor", ready, 0, Movement { ..fair, at: fair.at - 1ms }, rule),
    ("tutor", ready, 0, Movement { ..fair, kind: :comeback }, rule),
    ("tutor", ready, 1, fair, rule),
    ("tutor", "no such job", 0, fair, rule),
    ("tutor", setup.shop.job_of(setup.open), 0, fair, "jobs leave ready"),
    ("tutor", setup.shop.job_of(setup.claimed), 0, fair, "jobs leave ready"),
  )

  expect setup.broken_by(who, state => state.movements.put((job, number), movement)) == broken
}

test "a handover isn't changed, removed or repeated" {
  var setup = Setup()
  job = setup.shop.job_of(setup.welded)
  expect setup.shop.hand_over("tutor", job)
  again = Movement { ..setup.handover(), note: "Someone else" }
  expect setup.broken_by("tutor", state => state.movements.put((job, 0), again))
    == "records are kept"
  expect setup.broken_by("tutor", state => state.movements.remove((job, 0))) == "records are kept"
  expect setup.broken_by("tutor", state => state.movements.put((job, 1), again))
    == "movements are in order"
}

test "a joint that's away can be withdrawn, but not claimed or welded" {
  var setup = Setup()
  rule = "no work while away"
  for joint in [setup.open, setup.claimed] {
    setup.shop.state.movements.put((setup.shop.job_of(joint), 0), setup.handover())
  }

  expect setup.broken_by_move("tutor", setup.open, :withdrawn) == "nothing"
  expect setup.broken_by_move("bob", setup.open, :claimed(setup.bobs)) == rule
  expect setup.broken_by("ann", state => setup.weld_by_hand(edit state, setup.claimed)) == rule
}

test "a welded joint that's away can be corrected" {
  var setup = Setup()
  expect setup.shop.hand_over("tutor", setup.shop.job_of(setup.welded))
  expect setup.broken_by_correction("tutor", setup.welded, "Latch", 8) == "nothing"
}

test "a weld leaves with its job, and not without it" {
  setup = Setup()
  rule = "welds go with their jobs"
  (job_leaves, is_away, broken) =
    each((true, true, "nothing"), (true, false, rule), (false, true, rule))
  expect broken == setup.broken_by("tutor", state => {
    if job_leaves {
      state.movements.put((setup.shop.job_of(setup.welded), 0), setup.handover())
    }

    state.welds.put(setup.weld, Weld { ..state.weld(setup.weld), is_away })
  })
}
