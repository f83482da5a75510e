import ../state { Claim }
import ../workshop { flat_mag }
import ./setup { set_last_used, Setup }

test "a lapsed qualification isn't renewed" {
  var setup = Setup()
  setup.shop.now += 239h
  expect setup.broken_by("ann", state => setup.weld_by_hand(edit state, setup.claimed)) == "nothing"
  setup.shop.now += 1h
  expect setup.broken_by_edit("ann", held => held.last_used = setup.shop.now)
    == "nothing is revived"
}

test "a suspended or revoked qualification doesn't come back" {
  var setup = Setup()
  second = setup.shop.finish("ann", setup.claimed, 99) else panic("refused")
  for weld in [setup.weld, second] { expect setup.shop.inspect(weld, :failed) is not none }
  expect setup.broken_by_edit("tutor", held => held.results.failures = 1) == "nothing is revived"
  expect setup.shop.revoke("tutor", "ann", setup.anns.qualification)
  expect setup.broken_by_edit("tutor", held => held.revoked_at = none) == "records are kept"
}

test "a weld doesn't bring a lapse forward, even if the clock has gone back" {
  var setup = Setup()
  setup.shop.now -= 1h
  expect setup.broken_by("ann", state => setup.weld_by_hand(edit state, setup.claimed))
    == "no lapse is hastened"
}

test "a qualification is renewed by a weld under it, and by nothing else" {
  var setup = Setup()
  rule = "welds renew qualifications"
  other =
    setup.shop.test_piece("ann", setup.shop.define(flat_mag), 3, :passed) else panic("refused")
  setup.shop.now += 24h
  expect setup.broken_by_edit("ann", held => held.last_used = setup.shop.now) == rule

  expect rule == setup.broken_by("ann", state => {
    setup.weld_by_hand(edit state, setup.claimed)
    set_last_used(edit state, Claim { ..setup.anns, qualification: other }, setup.shop.now)
  })

  expect rule == setup.broken_by("ann", state => {
    setup.weld_by_hand(edit state, setup.claimed)
    set_last_used(edit state, setup.anns, setup.shop.state.qualification(setup.anns).last_used)
  })
}
