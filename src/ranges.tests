const reach = Reach {
  processes: [:mag, :mig],
  positions: [:flat, :vertical_up],
  thinnest: :percent(50),
  thickest: :percent(150),
}

test "a range is rounded inward" {
  range = reach.range_for(1.25)
  expect range.min_mm == 0.63 and range.max_mm == 1.87
}

test "a fixed bound doesn't move with the piece" {
  range = Reach { ..reach, thinnest: :mm(3), thickest: :mm(40) }.range_for(each(3, 12))
  expect range.min_mm == 3 and range.max_mm == 40
}

test "the largest piece and share still fit" {
  expect Reach { ..reach, thickest: :percent(10_000) }.range_for(1_000).max_mm == 100_000
}

test "a range has to cover every feature of a joint" {
  range = reach.range_for(10)
  joint = Features {
    processes: [:mig, :mag],
    positions: [:vertical_up, :flat],
    thicknesses_mm: [15, 5],
  }

  expect range.covers(joint)
  expect not range.covers(Features { ..joint, processes: [:mag, :tig] })
  expect not range.covers(Features { ..joint, positions: [:flat, :overhead] })
  expect not range.covers(Features { ..joint, thicknesses_mm: [10, 4.99] })
  expect not range.covers(Features { ..joint, thicknesses_mm: [15.01, 10] })
}
