const policy = Policy {
  reduced_percent: 5,
  normal_percent: 20,
  tightened_percent: 100,
  passes_to_lower: 2,
  extras_after_failure: 2,
}

test "each level samples its percentage of the possible rolls" {
  (level, percent) = each((Level.reduced, 5), (Level.normal, 20), (Level.tightened, 100))
  var sampled = 0
  for roll in 0..100 {
    if policy.samples(level, roll) { sampled += 1 }
  }

  expect sampled == percent
}

// The level after each result, by its first letter. P is a pass and F a failure.
fn levels_after(outcomes: Str) -> Text {
  var results = Results {}, levels = ""
  for outcome in outcomes.bytes {
    results = if outcome == 'P' { results.after_pass(policy) } else { results.after_failure() }
    levels.add(results.level.name.first_bytes(1))
  }

  levels
}

expect levels_after("PPPP") == "nrrr"
expect levels_after("PPF") == "nrt"
expect levels_after("PFPPPP") == "nttnnr"
