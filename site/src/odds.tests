type Few = Int where 0 <= it <= 400

// Laplace's rule, one run at a time, with nothing canceled.
fn plain_luck(before: Tally, streak: Int) -> F64 {
  var chance = 1.0
  for run in 0..streak {
    chance *= F64(before.passes + run + 1) / F64(before.runs() + run + 2)
  }

  chance
}

test "luck follows Laplace's rule, and is never understated" (
  failures: Few,
  passes: Few,
  streak: Few,
) {
  before = Tally { failures, passes }
  excess = F64(luck(before, streak)) - plain_luck(before, streak) * F64(certain)
  expect -0.001 <= excess <= 30.0
}

test "one failure in one run takes five clean runs, and not one" {
  // The chance of n passes is then 2 / ((n + 1) (n + 2)).
  once = Tally { failures: 1 }
  expect luck(once, 1) == 333_333_334
  expect runs_needed(once, :usual) == 5
  expect runs_needed(once, :strict) == 13

  // Three passes have a chance of exactly 10%, which isn't below 10%.
  expect runs_needed(once, :relaxed) == 4
}

test "a rate that's better known takes fewer runs, down to the textbook's 59 for 5%" {
  expect runs_needed(Tally { failures: 1, passes: 19 }, :usual) == 72
  expect runs_needed(Tally { failures: 5, passes: 95 }, :usual) == 64
  expect runs_needed(Tally { failures: 5000, passes: 95_000 }, :usual) == 59
}

test "the extremes have answers" {
  expect runs_needed(Tally { failures: 1_000_000 }, :strict) == 1
  expect runs_needed(Tally { failures: 1, passes: 999_999 }, :usual) == 3_472_138
}

// A browser has room for some 30,000 batches of a million runs.
test "more passes than a diary can hold still have an answer" {
  // After one failure, as many passes again have a chance of just under 1/2 × 1/2.
  before = Tally { failures: 1, passes: 100_000_000_000 }
  expect luck(before, before.runs() + 1) == 250_000_000
  expect runs_needed(before, :strict) / 1_000_000 == 900_000
}
