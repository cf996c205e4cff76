// `spec_luck` cancels and rounds just as the code does, so it would share a mistake in either. This
// proves it against Laplace's rule as an exact fraction, with one factor for each run.
import ./odds { certain }
import ./odds_spec { spec_luck, spec_product }

pub proof fn luck_follows_laplace(failures: Int, passes: Int, streak: Int) {
  require failures >= 0 and passes >= 0 and streak >= 0

  spec luck = spec_luck(failures, passes, streak)
  spec top = rising(passes, streak)
  spec bottom = rising(passes + failures + 1, streak)

  // The harm to avoid is that a streak is made to look less like luck than it is.
  claim luck * bottom >= certain * top

  // It's overstated by at most a billionth for each failure, and one more.
  claim (luck - failures - 1) * bottom <= certain * top

  weight = failures + 1
  (terms, gap) = (min(streak, weight), max(streak, weight))
  rounding_is_slight(passes, terms, gap)
  rising_splits(passes, streak, weight)
  rising_splits(passes, weight, streak)
  equal_fractions(
    luck - weight,
    luck,
    rising(passes, terms),
    rising(passes + gap, terms),
    top,
    bottom,
  )
}

// The product of the `terms` numbers that follow `start`.
spec fn rising(start: Int, terms: Int) -> Int {
  require start >= 0 and terms >= 0
  claim result >= 1

  if terms == 0 { 1 } else { rising(start, terms - 1) * (start + terms) }
}

proof fn rising_splits(start: Int, first: Int, rest: Int) {
  require start >= 0 and first >= 0 and rest >= 0
  claim rising(start, first + rest) == rising(start, first) * rising(start + first, rest)

  if rest > 0 { rising_splits(start, first, rest - 1) }
}

proof fn rounding_is_slight(passes: Int, terms: Int, gap: Int) {
  require passes >= 0 and terms >= 0 and gap >= 0

  spec chance = spec_product(passes, terms, gap)
  claim is_between(chance - terms, chance, rising(passes, terms), rising(passes + gap, terms))

  if terms > 0 {
    fewer = terms - 1
    rounding_is_slight(passes, fewer, gap)
    was = spec_product(passes, fewer, gap)
    (top, bottom) = (certain * rising(passes, fewer), rising(passes + gap, fewer))
    (up, down) = (passes + terms, passes + terms + gap)
    one_more_factor(was - fewer, was, chance - terms, chance, top, bottom, up, down)
  }
}

// Whether top / bottom is from `low` to `high` billionths.
spec fn is_between(low: Int, high: Int, top: Int, bottom: Int) -> Bool {
  low * bottom <= certain * top <= high * bottom
}

// Bounds on top / bottom give bounds on that times up / down.
proof fn one_more_factor(
  low: Int,
  high: Int,
  next_low: Int,
  next_high: Int,
  top: Int,
  bottom: Int,
  up: Int,
  down: Int,
) {
  require bottom >= 1 and up >= 1 and low * bottom <= top <= high * bottom
  require next_low * down <= low * up and high * up <= next_high * down
  claim next_low * (bottom * down) <= top * up <= next_high * (bottom * down)
}

proof fn equal_fractions(
  low: Int,
  high: Int,
  top: Int,
  bottom: Int,
  other_top: Int,
  other_bottom: Int,
) {
  require bottom >= 1 and other_bottom >= 1 and top * other_bottom == other_top * bottom
  require is_between(low, high, top, bottom)
  claim is_between(low, high, other_top, other_bottom)
}
