// The arithmetic of odds.stet on numbers that can't overflow, and what's proved about it.
import ./odds { certain }

pub spec fn spec_luck(failures: Int, passes: Int, streak: Int) -> Int {
  require failures >= 0 and passes >= 0 and streak >= 0
  claim if streak == 0 { result == certain }

  spec_product(passes, min(streak, failures + 1), max(streak, failures + 1))
}

// A longer streak is never likelier by luck, and more passes beforehand never make one less likely.
pub proof fn luck_is_monotonic(failures: Int, fewer: Int, more: Int, shorter: Int, longer: Int) {
  require failures >= 0 and 0 <= fewer <= more and 0 <= shorter <= longer
  claim spec_luck(failures, fewer, longer) <= spec_luck(failures, more, shorter)

  weight = failures + 1
  (terms, gap) = (min(shorter, weight), max(longer, weight))
  more_terms_shrink(fewer, terms, min(longer, weight), gap)
  larger_terms_grow(terms, fewer, gap, more, max(shorter, weight))
}

// A chance times top / (top + gap), rounded up.
spec fn scaled(chance: Int, top: Int, gap: Int) -> Int {
  require chance >= 0 and top >= 1 and gap >= 0
  claim 0 <= result <= chance
  claim (result - 1) * (top + gap) < chance * top <= result * (top + gap)

  (chance * top + top + gap - 1) / (top + gap)
}

pub spec fn spec_product(passes: Int, terms: Int, gap: Int) -> Int {
  require passes >= 0 and terms >= 0 and gap >= 0
  claim 0 <= result <= certain

  if terms == 0 {
    certain
  } else {
    scaled(spec_product(passes, terms - 1, gap), passes + terms, gap)
  }
}

// This and the next go by induction on the number of terms.
proof fn more_terms_shrink(passes: Int, fewer: Int, more: Int, gap: Int) {
  require passes >= 0 and 0 <= fewer <= more and gap >= 0
  claim spec_product(passes, more, gap) <= spec_product(passes, fewer, gap)

  if fewer < more { more_terms_shrink(passes, fewer, more - 1, gap) }
}

proof fn larger_terms_grow(terms: Int, a_passes: Int, a_gap: Int, b_passes: Int, b_gap: Int) {
  require terms >= 0 and 0 <= a_passes <= b_passes and a_gap >= b_gap >= 0
  claim spec_product(a_passes, terms, a_gap) <= spec_product(b_passes, terms, b_gap)

  if terms > 0 {
    larger_terms_grow(terms - 1, a_passes, a_gap, b_passes, b_gap)
  }
}
