// How likely a clean streak is by luck, and how long one has to be before luck is ruled out.
//
// A test's true failure rate is never known, so this uses Laplace's rule of succession: after `p`
// passes in `n` runs, the next run passes with a chance of (p + 1) / (n + 2).
import json { Json }
import ./odds_spec { luck_is_monotonic, spec_luck, spec_product }

// Chances are whole billionths, since what's proved about floats isn't promised in a browser.
pub const certain = 1_000_000_000

pub type Chance = Int where 0 <= it <= certain
pub type Count = Int where it >= 0

pub data Tally { failures: Count = 0, passes: Count = 0 }

pub fn Tally.runs(self) -> Count { @failures + @passes }

pub fn Tally.plus(self, other: Tally) -> Tally {
  Tally { failures: @failures + other.failures, passes: @passes + other.passes }
}

// A streak is believed once its chance by luck is below `doubt`.
pub table Confidence | doubt: Chance {
  relaxed            | 100_000_000
  usual              | 50_000_000
  strict             | 10_000_000
}

Confidence is Json

// The chance that a test which behaved as in `before`, and hasn't changed, passes `streak` times in
// a row.
pub fn luck(before: Tally, streak: Count) -> Chance {
  claim result == spec_luck(before.failures, before.passes, streak)

  // Laplace's rule gives a fraction for each run. In a long streak most of their terms cancel,
  // which leaves one fraction for each failure, and one more.
  weight = before.failures + 1
  product(before.passes, min(streak, weight), max(streak, weight))
}

// Multiplies k / (k + gap) for the `terms` values of k after `passes`. It rounds up, so that
// rounding never favors a fix.
fn product(passes: Count, terms: Count, gap: Count) -> Chance {
  claim result == spec_product(passes, terms, gap)

  var chance: Chance = certain
  for term in 0..terms {
    top = passes + term + 1
    chance = chance.mul_div(top, top + gap, :ceiling) else never
  }

  chance
}

pub spec fn rules_out_luck(before: Tally, streak: Int, confidence: Confidence) -> Bool {
  streak >= 0 and spec_luck(before.failures, before.passes, streak) < confidence.doubt
}

// The shortest streak that's too unlikely to be luck.
pub fn runs_needed(before: Tally, confidence: Confidence) -> Count {
  claim result >= 1
  claim every streak: Count {
    (streak >= result) == rules_out_luck(before, streak, confidence)
  }

  var too_few: Count = 0, enough: Count = 1
  while luck(before, enough) >= confidence.doubt {
    invariant too_few < enough and not rules_out_luck(before, too_few, confidence)

    too_few = enough
    enough *= 2
  }

  while enough - too_few > 1 {
    invariant too_few < enough and not rules_out_luck(before, too_few, confidence)
    invariant rules_out_luck(before, enough, confidence)

    middle = too_few + (enough - too_few) / 2
    if luck(before, middle) < confidence.doubt { enough = middle } else { too_few = middle }
  }

  prove every streak: Count {
    (streak >= enough) == rules_out_luck(before, streak, confidence)
  } by {
    (shorter, longer) = if streak >= enough { (enough, streak) } else { (streak, too_few) }
    luck_is_monotonic(before.failures, before.passes, before.passes, shorter, longer)
  }

  enough
}
