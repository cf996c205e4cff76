import ./helpers { fixed, ran }
import ./story { Entry }
import ./verdict { judge }

test "the range matches the published Wilson intervals" {
  (low, high) = likely_range(Tally { failures: 81, passes: 182 })
  expect (low.to_fixed(4), high.to_fixed(4)) == ("0.2553", "0.3662")

  (least, most) = likely_range(Tally { passes: 20 })
  expect (least, most.to_fixed(4)) == (0.0, "0.1611")
}

test "the rate leaves out other platforms, and runs under a fix that's holding" {
  unfixed: List<Entry> = [ran(1, "Linux", 50, 5), ran(2, "macOS", 900), ran(3, "Linux", 50)]
  expect overall(judge(unfixed, :usual)) == Tally { failures: 5, passes: 95 }

  holding = unfixed + [fixed(4), ran(5, "Linux", 30)]
  expect overall(judge(holding, :usual)) == Tally { failures: 5, passes: 95 }

  relapsed = holding + [ran(6, "Linux", 1, 1)]
  expect overall(judge(relapsed, :usual)) == Tally { failures: 6, passes: 125 }
}
