import ./helpers { fixed, ran }

test "the streak begins after the fix, whatever order things were logged in" {
  entries = [
    ran(9, "Linux", 7), fixed(5), ran(4, "Linux", 30), ran(5, "Linux", 50), ran(1, "Linux", 20, 5),
  ]
  linux = standing(entries, "Linux")
  expect linux.before == Tally { failures: 5, passes: 95 }
  expect (linux.clean, linux.needed(:usual), linux.remaining(:usual)) == (7, 64, 57)
}

test "a failure anywhere ends the streak, and the passes in its own batch don't begin another" {
  entries = [ran(1, "Linux", 20, 5), fixed(2), ran(3, "Linux", 40), ran(4, "macOS", 99, 1)]
  expect standing(entries, "Linux").clean == 0 and standing(entries, "macOS").clean == 0
}

test "a fix that only made the failure rarer raises the bar for the next" {
  entries = [ran(1, "Linux", 80, 40), fixed(2), ran(3, "Linux", 20, 1), fixed(4)]
  linux = standing(entries, "Linux")
  expect linux.recent == Tally { failures: 1, passes: 19 }
  expect linux.needed(:usual) == 72
}

test "a relapse that's logged as one failure in one run is still judged by the overall rate" {
  entries = [ran(1, "Linux", 99, 4), fixed(2), ran(3, "Linux", 1, 1), fixed(4)]
  expect standing(entries, "Linux").needed(:usual) == 64
}

test "an entry that's struck out counts for nothing" {
  struck =
    [fixed(3), ran(4, "Linux", 5, 5), ran(5, "macOS", 5)].map(it => Entry { ..it, corrections: 1 })
  entries = struck + [ran(1, "Linux", 20, 1), ran(2, "Linux", 8)]
  expect platforms(entries) == ["Linux"]
  expect standing(entries, "Linux").clean == 8
}
