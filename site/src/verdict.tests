import ./helpers { fixed, ran }

test "a test goes from suspect to probably fixed, and a relapse reopens it" {
  var entries: List<Entry> = []
  steps: List<(Entry, Stage, Int)> = [
    (ran(1, "Linux", 100, 5), :suspect, 0),
    (fixed(2), :on_trial, 0),
    (ran(3, "Linux", 63), :on_trial, 63),
    (ran(4, "macOS", 9000), :on_trial, 63),
    (ran(5, "Linux", 1), :probably_fixed, 64),
    (ran(6, "macOS", 10, 1), :relapsed, 0),
    (ran(7, "Linux", 9000), :relapsed, 9000),
    (fixed(8), :on_trial, 0),
  ]

  for (entry, stage, streak) in steps {
    entries.push(entry)
    verdict = judge(entries, :usual)
    expect (verdict.stage, verdict.streak()) == (stage, streak)
  }
}

test "each platform that has failed needs its own runs" {
  entries = [
    ran(1, "Linux", 100, 5), ran(2, "Windows", 20, 1), fixed(3), ran(4, "Linux", 9000),
    ran(5, "Windows", 2),
  ]
  verdict = judge(entries, :usual)
  expect (verdict.stage, verdict.needed(), verdict.remaining()) == (:on_trial, 64 + 72, 70)
  expect verdict.weakest()?.platform == "Windows"
}

test "a test isn't fixed without a fix, or without a failure to cure" {
  expect judge([], :usual).stage == :suspect
  expect judge([ran(1, "Linux", 9, 5), ran(2, "Linux", 9000)], :usual).stage == :suspect
  expect judge([fixed(1), ran(2, "Linux", 9000)], :usual).stage == :suspect
}

test "a failure at the very moment of a fix counts against it" {
  expect judge([ran(2, "Linux", 9, 5), fixed(2), ran(3, "Linux", 900)], :usual).stage == :relapsed
}

test "the runs that a future fix is said to need are what it's then asked for" {
  entries = [ran(1, "Linux", 10, 5), ran(2, "Linux", 90)]
  expect judge(entries, :usual).remaining() == 64
  expect judge(entries + [fixed(3)], :usual).remaining() == 64
}
