import ./helpers { fixed, ran, story_of }
import ./story { Name, Runs }

// The test failed at hour 2, and has had 900 clean runs at hour 4.
fn preview(entry: Entry) -> Text {
  of(story_of([ran(2, "Linux", 100, 5), ran(4, "Linux", 900)]), entry, :usual)
}

test preview {
  ran(1, "Linux", 7)    => "These runs came before the latest failure, so they aren't in the streak."
  ran(5, "Linux", 7)    => "The streak grows to 907, but there's no fix on trial for it to prove."
  ran(3, "Linux", 7, 1) => "This leaves a streak of the 900 clean runs since."
  ran(4, "macOS", 7, 1) => "This resets the clean streak to zero."
  fixed(2)              => "The test has failed since then, so this goes on record as a fix that didn't hold."
  fixed(3)              => "The runs since the latest fix are already enough to believe it."
}

expect of(story_of([]), fixed(1), :usual)
  == "There's no failure on record yet to judge this fix by."

// The fix at hour 5 needs 64 clean runs.
fn late_preview(streak: Runs, entry: Entry) -> Text {
  of(story_of([ran(2, "Linux", 100, 5), fixed(5), ran(6, "Linux", streak)]), entry, :usual)
}

test late_preview {
  64, ran(3, "macOS", 1, 1) => "This came before the latest fix, which will have to be proved on this platform too. The fix is then no longer believed, with 5 clean runs to go."
  63, ran(3, "Linux", 1, 1) => "This came before the latest fix, so it only changes the rate that the fix has to beat. The streak is then enough to believe the fix."
  64, ran(3, "Linux", 10)   => "These runs came before the latest fix, so they don't count toward proving it. The fix is then no longer believed, with 7 clean runs to go."
  64, fixed(1)              => "A later fix is on record, so this goes down as an earlier attempt."
}

type Hour = Int where 0 <= it <= 8
type Few = Int where 1 <= it <= 40
type Logged = fix | clean(Few) | failed(Few)

test "a preview says so whenever belief in a fix begins or ends" (
  streak: Few,
  at: Hour,
  logged: Logged,
  is_elsewhere: Bool,
) {
  story = story_of([ran(2, "Linux", 9, 2), fixed(5), ran(7, "Linux", streak)])
  platform: Name = if is_elsewhere { "macOS" } else { "Linux" }
  entry = match logged {
    :fix => fixed(at)
    :clean(runs) => ran(at, platform, runs)
    :failed(runs) => ran(at, platform, runs, 1)
  }

  was_believed = judge(story.entries, :usual).stage == :probably_fixed
  is_believed = judge(story.entries + [entry], :usual).stage == :probably_fixed
  said = of(story, entry, :usual)
  says_believed = said.contains("enough to believe")
  says_doubted = ["no longer believed", "reopens", "It will take"].any(it => said.contains(it))
  expect if is_believed { not says_doubted } else { not says_believed }
  if was_believed != is_believed { expect says_believed or says_doubted }
}
