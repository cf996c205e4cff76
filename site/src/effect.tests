import ./helpers { fixed, ran, story_of }

// The test failed at hour 2, and has had 900 clean runs at hour 4.
fn preview(entry: Entry) -> Text {
  of(story_of([ran(2, "Linux", 100, 5), ran(4, "Linux", 900)]), entry, :usual)
}

test preview {
  ran(1, "Linux", 7)    => "These runs came before the latest failure, so they aren't in the streak."
  ran(5, "Linux", 7)    => "The streak grows to 907, but there's no fix on trial for it to prove."
  ran(3, "Linux", 7, 1) => "This leaves a streak of the 900 clean runs since."
  ran(4, "macOS", 7, 1) => "This resets the clean streak to zero."
  fixed(2)              => "The test has failed since then, so this goes on record as a fix that didn't hold."
  fixed(3)              => "The runs since the latest fix are already enough to believe it."
}

expect of(story_of([]), fixed(1), :usual)
  == "There's no failure on record yet to judge this fix by."
