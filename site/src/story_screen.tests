import test_tabs { css }
import ./helpers { fixed, ran, story_of }
import ./page_helpers { open_diary, open_story, story_on_trial }

with test_tabs

test "a card leads to its story, and back" {
  tab = open_diary([story_on_trial()])
  tab.click(css(".board a"))
  expect tab.texts(css("h1")) == ["test_solve"]
  tab.click("All tests")
  expect tab.texts(css("h1")) == ["Fixed, or just lucky?"]
  tab.back()
  expect tab.texts(css("h1")) == ["test_solve"]
}

test "the verdict goes by the platform that's least proven" {
  tab = open_story(story_on_trial())
  expect tab.texts(css(".verdict h2")) == ["52 more clean runs to go"]

  // On Windows, 20 passes have a chance of (20 × 21) / (40 × 41).
  expect tab.texts(css(".verdict .figure")) == ["5%", "90", "25.6%", "1"]
  expect tab.texts(css(".verdict .note")) == [
    "6 of 120 runs where it fails, so likely 2.3% to 10.5%",
    "since the latest fix, not counting 500 where it never failed",
    "that an unfixed test passes 20 in a row on Windows",
    "the latest is holding",
  ]
}

test "each platform has its own row of figures" {
  tab = open_story(story_on_trial())
  expect tab.texts(css(".platforms tbody :is(th, td)")).filter(it => it != "") == [
    "Linux", "5 of 100", "5% (2.2% to 11.2%)", "70", "64", "3.9%",
    "Windows", "1 of 20", "5% (0.89% to 23.6%)", "20", "72", "25.6%",
    "macOS", "0 of 500", "0% (0% to 0.76%)", "500", "Never failed here", "No evidence",
  ]

  // The bars end at 23.6%, of which 5% is 21%.
  expect tab.count(css(`.dot[style*="21%"]`)) == 2
}

test "failures concentrate where the rate is highest, and not the count" {
  tab = open_story(story_of([ran(1, "Linux", 90, 6), ran(2, "Windows", 10, 4)]))
  expect tab.texts(css(".concentration"))
    == ["Windows has 40% of the failures, from 10% of the runs."]
}

test "a test that has never failed has no odds" {
  tab = open_story(story_of([fixed(1), ran(2, "Linux", 900)]))
  expect tab.texts(css(".verdict h2")) == ["No failure on record yet"]
  expect tab.count(css(".verdict .figure")) == 0
}

test "a link to a test that isn't here says so" {
  expect open_diary([], "/?test=gone").is_visible("That test isn't in this diary")
}

test "the bars show each platform's progress, and spare runs on one don't fill the total" {
  tab = open_story(story_on_trial())
  expect tab.count(css(`.verdict progress[value="84"][max="136"]`)) == 1
  expect tab.count(css(`.platforms .is-met progress[value="64"][max="64"]`)) == 1
  expect tab.count(css(`.platforms :not(.is-met) > progress[value="20"][max="72"]`)) == 1
  expect tab.texts(css(".curve.is-met strong")) == ["Linux"]

  // Linux's range is 2.2% to 11.2%, on a scale that ends at 23.6%.
  expect tab.count(css(`.range[style*="left: 9%"][style*="width: 38%"]`)) == 1
}

test "after a relapse, the streak is judged by the new rate, and is no head start for a fix" {
  var story = story_of([
    ran(1, "Linux", 80, 40), fixed(2), ran(3, "Linux", 5, 1), ran(4, "Linux", 15), fixed(5),
  ])
  story.set_struck("fix-5", true)
  tab = open_story(story)
  expect tab.texts(css(".verdict h2, .needed")) == ["The next fix will need 72 clean runs", "72"]

  // After 1 failure in 5, 15 passes have a chance of (5 × 6) / (20 × 21).
  expect tab.texts(css(".verdict .figure")) == ["41%", "15", "7.1%", "1"]
}

test "a story follows the diary's standard of proof" {
  tab = open_story(story_of([ran(1, "Linux", 1, 1), fixed(2), ran(3, "Linux", 5)]))
  tab.click("How it decides")
  tab.type("Believe a fix when that chance is", "strict")
  tab.click("Done")
  expect tab.texts(css(".verdict h2, .goal")) == ["8 more clean runs to go", "13 runs needed"]
}
