import test_tabs { css }
import ./helpers { fixed, ran, story_of }
import ./page_helpers { open_story, story_on_trial }

with test_tabs

test "only the platforms where it failed have curves" {
  tab = open_story(story_on_trial())
  expect tab.texts(css(".curve :is(strong, small, .goal, .now)")) == [
    "Linux", "5 of 100 failed", "64 runs needed", "70 so far: 3.9%",
    "Windows", "1 of 20 failed", "72 runs needed", "20 so far: 25.6%",
  ]
}

test "the curve goes through the chance of each streak" {
  // The chances of 0 to 7 passes are 1, 1/3, 1/6, 1/10, 1/15, 1/21, 1/28 and 1/36.
  tab = open_story(story_of([ran(1, "Linux", 1, 1), fixed(2), ran(3, "Linux", 2)]))
  expect tab.attribute(css(".curve polyline"), "points")
    == "0,0 14.3,66.7 28.6,83.3 42.9,90 57.1,93.3 71.4,95.2 85.7,96.4 100,97.2"
  expect tab.attribute(css(".curve polygon"), "points") == "0,100 0,0 14.3,66.7 28.6,83.3 28.6,100"
  expect tab.attribute(css(".curve path"), "d") == "M0,95 H100 M71.4,0 V100"
  expect tab.count(css(`.now[style*="left: 28.6%"][style*="top: 83.3%"]`)) == 1
}

test "after a relapse, the curve is for the next fix, and says which rate it uses" {
  tab = open_story(story_of([
    ran(1, "Linux", 80, 40), fixed(2), ran(3, "Linux", 5, 1), ran(4, "Linux", 15),
  ]))
  expect tab.texts(css(".curve :is(small, .goal, .now)")) == [
    "1 of 20 failed since the last fix that didn't hold here",
    "72 runs needed",
    "0 so far: 100%",
  ]
}
