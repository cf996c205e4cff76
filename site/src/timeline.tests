import test_tabs { css }
import ./helpers { fixed, nightly_story, ran, story_of }
import ./page_helpers { open_diary, open_story, story_on_trial }

with test_tabs

test "each batch is drawn in order, in its platform's lane, and green only if it counts" {
  tab = open_story(story_on_trial())
  expect tab.texts(css(".lanes span")) == ["Linux", "Windows", "macOS"]
  expect tab.texts(css(".timeline b")) == ["5/60", "1/20", "40", "Fix 1", "500", "70", "20"]
  expect tab.texts(css(".timeline .slot:nth-child(2) b")) == ["1/20", "20"]
  expect tab.texts(css(".timeline .role-evidence b")) == ["70", "20"]
}

test "a long story shows its end, where the fixes keep their numbers" {
  tab = open_story(
    story_of([fixed(0), fixed(200)][..] + List.filled_by(90, i => ran(i + 1, "Linux", 5, 1)))
  )
  expect tab.count(css(".timeline li")) == 80 and tab.texts(css(".flag")) == ["Fix 2"]
}

test "a card's strip leaves out what's struck out" {
  var story = story_on_trial()
  story.set_struck("Linux-6", true)
  tab = open_diary([story])
  expect tab.count(css(".strip span")) == 6 and tab.count(css(".strip .role-evidence")) == 1
}

test "a card's strip has only the latest 16 items" {
  tab = open_diary([story_of(List.filled_by(20, i => ran(i, "Linux", 5, 1)) + [fixed(20)])])
  expect tab.count(css(".strip span")) == 16 and tab.count(css(".strip .role-failure")) == 15
  expect tab.attribute(css(".strip span:last-child"), "class") == "role-fix"
}

test "a card's strip is folded, so that a relapse 20 nights ago still shows" {
  tab = open_diary([nightly_story(failed_on: [30, 100])])
  expect tab.count(css(".strip span")) == 15 and tab.count(css(".strip .fold")) == 12
  for (place, role) in [(4, "role-failure"), (8, "role-fix"), (12, "role-failure")] {
    expect tab.attribute(css(".strip span:nth-child({place})"), "class") == role
  }
}

test "120 nights on three platforms show both failures and the fix without scrolling" {
  tab = open_story(nightly_story())
  tab.resize(1280, 800)
  expect tab.texts(css(".lanes span")) == ["Windows", "Linux", "macOS"]
  expect tab.texts(css(".timeline :is(.slot:first-child, .flag) b"))
    == ["9", "1/1", "19", "1/1", "40", "Fix 1", "50"]
  expect tab.count(css(".timeline li")) == 15 and not tab.overflows_horizontally(css(".scroller"))
  expect tab.texts(css(".timeline .role-evidence time")) == ["Mar 13 to", "May 1"]
  expect tab.attribute(css(".timeline li.role-evidence"), "data-tip")
    == "50 clean runs on Windows, in 50 batches. In the streak."
}

test "a fold may have more runs than a batch can" {
  tab = open_story(story_of(List.filled_by(4, i => ran(i, "Linux", 1_000_000))))
  expect tab.texts(css(".timeline b")) == ["4000000"]
  expect tab.texts(css(".ledger strong")) == ["4,000,000 clean runs on Linux"]
}
