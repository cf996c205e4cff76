import test_tabs { css, open_tab }
import ./helpers { fixed, ran, story_of }
import ./page_helpers { open_diary, story_on_trial }

with test_tabs

test "a first visit has examples at every stage" {
  tab = open_tab("/")
  expect tab.texts(css(".board h2"))
    == ["Suspect 2", "Relapsed 1", "Fix on trial 2", "Probably fixed 1"]
}

test "a card has the rate where the test failed, and the runs that are still owed" {
  tab = open_diary([story_on_trial()])
  expect tab.texts(css(".stage-on_trial article p"))
    == ["Failed 5% of runs on Linux and Windows", "52 more clean runs to go"]
  expect tab.attribute(css("progress"), "value") == "84"
    and tab.attribute(css("progress"), "max") == "136"
  expect tab.is_visible("Nothing has come back.")
}

test "a stricter standard puts a fix back on trial, and is remembered" {
  tab = open_diary([story_of([ran(1, "Linux", 1, 1), fixed(2), ran(3, "Linux", 5)])])
  expect tab.texts(css(".stage-probably_fixed h3")) == ["test_solve"]

  tab.click("How it decides")
  tab.type("Believe a fix when that chance is", "strict")
  tab.reload()
  expect tab.texts(css(".stage-on_trial .next")) == ["8 more clean runs to go"]
}
