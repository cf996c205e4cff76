import test_tabs { css, open_tab, wait }
import ./helpers { fixed, ran, story_of }
import ./page_helpers { open_diary, stored, story_on_trial }

with test_tabs

test "whatever is done to one test, those on either side of it are saved as they were" {
  first = story_of([ran(11, "Linux", 9, 1), fixed(12)], id: "qr", name: "test_qr")
  last = story_of([ran(13, "Linux", 9, 2)], id: "svd", name: "test_svd")
  tab = open_diary([first, story_on_trial(), last], "/?test=solve")
  tab.click("Record a fix")
  tab.type("What was changed", "Try a lock")
  tab.click("Save")
  tab.click("Strike out: Fix at 4")
  tab.click("More")
  tab.click("Rename…")
  tab.type("Test name", "test_lstsq")
  tab.click("Save")

  [before, changed, after] = stored(tab).stories else panic("there are three tests")
  expect before == first and after == last and changed.name == "test_lstsq"
  expect changed.entries.filter(it => it.is_fix()).map(it => it.note) == ["Try a lock"]

  tab.click("More")
  tab.click("Delete…")
  tab.click("Delete")
  expect stored(tab).stories == [first, last]
}

test "a form that's open while another tab logs a failure can't bring the old verdict back" {
  fixing = open_diary([story_on_trial()], "/?test=solve")
  failing = open_tab("/?test=solve")
  for (tab, failures) in [(fixing, "0"), (failing, "1")] {
    tab.click("Log runs")
    tab.type("Platform", "Windows")
    tab.press("tab")
    tab.type("Runs", "900")
    tab.type("Failures", failures)
    tab.click("Just now")
  }

  expect fixing.has_text(css(".preview"), "enough to believe the fix")
  failing.click("Save")
  wait(1s)
  expect fixing.has_text(css(".preview"), "there's no fix on trial")
  fixing.click("Save")
  for tab in [fixing, failing] { expect tab.texts(css(".verdict .stamp")) == ["Relapsed"] }
}
