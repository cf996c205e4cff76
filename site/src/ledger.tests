import test_tabs { css }
import ./diary { Diary }
import ./helpers { fixed, nightly_story, ran, story_of, svd_story }
import ./page_helpers { open_story, story_on_trial }
import ./report_helpers { junit_xml, linalg, read_as }

with test_tabs

test "each entry says whether it counts, and if not, why" {
  tab = open_story(story_on_trial())
  expect tab.texts(css(".ledger :is(strong, .role)")) == [
    "20 clean runs on Windows", "In the streak",
    "70 clean runs on Linux", "In the streak",
    "500 clean runs on macOS", "Never failed here",
    "Fix at 4", "Fix",
    "40 clean runs on Linux", "Before the latest fix",
    "1 of 20 runs failed on Windows", "Failed",
    "5 of 60 runs failed on Linux", "Failed",
  ]
}

test "every attempt stays on record, with what became of it" {
  tab = open_story(story_of([
    ran(1, "Linux", 9, 3), fixed(2), ran(3, "Linux", 12), ran(4, "macOS", 99),
    ran(5, "Linux", 9, 1), ran(6, "Linux", 7), fixed(7), ran(8, "Linux", 9, 1), fixed(9), fixed(10),
    ran(11, "Linux", 900),
  ]))
  expect tab.texts(css(".ledger h3 > *")) == [
    "Fix 4",
    "Probably worked",
    "Fix 3",
    "Followed by another fix, with no failure between",
    "Fix 2",
    "Failed before it had a clean streak",
    "Fix 1",
    "Failed after 12 clean runs",
    "Before any fix",
  ]
}

test "a mistake that's struck out stays in sight, stops counting, and can be restored" {
  tab = open_story(story_on_trial())
  tab.click("Strike out: 1 of 20 runs failed on Windows")
  tab.reload()
  expect tab.texts(css(".role-struck strong")) == ["1 of 20 runs failed on Windows"]
  expect tab.texts(css(".verdict h2")) == ["This fix deserves to be believed"]

  tab.click("Restore: 1 of 20 runs failed on Windows")
  expect tab.texts(css(".verdict h2")) == ["52 more clean runs to go"]
}

test "120 nights on three platforms are 15 rows, which say what counts" {
  tab = open_story(nightly_story())
  expect tab.texts(css(".verdict h2")) == ["70 more clean runs to go"]
  expect tab.texts(css(".verdict .figure"))[1] == "50"
  expect tab.count(css(".ledger li")) == 15 and tab.count(css(".ledger .fold")) == 12
  rows = tab.texts(css(".ledger :is(strong, .role)")).chunks(2).map(row => row.join(": "))
  expect rows.filter(row => not row.contains("Never failed here")) == [
    "50 clean runs on Windows: In the streak",
    "Fix at 1692: Fix",
    "40 clean runs on Windows: Before the latest fix",
    "1 of 1 run failed on Windows: Failed",
    "19 clean runs on Windows: Before the latest fix",
    "1 of 1 run failed on Windows: Failed",
    "9 clean runs on Windows: Before the latest fix",
  ]
  expect tab.texts(css(".ledger .fold.role-evidence time")) == ["Mar 13, 1970 to May 1, 1970"]
}

test "the keyboard alone opens a fold, strikes out one of its entries and restores it" {
  tab = open_story(nightly_story())
  for _ in 0..40 {
    if not tab.is_focused("Entries: 50 clean runs on Windows") { tab.press("tab") }
  }

  tab.press("enter")
  expect tab.count(css(".fold li")) == 50
  tab.press("tab")
  tab.press("enter")
  expect tab.texts(css(".verdict .figure"))[1] == "49" and tab.count(css(".fold li")) == 49
  expect tab.texts(css("article > ol > .role-struck strong")) == ["1 clean run on Windows"]
  expect tab.is_focused("Restore: 1 clean run on Windows")

  tab.click("Entries: 49 clean runs on Windows")
  expect tab.count(css(".fold li")) == 0
  tab.press_in("Restore: 1 clean run on Windows", "enter")
  expect tab.texts(css(".verdict .figure"))[1] == "50"
  expect tab.is_focused(css(".fold li:first-child button"))
}

test "reports that were read under two names are drawn once, and the record has both readings" {
  nights = List.filled_by(5, night => {
    junit_xml(
      "2026-12-1{night}T02:00:00Z",
      linalg("test_svd", if night == 0 { "<error/>" } else { "" }),
    )
  })

  var ours = Diary([svd_story()]), theirs = Diary([svd_story()])
  read_as(edit ours, "win64", nights)
  read_as(edit theirs, "Windows", nights)
  ours.merge(theirs)
  ours.rename_platform("win64", "Windows")
  tab = open_story(ours.stories[0])
  expect tab.texts(css(".verdict .figure"))[1] == "4"
  expect tab.texts(css(".timeline b")) == ["5/100", "Fix 1", "1/1", "4"]
  expect tab.texts(css(".ledger .role-evidence strong")) == ["4 clean runs on Windows"]
  expect tab.texts(css(".ledger .role-repeat :is(strong, .role)")) == [
    "4 clean runs on Windows",
    "Counted already",
    "1 of 1 run failed on Windows",
    "Counted already",
  ]

  tab.click("All tests")
  expect tab.count(css(".strip span")) == 4 and tab.texts(css(".heat small")) == ["6 of 105"]
}
