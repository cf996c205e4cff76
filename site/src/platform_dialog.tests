import test_tabs { BrowserTab, css, open_tab, wait }
import ./diary { Diary }
import ./helpers { december, split_story, story_of, svd_story }
import ./page_helpers {
  download_diary, merge_file, open_diary, stored, type_earlier_time, type_runs,
}

with test_tabs

fn preview(tab: BrowserTab, from: Str, to: Str) {
  tab.visit("/")
  tab.click("Rename a platform")
  tab.type("Platform", from)
  tab.type("New name", to)
}

fn rename(tab: BrowserTab, from: Str, to: Str) {
  preview(tab, from, to)
  tab.click("Save")
}

fn listed(tab: BrowserTab) -> List<Text> {
  tab.texts(css(".changes td :is(.test-name, strong, small)"))
}

fn figures(tab: BrowserTab) -> List<Text> {
  tab.visit("/?test=svd")
  tab.texts(css(".verdict :is(.stamp, .figure)"))
}

fn platform_rows(tab: BrowserTab) -> List<Text> {
  tab.texts(css(".platforms tbody strong:only-child"))
}

const believed: List<Text> = ["Probably fixed", "5%", "70", "3.9%", "1"]

test "two platforms become one, as the preview says, and only on Save" {
  set_time_limit(2m)
  tab = open_diary([split_story()])
  preview(tab, "win64", " windows ")
  expect tab.texts(css("dialog .warning")) == [
    "Two platforms will become one: “win64” and “Windows” will both be “Windows”. This can't be undone.",
  ]
  expect listed(tab) == [
    "linalg.test_svd",
    "Fix on trial", "34 to go, of 64 clean runs",
    "Probably fixed", "0 to go, of 64 clean runs",
  ]

  tab.press_in("New name", "enter")
  expect tab.is_focused("Save")
  tab.click("Cancel")
  expect stored(tab) == Diary([split_story()])
  expect tab.texts(css(".board .next")) == ["34 more clean runs to go"]

  rename(tab, "win64", " windows ")
  expect tab.texts(css(".heat-map thead th")) == ["Test", "Windows"]
  tab.reload()
  expect figures(tab) == believed and platform_rows(tab) == ["Windows"]
  expect tab.count(css(".ledger li")) == 4 and not tab.screen().contains("win64")

  tab.click("Log runs")
  tab.type("Platform", "win")
  expect tab.texts(css("[role=option]")) == ["Windows"]
}

test "failures under both names are pooled, and a test that has neither is left alone" {
  var svd = svd_story()
  svd.add(december(2, "win64", 50, 1))
  other = story_of([december(3, "Linux", 20, 1)])
  tab = open_diary([svd, other])
  preview(tab, "win64", "Windows")
  expect listed(tab) == [
    "linalg.test_svd",
    "Fix on trial", "240 to go, of 240 clean runs",
    "Fix on trial", "80 to go, of 80 clean runs",
  ]

  tab.click("Save")
  expect tab.texts(css(".stage-on_trial .next")) == ["80 more clean runs to go"]
  expect tab.texts(css(".heat small")) == ["6 of 150", "1 of 20"]
  expect stored(tab).stories[1] == other
}

test "a name that no other platform has changes only the name" {
  tab = open_diary([svd_story()], "/?test=svd")
  at_first = tab.screen()
  preview(tab, "Windows", "Windows 11")
  expect tab.count(css("dialog .warning")) == 0
  expect tab.texts(css(".changes p")) == ["No test's stage or runs needed will change."]

  tab.press_in("New name", "enter")
  tab.visit("/?test=svd")
  expect tab.screen() == at_first.replace("Windows", "Windows 11")
  tab.click("More")
  tab.click("Copy a summary")
  expect (tab.copied() else "").contains("It still needs 64 runs on Windows 11,")

  rename(tab, "Windows 11", "WINDOWS 11")
  rename(tab, "WINDOWS 11", "  \u{a0}")
  expect tab.texts(css("dialog [role=alert]")) == ["Give the platform's new name."]
  expect stored(tab).platforms() == ["WINDOWS 11"]

  rename(tab, "WINDOWS 11", "Windows")
  tab.visit("/?test=svd")
  expect tab.screen() == at_first
}

test "a batch that's restored after a rename is on the new platform" {
  tab = open_diary([split_story()], "/?test=svd")
  tab.click("Strike out: 40 clean runs on win64")
  rename(tab, "win64", "Windows")
  expect tab.texts(css(".board .next")) == ["34 more clean runs to go"]

  tab.visit("/?test=svd")
  tab.click("Restore: 40 clean runs on Windows")
  expect figures(tab) == believed and platform_rows(tab) == ["Windows"]
}

test "an older download doesn't undo a rename, and a newer one has it" {
  tab = open_diary([split_story()])
  older = download_diary(tab)
  rename(tab, "win64", "Windows")
  expect merge_file(tab, "diary.json", older)
    == "diary.json was merged, and had 0 new tests and 0 new entries. The file has batches of yours on another platform: your “Windows” is its “win64”. Verdicts may be wrong until the names agree. You can change yours with “Rename a platform”, on the first screen."
  expect figures(tab) == believed

  empty = open_diary([], browser: "laptop")
  _ = merge_file(empty, "diary.json", download_diary(tab))
  expect figures(empty) == believed and platform_rows(empty) == ["Windows"]
  expect not empty.screen().contains("win64")
}

test "a download lists a batch's former platforms, apart from a change of capitals" {
  set_time_limit(2m)
  tab = open_diary([svd_story()])
  older = download_diary(tab)
  rename(tab, "Windows", "Win")
  rename(tab, "Win", "WIN")
  rename(tab, "WIN", "Windows 11")
  newer = download_diary(tab)
  expect newer.contains(`"platform": "Windows 11"`)
  expect newer.words().list().join("").contains(`"former":["Windows","WIN"]`)
  expect merge_file(tab, "older.json", older).starts_with(
    "older.json was merged, and had 0 new tests and 0 new entries. The file has batches of yours on another platform: your “Windows 11” is its “Windows”."
  )
}

test "new runs under the old name are a platform of their own, until it's renamed again" {
  tab = open_diary([split_story()])
  rename(tab, "win64", "Windows")
  tab.visit("/?test=svd")
  type_runs(tab, "win64", "10", "0")
  type_earlier_time(tab, "2026-12-08T12:00")
  tab.click("Save")
  expect figures(tab) == believed and platform_rows(tab) == ["Windows", "win64"]
  expect tab.has_text(css(".platforms"), "No evidence")

  rename(tab, "win64", "Windows")
  expect figures(tab)[2] == "80"
}

test "a platform that another tab has renamed meanwhile has to be picked again" {
  slow = open_diary([split_story()])
  preview(slow, "win64", "Linux")
  rename(open_tab("/"), "win64", "Windows")
  wait(1s)
  slow.click("Save")
  expect slow.texts(css("dialog [role=alert]")) == ["Pick the platform to rename."]
  expect stored(slow).platforms() == ["Windows"]
}

test "a test is listed if only the runs to go change, or a suspect's forecast" {
  var svd = svd_story()
  svd.add(december(6, "win64", 10))
  suspect = story_of([december(1, "Windows", 100, 5), december(2, "win64", 50, 1)], name: "fft")
  tab = open_diary([svd, suspect])
  preview(tab, "win64", "Windows")
  expect listed(tab) == [
    "fft",
    "Suspect", "A fix will need 240 clean runs",
    "Suspect", "A fix will need 80 clean runs",
    "linalg.test_svd",
    "Fix on trial", "64 to go, of 64 clean runs",
    "Fix on trial", "54 to go, of 64 clean runs",
  ]
}
