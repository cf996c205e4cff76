// Steps and questions that tests of the page share.
import json
import test_tabs { BrowserTab, css, open_tab, wait }
import ./diary { Diary }
import ./helpers { fixed, ran, story_of }
import ./story { Story }

// Puts a text in place of the saved diary, and loads the page again.
pub fn put_diary(tab: BrowserTab, text: Str) {
  tab.store(:unsent, "diary", text)
  tab.reload()
}

pub fn open_diary(stories: List<Story>, address: Str = "/", browser: Str = "tab") -> BrowserTab {
  tab = open_tab(address, browser: browser)
  put_diary(tab, json.encode(Diary(stories)))
  tab
}

pub fn open_story(story: Story) -> BrowserTab { open_diary([story], "/?test={story.id}") }

// Linux failed 5 of 100 runs, so it needs 64 clean ones, and has 70. Windows failed 1 of 20, so it
// needs 72, and has 20. It never failed on macOS.
pub fn story_on_trial() -> Story {
  story_of([
    ran(1, "Linux", 60, 5), ran(2, "Windows", 20, 1), ran(3, "Linux", 40), fixed(4),
    ran(5, "macOS", 500), ran(6, "Linux", 70), ran(7, "Windows", 20),
  ])
}

pub fn stored(tab: BrowserTab) -> Diary { json.decode<Diary>(tab.stored(:unsent, "diary") else "") }

pub fn headline(tab: BrowserTab) -> Text { tab.texts(css(".verdict h2")).join("") }

pub fn download_diary(tab: BrowserTab) -> Text {
  tab.click("Share")
  tab.click("Download the diary")
  tab.click("Done")
  tab.downloads().last()?.text() else panic("it was just downloaded")
}

// Leaves Share open, and returns what it says of each file that it's had since it was opened.
pub fn drop_on_share(tab: BrowserTab, name: Str, text: Str) -> List<Text> {
  if not tab.is_visible("Share the diary") { tab.click("Share") }
  tab.add_file(name, "application/json", text.bytes)
  tab.drop_files(css("dialog .drop-zone"), [name])
  tab.texts(css(".messages p"))
}

// Merges one file, and returns what Share said of it.
pub fn merge_file(tab: BrowserTab, name: Str, text: Str) -> Text {
  [said] = drop_on_share(tab, name, text) else panic("a file gets one message")
  tab.click("Done")
  said
}

// Opens the form for a batch, and fills in all but when it began.
pub fn type_runs(tab: BrowserTab, platform: Str, runs: Str, failures: Str) {
  wait(1s)  // Otherwise the clock stands still, and these would tie with the entry before.
  tab.click("Log runs")
  tab.type("Platform", platform)
  tab.press("tab")
  tab.type("Runs", runs)
  tab.type("Failures", failures)
}

pub fn type_earlier_time(tab: BrowserTab, time: Str) {
  tab.click("At an earlier date and time")
  tab.type("Date and time", time)
}

pub fn fill_runs(tab: BrowserTab, platform: Str, runs: Str, failures: Str) {
  type_runs(tab, platform, runs, failures)
  tab.click("Just now")
}

pub fn fill_fix(tab: BrowserTab, description: Str) {
  tab.click("Record a fix")
  tab.type("What was changed", description)
}

pub fn add_test(tab: BrowserTab, name: Str) {
  tab.click("Add a test")
  tab.type("Test name", name)
  tab.click("Save")
}
