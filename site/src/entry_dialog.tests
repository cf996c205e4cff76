import test_tabs { BrowserTab, css, open_tab, role, wait }
import time
import ./diary { Diary }
import ./helpers { fixed, ran, story_of, struck, svd_story }
import ./report_helpers { read_as, report_a }
import ./story { Entry, Story }
import ./page_helpers {
  fill_fix, fill_runs, headline, open_story, story_on_trial, type_earlier_time, type_runs,
}

with test_tabs

// Returns what the form said the entry would do.
fn save(tab: BrowserTab) -> Text {
  preview = tab.texts(css(".preview")).join("")
  tab.click("Save")
  preview
}

fn streak(tab: BrowserTab) -> Text { tab.texts(css(".verdict .figure"))[1] }

test "a test is suspected, fixed, believed and reopened, as the form says it will be" {
  set_time_limit(2m)
  tab = open_story(story_of([]))
  fill_runs(tab, "Linux", "100", "5")
  expect save(tab) == "This resets the clean streak to zero."
  expect headline(tab) == "A fix will need 64 clean runs"

  fill_fix(tab, "Seed it")
  expect save(tab).starts_with("It will take 64 clean runs")

  fill_runs(tab, "macOS", "900", "0")
  expect save(tab).ends_with("no evidence of a cure.")
  expect (headline(tab), streak(tab)) == ("64 more clean runs to go", "0")

  fill_runs(tab, "linux", "63", "0")
  expect save(tab) == "The streak grows to 63, with 1 still to go."

  fill_runs(tab, "Linux", "1", "0")
  expect save(tab) == "The streak grows to 64, which is enough to believe the fix."
  expect (headline(tab), streak(tab)) == ("This fix deserves to be believed", "64")

  fill_runs(tab, "Linux", "50", "1")
  expect save(tab).starts_with("This reopens the story, and resets the clean streak to zero.")
  tab.reload()
  expect tab.count(css(".verdict.stage-relapsed")) == 1 and streak(tab) == "0"
  expect tab.is_visible("Seed it") and tab.is_visible("Failed after 64 clean runs")
}

test "runs from before the fix don't count, though they're logged after it" {
  tab = open_story(story_on_trial())
  fill_runs(tab, "Windows", "900", "0")
  type_earlier_time(tab, "1970-01-01T03:30")
  expect save(tab)
    == "These runs came before the latest fix, so they don't count toward proving it."
  expect tab.count(css(".verdict.stage-on_trial")) == 1 and streak(tab) == "90"
}

test "an old failure that's logged late leaves the runs since it" {
  tab = open_story(story_on_trial())
  fill_runs(tab, "Linux", "9", "1")
  type_earlier_time(tab, "1970-01-01T03:30")
  expect tab.has_text(css(".preview"), "only changes the rate")

  tab.type("Date and time", "1970-01-01T06:30")
  expect save(tab).starts_with("This reopens the story, and leaves a streak of the 20 clean runs")
  expect tab.count(css(".verdict.stage-relapsed")) == 1 and streak(tab) == "20"
}

// The page's clock starts at 09:00.
test "a failure that's typed with the minute of the fix is a relapse" {
  tab = open_story(story_on_trial())
  wait(20s)
  fill_fix(tab, "Try a lock")
  tab.click("Save")
  fill_runs(tab, "Linux", "9", "1")
  type_earlier_time(tab, "2027-03-01T09:00")
  tab.click("Save")
  expect tab.texts(css(".verdict .stamp")) == ["Relapsed"]
}

test "a fix that's typed with the minute of some clean runs isn't proved by them" {
  tab = open_story(story_on_trial())
  fill_runs(tab, "Windows", "900", "0")
  tab.click("Save")
  fill_fix(tab, "Try a lock")
  tab.click("It landed earlier, not just now")
  tab.type("Date and time", "2027-03-01T09:00")
  tab.click("Save")
  expect tab.is_visible("Try a lock") and streak(tab) == "0"
}

test "a new fix starts the streak over" {
  tab = open_story(story_on_trial())
  fill_fix(tab, "Try a lock")
  tab.click("Save")
  expect streak(tab) == "0"
}

test "the form's preview leaves out a batch that's counted already" {
  var ours = Diary([svd_story()]), theirs = Diary([svd_story()])
  read_as(edit theirs, "win64", [report_a()])
  read_as(edit ours, "Windows", [report_a()])
  ours.merge(theirs)
  ours.rename_platform("win64", "Windows")
  tab = open_story(ours.stories[0])
  type_runs(tab, "Windows", "1", "0")
  type_earlier_time(tab, "2026-12-07T12:00")
  expect save(tab) == "The streak grows to 64, which is enough to believe the fix."
}

test "a mistake is pointed out, and a form that's canceled leaves nothing behind" {
  tab = open_story(story_on_trial())
  fill_runs(tab, "Linux", "5", "6")
  tab.click("Save")
  expect tab.is_visible("There can't be more failures than runs.") and tab.is_focused("Failures")

  tab.type("Failures", "one")
  tab.click("Save")
  tab.click("Cancel")
  expect tab.count(css(".ledger li")) == 7

  tab.click("Log runs")
  expect tab.value("Runs") == ""
}

test "a double click saves once, and the next form has the same name in it" {
  tab = open_story(story_on_trial())
  tab.click("Log runs")
  tab.type("Platform", "win")
  tab.click(role(:option, "Windows"))
  tab.type("Runs", "5")
  tab.type("Failures", "0")
  tab.click("Just now")
  tab.type("Your name (optional)", "Ines")
  tab.double_click("Save")
  expect streak(tab) == "95"

  tab.click("Record a fix")
  expect tab.value("Your name (optional)") == "Ines"
}

test "two tabs with forms open both get their entries in" {
  first = open_story(story_on_trial())
  second = open_tab("/?test=solve")
  fill_runs(first, "Windows", "3", "0")
  fill_runs(second, "Windows", "4", "0")
  first.click("Save")
  expect save(second) == "The streak grows to 97, with 45 still to go."
  expect (streak(first), streak(second)) == ("97", "97")
}

test "picking a platform clears the complaint that there was none" {
  tab = open_story(story_on_trial())
  tab.click("Log runs")
  tab.click("Save")
  expect tab.is_visible("Say which platform these runs were on.")

  tab.click("Platform")
  tab.click(role(:option, "Linux"))
  expect not tab.is_visible("Say which platform these runs were on.")
}

// The page's clock starts at 09:00 on 1 March 2027.
fn hours_ago(hours: Int, entry: Entry) -> Entry {
  Entry { ..entry, at: (time.parse("2027-03-01T09:00:00Z") else panic("it's a time")) - 1h * hours }
}

// It has 64 clean runs to go.
fn fixed_in_the_night() -> Story {
  story_of([
    hours_ago(7 * 24, ran(1, "Windows", 100, 5)),
    hours_ago(6, Entry { ..fixed(2), note: "seed it" }),
  ])
}

test "an overnight batch doesn't prove a fix that landed in the night, if nobody says when it began" {
  tab = open_story(fixed_in_the_night())
  type_runs(tab, "Windows", "500", "0")
  expect save(tab) == "Fill this in to see what it changes."
  expect tab.is_visible("Say when these runs began.") and tab.is_focused("Just now")
  expect is_unanswered(tab)
  expect ["Platform", "Runs", "Failures"].map(it => tab.value(it)) == ["Windows", "500", "0"]
  expect tab.texts(css(".verdict .stamp")) == ["Fix on trial"]
  expect tab.count(css(".ledger li")) == 2
}

fn is_unanswered(tab: BrowserTab) -> Bool {
  not tab.is_checked("Just now") and not tab.is_checked("At an earlier date and time")
}

fn begin_ten_hours_ago(tab: BrowserTab) { type_earlier_time(tab, "2027-02-28T23:00") }

test "an overnight batch leaves the fix on trial, and its answer isn't remembered" {
  tab = open_story(fixed_in_the_night())
  type_runs(tab, "Windows", "500", "0")
  begin_ten_hours_ago(tab)
  tab.click("Save")
  expect tab.texts(css(".verdict .stamp")) == ["Fix on trial"]
  expect (headline(tab), streak(tab)) == ("388 more clean runs to go", "0")

  tab.click("Log runs")
  expect is_unanswered(tab)
}

test "the keyboard is enough to log runs that began just now" {
  tab = open_story(fixed_in_the_night())
  tab.press_in("Log runs", "enter")
  for (field, text) in [("Platform", "Windows"), ("Runs", "64"), ("Failures", "0")] {
    expect tab.is_focused(field)
    tab.type(field, text)
    tab.press("tab")
  }

  tab.press("tab")
  expect tab.is_focused("Just now") and is_unanswered(tab)
  tab.press("space")
  tab.press("down")
  expect tab.is_visible("Date and time")
  tab.press("up")
  tab.press("enter")
  expect tab.texts(css(".verdict .stamp")) == ["Probably fixed"]
}

test "a batch that failed needs an answer too, which decides whether it's a relapse" {
  tab = open_story(fixed_in_the_night())
  type_runs(tab, "Windows", "10", "1")
  tab.click("Save")
  expect tab.is_visible("Say when these runs began.") and tab.count(css(".ledger li")) == 2

  begin_ten_hours_ago(tab)
  is_just_now = each(false, true)
  if is_just_now { tab.click("Just now") }
  tab.click("Save")
  if is_just_now {
    expect tab.texts(css(".verdict .stamp")) == ["Relapsed"]
  } else {
    expect tab.texts(css(".verdict .stamp, .verdict h2"))
      == ["Fix on trial", "58 more clean runs to go"]
  }
}

test "a batch needs an answer though there's no fix yet" {
  tab = open_story(story_of([]))
  type_runs(tab, "Linux", "10", each("0", "1"))
  tab.click("Save")
  expect tab.is_visible("Say when these runs began.") and tab.count(css(".ledger li")) == 0
}

test "the question shows the latest fix that counts, whenever that was logged" {
  var story = fixed_in_the_night()
  story.add(hours_ago(2, struck(fixed(3))))
  story.add(hours_ago(30, fixed(4)))
  if each(false, true) { story.add(hours_ago(1, ran(5, "Windows", 9, 1))) }
  tab = open_story(story)
  tab.click("Log runs")
  expect tab.texts(css("fieldset .latest-fix"))
    == ["The latest fix, “seed it”, landed on Mar 1, 2027 at 3:00 AM."]
}

test "the question shows no fix if none counts" {
  tab = open_story(story_of([ran(1, "Linux", 9, 1), struck(fixed(2))]))
  tab.click("Log runs")
  expect tab.is_visible("When did these runs begin?") and tab.count(css(".latest-fix")) == 0
}
