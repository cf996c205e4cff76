import json
import test_tabs { BrowserTab, becomes_true, css, open_blank_tab, open_tab }
import ./diary { Diary }
import ./helpers { december, story_of, svd_story }
import ./page_helpers {
  download_diary, headline, merge_file, open_diary, open_story, put_diary, stored,
  type_earlier_time, type_runs,
}
import ./report_helpers {
  junit_xml, linalg, read_by_older_page, report_a, suite, suites, xfail_report,
}
import ./words

with test_tabs

// The starting diary, in a browser of its own.
fn open_in_zone(zone: Str) -> BrowserTab {
  tab = open_blank_tab(browser: zone)
  tab.set_time_zone(zone)
  tab.visit("/")
  put_diary(tab, json.encode(Diary([svd_story()])))
  tab
}

// Each file is a name and a text.
fn drop_reports(tab: BrowserTab, files: [(Text, Text)], on: Str = ".chooser") {
  for (name, text) in files { tab.add_file(name, "text/xml", text.bytes) }
  tab.drop_files(css(on), files.map(file => file.0))
  expect becomes_true(10s, () => not tab.is_visible("Reading…"))
}

fn give_platform(tab: BrowserTab, platform: Str) {
  tab.type("Platform", platform)
  tab.press("tab")
}

fn preview(tab: BrowserTab, platform: Str, files: [(Text, Text)]) {
  drop_reports(tab, files)
  give_platform(tab, platform)
}

fn gain_cells(tab: BrowserTab) -> List<Text> { tab.texts(css(".gains tbody td")) }

fn headlines(tab: BrowserTab) -> List<Text> { tab.texts(css(".board .next")) }

test "a report is saved only with a platform, and counts once under two names" {
  files: List<(Text, Text)> = [("a.xml", report_a()), ("copy.xml", report_a())]
  chosen = files[..each(1, 2)]
  tab = open_diary([svd_story()])
  drop_reports(tab, chosen)
  tab.click("Save")
  expect tab.texts(css("dialog [role=alert]")) == ["Say which platform these runs were on."]
  expect gain_cells(tab) == ["linalg.test_svd", "63", "0", "Fix on trial", "Needs a platform"]

  give_platform(tab, "Windows")
  tab.press("enter")
  expect gain_cells(tab) == ["linalg.test_svd", "63", "0", "Fix on trial", "Fix on trial"]
  expect tab.count(css(".zoneless, .strangers, .never-run, .refused, dialog [role=alert]")) == 0
  expect tab.count(css(".repeats li")) == chosen.size - 1

  tab.click("Cancel")
  expect stored(tab) == Diary([svd_story()])

  preview(tab, " Windows ", chosen)
  tab.type("Your name (optional)", "Ines")
  tab.click("Save")
  expect headlines(tab) == ["1 more clean run to go"] and stored(tab).entries().size == 3
  expect not (tab.stored(:unsent, "diary") else "").contains("test_lu")

  tab.visit("/?test=svd")
  expect tab.texts(css(".ledger .role-evidence .what p"))
    == ["63 clean runs on Windows · Ines", "a.xml"]
}

test "a report that's read again adds nothing, until it's struck out and read as another platform" {
  tab = open_diary([svd_story()])
  tab.add_file("a.xml", "text/xml", report_a().bytes)
  tab.type(css("input[type=file]"), "a.xml")
  give_platform(tab, "Windows")
  tab.click("Save")
  tab.reload()
  once = stored(tab)
  for platform in ["windows", "Linux"] {
    preview(tab, platform, [("again.xml", report_a())])
    expect tab.is_visible("No test gains any runs.")
    expect tab.texts(css(".repeats li"))
      == ["again.xml is already counted on Windows for linalg.test_svd."]
    tab.click("Save")
    expect stored(tab) == once
  }

  tab.visit("/?test=svd")
  tab.click("Strike out: 63 clean runs on Windows")
  tab.click("All tests")
  preview(tab, "Windows", [("again.xml", report_a())])
  expect tab.texts(css(".repeats li"))
    == ["again.xml is still struck out on Windows for linalg.test_svd."]
  tab.click("Save")
  expect headlines(tab) == ["64 more clean runs to go"] and stored(tab).entries().size == 3

  preview(tab, "Linux", [("again.xml", report_a())])
  tab.click("Save")
  expect headlines(tab) == ["64 more clean runs to go"]
  expect stored(tab).entries()[2..].map(it => (words.title(it), it.is_struck()))
    == [("63 clean runs on Windows", true), ("63 clean runs on Linux", false)]
}

const passes = linalg("test_svd").repeat(500)

test "a report that began before a fix, or in its minute, doesn't prove it" {
  text = each(
    junit_xml("2026-12-05T11:30:00+02:00", passes),
    junit_xml("2026-12-05T10:00:40Z", passes),
    suites(suite("2026-12-05T09:00:00Z", "") + suite("2026-12-05T11:00:00Z", passes)),
  )
  tab = open_diary([svd_story()])
  preview(tab, "Windows", [("early.xml", text)])
  tab.click("Save")
  tab.visit("/?test=svd")
  expect tab.texts(css(".verdict h2")) == ["388 more clean runs to go"]
  expect tab.texts(css(".verdict .figure"))[1] == "0"
}

test "a time with no zone is UTC in any browser, and the preview says so" {
  tab = open_in_zone(each("Asia/Tokyo", "America/Los_Angeles"))
  preview(tab, "Windows", [("bare.xml", junit_xml("2026-12-05T10:01:00", passes))])
  expect tab.texts(css(".zoneless")) == ["A time with no zone was taken as UTC in bare.xml."]
  tab.click("Save")
  expect tab.texts(css(".board .stage-probably_fixed h3")) == ["linalg.test_svd"]
}

test "errors and reruns are failed runs, and the preview shows the relapse" {
  held: List<Text> = ["", "<error/>", "<flakyFailure/><flakyFailure/>", "<failure/><rerunFailure/>"]
  cases = held.map(it => linalg("test_svd", it)).join("")
  tab = open_diary([svd_story()])
  preview(tab, "Windows", [("red.xml", junit_xml("2026-12-06T02:00:00Z", cases))])
  expect gain_cells(tab) == ["linalg.test_svd", "7", "5", "Fix on trial", "Relapsed"]
  tab.click("Save")
  expect headlines(tab) == ["The next fix will need 33 clean runs"]
  expect stored(tab).entries()[2..].map(words.title) == ["5 of 7 runs failed on Windows"]
}

test "an expected failure is a failed run, but offers no unknown test" {
  tab = open_diary([svd_story()])
  preview(tab, "Windows", [("xfail.xml", xfail_report())])
  expect gain_cells(tab) == ["linalg.test_svd", "70", "6", "Fix on trial", "Relapsed"]
  expect tab.count(css(".strangers")) == 0
  tab.click("Save")
  expect headlines(tab) == ["The next fix will need 47 clean runs"]
  expect stored(tab).entries()[2..].map(words.title) == ["6 of 70 runs failed on Windows"]
}

test "an older page's batch that's struck out still holds its report, so the form corrects it" {
  tab = open_story(read_by_older_page().stories[0])
  tab.click("Strike out: 64 clean runs on Windows")
  tab.click("All tests")
  before = stored(tab)
  preview(tab, "Windows", [("xfail.xml", xfail_report())])
  expect tab.texts(css(".repeats li"))
    == ["xfail.xml is still struck out on Windows for linalg.test_svd."]
  tab.click("Save")
  expect stored(tab) == before

  tab.visit("/?test=svd")
  type_runs(tab, "Windows", "70", "6")
  type_earlier_time(tab, "2026-12-08T02:00")
  tab.click("Save")
  expect headline(tab) == "The next fix will need 47 clean runs"
}

test "on a first visit, an example gets a report's runs as any test would" {
  name = "fft.test_plan_cache_threads"
  failed = `<testcase classname="fft" name="test_plan_cache_threads"><failure/></testcase>`
  tab = open_tab("/")
  preview(tab, "Linux", [("red.xml", junit_xml("{Clock.now()}", failed))])
  expect gain_cells(tab) == [name, "1", "1", "Probably fixed", "Relapsed"]
  expect tab.count(css("dialog [type=checkbox]")) == 0
  tab.click("Save")
  expect tab.texts(css(".board .stage-relapsed h3")).has(name) and tab.count(css(".board h3")) == 6
}

test "a case whose status says that it didn't run, or that it failed, is no pass" {
  idle: List<Text> = ["disabled", "notrun", "Skipped"]
  cases = linalg("test_svd").repeat(10)
    + linalg("test_svd", status: "run").repeat(3)
    + idle.map(it => linalg("test_svd", status: it).repeat(20)).join("")
  tab = open_diary([svd_story()])
  preview(tab, "Windows", [("idle.xml", junit_xml("2026-12-06T02:00:00Z", cases))])
  expect gain_cells(tab) == ["linalg.test_svd", "13", "0", "Fix on trial", "Fix on trial"]
  tab.click("Save")
  expect headlines(tab) == ["51 more clean runs to go"]

  failed =
    each(linalg("test_svd", status: "failed"), linalg("test_svd", "<failure/>", status: "notrun"))
  preview(tab, "Windows", [("red.xml", junit_xml("2026-12-08T02:00:00Z", failed))])
  expect gain_cells(tab) == ["linalg.test_svd", "1", "1", "Fix on trial", "Relapsed"]
  tab.click("Save")
  expect tab.texts(css(".board .stage-relapsed h3")) == ["linalg.test_svd"]
}

test "a test that failed is added only if it's ticked, and then gets its passes too" {
  nights = List.filled_by(20, i => {
    held = if i == 7 { "<failure/>" } else { "" }
    case = "<testcase classname=\"fft\" name=\"test_plan[a&lt;b]\">{held}</testcase>"
    ("{i}.xml", junit_xml("2026-12-{(i + 1).zero_pad(2)}T02:00:00Z", case))
  })

  box = "Add fft.test_plan[a<b]"
  tab = open_diary([svd_story()])
  preview(tab, "Linux", nights)
  expect tab.texts(css(".strangers li")) == ["fft.test_plan[a<b] 1 of 20 failed"]
  expect not tab.is_checked(box) and tab.texts(css(".never-run li")) == ["linalg.test_svd"]
  tab.click(box)
  tab.click(box)
  tab.click("Save")
  expect stored(tab) == Diary([svd_story()])

  preview(tab, "Linux", nights)
  tab.click(box)
  expect gain_cells(tab) == ["fft.test_plan[a<b]", "20", "1", "New", "Suspect"]
  tab.click("Save")
  expect stored(tab).stories.map(story => story.entries.size) == [2, 20]
  expect tab.texts(css(".board .stage-suspect :is(h3, .next)"))
    == ["fft.test_plan[a<b]", "A fix will need 72 clean runs"]
}

test "a report that two volunteers read counts once, unless they named different platforms" {
  (platform, added) = each(("Windows", "0 new entries"), ("win64", "1 new entry"))
  (ours, theirs) = (open_in_zone("Europe/Lisbon"), open_in_zone("Asia/Tokyo"))
  for (tab, name, read_as) in [(ours, "Ines", "Windows"), (theirs, "Tomo", platform)] {
    preview(tab, read_as, [("{name}.xml", report_a())])
    tab.type("Your name (optional)", name)
    tab.click("Save")
  }

  expect merge_file(ours, "tomo.json", download_diary(theirs))
    == "tomo.json was merged, and had 0 new tests and {added}."
  expect headlines(ours) == ["1 more clean run to go"]
}

test "each bad file is named with its reason, and the others still go in" {
  tab = open_diary([svd_story()])
  preview(tab, "Windows", [
    ("cut.xml", report_a()[..report_a().size / 2]),
    ("diary.json", json.encode(Diary([svd_story()]))),
    ("a.xml", report_a()),
    ("undated.xml", "<testsuite>{passes}</testsuite>"),
    ("tomorrow.xml", junit_xml("{Clock.now() + 24h}", passes)),
  ])
  tab.add_file("picture.png", "image/png", [0x89, 0x50, 0xff])
  tab.drop_files(css("dialog .chooser"), ["picture.png"])
  expect tab.texts(css(".refused li")) == [
    "cut.xml is malformed XML. Was it cut off?",
    "diary.json isn't a JUnit XML report.",
    "undated.xml has no timestamp, so there's no telling whether it ran before a fix.",
    "tomorrow.xml began in the future. Check its time zone, and this computer's clock.",
    "picture.png couldn't be read as UTF-8 text.",
  ]
  tab.click("Save")
  expect headlines(tab) == ["1 more clean run to go"] and stored(tab).entries().size == 3
}

test "a report with a placeholder date is refused, so its failure can't help the fix" {
  var story = svd_story()
  story.add(december(6, "Windows", 60))
  (placeholder, failure) = ("1970-01-01T00:00:00", linalg("test_svd", "<failure/>"))
  tab = open_diary([story])
  expect headlines(tab) == ["4 more clean runs to go"]
  preview(tab, "Windows", [
    ("epoch.xml", junit_xml(placeholder, failure)),
    ("mixed.xml", suites(suite(placeholder, "") + suite("2026-12-08T02:00:00Z", failure))),
    ("pass.xml", junit_xml("2026-12-07T02:00:00Z", linalg("test_svd"))),
  ])
  refusals = tab.texts(css(".refused li"))
  tab.click("Save")
  expect headlines(tab) == ["3 more clean runs to go"]

  why = "has a timestamp before the year 2000, which must be a placeholder, so there's no telling whether it ran before a fix."
  expect refusals == ["epoch.xml {why}", "mixed.xml {why}"]
}

test "Cancel forgets the files and the ticks, and the same file can be chosen again" {
  tab = open_diary([svd_story()])
  red = junit_xml("2026-12-07T02:00:00Z", linalg("test_lu", "<error/>"))
  tab.add_file("red.xml", "text/xml", red.bytes)
  for _ in 0..2 {
    tab.type(css("input[type=file]"), "red.xml")
    expect not tab.is_checked("Add linalg.test_lu") and tab.count(css(".repeats")) == 0
    give_platform(tab, "Linux")
    tab.click("Add linalg.test_lu")
    tab.click("Cancel")
  }

  expect stored(tab) == Diary([svd_story()])
}

test "two tabs that preview the same reports, and tick the same test, save them once" {
  first = open_diary([svd_story()])
  second = open_tab("/")
  red = junit_xml("2026-12-07T02:00:00Z", linalg("test_lu", "<error/>"))
  for (tab, platform) in [(first, "Windows"), (second, "Linux")] {
    preview(tab, platform, [("a.xml", report_a())])
    drop_reports(tab, [("red.xml", red)], on: "dialog .chooser")
    tab.click("Add linalg.test_lu")
  }

  first.click("Save")
  once = stored(first)
  expect once.stories.map(story => story.entries.size) == [3, 2]
  expect second.is_visible("No test gains any runs.")
  second.click("Save")
  expect stored(second) == once
}

test "ten reports of 20,000 tests give the diary's 30 their 300 entries" {
  set_time_limit(2m)
  cases = List.filled_by(20_000, i => linalg("test_{i}")).join("\n")
  tab = open_diary(List.filled_by(30, i => story_of([], id: "{i}", name: "linalg.test_{i * 600}")))
  preview(
    tab,
    "Linux",
    List.filled_by(10, i => ("{i}.xml", junit_xml("2026-12-1{i}T02:00:00Z", cases))),
  )
  expect tab.count(css(".gains tbody tr")) == 30
  tab.click("Save")
  expect stored(tab).stories.map(story => story.entries.size) == List.filled(30, 10)
}

test "a preview with long names fits a phone" {
  long = "scipy.sparse.linalg.tests.arpack.TestEigsh.converges.float32"
  tab = open_diary([story_of([], id: "a", name: "linalg.{long}"), story_of([], name: "x{long}")])
  tab.resize(360, 800)
  text = junit_xml("2026-12-06T02:00:00", linalg(long) + linalg("y{long}", "<error/>"))
  preview(tab, "Linux", [("{long}.xml", text), ("{long}.copy", text), ("{long}.txt", "")])
  expect tab.count(css("dialog section")) == 5 and not tab.overflows_horizontally(css("dialog"))
}
