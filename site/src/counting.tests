import test_tabs { css }
import ./diary { Diary }
import ./helpers { moment, ran, story_of, svd_story }
import ./junit
import ./page_helpers { headline, open_story }
import ./report_helpers {
  junit_xml, linalg, read_as, read_by_older_page, report_a, xfail, xfail_report,
}
import ./story { Batch, Name, Runs }
import ./verdict { verdict_on }
import ./volunteer_helpers { Few, Step, Volunteers }
import ./words

fn streak(diary: Diary) -> Int { verdict_on(diary.stories[0], :usual).streak() }

test "a report that two volunteers read under two names counts once, whenever those become one" {
  var ours = Diary([svd_story()]), theirs = Diary([svd_story()])
  read_as(edit ours, "win64", [report_a()])
  read_as(edit theirs, "Windows", [report_a()])
  if each(false, true) { ours.merge(theirs) }
  ours.rename_platform("win64", "Windows")
  ours.merge(theirs)
  theirs.merge(ours)
  expect (streak(ours), streak(theirs)) == (63, 63)
}

test "a report that was struck out and read again counts once, though it's then restored" {
  var diary = Diary([svd_story()])
  read_as(edit diary, "win64", [report_a()])
  first = copy diary.entries()[2].id
  diary.set_struck("svd", first, true)
  read_as(edit diary, "Windows", [report_a()])
  diary.rename_platform("win64", "Windows")
  expect streak(diary) == 63

  diary.set_struck("svd", first, false)
  expect streak(diary) == 63
}

test "a failure that was read twice counts once, until both of its batches are struck out" {
  failing = junit_xml("2026-12-06T02:00:07Z", linalg("test_svd", "<failure/>"))
  var ours = Diary([svd_story()]), theirs = Diary([svd_story()])
  read_as(edit ours, "win64", [failing])
  read_as(edit theirs, "Windows", [failing])
  ours.merge(theirs)
  ours.rename_platform("win64", "Windows")

  var failures = List<Int>()
  for at in each([2, 3], [3, 2]) {
    failures.push(counted(ours.entries()).sum(it => it.failures_on("Windows")))
    ours.set_struck("svd", ours.entries()[at].id, true)
  }

  expect failures == [6, 6] and verdict_on(ours.stories[0], :usual).stage == :on_trial
}

test "an older page's reading of a report gives way to ours, until that's struck out" {
  platform: Name = each("Windows", "win64")
  var ours = Diary([svd_story()]), theirs = read_by_older_page()
  read_as(edit ours, platform, [xfail_report()])
  revised = copy ours.entries()[2]
  ours.merge(theirs)
  theirs.merge(ours)
  for merged in [ours, theirs] {
    var diary = copy merged
    diary.rename_platform(platform, "Windows")
    expect counted(diary.entries()).map(it => it.id) == ["svd-1", "svd-2", revised.id]
    expect verdict_on(diary.stories[0], :usual).needed() == 47

    diary.set_struck("svd", revised.id, true)
    expect streak(diary) == 64
  }
}

test "a revised batch that was struck out, read again and restored counts once" with test_tabs {
  var diary = Diary([svd_story()])
  read_as(edit diary, "win64", [xfail_report()])
  diary.rename_platform("win64", "Windows")
  first = copy diary.entries()[2].id
  diary.set_struck("svd", first, true)
  read_as(edit diary, "win64", [xfail_report()])
  expect first.ends_with("*") and diary.entries()[3].id == "{first}+"

  diary.set_struck("svd", first, false)
  diary.rename_platform("win64", "Windows")
  tab = open_story(diary.stories[0])
  expect tab.texts(css(".role-repeat .role")) == ["Counted already"]
  expect tab.attribute(css(".role-repeat button"), "id") == "correct-{first}+"
  expect headline(tab) == "The next fix will need 47 clean runs"
}

test "of two twins and an older page's reading, one counts until all three are struck out" {
  var ours = Diary([svd_story()]), theirs = Diary([svd_story()])
  read_as(edit ours, "Windows", [xfail_report()])
  read_as(edit theirs, "win64", [xfail_report()])
  ours.merge(theirs)
  ours.merge(read_by_older_page())
  ours.rename_platform("win64", "Windows")
  expect ours.entries().size == 5

  for (said, clean) in [
    ("The next fix will need 47 clean runs", 0),
    ("The next fix will need 47 clean runs", 0),
    ("This fix deserves to be believed", 64),
  ] {
    expect words.headline(verdict_on(ours.stories[0], :usual)) == said and streak(ours) == clean
    [batch] =
      counted(ours.entries())[2..].filter(it => not it.is_struck()) else panic("just one counts")
    ours.set_struck("svd", batch.id, true)
  }

  expect words.headline(verdict_on(ours.stories[0], :usual)) == "64 more clean runs to go"
}

test "a test's runs don't give way to the expected failures of its other name" {
  text = junit_xml("2026-12-06T02:00:00Z", linalg("test_svd") + linalg("other", xfail))
  var ours = Diary([svd_story()]), theirs = Diary([svd_story()])
  read_as(edit ours, "Windows", [text])
  theirs.rename("svd", "linalg.other")
  read_as(edit theirs, "Windows", [text])
  ours.merge(theirs)
  expect counted(ours.entries()).size == 4
}

test "batches that only look alike all count" {
  clean = linalg("test_svd") + linalg("other")
  text = junit_xml("2026-12-06T02:00:00Z", clean)
  var ours = Diary([svd_story()]), theirs = Diary([svd_story()])
  read_as(edit ours, "Windows", [text])
  read_as(edit ours, "win64", [junit_xml("2026-12-06T02:00:01Z", clean)])
  ours.log("svd", ran(500_000, "win64", 1))
  ours.log("svd", ran(500_000, "Windows", 1))

  // The report's runs of a test that another volunteer has under its other name.
  theirs.rename("svd", "linalg.other")
  read_as(edit theirs, "Windows", [text])
  ours.merge(theirs)
  ours.rename_platform("win64", "Windows")
  expect streak(ours) == 5
}

// A batch's size tells which report it's from.
fn runs_counting(entries: [Entry]) -> List<(Int, Text)> {
  entries.filter_map(entry => {
    platform = try entry.platform()
    (entry.passes_on(platform) + entry.failures_on(platform), platform.lower_ascii())
  })
}

test "however three volunteers read, strike out, rename and merge, a report counts once" (
  steps: [(Few, Step)],
) {
  cases: List<Text> = [linalg("a", "<error/>"), linalg("a").repeat(2)]
  var team = Volunteers {
    diaries: List.filled_by(3, i => Diary([story_of([], id: "{i}", name: "linalg.a")])),
    reports: cases.map(it => junit_xml("2026-12-06T02:00:00Z", it)),
    platforms: ["Windows", "win64", "WIN64"],
  }

  for (who, step) in steps {
    team.take_step(who, step)
    entries = team.diaries[who].entries()
    expect Set.of(entries.map(entry => entry.id)).size == entries.size
    expect runs_counting(counted(entries)).sorted()
      == Set.of(runs_counting(entries)).keys().sorted()
  }
}

// How each kind of testcase was read by the older page, and is now.
table Kind      | holding: Str | status: Str? | was: Outcome | now: Outcome {
  plain         | ""           | none         | :pass        | :pass
  failure       | "<failure/>" | "failed"     | :failure     | :failure
  skipped       | "<skipped/>" | "skipped"    | :no_run      | :no_run
  expected      | xfail        | none         | :no_run      | :failure
  disabled      | ""           | "disabled"   | :pass        | :no_run
  marked_failed | ""           | "failed"     | :pass        | :failure
}

type Outcome = pass | failure | no_run

test "whatever an older page made of a report, a merge counts it once, as it's read now" (
  kinds: List<Kind>,
) {
  // With no run at all, this page would save no batch for the older one to give way to.
  cases = kinds + [each(Kind.plain, :marked_failed)]
  text = junit_xml(
    "2026-12-06T02:00:30Z",
    cases.map(it => linalg("test_svd", it.holding, status: it.status)).join(""),
  )

  runs = Runs.of(cases.count(it => it.was != :no_run)) else panic("the last case was a run")
  failures = cases.count(it => it.was == :failure)
  var ours = Diary([story_of([], name: "linalg.test_svd")]), theirs = copy ours
  theirs.log("solve", Entry {
    id: "report-{junit.digest_of(text)}-1e4d875b8f6a2dc6",
    at: moment(if failures == 0 { "2026-12-06T02:00:00Z" } else { "2026-12-06T02:00:30Z" }),
    event: :batch(Batch { platform: "Windows", runs, failures }),
  })

  read_as(edit ours, "Windows", [text])
  sent = copy ours
  ours.merge(theirs)
  theirs.merge(sent)
  for diary in [ours, theirs] {
    expect diary.entries().size == if cases.all(it => it.was == it.now) { 1 } else { 2 }
    expect counted(diary.entries()).map(it => (it.passes_on("Windows"), it.failures_on("Windows")))
      == [(cases.count(it => it.now == :pass), cases.count(it => it.now == :failure))]
  }
}
