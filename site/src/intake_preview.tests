import ./helpers { fixed, ran, story_of, svd_story }
import ./report_helpers { junit_xml, linalg, report_a, report_of, xfail }
import ./story { Entry }

fn night(day: Int, cases: Str) -> Report {
  report_of(junit_xml("2026-12-{day}T02:00:00Z", cases), "{day}.xml")
}

fn named(name: Str, entries: [Entry] = []) -> Story {
  story_of(entries, id: name, name: "linalg.{name}")
}

test "the runs are known without a platform, but the stage that they lead to isn't" {
  (diary, reports) = (Diary([svd_story()]), [report_of(report_a())])
  gain = Gain { name: "linalg.test_svd", runs: 63, failures: 0, before: :on_trial, after: none }
  expect gains(diary, reports, none, Map()) == [gain]
  expect gains(diary, reports, "Windows", Map()) == [Gain { ..gain, after: :on_trial }]
}

test "new relapses come first, then old ones, and then other failures" {
  on_trial = [ran(1, "Linux", 2, 1), fixed(2)]
  diary = Diary([
    named("a", on_trial),
    named("b"),
    named("c", on_trial[..] + [ran(3, "Linux", 1, 1)]),
    named("d", on_trial),
    named("e", on_trial),
  ])
  passes = linalg("a").repeat(50) + linalg("c") + linalg("d")
  reports = [night(10, passes), night(11, linalg("b", "<error/>") + linalg("d", "<error/>"))]
  expect gains(diary, reports, "linux", Map()) == [
    Gain { name: "linalg.d", runs: 2, failures: 1, before: :on_trial, after: :relapsed },
    Gain { name: "linalg.c", runs: 1, failures: 0, before: :relapsed, after: :relapsed },
    Gain { name: "linalg.b", runs: 1, failures: 1, before: :suspect, after: :suspect },
    Gain { name: "linalg.a", runs: 50, failures: 0, before: :on_trial, after: :probably_fixed },
  ]
}

test "an unknown test is offered only if it failed, with each report's runs counted once" {
  nameless = "<testcase><error/></testcase>"
  failing = linalg("new", "<flakyError/>") + linalg("known", "<error/>") + nameless
  reports = [night(10, linalg("new") + linalg("sound")), night(11, failing), night(11, failing)]
  expect strangers([named("known")], reports)
    == [Stranger { name: "linalg.new", tally: Tally { failures: 1, passes: 2 } }]
}

test "expected failures alone offer no unknown test, but count once another failure does" {
  expected = night(10, linalg("new", xfail) + linalg("known_bad", xfail))
  (holding, failures) =
    each(("<failure/>", 2), (xfail + "<error/>", 2), (xfail + "<rerunError/>", 3))
  expect strangers([], [expected]).is_empty()
  expect strangers([], [expected, night(11, linalg("new", holding))])
    == [Stranger { name: "linalg.new", tally: Tally { failures } }]
}

test "a status of failed offers an unknown test, and a test that's disabled was never run" {
  reports = [night(10, linalg("new", xfail, status: "Failed") + linalg("off", status: "disabled"))]
  expect strangers([], reports) == [Stranger { name: "linalg.new", tally: Tally { failures: 1 } }]
  expect never_run([named("off")], reports) == ["linalg.off"]
}

test "a real test that's absent or only skipped was never run, and an example isn't named" {
  stories = [named("absent"), named("skipped"), named("run"), story_of([], id: "example-1")]
  reports = [night(10, linalg("skipped", "<skipped/>")), night(11, linalg("run", "<error/>"))]
  expect never_run(stories, reports) == ["linalg.absent", "linalg.skipped"]
}

test "what's been counted is told for each test, with its platform" {
  reports = List.filled_by(4, i => night(10 + i, linalg("a") + linalg("b")))
  var diary = Diary([named("a"), named("b")])
  take_in(edit diary, reports[..3], Source { platform: "Windows", author: "" }, Map())
  diary.set_struck("b", copy diary.stories[1].entries[2].id, true)
  expect repeats(diary.stories, reports + reports[..1], "windows") == [
    "10.xml is the same report as 10.xml, so it counts once.",
    "10.xml and 11.xml are already counted on Windows for linalg.a and linalg.b.",
    "12.xml is already counted on Windows for linalg.a.",
    "12.xml is still struck out on Windows for linalg.b.",
  ]
  expect repeats(diary.stories, reports[2..], "Linux")
    == ["12.xml is already counted on Windows for linalg.a."]
}
