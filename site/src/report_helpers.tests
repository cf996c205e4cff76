// JUnit XML for tests, and diaries that have read it.
import ./diary { Diary }
import ./helpers { moment, svd_story }
import ./intake { Source, take_in }
import ./junit { Report }
import ./story { Batch, Entry, Name }

pub fn suite(timestamp: Str, cases: Str) -> Text {
  "<testsuite name=\"pytest\" timestamp=\"{timestamp}\">{cases}</testsuite>"
}

pub fn suites(inner: Str) -> Text {
  "<?xml version=\"1.0\" encoding=\"utf-8\"?>\n<testsuites>{inner}</testsuites>\n"
}

pub fn junit_xml(timestamp: Str, cases: Str) -> Text { suites(suite(timestamp, cases)) }

// One testcase element of linalg.NAME.
pub fn linalg(name: Str, holding: Str = "", status: Str? = none) -> Text {
  marked = if status is some(it) { " status=\"{it}\"" } else { "" }
  tag = "testcase classname=\"linalg\" name=\"{name}\"{marked}"
  if holding.is_empty() { "<{tag}/>" } else { "<{tag}>{holding}</testcase>" }
}

pub fn report_a() -> Text {
  junit_xml(
    "2026-12-06T02:00:00.123456+00:00",
    linalg("test_svd").repeat(63) + linalg("test_svd", "<skipped/>").repeat(5) + linalg("test_lu"),
  )
}

pub const xfail = `<skipped type="pytest.xfail" message="flaky"/>`
pub const xfail_not_run = `<skipped type="pytest.xfail" message="[NOTRUN] hangs"/>`

// 6 of its 70 runs of test_svd failed as expected, and so did an unknown test's only run.
pub fn xfail_report() -> Text {
  junit_xml(
    "2026-12-08T02:00:30Z",
    linalg("test_svd").repeat(64)
      + linalg("test_svd", xfail).repeat(6)
      + linalg("test_svd", xfail_not_run).repeat(2)
      + linalg("test_lu", xfail),
  )
}

// The diary that the page saved on reading `xfail_report`, when it took those failures for skips.
pub fn read_by_older_page() -> Diary {
  var story = svd_story()
  story.add(Entry {
    id: "report-a31a743a247b5de96e609a6e-1e4d875b8f6a2dc6",
    at: moment("2026-12-08T02:00:00Z"),
    event: :batch(Batch { platform: "Windows", runs: 64, failures: 0 }),
    note: "nightly.xml",
  })

  Diary([story])
}

pub fn report_of(text: Str, file_name: Str = "nightly.xml") -> Report {
  junit.read_report(file_name, text, moment("2026-12-30T12:00:00Z"))
}

pub fn read_as(edit diary: Diary, platform: Name, texts: [Text], wanted: Map<Name, Text> = Map()) {
  take_in(
    edit diary,
    texts.map(text => report_of(text)),
    Source { platform, author: "Ines" },
    wanted,
  )
}
