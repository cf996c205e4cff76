// JUnit XML for tests, and the ticket's starting diary.
import time
import ./story { Batch, Entry, Story }

pub fn moment(text: Str) -> Moment { time.parse(text) else panic("it's a timestamp") }

pub fn suite(timestamp: Str, cases: Str) -> Text {
  "<testsuite name=\"pytest\" timestamp=\"{timestamp}\">{cases}</testsuite>"
}

pub fn suites(inner: Str) -> Text {
  "<?xml version=\"1.0\" encoding=\"utf-8\"?>\n<testsuites>{inner}</testsuites>\n"
}

pub fn junit_xml(timestamp: Str, cases: Str) -> Text { suites(suite(timestamp, cases)) }

// One testcase element of linalg.NAME.
pub fn linalg(name: Str, holding: Str = "") -> Text {
  tag = "testcase classname=\"linalg\" name=\"{name}\""
  if holding.is_empty() { "<{tag}/>" } else { "<{tag}>{holding}</testcase>" }
}

pub fn report_a() -> Text {
  junit_xml(
    "2026-12-06T02:00:00.123456+00:00",
    linalg("test_svd").repeat(63) + linalg("test_svd", "<skipped/>").repeat(5) + linalg("test_lu"),
  )
}
