import ./helpers { moment }
import ./report_helpers { junit_xml, linalg, report_a, report_of, suite, suites }

const today = moment("2026-12-30T12:00:00Z")
const night = "2026-12-06T02:00:00Z"

test "report A has 63 runs of one test and 1 of another, and its skips are no runs" {
  report = report_of(report_a())
  expect report.tallies.keys() == ["linalg.test_svd", "linalg.test_lu"]
  expect report.tallies.values() == [Tally { passes: 63 }, Tally { passes: 1 }]
  expect report.began == moment("2026-12-06T02:00:00.123456Z") and not report.is_utc_assumed
}

test "what a testcase holds decides its runs" {
  (holding, failures, passes) = each(
    ("", 0, 1),
    ("<system-out><![CDATA[<failure/>]]></system-out><!-- <error/> -->", 0, 1),
    ("<failure>boom</failure>", 1, 0),
    ("<failure/><error/>", 1, 0),
    (`<j:failure xmlns:j="urn:junit"/>`, 1, 0),
    ("<skipped/>", 0, 0),
    ("<skipped/><error/>", 1, 0),
    ("<flakyFailure><stackTrace/></flakyFailure><flakyError/>", 2, 1),
    ("<failure/><rerunFailure/><rerunError/>", 3, 0),
    ("<skipped/><flakyFailure/>", 1, 0),
    (`<skipped type="pytest.xfail"/>`, 1, 0),
    (`<skipped type="pytest.xfail" message="was [NOTRUN]"/>`, 1, 0),
    (`<skipped type="pytest.xfail" message="[NOTRUN]"/>`, 0, 0),
  )
  report = report_of(junit_xml(night, linalg("test_svd", holding)))
  expect report.tally("linalg.test_svd") == Tally { failures, passes }
}

test "a test is named by its classname and name, exactly" {
  cases = `<testcase name="a"/><testcase classname="" name="b"/><testcase classname="A" name="b "/>`
    + `<testcase name='plan[a&lt;b &amp; "&#233;"]' classname="fft"/>`
  expect report_of(junit_xml(night, cases)).tallies.keys()
    == ["a", "b", "A.b ", `fft.plan[a<b & "é"]`]
}

test "a testcase counts at any depth, and holds only what's inside it" {
  inner = linalg("outer", linalg("inner", "<skipped/>") + "<error/>") + linalg("last") + "<error/>"
  report = report_of(suite(night, "<testsuite>".repeat(600) + inner + "</testsuite>".repeat(600)))
  expect report.tallies.values() == [Tally { failures: 1 }, Tally {}, Tally { passes: 1 }]
}

test "a report began with its earliest suite, wherever that is" {
  nested = suite("2026-12-05T10:00:00Z", suite("2026-12-05T11:30:00+02:00", ""))
  report = report_of(suites(suite("2026-12-05T11:00:00Z", "") + "<testsuite/>" + nested))
  expect report.began == moment("2026-12-05T09:30:00Z")
}

test "a time with no zone is UTC, and that's noted even if another suite seems earlier" {
  zoneless = suite("2026-12-05T10:01:00", "")
  expect report_of(zoneless).began == moment("2026-12-05T10:01:00Z")
  expect report_of(zoneless).is_utc_assumed
  expect report_of(suites(suite("2026-12-05T09:00:00Z", "") + zoneless)).is_utc_assumed
}

test "each kind of bad file has its own reason" {
  expect report_of(report_a() + report_a()) fails BadReport.malformed
  expect report_of(suite(night, "<testcase></failure>")) fails BadReport.malformed
  expect report_of("") fails BadReport.not_a_report
  expect report_of(`{"stories": []}`) fails BadReport.not_a_report
  expect report_of(`<coverage timestamp="1"/>`) fails BadReport.not_a_report
  expect report_of(
    "<testsuites timestamp=\"{night}\"><testsuite/></testsuites>"
  ) fails BadReport.no_timestamp
}

test "one unreadable timestamp refuses the file, since it may be the earliest" {
  stamp = each("", "last night", "2026-12-05", "2026-02-30T02:00:00", "2026-12-05T02:00:00 CET")
  expect report_of(suites(suite(night, "") + suite(stamp, ""))) fails BadReport.bad_timestamp
}

test "a report may have begun just now, and no later" {
  expect report_of(suite("2026-12-30T12:00:00Z", "")).began == today
  expect report_of(suite("2026-12-30T12:00:00.001Z", "")) fails BadReport.from_future
}

// The times around midnight are on the other side of it in UTC.
table Stamp   | text: Str                     | is_too_early: Bool {
  year_one    | "0001-01-01T00:00:00"         | true
  epoch       | "1970-01-01T00:00:00"         | true
  just_before | "1999-12-31T23:59:59.999999Z" | true
  east        | "2000-01-01T00:30:00+01:00"   | true
  west        | "1999-12-31T23:30:00-01:00"   | false
  midnight    | "2000-01-01T00:00:00Z"        | false
  recent      | night                         | false
}

test "a file is refused just when one of its suites is dated before 2000 in UTC" (
  first: Stamp,
  others: List<Stamp>,
) {
  text = suites(suite(first.text, others.map(it => suite(it.text, linalg("a"))).join("")))
  refusal = {
    _ = report_of(text)
    ""
  } catch bad {
    bad.message
  }

  is_too_early = first.is_too_early or others.any(it => it.is_too_early)
  expect if is_too_early { refusal.contains("before the year 2000") } else { refusal.is_empty() }
}

test "a placeholder that isn't a suite's dates nothing, so it refuses nothing" {
  idle = `<testcase name="a" status="notrun" timestamp="1970-01-01T00:00:00"/>`
  expect report_of(junit_xml(night, idle)).began == moment(night)
}

test "a report that's cut off anywhere is refused" {
  text = junit_xml(night, linalg("test_svd") + linalg("test_svd", "<failure>x</failure>")).trim()
  for size in 1..text.size { expect report_of(text[..size]) fails BadReport.malformed }
}

test "a report may fill a batch, but not overfill it" {
  set_time_limit(2m)
  reruns = "<flakyError/>".repeat(999_999)
  expect report_of(suite(night, linalg("a", reruns))).tally("linalg.a").runs() == 1_000_000
  expect report_of(suite(night, linalg("a", reruns) + linalg("a"))) fails BadReport.too_many_runs
}

test "the digest goes by the text alone" {
  expect read_report("other.xml", report_a(), today + 1h).digest == report_of(report_a()).digest
  expect report_of(report_a() + "\n").digest != report_of(report_a()).digest
}

// What a child or a status tells of its testcase.
type Meaning = failed | not_run | failed_rerun | nothing

table Child     | xml: Str                                         | meaning: Meaning {
  failure       | "<failure/>"                                     | :failed
  error         | "<error/>"                                       | :failed
  xfail         | `<skipped type="pytest.xfail" message="flaky"/>` | :failed
  bare_xfail    | `<skipped type="pytest.xfail"/>`                 | :failed
  late_not_run  | `<skipped message="was [NOTRUN]" type="pytest.xfail">[NOTRUN]</skipped>` | :failed
  xfail_not_run | `<skipped type="pytest.xfail" message="[NOTRUN] hangs"/>` | :not_run
  skipped       | "<skipped/>"                                     | :not_run
  pytest_skip   | `<skipped type="pytest.skip" message="pytest.xfail"/>` | :not_run
  flaky_failure | "<flakyFailure/>"                                | :failed_rerun
  flaky_error   | "<flakyError/>"                                  | :failed_rerun
  rerun_failure | "<rerunFailure/>"                                | :failed_rerun
  rerun_error   | "<rerunError/>"                                  | :failed_rerun
  log           | `<log type="pytest.xfail"/>`                     | :nothing
}

table Said   | status: Str? | meaning: Meaning {
  absent     | none         | :nothing
  blank      | ""           | :nothing
  ran        | "run"        | :nothing
  passed     | "passed"     | :nothing
  failing    | "failure"    | :nothing
  short_fail | "fail"       | :failed
  failed     | "failed"     | :failed
  loud_error | "ERROR"      | :failed
  disabled   | "disabled"   | :not_run
  not_run    | "NotRun"     | :not_run
  skipped    | "skipped"    | :not_run
}

test "in any mix of testcases, a failure outranks a skip, and each rerun is one more failure" (
  cases: [(Bool, Said, List<Child>)],
) {
  var text = "", outcomes = List<(Text, Bool)>()
  for (is_first, said, children) in cases {
    name = if is_first { "a" } else { "b" }
    text.add(linalg(name, children.map(child => Text(child.xml)).join("\n"), status: said.status))
    meanings = children.map(child => child.meaning) + [said.meaning]
    if meanings.has(:failed) {
      outcomes.push((name, false))
    } else if not meanings.has(:not_run) {
      outcomes.push((name, true))
    }

    for meaning in meanings {
      if meaning == :failed_rerun { outcomes.push((name, false)) }
    }
  }

  name = each("a", "b")
  tally = report_of(junit_xml(night, text)).tally("linalg.{name}")
  expect tally.passes == outcomes.count(it => it.0 == name and it.1)
  expect tally.failures == outcomes.count(it => it.0 == name and not it.1)
}
