// Reads a JUnit XML report: when it began, and how often each test passed and failed.
import codec
import sha256
import time
import ./odds { Count, Tally }
import ./story { max_runs }
import ./xml_tags { Malformed, Scanner, Tag }

// A clock that was never set gives an earlier date, such as 1970.
const year_2000 = time.parse("2000-01-01T00:00:00Z") else panic("it's a timestamp")

// Each message is the end of a sentence about the file.
pub table BadReport | message: Str {
  not_text          | "couldn't be read as UTF-8 text."
  malformed         | "is malformed XML. Was it cut off?"
  not_a_report      | "isn't a JUnit XML report."
  no_timestamp      | "has no timestamp, so there's no telling whether it ran before a fix."
  bad_timestamp     | "has a timestamp that can't be read."
  placeholder_date  | "has a timestamp before the year 2000, which must be a placeholder, so there's no telling whether it ran before a fix."
  from_future       | "began in the future. Check its time zone, and this computer's clock."
  too_many_runs     | "runs one test over 1,000,000 times, which is more than a batch can hold."
}

// Other files can't build one, so every report has passed the checks in `read_report`.
pub type Report {
  pub readonly digest: Text,  // Files with the same text have the same digest.
  pub readonly file_name: Text,
  pub readonly began: Moment,
  pub readonly is_utc_assumed: Bool,
  pub readonly tallies: Map<Text, Tally>,
  pub readonly surprises: Set<Text>,  // The tests with a failure that wasn't expected.
  pub readonly revised: Set<Text>,  // Those whose tally differs from what an older page would read.
}
  claim every _, tally in @tallies { tally.runs() <= max_runs }
  claim @began >= year_2000

pub fn Report.tally(self, name: Str) -> Tally { @tallies.get(name) else Tally {} }

pub fn read_report(file_name: Str, text: Str, now: Moment) -> Report {
  claim if succeeds { result.began <= now and result.digest == digest_of(text) }

  spec found = contents_of(text) catch _ { Contents {} }
  claim if succeeds { result.tallies == add_up(found.cases) }
  claim if succeeds { result.began == found.starts.map(start => start.at).min() }

  contents = contents_of(text) catch Malformed(_) { fail BadReport.malformed }
  began = contents.starts.map(start => start.at).min() else fail BadReport.no_timestamp
  if began < year_2000 { fail BadReport.placeholder_date }
  if began > now { fail BadReport.from_future }
  tallies = add_up(contents.cases)
  if tallies.any((_, tally) => tally.runs() > max_runs) { fail BadReport.too_many_runs }
  Report {
    digest: digest_of(text),
    file_name,
    began,
    is_utc_assumed: contents.starts.any(start => not start.has_zone),
    tallies,
    surprises: names_where(contents.cases, case => case.is_surprise()),
    revised: names_where(
      contents.cases,
      case => case.tally() != case.as_an_older_page_read_it().tally(),
    ),
  }
}

// Saved entries' ids are made of these, so a change here would let old reports count again.
pub fn digest_of(text: Str) -> Text { codec.hex(sha256.sha256(text)[..12]) }

type Status = failed | not_run | other

// What one `testcase` element holds, and how it's marked.
data Case {
  name: Text,
  has_failed: Bool = false,
  is_skipped: Bool = false,
  reruns: Count = 0,
  is_expected_failure: Bool = false,
  status: Status = :other,
}

fn Case.tally(self) -> Tally {
  is_failure = @has_failed or @is_expected_failure or @status == :failed
  Tally {
    failures: @reruns + if is_failure { 1 } else { 0 },
    passes: if is_failure or @is_skipped or @status == :not_run { 0 } else { 1 },
  }
}

fn Case.is_surprise(self) -> Bool { @has_failed or @status == :failed or @reruns > 0 }

// An older page is a version of this one that took an expected failure for a skip, and ignored
// `status`. Diaries still hold the batches that it saved.
fn Case.as_an_older_page_read_it(self) -> Case {
  Case {
    name: @name,
    has_failed: @has_failed,
    is_skipped: @is_skipped or @is_expected_failure,
    reruns: @reruns,
  }
}

fn names_where(cases: [Case], is_wanted: fn(Case) -> Bool) -> Set<Text> {
  Set.of(cases.filter(case => is_wanted(case)).map(case => case.name))
}

fn add_up(cases: [Case]) -> Map<Text, Tally> {
  // A case that's marked in any way as failed or not run is never a pass, and no failure is left
  // out.
  claim every name: Text {
    (result.get(name) else Tally {}).passes
      == cases.count(it => it == Case { name, reruns: it.reruns })
  }

  claim every name: Text {
    (result.get(name) else Tally {}).failures
      == cases.count(
        it => it.name == name and (it.has_failed or it.is_expected_failure or it.status == :failed)
      ) + cases.sum(it => if it.name == name { it.reruns } else { 0 })
  }

  var tallies = Map<Text, Tally>()
  for case in cases {
    edit tally = tallies.get_or_insert(case.name, Tally {})
    tally = tally.plus(case.tally())
  }

  tallies
}

data Start { at: Moment, has_zone: Bool }
data Contents { starts: List<Start> = [], cases: List<Case> = [] }

fn contents_of(text: Str) -> Contents {
  if not text.trim().starts_with("<") { fail BadReport.not_a_report }

  var scanner = Scanner(text), contents = Contents {}

  // For each element that's open, the position of the innermost case that it is or is in.
  var open = List<Int?>()
  while scanner.next() is some(tag) {
    element = tag.name.cut(':').1 else tag.name[..]  // A namespace's prefix makes no difference.
    if tag.depth == 0 and element is not "testsuites" | "testsuite" { fail BadReport.not_a_report }

    open.truncate(tag.depth)
    var within: Int? = open.last() else none
    if element == "testcase" {
      within = contents.cases.size
      contents.cases.push(Case { name: test_name(tag), status: status_of(tag) })
    } else if element == "testsuite" {
      if tag.attributes.get("timestamp") is some(stamp) { contents.starts.push(start_of(stamp)) }
    } else if within is some(at) {
      contents.cases[at].hold(element, tag)
    }

    open.push(within)
  }

  contents
}

fn test_name(tag: Tag) -> Text {
  (class, name) = (tag.attributes.get("classname") else "", tag.attributes.get("name") else "")
  if class.is_empty() { name } else { "{class}.{name}" }
}

fn status_of(testcase: Tag) -> Status {
  match (testcase.attributes.get("status") else "").lower_ascii() {
    "fail" | "failed" | "error" => :failed
    "disabled" | "notrun" | "skipped" => :not_run
    else => :other
  }
}

fn Case.hold(edit self, element: Str, tag: Tag) {
  match element {
    "failure" | "error" => @has_failed = true
    "skipped" if tells_of_expected_failure(tag) => @is_expected_failure = true
    "skipped" => @is_skipped = true
    "flakyFailure" | "flakyError" | "rerunFailure" | "rerunError" => @reruns += 1
    else => {}
  }
}

// pytest writes an expected failure as a skip, and says so if it didn't even run the test.
fn tells_of_expected_failure(skipped: Tag) -> Bool {
  skipped.attributes.get("type") == "pytest.xfail"
    and not (skipped.attributes.get("message") else "").starts_with("[NOTRUN]")
}

fn start_of(stamp: Str) -> Start {
  if time.parse(stamp) is some(at) { return Start { at, has_zone: true } }
  Start { at: time.parse("{stamp}Z") else fail BadReport.bad_timestamp, has_zone: false }
}
