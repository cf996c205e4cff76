import ./helpers { moment, story_of, svd_story }
import ./report_helpers { junit_xml, linalg, read_as, read_by_older_page, report_a, xfail_report }
import ./verdict { Verdict, verdict_on }
import ./volunteer_helpers { Few, Step, Volunteers }

fn first_verdict(diary: Diary) -> Verdict { verdict_on(diary.stories[0], :usual) }

// The id was worked out with Python's hashlib. If it changed, saved reports would count again.
test "a report gives one ordinary batch, with an id that never changes" {
  var diary = Diary([svd_story()])
  read_as(edit diary, each("Windows", "WINDOWS"), [report_a(), report_a()])
  expect diary.stories.size == 1
    and diary.stories[0].entries[2..] == [
      Entry {
        id: "report-355ab83f473cf7f23e7d9bc1-1e4d875b8f6a2dc6",
        at: moment("2026-12-06T02:00:00Z"),
        event: :batch(Batch { platform: "Windows", runs: 63, failures: 0 }),
        note: "nightly.xml",
        author: "Ines",
      },
    ]
}

test "a report that an older page read as clean merges with our reading, and is a relapse" {
  var ours = Diary([svd_story()]), theirs = read_by_older_page()
  read_as(edit ours, "Windows", [xfail_report()])
  expect ours.entries()[2].id == "report-a31a743a247b5de96e609a6e-1e4d875b8f6a2dc6*"
  if each(false, true) { ours.merge(theirs) }
  theirs.merge(ours)
  ours.merge(theirs)
  for diary in [ours, theirs] {
    expect first_verdict(diary).stage == :relapsed and diary.entries().size == 4
  }
}

test "a batch that an older page saved stays as it is, though its report is read again" {
  var diary = read_by_older_page()
  read_as(edit diary, "Windows", [xfail_report()])
  expect diary == read_by_older_page()
}

test "a clean report from a fix's minute is before it, even if it was read first" {
  fix = svd_story(each("2026-12-05T10:00:00Z", "2026-12-05T10:00:20Z")).entries[1]
  var diary = Diary([story_of(svd_story().entries[..1], name: "linalg.test_svd")])
  cases = linalg("test_svd").repeat(500) + linalg("test_lu", "<failure/>")
  read_as(edit diary, "Windows", [junit_xml("2026-12-05T10:00:59.999999Z", cases)])
  diary.log("solve", fix)
  expect (first_verdict(diary).streak(), first_verdict(diary).remaining()) == (0, 388)
}

test "a failure from later in a fix's minute is a relapse" {
  var diary = Diary([svd_story("2026-12-05T10:00:20Z")])
  failing = junit_xml("2026-12-05T10:00:40Z", linalg("test_svd", "<failure/>"))
  read_as(edit diary, "Windows", [failing])
  expect first_verdict(diary).stage == :relapsed
}

test "a test that's renamed still has its report, though the report runs its new name too" {
  var diary = Diary([svd_story()])
  read_as(edit diary, "Windows", [report_a()])
  diary.rename("svd", "linalg.test_lu")
  read_as(edit diary, "Windows", [report_a()])
  expect diary.entries().size == 3
}

test "after a rename, a report is held under the new name, until it's struck out" {
  var diary = Diary([svd_story()])
  read_as(edit diary, "win64", [report_a()])
  before = copy diary
  diary.rename_platform("win64", "Windows")
  read_as(edit diary, "win64", [report_a()])
  read_as(edit diary, "Windows", [report_a()])
  expect diary.entries().size == 3

  first = copy diary.entries()[2].id
  diary.set_struck("svd", first, true)
  read_as(edit diary, "Windows", [report_a()])
  expect diary.entries().size == 3

  read_as(edit diary, "win64", [report_a()])
  diary.merge(before)
  expect diary.entries()[2..].map(it => (it.id, it.passes_on("win64")))
    == [(first, 0), ("{first}+", 63)]

  diary.set_struck("svd", first, false)
  diary.rename_platform("win64", "Windows")
  expect first_verdict(diary).streak() == 63
}

test "a test that's added later gets its runs, and one that's only skipped gets nothing" {
  text = junit_xml(
    "2026-12-06T02:00:00Z",
    linalg("test_svd") + linalg("lu") + linalg("qr", "<skipped/>"),
  )
  var diary = Diary([svd_story()])
  read_as(edit diary, "Windows", [text])
  diary.begin_story("qr", "linalg.qr")
  diary.begin_story("capitals", "linalg.LU")
  wanted: List<Name> = ["linalg.lu", "linalg.test_svd"]
  read_as(edit diary, "Windows", [text], wanted: Map.of(wanted, name => (name, "new-{name}")))
  expect diary.stories.map(story => story.entries.size) == [3, 0, 0, 1]
}

test "two volunteers who each add a report's tests keep them apart, and count each once" {
  var ours = Diary(), theirs = Diary()
  names: List<Name> = ["linalg.test_svd", "linalg.test_lu"]
  read_as(edit ours, "Windows", [report_a()], wanted: Map.of(names, it => (it, "our {it}")))
  read_as(edit theirs, "WINDOWS", [report_a()], wanted: Map.of(names, it => (it, "their {it}")))
  before = copy ours
  ours.merge(theirs)
  expect ours == before
}

// A rename can put two batches of a report on one platform. counting.tests draws those too.
type StepWithoutRename = Step where it is not :rename(_, _)

// Night n has 10^n runs, so a batch's size tells which report it's from. The first has a failure.
fn night(number: Int) -> Text {
  cases = linalg("a", if number == 0 { "<error/>" } else { "" }).repeat(10.pow(number))
  junit_xml("2026-12-0{number + 1}T02:00:30.000001Z", cases + linalg("b"))
}

fn batches_of(diary: Diary) -> List<(Int, Text, Bool)> {
  diary.stories[0].entries.filter_map(entry => {
    :batch(batch) = entry.event else return none
    (Int(batch.runs), batch.platform.lower_ascii(), entry.is_struck())
  })
}

test "however three volunteers read, strike out and merge, a report counts once on a platform" (
  steps: [(Few, StepWithoutRename)],
) {
  var team = Volunteers {
    diaries: List.filled_by(3, i => Diary([
      story_of([], id: "a{i}", name: "linalg.a"),
      story_of([], id: "b{i}", name: "linalg.b"),
    ])),
    reports: List.filled_by(3, night),
    platforms: ["Windows", "windows", "Linux"],
  }

  for (who, step) in steps {
    before = batches_of(team.diaries[who])
    team.take_step(who, step)
    batches = batches_of(team.diaries[who])
    if step is :open(number, platform) {
      (runs, key) = (10.pow(number), team.platforms[platform].lower_ascii())
      is_held = before.any(it => it.0 == runs and (it.1 == key or not it.2))
      expect batches == if is_held { before } else { before + [(runs, key, false)] }
    }

    expect team.diaries[who].stories.size == 2
    expect Set.of(batches.map(it => (it.0, it.1))).size == batches.size
  }
}
