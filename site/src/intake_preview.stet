// Says what saving some reports would do, and what it would leave out.
import ./diary { Diary }
import ./examples { is_example }
import ./intake { Source, held_batch, take_in }
import ./junit { Report }
import ./odds { Tally }
import ./story { Name, Story }
import ./verdict { Stage, verdict_on }
import ./words

pub data Gain {
  name: Text,
  runs: Int,
  failures: Int,
  before: Stage?,  // It's none for a test that's being added.
  after: Stage?,   // It's none until there's a platform.
}

pub fn Gain.is_relapse(self) -> Bool { @after == :relapsed and @before != :relapsed }

// This takes the reports into a copy of the diary, so it can't differ from a save.
pub fn gains(
  diary: Diary,
  reports: [Report],
  platform: Name?,
  wanted: Map<Name, Text>,
) -> List<Gain> {
  var tried = copy diary, found = List<Gain>()
  take_in(edit tried, reports, Source { platform: platform else "(not given)", author: "" }, wanted)
  for i, story in tried.stories {
    was: read Story? = diary.stories.get(i)
    added = story.entries[(was?.entries.size else 0)..].filter_map(entry => {
      if entry.event is :batch(batch) { batch } else { none }
    })

    if added.is_empty() { continue }
    found.push(Gain {
      name: story.name,
      runs: added.sum(batch => Int(batch.runs)),
      failures: added.sum(batch => batch.failures),
      before: was.map(it => verdict_on(it, diary.confidence).stage),
      after: platform.map(_ => verdict_on(story, diary.confidence).stage),
    })
  }

  found.sorted_by(it => (not it.is_relapse(), it.after != :relapsed, it.failures == 0, it.name[..]))
}

pub data Stranger { key name: Name, tally: Tally }

// The tests that failed unexpectedly but aren't in the diary, with their runs from all the reports.
pub fn strangers(stories: [Story], reports: [Report]) -> List<Stranger> {
  known = Set.of(stories.map(story => Text(story.name)))
  var digests = Set<Text>(), failing = Map<Name, Tally>()
  for report in reports {
    for name in report.surprises {
      if not known.has(name) { failing[Name.of(name) else continue] = Tally {} }
    }
  }

  for report in reports {
    if not digests.add(report.digest) { continue }
    for name, edit tally in failing { tally = tally.plus(report.tally(name)) }
  }

  failing.map((name, tally) => Stranger { name, tally }).sorted_by(it => it.name[..])
}

// A test that was only skipped wasn't run.
pub fn never_run(stories: [Story], reports: [Report]) -> List<Name> {
  stories
    .filter(it => not is_example(it) and reports.all(report => report.tally(it.name).runs() == 0))
    .map(story => story.name)
}

// Sentences about what's been counted already. Files that the same tests have are named together.
pub fn repeats(stories: [Story], reports: [Report], platform: Str) -> List<Text> {
  var said = List<Text>(), first_names = Map<Text, Text>(), files_by_fate = Map<Text, List<Text>>()
  for report in reports {
    if first_names.get(report.digest) is some(first) {
      said.push("{report.file_name} is the same report as {first}, so it counts once.")
      continue
    }

    first_names[report.digest] = report.file_name
    for fate, tests in holders(stories, report, platform) {
      files_by_fate.get_or_insert("{fate} for {words.list(tests)}", []).push(report.file_name)
    }
  }

  said + files_by_fate.map((fate, files) => {
    "{words.list(files)} {if files.size == 1 { "is" } else { "are" }} {fate}."
  })
}

// The names of the tests that can't get a report again, by what became of their batch.
fn holders(stories: [Story], report: Report, platform: Str) -> Map<Text, List<Text>> {
  var found = Map<Text, List<Text>>()
  for story in stories {
    entry = held_batch(story.entries, report, platform) else continue
    :batch(batch) = entry.event else continue
    fate = if entry.is_struck() { "still struck out" } else { "already counted" }
    found.get_or_insert("{fate} on {batch.platform}", []).push(story.name)
  }

  found
}
