// Turns CI's reports into ordinary batches, so that each report counts once.
import ./batch_id
import ./diary { Diary, entries_at }
import ./intake_spec { holds, is_intake }
import ./junit { Report }
import ./platform_name { spelling }
import ./story { Batch, Entry, Name, Runs, Story }

// What a volunteer says about all the reports that they read in one go.
pub data Source { platform: Name, author: Text }

// `wanted` has a new id for each test that's to be added, by its name.
pub fn take_in(edit diary: Diary, reports: [Report], source: Source, wanted: Map<Name, Text>) {
  spec before = old diary.stories
  claim before.size <= diary.stories.size and diary.confidence == old diary.confidence
  claim every name, _ in wanted {
    any story in diary.stories { story.name == name }
  }

  claim every i, story in diary.stories {
    if i < before.size { story.name == before[i].name } else { wanted.has(story.name) }
  }

  spec spelled = Source { ..source, platform: spelling(source.platform, (old diary).platforms()) }
  claim every i, story in diary.stories {
    is_intake(entries_at(before, i), story.name, reports, spelled, story.entries)
  }

  platform = spelling(source.platform, diary.platforms())
  for name, id in wanted {
    invariant every i, story in diary.stories { story.entries == entries_at(before, i) }

    // If another tab has added it meanwhile, that test gets the runs.
    diary.begin_story(id, name) catch _ { continue }
  }

  diary.log_reports(reports, Source { ..source, platform })
}

pub fn new_batches(story: Story, reports: [Report], source: Source) -> List<Entry> {
  claim is_intake(story.entries, story.name, reports, source, story.entries + result)

  var found = List<Entry>()
  for report in reports {
    batch = batch_for(report, story.name, source) else continue
    if held_batch(story.entries, report, source.platform) is none
        and not found.any(entry => batch_id.is_from(entry.id, report)) {
      found.push(Entry { ..batch, id: batch_id.unused(batch.id, story.entries) })
    }
  }

  found
}

// The batch that keeps a test from getting a report again: one that counts on any platform, or else
// one that's struck out on this platform.
pub fn held_batch(entries: [Entry], report: Report, platform: Str) -> Entry? {
  claim (result is not none) == holds(entries, report, platform)

  earlier = entries.filter(entry => batch_id.is_from(entry.id, report))
  earlier.first_where(entry => not entry.is_struck()) else earlier.first_where(entry => {
    entry.event is :batch(batch) and platform_name.are_same(batch.platform, platform)
  })
}

// Nothing here may depend on the diary or the clock. A merge is refused if two volunteers' copies
// of a batch differ in more than their note, their author and the spelling of their platform.
pub fn batch_for(report: Report, name: Str, source: Source) -> Entry? {
  spec ran = report.tally(name)
  claim (result is none) == (ran.runs() == 0)
  claim if result is some(entry) {
    batch_id.is_from(entry.id, report)
      and entry.note == report.file_name
      and entry.author == source.author
  }

  // The harm to avoid is a failure that's saved as clean, or that's moved to before a fix.
  claim if result is some(entry) {
    entry.failures_on(source.platform) == ran.failures
      and entry.passes_on(source.platform) == ran.passes
  }

  claim if ran.failures > 0 {
    result is some(entry) and entry.is_failure() and entry.at == report.began
  }

  claim if result is some(entry) { 0s <= report.began - entry.at < 1m }

  tally = report.tally(name)
  runs = try Runs.of(tally.runs())
  Entry {
    id: batch_id.usual(report, name, source.platform),
    // A fix's time may be known only to the minute, and a tie goes against it.
    at: if tally.failures == 0 { start_of_minute(report.began) } else { report.began },
    event: :batch(Batch { platform: source.platform, runs, failures: tally.failures }),
    note: report.file_name,
    author: source.author,
  }
}

fn start_of_minute(at: Moment) -> Moment { Moment.from_ms(at.ms() - at.ms().floor_mod(60_000)) }
