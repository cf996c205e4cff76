// Turns CI's reports into ordinary batches, so that each report counts once.
import codec
import sha256
import unicode
import ./diary { Diary, spelling }
import ./intake_spec { holds, is_id_for, is_intake }
import ./junit { Report }
import ./merge_spec { entries_at }
import ./story { Batch, Entry, Name, Runs, Story }

// An older page read some reports more kindly. A merge is refused if one id has two sets of
// figures, so a batch whose figures differ from that page's has this after its id.
pub const revision_mark = "*"

// What a volunteer says about all the reports that they read in one go.
pub data Source { platform: Name, author: Text }

// `wanted` has a new id for each test that's to be added, by its name.
pub fn take_in(edit diary: Diary, reports: [Report], source: Source, wanted: Map<Name, Text>) {
  spec before = old diary.stories
  claim before.size <= diary.stories.size and diary.confidence == old diary.confidence
  claim every name, _ in wanted {
    any story in diary.stories { story.name == name }
  }

  claim every i, story in diary.stories {
    if i < before.size { story.name == before[i].name } else { wanted.has(story.name) }
  }

  spec spelled = Source { ..source, platform: spelling(source.platform, (old diary).platforms()) }
  claim every i, story in diary.stories {
    is_intake(entries_at(before, i), story.name, reports, spelled, story.entries)
  }

  platform = spelling(source.platform, diary.platforms())
  for name, id in wanted {
    invariant every i, story in diary.stories { story.entries == entries_at(before, i) }

    // If another tab has added it meanwhile, that test gets the runs.
    diary.begin_story(id, name) catch _ { continue }
  }

  diary.log_reports(reports, Source { ..source, platform })
}

pub fn new_batches(story: Story, reports: [Report], source: Source) -> List<Entry> {
  claim is_intake(story.entries, story.name, reports, source, story.entries + result)

  var found = List<Entry>()
  for report in reports {
    batch = batch_for(report, story.name, source) else continue
    if held_batch(story.entries, report, source.platform) is none
        and not found.any(entry => is_from(entry, report)) {
      found.push(Entry { ..batch, id: free_id(batch.id, story.entries) })
    }
  }

  found
}

// A batch keeps its id when its platform is renamed. If it's then struck out, its report can be
// read under the old name again, and that batch needs an id of its own.
fn free_id(wanted: Str, entries: [Entry]) -> Text {
  claim is_id_for(result, wanted, entries)

  var id: Text = wanted
  while entries.any(entry => entry.id == id) { id += "+" }
  id
}

// The batch that keeps a test from getting a report again: one that counts on any platform, or else
// one that's struck out on this platform.
pub fn held_batch(entries: [Entry], report: Report, platform: Str) -> Entry? {
  claim (result is not none) == holds(entries, report, platform)

  earlier = entries.filter(entry => is_from(entry, report))
  earlier.first_where(entry => not entry.is_struck()) else earlier.first_where(entry => {
    entry.event is :batch(batch) and unicode.name_key(batch.platform) == unicode.name_key(platform)
  })
}

// Nothing here may depend on the diary or the clock. A merge is refused if two volunteers' copies
// of a batch differ in more than their note, their author and the spelling of their platform.
pub fn batch_for(report: Report, name: Str, source: Source) -> Entry? {
  spec ran = report.tally(name)
  claim (result is none) == (ran.runs() == 0)
  claim if result is some(entry) {
    is_from(entry, report) and entry.note == report.file_name and entry.author == source.author
  }

  // The harm to avoid is a failure that's saved as clean, or that's moved to before a fix.
  claim if result is some(entry) {
    entry.failures_on(source.platform) == ran.failures
      and entry.passes_on(source.platform) == ran.passes
  }

  claim if ran.failures > 0 {
    result is some(entry) and entry.is_failure() and entry.at == report.began
  }

  claim if result is some(entry) { 0s <= report.began - entry.at < 1m }

  tally = report.tally(name)
  runs = try Runs.of(tally.runs())
  mark = if report.revised.has(name) { revision_mark } else { "" }
  Entry {
    id: id_prefix(report) + id_suffix(name, unicode.name_key(source.platform)) + mark,
    // A fix's time may be known only to the minute, and a tie goes against it.
    at: if tally.failures == 0 { start_of_minute(report.began) } else { report.began },
    event: :batch(Batch { platform: source.platform, runs, failures: tally.failures }),
    note: report.file_name,
    author: source.author,
  }
}

pub fn is_from(entry: Entry, report: Report) -> Bool { entry.id.starts_with(id_prefix(report)) }

fn id_prefix(report: Report) -> Text { "report-{report.digest}-" }

// This goes by the test's name and not its id, since two volunteers may each have added the test.
fn id_suffix(name: Str, platform_key: Str) -> Text {
  codec.hex(sha256.sha256("{name.size} {name}{platform_key}")[..8])
}

fn start_of_minute(at: Moment) -> Moment { Moment.from_ms(at.ms() - at.ms().floor_mod(60_000)) }
