// What reading a report must never do to a volunteer: count it twice, or flatter a fix.
import ./evidence_spec { clean_runs }
import ./intake { Source, batch_for }
import ./intake_spec { is_intake }
import ./junit { Report, read_report }
import ./merge_spec { is_merge }
import ./sameness_spec { is_same_platform, is_same_up_to_notes }
import ./story { Entry }

pub proof fn reading_again_adds_nothing(
  before: [Entry],
  once: [Entry],
  twice: [Entry],
  name: Text,
  reports: [Report],
  first: Source,
  second: Source,
) {
  require is_same_platform(first.platform, second.platform)
  require is_intake(before, name, reports, first, once)
  require is_intake(once, name, reports, second, twice)
  claim twice == once
}

// Whoever reads a text, whenever they do and whatever its file is called, a merge sees one entry.
pub proof fn two_volunteers_make_one_batch(text: Text, name: Text, ours: Reader, theirs: Reader) {
  require is_same_platform(ours.source.platform, theirs.source.platform)
  claim if (batch_read(text, name, ours), batch_read(text, name, theirs)) is (some(a), some(b)) {
    is_same_up_to_notes(a, b)
  }
}

pub proof fn a_merge_adds_no_copy(before: [Entry], ours: Entry, theirs: Entry, after: [Entry]) {
  require before.has(ours)
    and is_same_up_to_notes(ours, theirs)
    and is_merge(before, [theirs], after)
  claim after.size == before.size
}

// It makes no difference which was logged first, or at what second of its minute the fix landed.
pub proof fn a_tied_clean_report_never_counts(
  entries: [Entry],
  report: Report,
  name: Text,
  source: Source,
  platform: Text,
) {
  require report.tally(name).failures == 0
  require any fix in entries {
    fix.is_fix() and report.began.ms().floor_div(60_000) <= fix.at.ms().floor_div(60_000)
  }

  claim if batch_for(report, name, source) is some(batch) {
    clean_runs(entries + [batch], platform) == clean_runs(entries, platform)
  }
}

pub data Reader { file_name: Text, now: Moment, source: Source }

fn batch_read(text: Str, name: Str, reader: Reader) -> Entry? {
  report = read_report(reader.file_name, text, reader.now) catch _ { return none }
  batch_for(report, name, reader.source)
}
