// Says slowly and plainly what reading reports does. The code is proved to agree with it.
import ./batch_id
import ./intake { Source, batch_for }
import ./junit { Report }
import ./sameness_spec { is_same_platform }
import ./story { Entry, keeps }

// Whether `after` is what the entries of the test called `name` become when the reports are read.
pub spec fn is_intake(
  before: [Entry],
  name: Str,
  reports: [Report],
  source: Source,
  after: [Entry],
) -> Bool {
  keeps(before, after)
    and (every i in before.size..after.size {
      any report in reports {
        batch_for(report, name, source) is some(batch)
          and after[i] == Entry { ..batch, id: after[i].id }
          and is_id_for(after[i].id, batch.id, before)
          and not holds(after[..i], report, source.platform)
      }
    })
    and (every report in reports {
      if report.tally(name).runs() > 0 { holds(after, report, source.platform) }
    })
}

// A batch gets its usual id, or a longer one if the test has that already.
pub spec fn is_id_for(id: Str, usual: Str, entries: [Entry]) -> Bool {
  (every entry in entries { entry.id != id })
    and id.starts_with(usual)
    and (id == usual or any entry in entries { entry.id == usual })
}

// Whether a test has a report's batch on this platform, or has one that counts on any.
pub spec fn holds(entries: [Entry], report: Report, platform: Text) -> Bool {
  any entry in entries {
    batch_id.is_from(entry.id, report) and (not entry.is_struck() or is_on(entry, platform))
  }
}

spec fn is_on(entry: Entry, platform: Text) -> Bool {
  entry.event is :batch(batch) and is_same_platform(batch.platform, platform)
}
