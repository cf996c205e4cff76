// Once two platforms are one, a test may hold a report twice there, as it was read under each name.
// Both batches stay on record, and one counts. That's worked out afresh and never saved, so no
// merge of two volunteers' diaries can leave neither counting.
import unicode
import ./story { Entry }

// The entries that a test is judged by.
pub fn counted(entries: [Entry]) -> List<Entry> {
  claim result == entries.filter(entry => not is_repeat(entry, entries))

  repeats = repeats_in(entries)
  entries.filter(entry => not repeats.has(entry))
}

pub fn repeats_in(entries: [Entry]) -> Set<Entry> {
  claim every entry in entries { result.has(entry) == is_repeat(entry, entries) }

  // Twins have the same time, so no entry has to search the whole story.
  var by_time = Map<Moment, List<Int>>()
  for done, entry in entries {
    invariant every at: Moment, i: Int {
      (by_time.get(at) else []).has(i) == (0 <= i < done and entries[i].at == at)
    }

    by_time.get_or_insert(entry.at, []).push(done)
  }

  Set.of(entries.filter(entry => by_time[entry.at].any(i => gives_way(entry, entries[i]))))
}

pub spec fn is_repeat(entry: Entry, entries: [Entry]) -> Bool {
  opaque

  any other in entries { gives_way(entry, other) }
}

// Going by id, every volunteer's diary counts the same one.
fn gives_way(entry: Entry, other: Entry) -> Bool { other.id < entry.id and are_twins(entry, other) }

// Two batches that were read on one platform are the runs of two names for the test, unless one's
// id is just the other's, lengthened by `intake.free_id`.
pub fn are_twins(first: Entry, second: Entry) -> Bool {
  (:batch(a), :batch(b)) = (first.event, second.event) else return false
  tell_of_the_same_runs(first, second)
    and (unicode.name_key(a.first_platform()) != unicode.name_key(b.first_platform())
      or first.id.starts_with(second.id)
      or second.id.starts_with(first.id))
}

// Whether both count, and have the same report, platform, time and figures.
pub fn tell_of_the_same_runs(first: Entry, second: Entry) -> Bool {
  (:batch(a), :batch(b)) = (first.event, second.event) else return false
  (a.platform == b.platform and a.runs == b.runs and a.failures == b.failures)
    and first.at == second.at
    and not first.is_struck()
    and not second.is_struck()
    and first.id.starts_with("report-")
    and second.id.starts_with("report-")
    and first.id.cut_last('-').0 == second.id.cut_last('-').0
}
