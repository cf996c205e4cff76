// A test may hold a report twice on one platform: as it was read under two names that are now one,
// or as an older page and this one each read it. Both batches stay on record, and one counts.
// That's worked out afresh and never saved, so no merge of two volunteers' diaries can leave
// neither counting.
import unicode
import ./batch_id
import ./story { Entry }

// The entries that a test is judged by.
pub fn counted(entries: [Entry]) -> List<Entry> {
  claim result == entries.filter(entry => not is_repeat(entry, entries))

  repeats = repeats_in(entries)
  entries.filter(entry => not repeats.has(entry))
}

pub fn repeats_in(entries: [Entry]) -> Set<Entry> {
  claim every entry in entries { result.has(entry) == is_repeat(entry, entries) }

  // Two readings of a report are in the same minute, so no entry has to search the whole story.
  var by_minute = Map<Int, List<Int>>()
  for done, entry in entries {
    invariant every minute: Int, i: Int {
      (by_minute.get(minute) else []).has(i) == (0 <= i < done and minute_of(entries[i]) == minute)
    }

    by_minute.get_or_insert(minute_of(entry), []).push(done)
  }

  Set.of(
    entries.filter(entry => by_minute[minute_of(entry)].any(i => gives_way(entry, entries[i])))
  )
}

fn minute_of(entry: Entry) -> Int { entry.at.ms().floor_div(60_000) }

pub spec fn is_repeat(entry: Entry, entries: [Entry]) -> Bool {
  opaque

  any other in entries { gives_way(entry, other) }
}

// Going by id, every volunteer's diary counts the same one.
pub fn gives_way(entry: Entry, other: Entry) -> Bool {
  (other.id < entry.id and are_twins(entry, other)) or is_revised_by(entry, other)
}

// Two batches that were read on one platform are the runs of two names for the test, unless one's
// id is just the other's, lengthened by `batch_id.unused`.
pub fn are_twins(first: Entry, second: Entry) -> Bool {
  (:batch(a), :batch(b)) = (first.event, second.event) else return false
  tell_of_the_same_runs(first, second)
    and (unicode.name_key(a.first_platform()) != unicode.name_key(b.first_platform())
      or batch_id.began_alike(first.id, second.id))
}

// Whether `older` is an older page's reading of the runs that `newer` tells of.
pub fn is_revised_by(older: Entry, newer: Entry) -> Bool {
  (:batch(a), :batch(b)) = (older.event, newer.event) else return false
  (a.runs != b.runs or a.failures != b.failures)
    and batch_id.is_revised(newer.id)
    and not batch_id.is_revised(older.id)
    and is_no_kinder(newer, older)
    and (unicode.name_key(a.first_platform()) != unicode.name_key(b.first_platform())
      or batch_id.began_unrevised(older.id, newer.id))
}

// Whether both count, and have the same report, platform, time and figures.
pub fn tell_of_the_same_runs(first: Entry, second: Entry) -> Bool {
  (:batch(a), :batch(b)) = (first.event, second.event) else return false
  (a.platform == b.platform and a.runs == b.runs and a.failures == b.failures)
    and first.at == second.at
    and count_from_one_report(first, second)
}

// Whether both count and have the same report and platform, and `first` has all the failures of
// `second` and no more passes. A clean batch is dated by its minute, and one that failed exactly.
pub fn is_no_kinder(first: Entry, second: Entry) -> Bool {
  (:batch(a), :batch(b)) = (first.event, second.event) else return false
  (a.platform == b.platform and a.failures >= b.failures)
    and a.runs - a.failures <= b.runs - b.failures
    and (first.at == second.at or (b.failures == 0 and minute_of(first) == minute_of(second)))
    and count_from_one_report(first, second)
}

fn count_from_one_report(first: Entry, second: Entry) -> Bool {
  not first.is_struck()
    and not second.is_struck()
    and batch_id.are_from_one_report(first.id, second.id)
}
