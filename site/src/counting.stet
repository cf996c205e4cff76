// A test may hold a report twice on one platform: as it was read under two names that are now one,
// or as an older page and this one each read it. Both batches stay on record, and one counts.
// That's worked out afresh and never saved, so no merge of two volunteers' diaries can leave
// neither counting.
import ./batch_id
import ./platform_name
import ./story { Entry }

// The entries that a test is judged by.
pub fn counted(entries: [Entry]) -> List<Entry> {
  claim result == entries.filter(entry => not is_repeat(entry, entries))

  repeats = repeats_in(entries)
  entries.filter(entry => not repeats.has(entry))
}

pub fn repeats_in(entries: [Entry]) -> Set<Entry> {
  claim every entry in entries { result.has(entry) == is_repeat(entry, entries) }

  // Two readings of a report are in the same minute, so no entry has to search the whole story.
  var by_minute = Map<Int, List<Int>>()
  for done, entry in entries {
    invariant every minute: Int, i: Int {
      (by_minute.get(minute) else []).has(i) == (0 <= i < done and minute_of(entries[i]) == minute)
    }

    by_minute.get_or_insert(minute_of(entry), []).push(done)
  }

  var repeats = Set<Entry>()
  for done, entry in entries {
    invariant every it: Entry {
      repeats.has(it) == (entries[..done].has(it) and is_repeat(it, entries))
    }

    if gives_way_among(entry, entries, by_minute[minute_of(entry)]) { _ = repeats.add(entry) }
  }

  repeats
}

// `nearby` has the positions of the entries in the same minute as `entry`.
fn gives_way_among(entry: Entry, entries: [Entry], nearby: [Int]) -> Bool {
  proved require every i: Int {
    nearby.has(i) == (0 <= i < entries.size and minute_of(entries[i]) == minute_of(entry))
  }

  claim result == is_repeat(entry, entries)

  nearby.any(i => gives_way(entry, entries[i]))
}

fn minute_of(entry: Entry) -> Int { entry.at.ms().floor_div(60_000) }

pub spec fn is_repeat(entry: Entry, entries: [Entry]) -> Bool {
  opaque

  any other in entries { gives_way(entry, other) }
}

// A batch gives way for just two reasons: it has a twin whose id comes first, or it's been revised.
// Going by id, every volunteer's diary counts the same twin.
pub fn gives_way(entry: Entry, other: Entry) -> Bool {
  claim if result { minute_of(entry) == minute_of(other) }

  (other.id < entry.id and are_twins(entry, other)) or is_revised_by(entry, other)
}

// Whether they're two readings of the same runs, with the same time and figures.
pub fn are_twins(first: Entry, second: Entry) -> Bool {
  (:batch(a), :batch(b)) = (first.event, second.event) else return false
  (a.platform == b.platform and a.runs == b.runs and a.failures == b.failures)
    and first.at == second.at
    and are_rivals(first, second, ids_match: batch_id.began_alike(first.id, second.id))
}

// Whether `older` is an older page's reading of the runs that `newer` tells of. That page could
// only miss failures and count too many passes.
pub fn is_revised_by(older: Entry, newer: Entry) -> Bool {
  (:batch(was), :batch(now)) = (older.event, newer.event) else return false
  is_harsher = (now.runs != was.runs or now.failures != was.failures)
    and now.failures >= was.failures
    and now.runs - now.failures <= was.runs - was.failures

  // A clean batch is dated by its minute, and one that failed exactly.
  (is_harsher and now.platform == was.platform)
    and (older.at == newer.at or (was.failures == 0 and minute_of(older) == minute_of(newer)))
    and batch_id.is_revised(newer.id)
    and not batch_id.is_revised(older.id)
    and are_rivals(older, newer, ids_match: batch_id.began_unrevised(older.id, newer.id))
}

// Whether both would count as one report's runs of one test. If they were first read for the same
// platform, ids that don't match are for two names of the test, and each name has its own runs. If
// they weren't, their ids can't match, and the name is taken to be the same.
fn are_rivals(first: Entry, second: Entry, ids_match: Bool) -> Bool {
  (:batch(a), :batch(b)) = (first.event, second.event) else return false
  (not first.is_struck() and not second.is_struck())
    and batch_id.are_from_one_report(first.id, second.id)
    and (ids_match or not platform_name.are_same(a.first_platform(), b.first_platform()))
}
