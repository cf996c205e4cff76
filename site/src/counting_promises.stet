// What two readings of one report must never do: count it twice, or lose its runs.
import ./batch_id
import ./counting { are_twins, counted, gives_way, is_repeat, is_revised_by }
import ./evidence_spec { is_since_last_break }
import ./intake { Source, batch_for }
import ./junit { Report }
import ./story { Batch, Entry, is_renamed }

pub proof fn twins_never_both_count(entries: [Entry], first: Entry, second: Entry) {
  require counted(entries).has(first) and counted(entries).has(second)
  claim if are_twins(first, second) { first.id == second.id }
  claim not is_revised_by(first, second)

  prove not gives_way(first, second) and not gives_way(second, first)
  prove are_twins(first, second) == are_twins(second, first)
}

// Two volunteers who read one report for one test make twins, once their platforms are one.
pub proof fn two_readings_become_twins(
  report: Report,
  name: Text,
  ours: Source,
  theirs: Source,
  renamed: Entry,
) {
  require batch_for(report, name, ours) is some(logged)
    and is_renamed(logged, renamed, ours.platform, theirs.platform)
  claim if batch_for(report, name, theirs) is some(other) { are_twins(renamed, other) }
}

pub proof fn a_repeat_is_counted_already(entries: [Entry], entry: Entry) {
  require entries.has(entry) and is_repeat(entry, entries)
  claim any kept in entries { is_no_kinder(kept, entry) and not is_repeat(kept, entries) }
  claim if every it in entries { not batch_id.is_revised(it.id) } {
    any kept in entries {
      is_equal_reading(kept, entry) and not is_repeat(kept, entries)
    }
  }

  // Of all the equal readings, the one with the first id gives way to no twin.
  if entries.filter(it => is_equal_reading(it, entry)).min_by(it => it.id) is some(kept) {
    prove if every it in entries { not batch_id.is_revised(it.id) } {
      is_equal_reading(kept, entry) and not is_repeat(kept, entries)
    }
  }

  // Of all those that are no kinder, the harshest with the first id gives way to none at all.
  if entries.filter(it => is_no_kinder(it, entry)).min_by(it => (kindness(it), it.id))
      is some(kept) {
    prove is_no_kinder(kept, entry) and not is_repeat(kept, entries)
  }
}

// Whether both count and have the same report and platform, and `kept` has all the failures of
// `entry`, at their time, and no more passes. Clean runs only have to be in the same minute.
spec fn is_no_kinder(kept: Entry, entry: Entry) -> Bool {
  (:batch(a), :batch(b)) = (kept.event, entry.event) else return false
  is_same_minute = kept.at.ms().floor_div(60_000) == entry.at.ms().floor_div(60_000)
  (not kept.is_struck() and not entry.is_struck())
    and batch_id.are_from_one_report(kept.id, entry.id)
    and a.platform == b.platform
    and a.failures >= b.failures
    and passes_in(a) <= passes_in(b)
    and (kept.at == entry.at or (b.failures == 0 and is_same_minute))
}

// Neither is kinder than the other, so they have the same time and figures.
spec fn is_equal_reading(kept: Entry, entry: Entry) -> Bool {
  kept.at == entry.at and is_no_kinder(kept, entry) and is_no_kinder(entry, kept)
}

// A revision adds failures or takes passes away, and either of those makes this smaller.
fn kindness(entry: Entry) -> Int {
  if entry.event is :batch(batch) { passes_in(batch) - batch.failures } else { 0 }
}

fn passes_in(batch: Batch) -> Int { batch.runs - batch.failures }

pub proof fn no_failure_is_lost_as_a_repeat(entries: [Entry], entry: Entry, platform: Text) {
  require entries.has(entry) and entry.failures_on(platform) > 0
  claim any kept in counted(entries) {
    kept.at == entry.at and kept.failures_on(platform) >= entry.failures_on(platform)
  }

  if is_repeat(entry, entries) { a_repeat_is_counted_already(entries, entry) }
}

pub proof fn repeats_never_move_the_streak(entries: [Entry], at: Moment) {
  claim is_since_last_break(counted(entries), at) == is_since_last_break(entries, at)

  prove every entry in entries {
    any kept in counted(entries) { kept == entry or is_no_kinder(kept, entry) }
  } by {
    if is_repeat(entry, entries) { a_repeat_is_counted_already(entries, entry) }
  }
}
