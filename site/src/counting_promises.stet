// What two readings of one report must never do: count it twice, or lose its runs.
import ./batch_id
import ./counting {
  are_twins, counted, is_no_kinder, is_repeat, is_revised_by, tell_of_the_same_runs,
}
import ./evidence_spec { is_since_last_break }
import ./intake { Source, batch_for }
import ./junit { Report }
import ./story { Entry, is_renamed }

pub proof fn twins_never_both_count(entries: [Entry], first: Entry, second: Entry) {
  require counted(entries).has(first) and counted(entries).has(second)
  claim if are_twins(first, second) { first.id == second.id }
  claim not is_revised_by(first, second)
}

// Two volunteers who read one report for one test make twins, once their platforms are one.
pub proof fn two_readings_become_twins(
  report: Report,
  name: Text,
  ours: Source,
  theirs: Source,
  renamed: Entry,
) {
  require batch_for(report, name, ours) is some(logged)
    and is_renamed(logged, renamed, ours.platform, theirs.platform)
  claim if batch_for(report, name, theirs) is some(other) { are_twins(renamed, other) }
}

pub proof fn a_repeat_is_counted_already(entries: [Entry], entry: Entry) {
  require entries.has(entry) and is_repeat(entry, entries)
  claim any kept in entries { is_no_kinder(kept, entry) and not is_repeat(kept, entries) }
  claim if every it in entries { not batch_id.is_revised(it.id) } {
    any kept in entries {
      tell_of_the_same_runs(entry, kept) and not is_repeat(kept, entries)
    }
  }

  // Of all the batches that tell of these runs, the one with the first id gives way to no twin.
  if entries.filter(it => tell_of_the_same_runs(entry, it)).min_by(it => it.id) is some(kept) {
    prove if every it in entries { not batch_id.is_revised(it.id) } {
      tell_of_the_same_runs(entry, kept) and not is_repeat(kept, entries)
    }
  }

  // Of all those that are no kinder, the harshest with the first id gives way to none at all.
  if entries.filter(it => is_no_kinder(it, entry)).min_by(it => (kindness(it), it.id))
      is some(kept) {
    prove is_no_kinder(kept, entry) and not is_repeat(kept, entries)
  }
}

fn kindness(entry: Entry) -> Int {
  if entry.event is :batch(batch) { batch.runs - 2 * batch.failures } else { 0 }
}

pub proof fn no_failure_is_lost_as_a_repeat(entries: [Entry], entry: Entry, platform: Text) {
  require entries.has(entry) and entry.failures_on(platform) > 0
  claim any kept in counted(entries) {
    kept.at == entry.at and kept.failures_on(platform) >= entry.failures_on(platform)
  }

  if is_repeat(entry, entries) { a_repeat_is_counted_already(entries, entry) }
}

pub proof fn repeats_never_move_the_streak(entries: [Entry], at: Moment) {
  claim is_since_last_break(counted(entries), at) == is_since_last_break(entries, at)

  prove every entry in entries {
    any kept in counted(entries) { kept == entry or is_no_kinder(kept, entry) }
  } by {
    if is_repeat(entry, entries) { a_repeat_is_counted_already(entries, entry) }
  }
}
