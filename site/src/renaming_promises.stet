// What renaming a platform must never do to a volunteer: change a verdict by the name alone, or be
// refused in a merge.
import ./counting { counted, gives_way, is_repeat }
import ./diary { Diary }
import ./evidence { Standing }
import ./evidence_spec {
  all_failures, clean_runs, describes, earlier_passes, has_failed_on, has_relapsed,
  has_standing_fix, is_believable, is_recent, is_since_last_break, recent_failures, recent_passes,
}
import ./odds { Confidence }
import ./sameness_spec { is_same_up_to_notes, is_same_up_to_renames }
import ./story { Entry, Name, Story, is_renamed, renames_only }
import ./verdict { verdict_on }

// Every figure is worked out from the stage and the platforms' standings.
pub proof fn a_new_name_changes_no_verdict(
  diary: Diary,
  before: Story,
  after: Story,
  from: Text,
  to: Name,
  confidence: Confidence,
) {
  require diary.stories.has(before) and diary.namesake(from, to) is none
  require renames_only(before.entries, after.entries, from, to)

  spec was = verdict_on(before, confidence)
  spec now = verdict_on(after, confidence)
  claim now.stage == was.stage
  claim every standing in was.affected {
    now.affected.has(Standing { ..standing, platform: new_name(standing.platform, from, to) })
  }

  claim every standing in now.affected {
    was.affected.has(Standing { ..standing, platform: new_name(standing.platform, to, from) })
  }

  the_same_entries_count(before.entries, after.entries, from, to)
  the_evidence_is_the_same(counted(before.entries), counted(after.entries), from, to, confidence)
}

// `earlier` is our own entry as it was any number of renames ago.
pub proof fn an_older_copy_is_no_conflict(earlier: Entry, ours: Entry) {
  require is_same_up_to_renames(earlier, ours)
  claim is_same_up_to_notes(ours, earlier)
}

// No other batch was on `to`, even one that's struck out.
spec fn is_plain_rename(before: [Entry], after: [Entry], from: Text, to: Text) -> Bool {
  before.size == after.size and every i, was in before {
    is_renamed(was, after[i], from, to)
      and if was.event is :batch(batch) { batch.platform == from or batch.platform != to }
  }
}

spec fn new_name(platform: Text, from: Text, to: Text) -> Text {
  if platform == from { to } else { platform }
}

spec fn have_same_runs(before: [Entry], was: Text, after: [Entry], now: Text) -> Bool {
  all_failures(before, was) == all_failures(after, now)
    and clean_runs(before, was) == clean_runs(after, now)
    and earlier_passes(before, was) == earlier_passes(after, now)
    and recent_failures(before, was) == recent_failures(after, now)
    and recent_passes(before, was) == recent_passes(after, now)
}

spec fn failures_carry_over(before: [Entry], after: [Entry], from: Text, to: Text) -> Bool {
  every platform: Text {
    if has_failed_on(before, platform) {
      have_same_runs(before, platform, after, new_name(platform, from, to))
    }
  }
}

proof fn the_same_entries_count(before: [Entry], after: [Entry], from: Text, to: Text) {
  require is_plain_rename(before, after, from, to)
  claim is_plain_rename(counted(before), counted(after), from, to)

  prove every i, was in before {
    every j, other in before { gives_way(was, other) == gives_way(after[i], after[j]) }
  }

  prove every i, was in before { is_repeat(was, before) == is_repeat(after[i], after) }

  filters_keep_step(before, after, from, to, before, after)
}

proof fn filters_keep_step(
  before: [Entry],
  after: [Entry],
  from: Text,
  to: Text,
  all_before: [Entry],
  all_after: [Entry],
) {
  require is_plain_rename(before, after, from, to)
  require every i, was in before { is_repeat(was, all_before) == is_repeat(after[i], all_after) }
  claim is_plain_rename(
    before.filter(it => not is_repeat(it, all_before)),
    after.filter(it => not is_repeat(it, all_after)),
    from,
    to,
  )

  if before.size > 0 {
    last = before.size - 1
    filters_keep_step(before[..last], after[..last], from, to, all_before, all_after)
  }
}

proof fn runs_follow_the_name(
  before: [Entry],
  after: [Entry],
  from: Text,
  to: Text,
  platform: Text,
) {
  require is_plain_rename(before, after, from, to) and (platform == from or platform != to)

  spec name = new_name(platform, from, to)
  claim have_same_runs(before, platform, after, name)

  prove every i, was in before {
    was.failures_on(platform) == after[i].failures_on(name)
      and was.passes_on(platform) == after[i].passes_on(name)
      and was.at == after[i].at
      and was.is_fix() == after[i].is_fix()
      and was.is_failure() == after[i].is_failure()
  }

  prove every at: Moment {
    is_since_last_break(before, at) == is_since_last_break(after, at)
  }

  prove every at: Moment {
    is_recent(before, platform, at) == is_recent(after, name, at)
  }
}

proof fn the_evidence_is_the_same(
  before: [Entry],
  after: [Entry],
  from: Text,
  to: Text,
  confidence: Confidence,
) {
  require is_plain_rename(before, after, from, to)
  claim has_standing_fix(before) == has_standing_fix(after)
  claim has_relapsed(before) == has_relapsed(after)
  claim is_believable(before, confidence) == is_believable(after, confidence)
  claim failures_carry_over(before, after, from, to)
    and failures_carry_over(after, before, to, from)

  prove every platform: Text {
    if has_failed_on(before, platform) {
      have_same_runs(before, platform, after, new_name(platform, from, to))
    }
  } by {
    if platform == from or platform != to {
      runs_follow_the_name(before, after, from, to, platform)
    }
  }

  prove every platform: Text {
    if has_failed_on(after, platform) {
      have_same_runs(after, platform, before, new_name(platform, to, from))
    }
  } by {
    // This is the step above, from the new name back to the old.
    if platform == to or platform != from {
      runs_follow_the_name(before, after, from, to, new_name(platform, to, from))
    }
  }
}
