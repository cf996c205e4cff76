// The brief's rules, each stated as what one more entry can and can't do to a story. They're about
// the definitions in evidence_spec.stet, which `verdict.judge` is proved to follow.
import ./evidence_spec {
  all_failures, clean_runs, earlier_passes, has_failed_on, has_relapsed, has_standing_fix,
  is_believable, is_recent, is_since_last_break, luck_on, recent_failures, recent_passes,
}
import ./odds { Confidence }
import ./odds_spec { luck_is_monotonic }
import ./story { Entry }

// Runs that were made before a fix add nothing to its streak, however late they're logged.
pub proof fn runs_before_a_fix_never_count(entries: [Entry], batch: Entry, platform: Text) {
  require any fix in entries { fix.is_fix() and batch.at <= fix.at }
  claim clean_runs(entries + [batch], platform) == clean_runs(entries, platform)
}

// Nor can such passes help in a roundabout way, through the rate that the streak is judged by.
pub proof fn passes_before_a_fix_never_help(
  entries: [Entry],
  batch: Entry,
  confidence: Confidence,
) {
  require is_clean(batch) and any fix in entries { fix.is_fix() and batch.at <= fix.at }
  claim if is_believable(entries + [batch], confidence) { is_believable(entries, confidence) }

  prove every platform: Text {
    luck_on(entries, platform) <= luck_on(entries + [batch], platform)
  } by {
    earlier_passes_raise_luck(entries, batch, platform)
  }
}

pub proof fn passes_where_it_never_failed_are_no_evidence(
  entries: [Entry],
  batch: Entry,
  confidence: Confidence,
) {
  require is_clean(batch) and batch.platform() is some(name) and not has_failed_on(entries, name)
  claim is_believable(entries + [batch], confidence) == is_believable(entries, confidence)

  prove every platform: Text {
    has_failed_on(entries + [batch], platform) == has_failed_on(entries, platform)
      and if has_failed_on(entries, platform) {
        luck_on(entries + [batch], platform) == luck_on(entries, platform)
      }
  } by {
    adding_passes(entries, batch, platform)
  }
}

pub proof fn a_new_failure_resets_the_streak(entries: [Entry], batch: Entry, platform: Text) {
  require batch.is_failure() and every entry in entries { entry.at <= batch.at }
  claim clean_runs(entries + [batch], platform) == 0
  claim every confidence: Confidence { not is_believable(entries + [batch], confidence) }
  claim has_relapsed(entries + [batch]) == any entry in entries { entry.is_fix() }
}

// The harm to avoid is that volunteers stop watching a test that nobody has seen recover. So
// wherever a test that's probably fixed has ever failed, it has passed since every fix and every
// failure.
pub proof fn no_cure_goes_unseen(entries: [Entry], confidence: Confidence, platform: Text) {
  require is_believable(entries, confidence)
  require any entry in entries { entry.failures_on(platform) > 0 }
  claim any entry in entries {
    entry.passes_on(platform) > 0 and is_since_last_break(entries, entry.at)
  }

  prove has_failed_on(entries, platform)
  prove clean_runs(entries, platform) > 0
}

spec fn is_clean(entry: Entry) -> Bool { entry.event is :batch(batch) and batch.failures == 0 }

proof fn adding_passes(entries: [Entry], batch: Entry, platform: Text) {
  require is_clean(batch)

  spec after = entries + [batch]
  spec earlier = if is_since_last_break(entries, batch.at) { 0 } else { batch.passes_on(platform) }
  spec recent = if is_recent(entries, platform, batch.at) { earlier } else { 0 }
  claim all_failures(after, platform) == all_failures(entries, platform)
  claim recent_failures(after, platform) == recent_failures(entries, platform)
  claim earlier_passes(after, platform) == earlier_passes(entries, platform) + earlier
  claim recent_passes(after, platform) == recent_passes(entries, platform) + recent
  claim clean_runs(after, platform)
    == clean_runs(entries, platform) + batch.passes_on(platform) - earlier

  prove every at: Moment {
    is_since_last_break(after, at) == is_since_last_break(entries, at)
  }

  prove every at: Moment {
    is_recent(after, platform, at) == is_recent(entries, platform, at)
  }
}

proof fn earlier_passes_raise_luck(entries: [Entry], batch: Entry, platform: Text) {
  require is_clean(batch) and not is_since_last_break(entries, batch.at)
  claim luck_on(entries, platform) <= luck_on(entries + [batch], platform)

  adding_passes(entries, batch, platform)
  (after, clean) = (entries + [batch], clean_runs(entries, platform))
  luck_is_monotonic(
    all_failures(entries, platform),
    earlier_passes(entries, platform),
    earlier_passes(after, platform),
    clean,
    clean,
  )
  luck_is_monotonic(
    recent_failures(entries, platform),
    recent_passes(entries, platform),
    recent_passes(after, platform),
    clean,
    clean,
  )
}
