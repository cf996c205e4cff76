// Says slowly and plainly which runs are evidence. The code is proved to agree with it.
import ./evidence { Standing }
import ./odds { Confidence, rules_out_luck }
import ./odds_spec { spec_luck }
import ./story { Entry }

// Whether a moment is later than every fix and every failure.
pub spec fn is_since_last_break(entries: [Entry], at: Moment) -> Bool {
  every entry in entries {
    if entry.is_fix() or entry.is_failure() { entry.at < at }
  }
}

// Whether no fix that came after a moment has failed on this platform.
pub spec fn is_recent(entries: [Entry], platform: Str, at: Moment) -> Bool {
  every fix in entries {
    if fix.is_fix() and at < fix.at {
      every entry in entries {
        if entry.failures_on(platform) > 0 { entry.at < fix.at }
      }
    }
  }
}

pub spec fn clean_runs(entries: [Entry], platform: Str) -> Int {
  entries.sum(it => if is_since_last_break(entries, it.at) { it.passes_on(platform) } else { 0 })
}

pub spec fn all_failures(entries: [Entry], platform: Str) -> Int {
  entries.sum(it => it.failures_on(platform))
}

pub spec fn earlier_passes(entries: [Entry], platform: Str) -> Int {
  entries.sum(it => if is_since_last_break(entries, it.at) { 0 } else { it.passes_on(platform) })
}

pub spec fn recent_failures(entries: [Entry], platform: Str) -> Int {
  entries.sum(it => if is_recent(entries, platform, it.at) { it.failures_on(platform) } else { 0 })
}

pub spec fn recent_passes(entries: [Entry], platform: Str) -> Int {
  entries.sum(it => {
    is_counted = is_recent(entries, platform, it.at) and not is_since_last_break(entries, it.at)
    if is_counted { it.passes_on(platform) } else { 0 }
  })
}

pub spec fn describes(standing: Standing, entries: [Entry]) -> Bool {
  standing.clean == clean_runs(entries, standing.platform)
    and standing.before.failures == all_failures(entries, standing.platform)
    and standing.before.passes == earlier_passes(entries, standing.platform)
    and standing.recent.failures == recent_failures(entries, standing.platform)
    and standing.recent.passes == recent_passes(entries, standing.platform)
}

pub spec fn is_enough(standing: Standing, streak: Int, confidence: Confidence) -> Bool {
  rules_out_luck(standing.before, streak, confidence)
    and rules_out_luck(standing.recent, streak, confidence)
}

pub spec fn fewest_runs(standing: Standing, confidence: Confidence) -> Int {
  first_enough(standing, confidence, 0)
}

// Tries each streak in turn. Stopping at the largest Int shows that the search ends.
spec fn first_enough(standing: Standing, confidence: Confidence, from: Int) -> Int {
  require 0 <= from <= Int.max_value()
  claim from <= result <= Int.max_value()
  claim result == Int.max_value() or is_enough(standing, result, confidence)
  claim every streak in from..result { not is_enough(standing, streak, confidence) }
  decreases Int.max_value() - from

  if from >= Int.max_value() or is_enough(standing, from, confidence) { return from }
  first_enough(standing, confidence, from + 1)
}

pub spec fn runs_owed(standing: Standing, confidence: Confidence) -> Int {
  max(fewest_runs(standing, confidence) - standing.clean, 0)
}

pub spec fn has_failed_on(entries: [Entry], platform: Str) -> Bool {
  all_failures(entries, platform) > 0
}

// Whether a batch belongs in the clean streak that the page shows.
pub spec fn is_evidence(entries: [Entry], entry: Entry) -> Bool {
  entry.event is :batch(batch)
    and batch.failures == 0
    and not entry.is_struck()
    and has_failed_on(entries, batch.platform)
    and is_since_last_break(entries, entry.at)
}

// Whether the test has failed, and some fix is later than every failure.
pub spec fn has_standing_fix(entries: [Entry]) -> Bool {
  (any entry in entries { entry.is_failure() })
    and (any fix in entries {
      fix.is_fix() and every entry in entries {
        if entry.is_failure() { entry.at < fix.at }
      }
    })
}

pub spec fn has_relapsed(entries: [Entry]) -> Bool {
  (any entry in entries { entry.is_failure() })
    and (any entry in entries { entry.is_fix() })
    and not has_standing_fix(entries)
}

pub spec fn luck_on(entries: [Entry], platform: Str) -> Int {
  clean = clean_runs(entries, platform)
  overall = spec_luck(all_failures(entries, platform), earlier_passes(entries, platform), clean)
  recent = spec_luck(recent_failures(entries, platform), recent_passes(entries, platform), clean)
  max(overall, recent)
}

pub spec fn is_believable(entries: [Entry], confidence: Confidence) -> Bool {
  has_standing_fix(entries) and every platform: Text {
    if has_failed_on(entries, platform) { luck_on(entries, platform) < confidence.doubt }
  }
}
