// What the figures that a volunteer reads first mean, in terms of the entries that were logged.
import ./chapters { lines }
import ./counting { counted }
import ./counting_promises { repeats_never_move_the_streak }
import ./evidence { Standing }
import ./evidence_spec {
  all_failures, clean_runs, describes, earlier_passes, has_failed_on, has_standing_fix,
  is_believable, is_evidence, is_recent, is_since_last_break, luck_on, recent_failures,
  recent_passes,
}
import ./odds { Confidence }
import ./story { Entry, Story }
import ./verdict { judge, verdict_on }

pub proof fn the_streak_counts_only_evidence(entries: [Entry], confidence: Confidence) {
  spec verdict = judge(entries, confidence)
  claim verdict.streak()
    == entries.sum(it => if is_evidence(entries, it) { runs_in(it) } else { 0 })

  streaks_add_up(entries, verdict.affected)
  sum_same(
    entries,
    it => clean_runs_in(entries, it, verdict.affected),
    it => if is_evidence(entries, it) { runs_in(it) } else { 0 },
  )
}

// The record marks as "In the streak" just the batches that the streak adds up.
pub proof fn the_record_agrees_with_the_streak(story: Story, confidence: Confidence) {
  spec entries = counted(story.entries)
  claim every line in lines(story, verdict_on(story, confidence)) {
    (line.role == :evidence) == (entries.has(line.entry) and is_evidence(entries, line.entry))
  }

  prove every at: Moment {
    is_since_last_break(entries, at) == is_since_last_break(story.entries, at)
  } by {
    repeats_never_move_the_streak(story.entries, at)
  }
}

pub proof fn the_chance_shown_is_the_worst(entries: [Entry], confidence: Confidence) {
  spec weakest = judge(entries, confidence).weakest()
  claim (weakest is none) == every platform: Text { not has_failed_on(entries, platform) }
  claim if weakest is some(shown) {
    has_failed_on(entries, shown.platform)
      and shown.luck() == luck_on(entries, shown.platform)
      and every platform: Text {
        if has_failed_on(entries, platform) { luck_on(entries, platform) <= shown.luck() }
      }
  }
}

// The harm to avoid is "0 more clean runs to go" beside a fix that isn't believed yet.
pub proof fn runs_are_owed_until_a_fix_is_believed(entries: [Entry], confidence: Confidence) {
  require has_standing_fix(entries)
  claim (judge(entries, confidence).remaining() == 0) == is_believable(entries, confidence)
}

// What a platform is said to need for the next fix is what it's asked for once that fix lands.
pub proof fn the_forecast_comes_true(
  entries: [Entry],
  confidence: Confidence,
  standing: Standing,
  fix: Entry,
) {
  require not has_standing_fix(entries) and describes(standing, entries)
  require fix.is_fix() and every entry in entries { entry.at < fix.at }
  claim describes(judge(entries, confidence).toward_fix(standing), entries + [fix])

  a_fix_ends_the_streak(entries, fix, standing.platform)
}

proof fn a_fix_ends_the_streak(entries: [Entry], fix: Entry, platform: Text) {
  require fix.is_fix() and every entry in entries { entry.at < fix.at }

  spec after = entries + [fix]
  spec clean = clean_runs(entries, platform)
  claim clean_runs(after, platform) == 0
  claim all_failures(after, platform) == all_failures(entries, platform)
  claim recent_failures(after, platform) == recent_failures(entries, platform)
  claim earlier_passes(after, platform) == earlier_passes(entries, platform) + clean
  claim recent_passes(after, platform) == recent_passes(entries, platform) + clean

  prove every it in after { not is_since_last_break(after, it.at) }
  prove every at: Moment {
    is_recent(after, platform, at) == is_recent(entries, platform, at)
  }

  prove every it in entries {
    if is_since_last_break(entries, it.at) { is_recent(entries, platform, it.at) }
  }

  prove earlier_passes(after, platform) == entries.sum(it => it.passes_on(platform))
  prove recent_passes(after, platform) == entries.sum(it => if is_recent(entries, platform, it.at) {
    it.passes_on(platform)
  } else {
    0
  })
}

spec fn runs_in(entry: Entry) -> Int {
  if entry.event is :batch(batch) { batch.runs } else { 0 }
}

spec fn clean_runs_in(entries: [Entry], entry: Entry, standings: [Standing]) -> Int {
  :batch(batch) = entry.event else return 0
  is_counted = is_since_last_break(entries, entry.at)
    and any it in standings { it.platform == batch.platform }
  if is_counted { entry.passes_on(batch.platform) } else { 0 }
}

// Adding up by platform is the same as adding up by entry. It goes by induction on the platforms.
proof fn streaks_add_up(entries: [Entry], standings: [Standing]) {
  require standings.all_distinct(it => it.platform)
  require every standing in standings { describes(standing, entries) }
  claim standings.sum(it => it.clean) == entries.sum(it => clean_runs_in(entries, it, standings))

  if standings.size > 0 { streaks_add_up(entries, standings[..standings.size - 1]) }
}
