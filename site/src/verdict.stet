// Decides how far a test has come, from suspect to probably fixed.
import ./counting { counted }
import ./evidence { Standing, latest_time }
import ./evidence_spec {
  describes, fewest_runs, has_failed_on, has_relapsed, has_standing_fix, is_believable, is_enough,
  runs_owed,
}
import ./odds { Confidence, Count, Tally }
import ./story { Entry, Story }

pub table Stage  | label: Str {
  suspect        | "Suspect"
  relapsed       | "Relapsed"
  on_trial       | "Fix on trial"
  probably_fixed | "Probably fixed"
}

pub data Verdict {
  stage: Stage,
  confidence: Confidence,
  affected: List<Standing>,    // The platforms where the test has failed.
  unaffected: List<Standing>,  // Those where it never has, whose passes are no evidence.
}

pub fn verdict_on(story: Story, confidence: Confidence) -> Verdict {
  judge(counted(story.entries), confidence)
}

pub fn judge(entries: [Entry], confidence: Confidence) -> Verdict {
  claim (result.stage == :probably_fixed) == is_believable(entries, confidence)
  claim (result.stage is :on_trial | :probably_fixed) == has_standing_fix(entries)
  claim (result.stage == :relapsed) == has_relapsed(entries)
  claim every standing in result.affected { standing.has_failed() and describes(standing, entries) }
  claim every it in result.unaffected { it.before.failures == 0 and describes(it, entries) }
  claim result.affected.all_distinct(it => it.platform)
  claim every platform: Text {
    if has_failed_on(entries, platform) {
      any it in result.affected { it.platform == platform }
    }
  }

  claim result.confidence == confidence

  standings = evidence.standings(entries)
  has_enough_runs = standings.all(it => not it.has_failed() or it.remaining(confidence) == 0)
  Verdict {
    stage: stage_of(entries, has_enough_runs),
    confidence,
    affected: standings.filter(it => it.has_failed()),
    unaffected: standings.filter(it => not it.has_failed()),
  }
}

fn stage_of(entries: [Entry], has_enough_runs: Bool) -> Stage {
  claim (result is :on_trial | :probably_fixed) == has_standing_fix(entries)
  claim (result == :probably_fixed) == (has_standing_fix(entries) and has_enough_runs)
  claim (result == :relapsed) == has_relapsed(entries)

  last_fix = latest_time(entries, entry => entry.is_fix()) else return :suspect
  last_failure = latest_time(entries, entry => entry.is_failure()) else return :suspect
  if last_failure >= last_fix { return :relapsed }
  if has_enough_runs { :probably_fixed } else { :on_trial }
}

pub fn Verdict.platforms(self) -> List<Standing> { @affected + @unaffected }

pub fn Verdict.has_standing_fix(self) -> Bool { @stage is :on_trial | :probably_fixed }

// The clean runs that count as evidence. This and the figures below have claims in
// figure_promises.stet, which tie them to the entries.
pub fn Verdict.streak(self) -> Count { @affected.sum(it => it.clean) }

// How a platform stands toward proving a fix. Unless one is holding, that's a fix still to come,
// and today's streak will have been run before it.
pub fn Verdict.toward_fix(self, standing: Standing) -> Standing {
  claim result.platform == standing.platform
  claim if @stage is :on_trial | :probably_fixed { result == standing } else { result.clean == 0 }

  if @has_standing_fix() { return standing }
  streak = Tally { passes: standing.clean }
  Standing {
    ..standing,
    before: standing.before.plus(streak),
    recent: standing.recent.plus(streak),
    clean: 0,
  }
}

pub fn Verdict.needed_on(self, standing: Standing) -> Count {
  claim result == fewest_runs(@toward_fix(standing), @confidence)

  @toward_fix(standing).needed(@confidence)
}

pub fn Verdict.remaining_on(self, standing: Standing) -> Count {
  claim result == runs_owed(@toward_fix(standing), @confidence)

  @toward_fix(standing).remaining(@confidence)
}

pub fn Verdict.needed(self) -> Count {
  claim result == @affected.sum(it => fewest_runs(@toward_fix(it), @confidence))

  @affected.sum(it => @needed_on(it))
}

// Spare runs on one platform don't make up for missing ones on another.
pub fn Verdict.remaining(self) -> Count {
  claim result == @affected.sum(it => runs_owed(@toward_fix(it), @confidence))
  claim if @has_standing_fix() {
    (result == 0) == every it in @affected { is_enough(it, it.clean, @confidence) }
  }

  @affected.sum(it => @remaining_on(it))
}

// The platform whose streak is the likeliest to be luck. A test that's still flaky there is still
// flaky, so its odds stand for the whole test.
pub fn Verdict.weakest(self) -> Standing? { @affected.max_by(it => it.luck()) }
