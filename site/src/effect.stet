// Says what one more entry would do to a story, by judging the story with that entry in it.
import ./chapters { role_of }
import ./counting { counted }
import ./evidence { last_break }
import ./odds { Confidence }
import ./story { Entry, Story }
import ./verdict { Verdict, judge, verdict_on }
import ./words { count }

pub fn of(story: Story, entry: Entry, confidence: Confidence) -> Text {
  entries = counted(story.entries) + [entry]
  (before, after) = (verdict_on(story, confidence), judge(entries, confidence))
  match role_of(entry, after, last_break(entries)) {
    :failure => of_failure(before, after)
    :evidence => of_evidence(after)
    :fix if entries.any(it => it.is_fix() and it.at > entry.at) => "A later fix is on record, so this goes down as an earlier attempt.{change_in_belief(before, after)}"
    :fix => of_fix(after)
    :before_fix => "These runs came before the latest fix, so they don't count toward proving it.{change_in_belief(before, after)}"
    :before_failure => "These runs came before the latest failure, so they aren't in the streak."
    :elsewhere =>
      "The test has never failed on this platform, so these passes are no evidence of a cure."
    :struck | :repeat => "This counts for nothing."
  }
}

// An entry from before the latest fix can tip the verdict, through the rate that it's judged by.
fn change_in_belief(before: Verdict, after: Verdict) -> Text {
  match (before.stage == :probably_fixed, after.stage == :probably_fixed) {
    (false, true) => " The streak is then enough to believe the fix."
    (true, false) =>
      " The fix is then no longer believed, with {count(after.remaining(), "clean run")} to go."
    else => ""
  }
}

fn of_failure(before: Verdict, after: Verdict) -> Text {
  if after.has_standing_fix() {
    consequence = if after.affected.size > before.affected.size {
      "which will have to be proved on this platform too"
    } else {
      "so it only changes the rate that the fix has to beat"
    }

    return "This came before the latest fix, {consequence}.{change_in_belief(before, after)}"
  }

  streak = if after.streak() == 0 {
    "resets the clean streak to zero"
  } else {
    "leaves a streak of the {count(after.streak(), "clean run")} since"
  }

  if before.has_standing_fix() {
    "This reopens the story, and {streak}. Every attempt stays on record."
  } else {
    "This {streak}."
  }
}

fn of_evidence(after: Verdict) -> Text {
  streak = "The streak grows to {after.streak().with_commas()}"
  match after.stage {
    :probably_fixed => "{streak}, which is enough to believe the fix."
    :on_trial => "{streak}, with {after.remaining().with_commas()} still to go."
    :suspect | :relapsed => "{streak}, but there's no fix on trial for it to prove."
  }
}

fn of_fix(after: Verdict) -> Text {
  match after.stage {
    :on_trial => "It will take {count(after.remaining(), "clean run")} from here to believe a fix. Runs made before it don't count."
    :probably_fixed => "The runs since the latest fix are already enough to believe it."
    :relapsed => "The test has failed since then, so this goes on record as a fix that didn't hold."
    :suspect => "There's no failure on record yet to judge this fix by."
  }
}
