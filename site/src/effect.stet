// Says what one more entry would do to a story, by judging the story with that entry in it.
import ./chapters { role_of }
import ./evidence { last_break }
import ./odds { Confidence }
import ./story { Entry, Story }
import ./verdict { Verdict, judge }
import ./words { count }

pub fn of(story: Story, entry: Entry, confidence: Confidence) -> Text {
  entries = story.entries + [entry]
  after = judge(entries, confidence)
  match role_of(entry, after, last_break(entries)) {
    :failure => of_failure(judge(story.entries, confidence), after)
    :evidence => of_evidence(after)
    :fix => of_fix(after)
    :before_fix => "These runs came before the latest fix, so they don't count toward proving it."
    :before_failure => "These runs came before the latest failure, so they aren't in the streak."
    :elsewhere =>
      "The test has never failed on this platform, so these passes are no evidence of a cure."
    :struck => "This counts for nothing."
  }
}

fn of_failure(before: Verdict, after: Verdict) -> Text {
  if after.has_standing_fix() {
    return "This came before the latest fix, so it only changes the rate that the fix has to beat."
  }

  streak = if after.streak() == 0 {
    "resets the clean streak to zero"
  } else {
    "leaves a streak of the {count(after.streak(), "clean run")} since"
  }

  if before.has_standing_fix() {
    "This reopens the story, and {streak}. Every attempt stays on record."
  } else {
    "This {streak}."
  }
}

fn of_evidence(after: Verdict) -> Text {
  streak = "The streak grows to {after.streak().with_commas()}"
  match after.stage {
    :probably_fixed => "{streak}, which is enough to believe the fix."
    :on_trial => "{streak}, with {after.remaining().with_commas()} still to go."
    :suspect | :relapsed => "{streak}, but there's no fix on trial for it to prove."
  }
}

fn of_fix(after: Verdict) -> Text {
  match after.stage {
    :on_trial => "It will take {count(after.remaining(), "clean run")} from here to believe a fix. Runs made before it don't count."
    :probably_fixed => "The runs since the latest fix are already enough to believe it."
    :relapsed => "The test has failed since then, so this goes on record as a fix that didn't hold."
    :suspect => "There's no failure on record yet to judge this fix by."
  }
}
