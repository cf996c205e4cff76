// Puts figures and verdicts into words.
import ./chapters { Chapter }
import ./folding { Item }
import ./odds { Chance, Tally, certain }
import ./rates
import ./story { Entry }
import ./verdict { Stage, Verdict }

// Only a rate that's exactly 0% or 100% is shown as one.
pub fn percent(rate: F64) -> Text {
  if 0.0 < rate < 0.0001 { return "<0.01%" }
  if 0.999 < rate < 1.0 { return ">99.9%" }
  digits = (rate * 100.0).to_fixed(if 0.0 < rate < 0.01 { 2 } else { 1 })
  "{digits.strip_suffix(".0") else digits}%"
}

// It's cut and not rounded, so that a chance reads as below 5% exactly when it is.
pub fn chance(luck: Chance) -> Text {
  tenths = luck / (certain / 1000)
  if tenths == 0 { return "<0.1%" }
  if tenths % 10 == 0 { "{tenths / 10}%" } else { "{tenths / 10}.{tenths % 10}%" }
}

pub fn count(number: Int, noun: Str) -> Text {
  "{number.with_commas()} {noun}{if number == 1 { "" } else { "s" }}"
}

pub fn fraction(tally: Tally) -> Text {
  "{tally.failures.with_commas()} of {tally.runs().with_commas()}"
}

pub fn rate(tally: Tally) -> Text { percent(rates.rate(tally)) }

pub fn range(tally: Tally) -> Text {
  (low, high) = rates.likely_range(tally)
  "{percent(low)} to {percent(high)}"
}

pub fn list(items: [Text]) -> Text {
  if items.size < 2 { return items.join("") }
  "{items[..items.size - 1].join(", ")} and {items[items.size - 1]}"
}

pub fn headline(verdict: Verdict) -> Text {
  if verdict.affected.is_empty() { return "No failure on record yet" }
  match verdict.stage {
    :suspect => "A fix will need {count(verdict.needed(), "clean run")}"
    :relapsed => "The next fix will need {count(verdict.needed(), "clean run")}"
    :on_trial => "{count(verdict.remaining(), "more clean run")} to go"
    :probably_fixed => "This fix deserves to be believed"
  }
}

// Unlike the headline, this has the figures even for a fix that's believed.
pub fn runs_needed(verdict: Verdict) -> Text {
  if not verdict.has_standing_fix() { return headline(verdict) }
  "{verdict.remaining().with_commas()} to go, of {count(verdict.needed(), "clean run")}"
}

pub fn explanation(verdict: Verdict) -> Text {
  weakest = verdict.weakest()
    else return "Log a batch in which it failed, and the diary can work out what a fix has to prove."
  (luck, doubt) = (chance(weakest.luck()), chance(verdict.confidence.doubt))
  quiet = if weakest.luck() < verdict.confidence.doubt {
    " It has been quiet for too long to be luck, so if something changed, record that as a fix."
  } else {
    ""
  }

  match verdict.stage {
    :suspect =>
      "No fix has been tried. Once there is one, it will need {runs_owed(verdict)}.{quiet}"
    :relapsed => "It failed after the latest fix, so its story is open again. Another fix will need {runs_owed(verdict)}.{quiet}"
    :on_trial => "It still needs {runs_owed(verdict)}, with no failure, to bring the chance of luck from {luck} to below {doubt}."
    :probably_fixed => "On every platform where it failed, an unfixed test would get a streak this long less than {doubt} of the time. One failure would reopen the story."
  }
}

fn runs_owed(verdict: Verdict) -> Text {
  owing = verdict.affected.filter(it => verdict.remaining_on(it) > 0)
  list(owing.map(it => "{count(verdict.remaining_on(it), "run")} on {it.platform}"))
}

// Names the platform with the highest failure rate, and compares its share of failures and of runs.
pub fn concentration(verdict: Verdict) -> Text {
  worst = verdict.affected.max_by(it => rates.rate(rates.observed(verdict, it)))
    else return "It hasn't failed anywhere yet."
  tallies = verdict.platforms().map(it => rates.observed(verdict, it))
  if tallies.size == 1 {
    return "It has only been run on {worst.platform}, so it may fail elsewhere too."
  }

  here = rates.observed(verdict, worst)
  failures = percent(F64(here.failures) / F64(tallies.sum(it => it.failures)))
  runs = percent(F64(here.runs()) / F64(tallies.sum(it => it.runs())))
  "{worst.platform} has {failures} of the failures, from {runs} of the runs."
}

pub fn title(entry: Entry) -> Text {
  :batch(batch) = entry.event else return entry.note
  if batch.failures == 0 {
    return "{count(batch.runs, "clean run")} on {batch.platform}"
  }

  "{batch.failures.with_commas()} of {count(batch.runs, "run")} failed on {batch.platform}"
}

pub fn item_title(item: Item) -> Text {
  if not item.is_fold() { return title(item.last().entry) }
  "{count(item.runs(), "clean run")} on {item.last().entry.platform() else panic("it's a batch")}"
}

// What became of a fix. Only the latest one has a `stage`.
pub fn outcome(chapter: Chapter, stage: Stage?) -> Text {
  match (chapter.runs_until_failure(), stage) {
    (some(0), _) => "Failed before it had a clean streak"
    (some(runs), _) => "Failed after {count(runs, "clean run")}"
    (none, none) => "Followed by another fix, with no failure between"
    (none, some(:probably_fixed)) => "Probably worked"
    (none, some(:suspect)) => "No failure on record to judge it by"
    (none, some(_)) => "On trial"
  }
}
