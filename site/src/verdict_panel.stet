// The verdict on a test, and the figures behind it.
import ./parts { Progress, StageIcon }
import ./rates
import ./story { Story }
import ./verdict { Verdict }
import ./words

pub view VerdictPanel(story: Story, verdict: Verdict) {
  <div class="verdict sheet stage-{verdict.stage.name}">
    <div class="finding">
      <p class="stamp"><StageIcon stage={verdict.stage}/>{verdict.stage.label}</p>
      <h2>{words.headline(verdict)}</h2>
      <p class="explanation">{words.explanation(verdict)}</p>
      if verdict.has_standing_fix() {
        <Progress done={verdict.needed() - verdict.remaining()} needed={verdict.needed()}/>
      }
    </div>
    <Figures story={story} verdict={verdict}/>
  </div>
}

view Figures(story: Story, verdict: Verdict) {
  weakest = verdict.weakest() else return
  overall = rates.overall(verdict)
  fixes = story.entries.count(entry => entry.is_fix())

  <dl>
    <Figure label="Failure rate" figure={words.rate(overall)}>
      "{words.fraction(overall)} runs where it fails, so likely {words.range(overall)}"
    </Figure>
    <Figure label="Clean streak" figure={verdict.streak().with_commas()}>
      {streak_note(verdict)}
    </Figure>
    <Figure label="Chance by luck" figure={words.chance(weakest.luck())}>
      if weakest.clean == 0 {
        "until there's a clean run on {weakest.platform}"
      } else {
        "that an unfixed test passes {weakest.clean.with_commas()} in a row on {weakest.platform}"
      }
    </Figure>
    <Figure label="Fixes tried" figure={"{fixes}"}>{fixes_note(verdict)}</Figure>
  </dl>
}

view Figure(label: Str, figure: Str, children: view()) {
  <div><dt>{label}</dt><dd class="figure">{figure}</dd><dd class="note">children()</dd></div>
}

fn streak_note(verdict: Verdict) -> Text {
  since = if verdict.has_standing_fix() {
    "since the latest fix"
  } else {
    "since the latest failure"
  }

  ignored = verdict.unaffected.sum(it => it.clean)
  if ignored == 0 { return since }
  "{since}, not counting {ignored.with_commas()} where it never failed"
}

fn fixes_note(verdict: Verdict) -> Str {
  match verdict.stage {
    :suspect => "record one when it lands"
    :relapsed => "the latest didn't hold"
    :on_trial | :probably_fixed => "the latest is holding"
  }
}
