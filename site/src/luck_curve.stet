// Draws how the chance of luck falls as a platform's clean streak grows.
import ./evidence { Standing }
import ./odds { Confidence, Count, certain, runs_needed }
import ./words

const most_segments = 48

pub view LuckCurve(standing: Standing, confidence: Confidence) {
  live needed = standing.needed(confidence)

  // A streak far beyond what's needed would flatten the curve, so its dot stops at the edge.
  live extent = standing.clean.clamp(@needed + @needed.ceil_div(3), @needed * 3)
  live reached = min(standing.clean, @extent)
  live outline = curve(standing, @extent, @extent)
  live covered = curve(standing, @reached, @extent)

  (now_x, goal_x) = (across(@reached, @extent), across(@needed, @extent))

  <figure class="curve sheet" class.is-met={standing.clean >= @needed}>
    <figcaption>
      <strong>{standing.platform}</strong><small>{basis(standing, confidence)}</small>
    </figcaption>
    <div class="plot">
      <svg viewBox="0 0 100 100" preserveAspectRatio="none" aria-hidden="true">
        <polygon points="0,100 {@covered} {now_x},100"/>
        <polyline points="{@outline}"/>
        <path d="M0,{down(confidence.doubt)} H100 M{goal_x},0 V100"/>
      </svg>
      for level in [certain, certain / 2, confidence.doubt] {
        <span class="level" style.top="{down(level)}%">{words.chance(level)}</span>
      }
      <span class="goal" style.left="{goal_x}%">"{words.count(@needed, "run")} needed"</span>
      <span
        class="now"
        class.is-late={now_x > 55.0}
        style.left="{now_x}%"
        style.top="{down(standing.luck())}%"
      >
        <b>"{standing.clean.with_commas()} so far: {words.chance(standing.luck())}"</b>
      </span>
    </div>
  </figure>
}

// Positions are percentages of the plot, from its top left.
fn across(runs: Int, extent: Int) -> F64 { (F64(runs) * 1000.0 / F64(extent)).round() / 10.0 }

fn down(luck: Int) -> F64 { across(certain - luck, certain) }

fn curve(standing: Standing, until: Count, extent: Count) -> Text {
  segments = until.clamp(1, most_segments)
  List
    .filled_by(segments + 1, step => {
      runs = until * step / segments
      "{across(runs, extent)},{down(standing.luck_of(runs))}"
    })
    .join(" ")
}

// Names the more demanding of the two rates that a streak is judged by.
fn basis(standing: Standing, confidence: Confidence) -> Text {
  if runs_needed(standing.recent, confidence) > runs_needed(standing.before, confidence) {
    return "{words.fraction(standing.recent)} failed since the last fix that didn't hold here"
  }

  "{words.fraction(standing.before)} failed"
}
