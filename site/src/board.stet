// Every test, in a column for its stage.
import ./chapters
import ./parts { Progress, StageIcon, TestName }
import ./rates
import ./saved
import ./story { Story }
import ./timeline { Strip }
import ./verdict { Stage, Verdict, verdict_on }
import ./words

table when_empty(stage: Stage) -> Str {
  :suspect        => "No test is waiting for a fix."
  :relapsed       => "Nothing has come back."
  :on_trial       => "No fix is waiting for runs."
  :probably_fixed => "No fix has earned belief yet."
}

pub view Board() {
  live judged = saved.diary.stories.map(story => (story, verdict_on(story, saved.diary.confidence)))

  <div class="board">
    for stage in Stage.all {
      here = @judged.filter(((_, verdict)) => verdict.stage == stage)
      <section class="stage-{stage.name}" aria-label={stage.label}>
        <h2><StageIcon stage={stage}/>"{stage.label} "<small>"{here.size}"</small></h2>
        for (story, verdict) in here key story.id { <Card story={story} verdict={verdict}/> }
        if here.is_empty() { <p class="vacant">{when_empty(stage)}</p> }
      </section>
    }
  </div>
}

view Card(story: Story, verdict: Verdict) {
  <article class="sheet">
    <h3><a href="?test={story.id}"><TestName name={story.name}/></a></h3>
    <Strip lines={chapters.lines(story, verdict)}/>
    if not verdict.affected.is_empty() {
      <p class="muted">
        "Failed {words.rate(rates.overall(verdict))} of runs on {words.list(verdict.affected.map(it => it.platform))}"
      </p>
    }
    if verdict.has_standing_fix() {
      <Progress done={verdict.needed() - verdict.remaining()} needed={verdict.needed()}/>
    }
    <p class="next">{words.headline(verdict)}</p>
  </article>
}
