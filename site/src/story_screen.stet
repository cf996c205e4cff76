// One test's verdict, and all the evidence for it.
import icons { Icon }
import ./chapters
import ./entry_dialog { EntryDialog }
import ./entry_input { Kind }
import ./ledger { Ledger }
import ./luck_curve { LuckCurve }
import ./parts { TestName }
import ./platform_table { PlatformTable }
import ./saved
import ./story { Story }
import ./story_menu { StoryMenu }
import ./timeline { Timeline }
import ./verdict { Verdict, verdict_on }
import ./verdict_panel { VerdictPanel }
import ./words

pub view StoryScreen(story: Story) {
  live verdict = verdict_on(story, saved.diary.confidence)
  live lines = chapters.lines(story, @verdict)

  <title>"{story.name} · Flaky Test Diary"</title>
  <Heading story={story}/>
  <VerdictPanel story={story} verdict={@verdict}/>
  if not @verdict.platforms().is_empty() {
    <section>
      <h2>"The story so far"</h2>
      <Timeline lines={@lines}/>
    </section>
    <section>
      <hgroup>
        <h2>"Where it fails"</h2>
        <p class="concentration">{words.concentration(@verdict)}</p>
      </hgroup>
      <PlatformTable verdict={@verdict}/>
    </section>
  }
  if not @verdict.affected.is_empty() { <Curves verdict={@verdict}/> }
  if not story.entries.is_empty() {
    <section>
      <hgroup>
        <h2>"The record"</h2>
        <p>"Every attempt stays here. A mistake can be struck out, and then counts for nothing."</p>
      </hgroup>
      <Ledger story_id={story.id} lines={@lines} stage={@verdict.stage}/>
    </section>
  }
}

view Heading(story: Story) {
  var adding: Kind? = none

  <header>
    <div>
      <a class="back" href="?"><Icon name={icons.arrow_left}/>"All tests"</a>
      <h1><TestName name={story.name}/></h1>
    </div>
    <div class="row">
      <button class="primary" on.click={@adding = :batch}>
        <Icon name={icons.plus}/>"Log runs"
      </button>
      <button on.click={@adding = :fix}><Icon name={icons.wrench}/>"Record a fix"</button>
      <StoryMenu story={story}/>
    </div>
  </header>
  if @adding is some(kind) {
    <EntryDialog story={story} kind={kind} on.close={@adding = none}/>
  }
}

view Curves(verdict: Verdict) {
  <section>
    <hgroup>
      <h2>
        if verdict.has_standing_fix() {
          "Could it be luck?"
        } else {
          "What the next fix is up against"
        }
      </h2>
      <p>"The chance that a fix which did nothing would get this many clean runs in a row."</p>
    </hgroup>
    <div class="curves">
      for standing in verdict.affected {
        <LuckCurve standing={verdict.toward_fix(standing)} confidence={verdict.confidence}/>
      }
    </div>
  </section>
}

pub view MissingStory() {
  <title>"Not found · Flaky Test Diary"</title>
  <div class="empty">
    <h1>"That test isn't in this diary"</h1>
    <p>"It may have been deleted, or be in a diary that another browser keeps."</p>
    <a class="button" href="?">"All tests"</a>
  </div>
}
