// One test's verdict, and all the evidence for it.
import icons { Icon }
import ./chapters
import ./ledger { Ledger }
import ./parts { TestName }
import ./platform_table { PlatformTable }
import ./saved
import ./story { Story }
import ./story_menu { StoryMenu }
import ./verdict { judge }
import ./verdict_panel { VerdictPanel }
import ./words

pub view StoryScreen(story: Story) {
  live verdict = judge(story.entries, saved.diary.confidence)
  live lines = chapters.lines(story, @verdict)

  <title>"{story.name} · Flaky Test Diary"</title>
  <header>
    <div>
      <a class="back" href="?"><Icon name={icons.arrow_left}/>"All tests"</a>
      <h1><TestName name={story.name}/></h1>
    </div>
    <div class="row">
      <StoryMenu story={story}/>
    </div>
  </header>
  <VerdictPanel story={story} verdict={@verdict}/>
  if not @verdict.platforms().is_empty() {
    <section>
      <hgroup>
        <h2>"Where it fails"</h2>
        <p class="concentration">{words.concentration(@verdict)}</p>
      </hgroup>
      <PlatformTable verdict={@verdict}/>
    </section>
  }
  if not story.entries.is_empty() {
    <section>
      <hgroup>
        <h2>"The record"</h2>
        <p>"Every attempt stays here. A mistake can be struck out, and then counts for nothing."</p>
      </hgroup>
      <Ledger story_id={story.id} lines={@lines} stage={@verdict.stage}/>
    </section>
  }
}

pub view MissingStory() {
  <title>"Not found · Flaky Test Diary"</title>
  <div class="empty">
    <h1>"That test isn't in this diary"</h1>
    <p>"It may have been deleted, or be in a diary that another browser keeps."</p>
    <a class="button" href="?">"All tests"</a>
  </div>
}
