// The first screen, which shows how all the tests stand.
import icons { Icon }
import widgets/dialog
import ./board { Board }
import ./examples { is_example }
import ./heat_map { HeatMap }
import ./intake_dialog { ReportReader }
import ./name_dialog { NameDialog }
import ./platform_dialog { PlatformDialog }
import ./saved

action remove_examples() {
  skip if running

  detail = "Whatever you logged in them goes too. Tests that you added stay."
  if await dialog.confirm(
    "Remove the example tests?",
    detail: detail,
    accept: "Remove",
    is_destructive: true,
  ) {
    saved.remove(saved.diary.stories.filter(is_example).map(story => story.id))
  }
}

pub view Overview() {
  var is_adding = false
  var is_renaming = false

  <title>"Flaky Test Diary"</title>
  <header>
    <hgroup>
      <h1>"Fixed, or just lucky?"</h1>
      <p>
        "Log each batch of runs, and see how many clean ones a fix needs before you believe it."
      </p>
    </hgroup>
    <div class="row">
      <button class="primary" on.click={@is_adding = true}>
        <Icon name={icons.plus}/>"Add a test"
      </button>
    </div>
  </header>
  if saved.diary.stories.any(is_example) {
    <p class="alert">
      <span>
        "The diary starts with made-up tests. Open one and log a failure to see what happens. "
        <button class="link" on.click={remove_examples()}>"Remove the examples"</button>
      </span>
    </p>
  }
  <ReportReader/>
  if saved.diary.stories.is_empty() {
    <div class="empty sheet">
      <Icon name={icons.notebook_pen}/>
      <h2>"A blank page"</h2>
      <p>
        "Add a test that fails now and then, and log its runs. The clean ones matter as much as the failures."
      </p>
    </div>
  } else {
    <Board/>
    <HeatMap stories={saved.diary.stories} on.rename={@is_renaming = true}/>
  }
  if @is_adding { <NameDialog on.close={@is_adding = false}/> }
  if @is_renaming { <PlatformDialog on.close={@is_renaming = false}/> }
}
