// What can be done to a story as a whole.
import icons { Icon }
import router
import widgets/dialog
import widgets/menus
import widgets/toasts
import ./name_dialog { NameDialog }
import ./summary { summary_of }
import ./saved
import ./story { Story }
import ./verdict { verdict_on }

action copy_summary(story: Story) {
  skip if running

  if await Clipboard.write(summary_of(story, verdict_on(story, saved.diary.confidence))) {
    toasts.show("Copied, ready to paste into an issue.", kind: :success)
  } else {
    toasts.show("This browser wouldn't copy it.", kind: :error)
  }
}

action delete(story: Story) {
  skip if running

  detail = "Its runs and its attempted fixes go with it. This can't be undone."
  if await dialog.confirm(
    "Delete {story.name}?",
    detail: detail,
    accept: "Delete",
    is_destructive: true,
  ) {
    saved.remove([story.id])
    router.replace("?")
  }
}

pub view StoryMenu(story: Story) {
  var is_renaming = false

  <menus.Menu class="icon" aria-label="More">
    view label() { <Icon name={icons.ellipsis}/> }
    <menus.MenuItem on.click={copy_summary(story)}>"Copy a summary"</menus.MenuItem>
    <menus.MenuItem on.click={@is_renaming = true}>"Rename…"</menus.MenuItem>
    <menus.MenuItem class="danger" on.click={delete(story)}>"Delete…"</menus.MenuItem>
  </menus.Menu>
  if @is_renaming {
    <NameDialog renaming={story} on.close={@is_renaming = false}/>
  }
}
