import browser
import icons { Icon }
import router
import site
import widgets/dialog
import widgets/toasts
import widgets/tooltips
import ./diary { Diary }
import ./diary_file
import ./effect
import ./entry_input { Input }
import ./intake_dialog
import ./ledger
import ./method { MethodDialog }
import ./overview { Overview }
import ./platform_dialog
import ./saved
import ./share_dialog { ShareDialog }
import ./story { Story }
import ./story_screen { MissingStory, StoryScreen }
import ./verdict

const config = site.Config { base: "./" }

// No story is deleted unless someone has said yes.
claim before saved.remove(_) { dialog.confirm returned true }
claim never uses Diary.remove except [saved.remove]

// Only its own button strikes an entry out.
claim never uses Story.set_struck except [ledger.StrikeButton]

// Nothing gets into the diary without passing the form's checks, or a file's.
claim before saved.log(_, entry) { Input.entry returned entry }
claim before saved.merge(theirs) { diary_file.read_diary returned theirs }

// No screen judges a test by its whole record, in which a report may be twice.
claim never uses verdict.judge except [verdict.verdict_on, effect.of]

// A report is taken in only from the dialog that previews it.
claim never uses saved.take_in except [intake_dialog.IntakeDialog]

// Nor is a platform renamed from anywhere else.
claim never uses saved.rename_platform except [platform_dialog.PlatformDialog]

view Page() {
  <div class="shell">
    <header>
      <a class="brand" href="?"><Icon name={icons.notebook_pen}/>"Flaky Test Diary"</a>
      <Tools/>
    </header>
    <main class="flow">
      <StorageTrouble/>
      <Screen/>
    </main>
    <dialog.ConfirmDialog/>
    <toasts.ToastList/>
    <tooltips.Tooltips/>
  </div>
}

view StorageTrouble() {
  task ask_before_leaving {
    run while saved.is_unsaved

    // The router's own question would come at every link too, though those lose nothing.
    window.on_beforeunload(event => event.prevent_default())
    await until not saved.is_unsaved
  }

  if saved.is_unreadable {
    <div class="alert danger row" role="alert">
      <p>
        "The diary in this browser couldn't be read, so these are the examples. Download it before you save anything, so that someone can mend it and merge it back. After a save, the old text is only kept aside in the browser's storage."
      </p>
      <button on.click={download_unreadable()}>
        <Icon name={icons.download}/>"Download the unreadable diary"
      </button>
    </div>
  }
  if saved.is_unsaved {
    <p class="alert danger" role="alert">
      "Your latest changes aren't saved, and will be lost when this tab closes. To keep them, choose Share and download the diary."
    </p>
  }
}

// The screen is named in the query and not the path, so that any host of plain files will do.
view Screen() {
  if router.query("test") is some(id) {
    if saved.diary.find(id) is some(story) {
      <StoryScreen key={id} story={story}/>
    } else {
      <MissingStory/>
    }
  } else {
    <Overview/>
  }
}

view Tools() {
  var is_explaining = false
  var is_sharing = false

  <div class="row end">
    <button class="ghost" aria-label="How it decides" on.click={@is_explaining = true}>
      <Icon name={icons.scale}/><span class="wide-only">"How it decides"</span>
    </button>
    <button class="ghost" aria-label="Share" on.click={@is_sharing = true}>
      <Icon name={icons.share_2}/><span class="wide-only">"Share"</span>
    </button>
  </div>
  if @is_explaining { <MethodDialog on.close={@is_explaining = false}/> }
  if @is_sharing { <ShareDialog on.close={@is_sharing = false}/> }
}

fn download_unreadable() {
  text = saved.stored_text() else return
  Files.download(File([text], "flaky-test-diary-unreadable.json"))
}
