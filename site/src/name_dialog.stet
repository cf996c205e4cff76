// Asks for the name of a new test, or a new name for an old one.
import router
import unicode
import widgets/dialog
import ./saved
import ./story { Name, Story }

pub view NameDialog(renaming: read Story? = none, on.close) {
  var typed: Text = renaming?.name else ""
  var problem = ""

  fn save() {
    name = Name.of(unicode.trim(@typed)) else {
      @problem = "Give the test's name."
      return
    }

    if renaming is some(story) {
      saved.rename(story.id, name)
    } else {
      router.push("?test={saved.begin_story(name)}")
    }

    on.close()
  }

  title = if renaming is none { "Add a flaky test" } else { "Rename this test" }

  <dialog.AlertDialog aria-label={title} on.close={on.close()}>
    <form on.submit={save() catch refusal { @problem = refusal.message }}>
      <h2>{title}</h2>
      <label>
        "Test name"
        <input
          class="test-name"
          autofocus
          autocapitalize="off"
          spellcheck="false"
          placeholder="linalg.test_svd_converges"
          value={edit @typed}
          on.input={@problem = ""}
        />
      </label>
      if not @problem.is_empty() { <p class="alert danger" role="alert">{@problem}</p> }
      <footer>
        <button type="button" on.click={on.close()}>"Cancel"</button>
        <button class="primary">"Save"</button>
      </footer>
    </form>
  </dialog.AlertDialog>
}
