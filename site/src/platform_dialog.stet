// Asks for a platform and its new name, and says what that will do before it's saved.
import fields
import unicode
import extra/data_table { column }
import widgets/dialog
import ./parts { TestName }
import ./platform_preview { Change }
import ./saved
import ./story { Name }
import ./verdict { Verdict }
import ./words

pub view PlatformDialog(on.close) {
  var picked = ""
  var typed = ""
  var problem = ""
  live known = saved.diary.platforms().sorted_by(name => name.lower_ascii())
  live from = @known.first_where(name => name == @picked)
  live wanted = Name.of(unicode.trim(@typed))
  live namesake: Name? = match (@from, @wanted) {
    (some(from), some(wanted)) => saved.diary.namesake(from, wanted)
    else => none
  }

  // Another tab may rename the one that was picked.
  task drop_stale_pick {
    restart on @from

    if @from is none { @picked = "" }
  }

  fn refuse(field: Str, message: Str) {
    @problem = message
    Window.focus(field)
  }

  fn save() {
    old_name = @from else return refuse("old-name", "Pick the platform to rename.")
    new_name = @wanted else return refuse("new-name", "Give the platform's new name.")
    saved.rename_platform(old_name, new_name) catch refusal {
      return refuse("old-name", refusal.message)
    }

    on.close()
  }

  <dialog.AlertDialog class="renaming" aria-label="Rename a platform" on.close={on.close()}>
    // Enter doesn't make two platforms one, since a quick typist wouldn't have seen the warning.
    <form on.submit={if @namesake is none { save() } else { Window.focus("save-name") }}>
      <h2>"Rename a platform"</h2>
      <div class="pair">
        <label>
          "Platform"
          <select
            id="old-name"
            aria-label="Platform"
            autofocus
            value={edit @picked}
            on.change={@problem = ""}
          >
            <option value="">"Pick one"</option>
            for name in @known { <option value={name}>{name}</option> }
          </select>
        </label>
        <label>
          "New name"
          <input
            id="new-name"
            autocomplete="off"
            autocapitalize="off"
            spellcheck="false"
            value={edit @typed}
            on.input={@problem = ""}
          />
        </label>
      </div>
      if not @problem.is_empty() { <p class="alert danger" role="alert">{@problem}</p> }
      <div role="status">
        if (@from, @namesake) is (some(from), some(other)) {
          <p class="alert warning">
            "Two platforms will become one: “{from}” and “{other}” will both be “{other}”. This can't be undone."
          </p>
        } else {
          <p class="muted">
            "It's renamed in every test. Runs that arrive later under the old name are a platform of their own."
          </p>
        }
      </div>
      if (@from, @wanted) is (some(from), some(wanted)) { <Changes from={from} wanted={wanted}/> }
      <footer>
        <button type="button" on.click={on.close()}>"Cancel"</button>
        <button id="save-name" type="button" class="primary" on.click={save()}>"Save"</button>
      </footer>
    </form>
  </dialog.AlertDialog>
}

data Outlook { stage: Text, runs: Text }
Outlook is fields.Fields

data Row { id: Text, name: Text, before: Outlook, after: Outlook }
Row is fields.Fields

fn row_for(change: Change) -> Row {
  Row {
    id: change.id,
    name: change.name,
    before: outlook(change.before),
    after: outlook(change.after),
  }
}

fn outlook(verdict: Verdict) -> Outlook {
  Outlook { stage: verdict.stage.label, runs: words.runs_needed(verdict) }
}

view Changes(from: Str, wanted: Name) {
  live rows = platform_preview.changes(saved.diary, from, wanted).map(row_for)
  live columns = [
    column("name", "Test", sortable: false),
    column("before.stage", "Before", sortable: false),
    column("after.stage", "After", sortable: false),
  ]
  live table = data_table.table(@rows, row => row.id, @columns, is_paged: false)

  <section class="changes">
    <h3>"Tests that will change"</h3>
    if @rows.is_empty() {
      <p>"No test's stage or runs needed will change."</p>
    } else {
      <data_table.Table table={@table} label="Tests that will change">
        view cell(row, field) {
          match field {
            "name" => <span class="whole"><TestName name={row.name}/></span>
            "before.stage" => <OutlookCell outlook={row.before}/>
            else => <OutlookCell outlook={row.after}/>
          }
        }
      </data_table.Table>
    }
  </section>
}

view OutlookCell(outlook: Outlook) {
  <strong>{outlook.stage}</strong><small>" {outlook.runs}"</small>
}
