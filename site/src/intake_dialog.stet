// Takes CI's reports on the first screen, and says what they'll do before they're saved.
import fields
import icons { Icon }
import locale
import page
import unicode
import uploads
import extra/data_table { column }
import widgets/dialog
import ./entry_dialog { PlatformField }
import ./entry_input { Problem }
import ./intake { Source }
import ./intake_preview { Gain, Stranger }
import ./junit { BadReport, Report, read_report }
import ./parts { TestName }
import ./saved
import ./story { Name }
import ./words { count }

pub view ReportReader() {
  var files = List<File>()

  <Chooser label="Read reports" on.files={@files = value}>
    "Drop CI's JUnit XML reports here, to log every run of your tests."
  </Chooser>
  if not @files.is_empty() { <IntakeDialog files={@files} on.close={@files = []}/> }
}

view Chooser(label: Str, children: view(), on.files: List<File>) {
  <uploads.DropZone class="chooser" on.files={on.files(value)}>
    <p class="muted">children()</p>
    <uploads.FileButton accept=".xml" on.files={on.files(value)}>
      <Icon name={icons.file_up}/>{label}
    </uploads.FileButton>
  </uploads.DropZone>
}

view IntakeDialog(files: List<File>, on.close) {
  var reports = List<Report>()
  var refusals = List<Text>()
  var typed_platform = ""
  var author: Text = saved.author
  var wanted = Map<Name, Text>()
  var has_tried_to_save = false
  live platform = Name.of(unicode.trim(@typed_platform))

  task read_first_files { read_files(files) }

  action read_files(chosen: List<File>) {
    queue if running

    // The preview is worked out once for them all, and not again after each file.
    var accepted = List<Report>()
    for file in chosen {
      accepted.push(await read_file(file) catch bad {
        @refusals.push("{Files.name(file)} {bad.message}")
        continue
      })
    }

    @reports.append(accepted)
  }

  fn save() {
    @has_tried_to_save = true
    known = @platform else {
      Window.focus(Problem.no_platform.field)
      return
    }

    saved.take_in(@reports, Source { platform: known, author: unicode.trim(@author) }, @wanted)
    on.close()
  }

  <dialog.AlertDialog class="intake" aria-label="Read test reports" on.close={on.close()}>
    // Enter in a field saves nothing, since the preview isn't complete until there's a platform.
    <form>
      <h2>"Read test reports"</h2>
      <div class="pair">
        <PlatformField platform={edit @typed_platform}/>
        <label>"Your name (optional)" <input autocomplete="nickname" value={edit @author}/></label>
      </div>
      if @has_tried_to_save and @platform is none {
        <p class="alert danger" role="alert">{Problem.no_platform.message}</p>
      }
      <Chooser label="Choose more" on.files={read_files(value)}>
        <span role="status">
          if read_files.running { "Reading…" } else { {what_was_read(@reports)} }
        </span>
      </Chooser>
      <Remarks kind="refused" title="Refused, so nothing is taken from them" lines={@refusals}/>
      if not @reports.is_empty() {
        <Preview reports={@reports} platform={@platform} wanted={edit @wanted}/>
      }
      <footer>
        <button type="button" on.click={on.close()}>"Cancel"</button>
        <button
          type="button"
          class="primary"
          disabled={read_files.running or @reports.is_empty()}
          on.click={save()}
        >
          "Save"
        </button>
      </footer>
    </form>
  </dialog.AlertDialog>
}

fn read_file(file: File) -> Report {
  text = await Files.read_text(file) else fail BadReport.not_text
  read_report(Files.name(file), text, Clock.now())
}

fn what_was_read(reports: [Report]) -> Text {
  starts = reports.map(report => report.began)
  (some(first), some(last)) = (starts.min(), starts.max()) else return "There's no report to save."
  until = if first == last { "" } else { " to {locale.date_time(last)}" }
  "{count(Set.of(reports.map(it => it.digest)).size, "report")}, from {locale.date_time(first)}{until}."
}

view Preview(reports: [Report], platform: Name?, edit wanted: Map<Name, Text>) {
  live gains = intake_preview.gains(saved.diary, reports, platform, @wanted)
  live strangers = intake_preview.strangers(saved.diary.stories, reports)
  live never_run = intake_preview.never_run(saved.diary.stories, reports)
  live repeats = intake_preview.repeats(saved.diary.stories, reports, platform else "")
  live zoneless: List<Text> =
    reports.filter_map(it => if it.is_utc_assumed { it.file_name } else { none })

  if not @zoneless.is_empty() {
    <p class="alert zoneless">"A time with no zone was taken as UTC in {words.list(@zoneless)}."</p>
  }
  <section class="gains">
    <h3>"Tests that gain runs"</h3>
    if @gains.is_empty() { <p>"No test gains any runs."</p> } else { <Gains gains={@gains}/> }
  </section>
  if not @strangers.is_empty() {
    <Strangers strangers={@strangers} wanted={edit @wanted}/>
  }
  <Remarks
    kind="never-run"
    title="Your tests that these reports never ran"
    lines={@never_run.map(it => Text(it))}
  />
  <Remarks kind="repeats" title="Read before" lines={@repeats}/>
}

data Row { name: Text, runs: Int, failures: Int, before: Text, after: Text, is_relapse: Bool }
Row is fields.Fields

fn row_for(gain: Gain) -> Row {
  Row {
    name: gain.name,
    runs: gain.runs,
    failures: gain.failures,
    before: gain.before?.label else "New",
    after: gain.after?.label else "Needs a platform",
    is_relapse: gain.is_relapse(),
  }
}

view Gains(gains: [Gain]) {
  // The order is fixed, so that relapses stay first.
  live columns = [
    column("name", "Test", sortable: false),
    column("runs", "Runs", sortable: false, width: 72),
    column("failures", "Failures", sortable: false, width: 88),
    column("before", "Before", sortable: false, width: 136),
    column("after", "After", sortable: false, width: 144),
  ]
  live table = data_table.table(gains.map(row_for), row => row.name, @columns, is_paged: false)

  <data_table.Table table={@table} label="Tests that gain runs">
    view cell(row, field) {
      match field {
        "name" => <TestName name={row.name}/>
        "after" if row.is_relapse => <strong class="danger">{row.after}</strong>
        else => "{@table.cell_text(row, field)}"
      }
    }
  </data_table.Table>
}

view Strangers(strangers: [Stranger], edit wanted: Map<Name, Text>) {
  fn set_wanted(name: Name, is_wanted: Bool) {
    if is_wanted { @wanted[name] = page.uuid() } else { _ = @wanted.swap_remove(name) }
  }

  <section class="strangers">
    <h3>"Failed, but not in the diary"</h3>
    <p class="muted">"Tick a test to add it, with all its runs from these reports."</p>
    // On a night when the build breaks, every test in the library may be here.
    <ul>
      for stranger in strangers row_height 32 {
        <li>
          <label>
            <input
              type="checkbox"
              aria-label="Add {stranger.name}"
              checked={@wanted.has(stranger.name)}
              on.change={set_wanted(stranger.name, checked)}
            />
            <span>
              <TestName name={stranger.name}/>
              <small class="muted">" {words.fraction(stranger.tally)} failed"</small>
            </span>
          </label>
        </li>
      }
    </ul>
  </section>
}

view Remarks(kind: Literal, title: Str, lines: [Text]) {
  if lines.is_empty() { return }
  <section class={kind}>
    <h3>{title}</h3>
    <ul>
      for i, line in lines key i { <li>{line}</li> }
    </ul>
  </section>
}
