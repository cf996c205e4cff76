// The form for a batch of runs or a fix, which says what the entry will do before it's saved.
import locale
import page
import text_search
import widgets/combobox
import widgets/dialog
import ./effect
import ./entry_input { Input, Kind }
import ./saved
import ./story { Entry, Story }

pub view EntryDialog(story: Story, kind: Kind, on.close) {
  var id = page.uuid()
  var now = Clock.now()
  var input = Input { author: saved.author }
  var problem = ""
  live preview: Text = effect.of(
    story,
    @input.entry(kind, @id, saved.diary, story, @now),
    saved.diary.confidence,
  ) catch _ {
    ""
  }

  task follow_edits {
    restart on @input

    @problem = ""

    // The preview has to keep up with the clock, since another tab may log an entry meanwhile.
    loop {
      @now = Clock.now()
      await sleep(1s)
    }
  }

  fn save() {
    entry = @input.entry(kind, @id, saved.diary, story, Clock.now()) catch mistake {
      @problem = mistake.message
      Window.focus(mistake.field)
      return
    }

    saved.log(story.id, entry)
    on.close()
  }

  title = if kind == :fix { "Record a fix" } else { "Log a batch of runs" }

  <dialog.AlertDialog aria-label={title} on.close={on.close()}>
    <form on.submit={save()}>
      <h2>{title}</h2>
      match kind {
        :batch => <BatchFields input={edit @input}/>
        :fix => <label>
          "What was changed"
          <input
            id="note"
            autofocus
            placeholder="Seed the random matrix (#4821)"
            value={edit @input.note}
          />
        </label>
      }
      match kind {
        :batch => <WhenBegun input={edit @input} latest_fix={story.latest_fix()}/>
        :fix => <WhenLanded input={edit @input}/>
      }
      <label>
        "Your name (optional)" <input autocomplete="nickname" value={edit @input.author}/>
      </label>
      if not @problem.is_empty() {
        <p class="alert danger" role="alert">{@problem}</p>
      } else {
        <p class="alert preview" role="status">
          if @preview.is_empty() {
            <span class="muted">"Fill this in to see what it changes."</span>
          } else {
            {@preview}
          }
        </p>
      }
      <footer>
        <button type="button" on.click={on.close()}>"Cancel"</button>
        <button class="primary">"Save"</button>
      </footer>
    </form>
  </dialog.AlertDialog>
}

pub view PlatformField(edit platform: Text) {
  live known = saved.diary.platforms().filter(name => text_search.contains(name, @platform))

  <label>
    "Platform"
    <combobox.Combobox
      id="platform"
      aria-label="Platform"
      placeholder="Pick one, or type a new one"
      no_options=""
      text={@platform}
      options={@known}
      on.input={@platform = value}
      on.pick={@platform = value}
    >
      view row(name) { {name} }
    </combobox.Combobox>
  </label>
}

view BatchFields(edit input: Input) {
  <PlatformField platform={edit @input.platform}/>
  <div class="pair">
    <label>
      "Runs" <input id="runs" inputmode="numeric" autocomplete="off" value={edit @input.runs}/>
    </label>
    <label>
      "Failures"
      <input id="failures" inputmode="numeric" autocomplete="off" value={edit @input.failures}/>
    </label>
  </div>
  <label>"Note (optional)" <input value={edit @input.note}/></label>
}

// Neither answer is chosen at first, since a wrong guess would let old runs prove a new fix.
view WhenBegun(edit input: Input, latest_fix: Entry?) {
  <fieldset>
    <legend>"When did these runs begin?"</legend>
    if latest_fix is some(fix) {
      <p class="muted latest-fix">
        "The latest fix, “{fix.note}”, landed on {locale.moment_date(fix.at)} at {locale.moment_time(fix.at)}."
      </p>
    }
    <label>
      <input
        id="when"
        type="radio"
        name="when"
        checked={@input.when == :just_now}
        on.change={@input.when = :just_now}
      />
      "Just now"
    </label>
    <label>
      <input
        type="radio"
        name="when"
        checked={@input.when == :earlier}
        on.change={@input.when = :earlier}
      />
      "At an earlier date and time"
    </label>
    <EarlierTime input={edit @input}/>
  </fieldset>
}

view WhenLanded(edit input: Input) {
  <label>
    <input
      type="checkbox"
      checked={@input.when == :earlier}
      on.change={@input.when = if checked { :earlier } else { :just_now }}
    />
    "It landed earlier, not just now"
  </label>
  <EarlierTime input={edit @input}/>
}

view EarlierTime(edit input: Input) {
  if @input.when == :earlier {
    <input id="at" type="datetime-local" aria-label="Date and time" value={edit @input.at}/>
  }
}
