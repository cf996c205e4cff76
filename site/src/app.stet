import icons { Icon }
import site
import ./odds { Confidence }
import ./overview { Overview }
import ./saved
import ./words

const config = site.Config { base: "./" }

view Page() {
  <div class="shell">
    <header>
      <a class="brand" href="?"><Icon name={icons.notebook_pen}/>"Flaky Test Diary"</a>
      <div class="row end"><ConfidenceChoice/></div>
    </header>
    <main class="flow">
      <Overview/>
    </main>
  </div>
}

view ConfidenceChoice() {
  <select
    aria-label="Standard of proof"
    value={saved.diary.confidence}
    on.change={saved.set_confidence(value)}
  >
    for choice in Confidence.all {
      <option value={choice.name}>"Believe below {words.chance(choice.doubt)} luck"</option>
    }
  </select>
}
