// Explains the rules and the arithmetic, and sets how strict the diary is.
import widgets/dialog
import ./odds { Confidence, Tally, runs_needed }
import ./saved
import ./words

pub view MethodDialog(on.close) {
  confidence = saved.diary.confidence

  <dialog.Sheet side={:right} aria-label="How it decides" on.close={on.close()}>
    <div class="stack method">
      <div class="row">
        <h2>"How it decides"</h2>
        <button class="end" on.click={on.close()}>"Done"</button>
      </div>
      <p>
        "A flaky test passes most of the time, so a few clean runs prove little. The diary asks how often a fix that did nothing would get the same streak."
      </p>
      <label>
        "Believe a fix when that chance is"
        <select
          aria-label="Believe a fix when that chance is"
          value={confidence}
          on.change={saved.set_confidence(value)}
        >
          for choice in Confidence.all {
            <option value={choice.name}>"below {words.chance(choice.doubt)}"</option>
          }
        </select>
      </label>
      <h3>"What counts"</h3>
      <ul>
        <li>
          "Runs made before a fix never count toward proving it, however late they're logged."
        </li>
        <li>
          "Passes on a platform where the test never failed are no evidence. Each platform where it did fail needs its own streak."
        </li>
        <li>
          "One new failure resets the streak to zero, and it then takes a new fix to close the story. Every attempt stays on record."
        </li>
      </ul>
      <Arithmetic confidence={confidence}/>
    </div>
  </dialog.Sheet>
}

view Arithmetic(confidence: Confidence) {
  vague = runs_needed(Tally { failures: 1, passes: 19 }, confidence)
  well_known = runs_needed(Tally { failures: 50, passes: 950 }, confidence)

  <h3>"The arithmetic"</h3>
  <p>
    "After p passes in n runs, the next run passes with a chance of (p + 1) / (n + 2). That's Laplace's rule. Multiplied along the streak, it gives the chance by luck."
  </p>
  <p class="example">
    "It allows for the rate being an estimate, so 1 failure in 20 takes {vague} clean runs, where 50 in 1,000 takes {well_known}."
  </p>
  <p>
    "A fix that failed may have made the failure rarer. So the streak has to beat both the overall rate and the rate since that fix."
  </p>
  <p>
    "Runs are taken to be independent. If a failure depends on the machine's load or the time of day, spread your runs out."
  </p>
}
