// The first screen, which shows how all the tests stand.
import ./board { Board }

pub view Overview() {
  <title>"Flaky Test Diary"</title>
  <header>
    <hgroup>
      <h1>"Fixed, or just lucky?"</h1>
      <p>
        "Log each batch of runs, and see how many clean ones a fix needs before you believe it."
      </p>
    </hgroup>
  </header>
  <Board/>
}
