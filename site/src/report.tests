import test_tabs
import ./page_helpers { open_story, story_on_trial }

test "the summary that's copied has the page's own figures" with test_tabs {
  tab = open_story(story_on_trial())
  tab.click("More")
  tab.click("Copy a summary")
  expect tab.copied() == """
    `test_solve`: **Fix on trial**

    52 more clean runs to go. It still needs 52 runs on Windows, with no failure, to bring the chance of luck from 25.6% to below 5%.

    - Linux: 5 of 100 failed. The clean streak is 70 (3.9% by luck).
    - Windows: 1 of 20 failed. The clean streak is 20 (25.6% by luck).
    - macOS: 0 of 500 failed, so passes here are no evidence.

    1. Fix at 4: On trial.
    """
}
