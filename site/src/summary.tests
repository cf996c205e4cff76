import test_tabs
import ./helpers { fixed, ran, story_of }
import ./page_helpers { open_story, story_on_trial }
import ./verdict { judge }

test "the summary that's copied has the page's own figures" with test_tabs {
  tab = open_story(story_on_trial())
  tab.click("More")
  tab.click("Copy a summary")
  expect tab.copied() == """
    `test_solve`: **Fix on trial**

    52 more clean runs to go. It still needs 52 runs on Windows, with no failure, to bring the chance of luck from 25.6% to below 5%.

    - Linux: 5 of 100 failed. The clean streak is 70 (3.9% by luck).
    - Windows: 1 of 20 failed. The clean streak is 20 (25.6% by luck).
    - macOS: 0 of 500 failed, so passes here are no evidence.

    1. Fix at 4: On trial.
    """
}

test "the summary lists every attempt, and credits only the last" {
  story = story_of([
    ran(1, "Linux", 9, 3), fixed(2), ran(3, "Linux", 12), ran(4, "Linux", 9, 1), fixed(5), fixed(6),
    ran(7, "Linux", 900),
  ])
  expect attempt_lines(story, judge(story.entries, :usual)) == [
    "1. Fix at 2: Failed after 12 clean runs.",
    "2. Fix at 5: Followed by another fix, with no failure between.",
    "3. Fix at 6: Probably worked.",
  ]
}
