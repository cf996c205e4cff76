import test_tabs { BrowserTab, css, open_tab }
import ./helpers { fixed, ran, story_of }
import ./page_helpers { add_test, fill_fix, fill_runs, open_story }

with test_tabs

// The stage, the headline, the failure rate, the streak, the chance by luck and the fixes tried.
fn verdict_shown(tab: BrowserTab) -> List<Text> {
  tab.texts(css(".verdict :is(.stamp, h2, .figure)"))
}

test "the example in README.md runs as shown" {
  set_time_limit(2m)
  tab = open_tab("/")
  add_test(tab, "linalg.test_svd")
  expect verdict_shown(tab) == ["Suspect", "No failure on record yet"]

  fill_runs(tab, "Windows", "100", "5")
  tab.click("Save")
  expect verdict_shown(tab) == ["Suspect", "A fix will need 64 clean runs", "5%", "0", "100%", "0"]

  fill_fix(tab, "Seed the random matrix")
  tab.click("Save")
  expect verdict_shown(tab) == ["Fix on trial", "64 more clean runs to go", "5%", "0", "100%", "1"]

  fill_runs(tab, "Windows", "40", "0")
  tab.click("Save")
  expect verdict_shown(tab)
    == ["Fix on trial", "24 more clean runs to go", "5%", "40", "12.9%", "1"]

  fill_runs(tab, "Windows", "24", "0")
  tab.click("Save")
  expect verdict_shown(tab)
    == ["Probably fixed", "This fix deserves to be believed", "5%", "64", "4.9%", "1"]

  tab.click("More")
  tab.click("Copy a summary")
  expect tab.copied() == """
    `linalg.test_svd`: **Probably fixed**

    This fix deserves to be believed. On every platform where it failed, an unfixed test would get a streak this long less than 5% of the time. One failure would reopen the story.

    - Windows: 5 of 100 failed. The clean streak is 64 (4.9% by luck).

    1. Seed the random matrix: Probably worked.
    """
}

test "long names and large numbers fit a phone" {
  platform = "manylinux2014_x86_64_with_openblas_and_free_threading"
  entries = [ran(1, platform, 1_000_000, 1), fixed(2), ran(3, platform, 1_000_000)]
  tab = open_story(
    story_of(entries, name: "scipy/sparse/linalg/tests/arpack.py::TestEigsh::converges[float32]")
  )
  tab.resize(360, 800)
  expect tab.texts(css(".verdict h2")) == ["2,472,138 more clean runs to go"]
  expect not tab.overflows_horizontally(css("html"))

  tab.click("All tests")
  expect not tab.overflows_horizontally(css("html"))

  tab.click("How it decides")
  expect not tab.overflows_horizontally(css(".method"))
}

test "a story that's opened from far down the first screen starts at its top" {
  tab = open_tab("/")
  tab.resize(390, 700)
  tab.click(css(".heat-map a", text: "stats.test_kde_resample"))
  expect 0.0 < tab.bounding_box(css("h1")).y < 300.0
}

test "random use doesn't break either screen" {
  set_time_limit(3m)
  open_tab(each("/", "/?test=example-eigsh")).run_random_steps(80)
}

test "the table of platforms fits a tablet" {
  tab = open_tab("/?test=example-eigsh")
  for width in [820, 1024] {
    tab.resize(width, 800)
    expect not tab.overflows_horizontally(css(".platforms"))
  }
}
