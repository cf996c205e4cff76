import test_tabs { css, open_tab }
import ./helpers { fixed, ran, story_of }
import ./page_helpers { open_story }

with test_tabs

test "long names and large numbers fit a phone" {
  platform = "manylinux2014_x86_64_with_openblas_and_free_threading"
  entries = [ran(1, platform, 1_000_000, 1), fixed(2), ran(3, platform, 1_000_000)]
  tab = open_story(
    story_of(entries, name: "scipy/sparse/linalg/tests/arpack.py::TestEigsh::converges[float32]")
  )
  tab.resize(360, 800)
  expect tab.texts(css(".verdict h2")) == ["2,472,138 more clean runs to go"]
  expect not tab.overflows_horizontally(css("html"))

  tab.click("All tests")
  expect not tab.overflows_horizontally(css("html"))

  tab.click("How it decides")
  expect not tab.overflows_horizontally(css(".method"))
}

test "a story that's opened from far down the first screen starts at its top" {
  tab = open_tab("/")
  tab.resize(390, 700)
  tab.click(css(".heat-map a", text: "stats.test_kde_resample"))
  expect 0.0 < tab.bounding_box(css("h1")).y < 300.0
}

test "random use doesn't break either screen" {
  set_time_limit(3m)
  open_tab(each("/", "/?test=example-eigsh")).run_random_steps(80)
}

test "the table of platforms fits a tablet" {
  tab = open_tab("/?test=example-eigsh")
  for width in [820, 1024] {
    tab.resize(width, 800)
    expect not tab.overflows_horizontally(css(".platforms"))
  }
}
