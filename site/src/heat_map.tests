import test_tabs { css }
import ./helpers { ran, story_of }
import ./page_helpers { open_diary, story_on_trial }

with test_tabs

test "each rate is under its own platform, and a higher one is darker" {
  other = story_of([ran(1, "Windows", 8, 2), ran(2, "Linux", 1000, 1)], id: "fft", name: "test_fft")
  tab = open_diary([story_on_trial(), other])
  expect tab.texts(css(".heat-map thead th")) == ["Test", "Linux", "macOS", "Windows"]
  expect tab.texts(css(".heat-map :is(a, .heat)")) == [
    "test_fft", "0.10% 1 of 1,000", "Not run", "25% 2 of 8",
    "test_solve", "5% 5 of 100", "0% 0 of 500", "5% 1 of 20",
  ]
  expect tab.texts(css(".level-1 strong")) == ["0.10%"]
    and tab.texts(css(".level-4 strong")) == ["25%"]
}

test "there's no map until there are runs" {
  expect open_diary([story_of([])]).count(css(".heat-map")) == 0
}
