import test_tabs { css }
import ./page_helpers { open_story, story_on_trial }

with test_tabs

test "a test that's renamed keeps its story" {
  tab = open_story(story_on_trial())
  tab.click("More")
  tab.click("Rename…")
  expect tab.value("Test name") == "test_solve"
  tab.type("Test name", "test_lstsq")
  tab.click("Save")
  expect tab.texts(css("h1, .verdict h2")) == ["test_lstsq", "52 more clean runs to go"]
}

test "a test is deleted only after a yes" {
  tab = open_story(story_on_trial())
  for answer in ["Cancel", "Delete"] {
    expect tab.texts(css("h1")) == ["test_solve"]
    tab.click("More")
    tab.click("Delete…")
    tab.click(answer)
  }

  expect tab.is_visible("A blank page")
}
