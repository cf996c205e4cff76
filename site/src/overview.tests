import test_tabs { css, open_tab }
import ./page_helpers { add_test, open_diary, story_on_trial }

with test_tabs

test "a new test opens as a suspect, and outlasts the examples" {
  tab = open_tab("/")
  add_test(tab, "  test_qr ")
  expect tab.texts(css("h1")) == ["test_qr"] and tab.is_visible("No failure on record yet")

  tab.click("All tests")
  tab.click("Remove the examples")
  tab.click("Remove")
  tab.reload()
  expect tab.texts(css(".stage-suspect h3")) == ["test_qr"] and tab.count(css(".board h3")) == 1
  expect not tab.is_visible("Remove the examples")
}

test "a name that's blank or taken is refused" {
  tab = open_diary([story_on_trial()])
  add_test(tab, " ")
  expect tab.is_visible("Give the test's name.")

  tab.type("Test name", "test_solve")
  tab.click("Save")
  expect tab.is_visible("The diary already has a test by that name.")

  tab.click("Cancel")
  expect tab.count(css(".board h3")) == 1
}
