import test_tabs { css, open_tab }

test "the worked example follows the standard that's chosen" with test_tabs {
  tab = open_tab("/")
  tab.click("How it decides")
  expect tab.has_text(css(".example"), "takes 72 clean runs, where 50 in 1,000 takes 60.")
  tab.type("Believe a fix when that chance is", "strict")
  expect tab.has_text(css(".example"), "takes 185 clean runs, where 50 in 1,000 takes 93.")
}
