import test_tabs { css, open_tab }
import ../helpers/playing { start_sketching }
import ../helpers/reading { portrait }

with test_tabs

test "the rules open from the first screen, but can't cover the glimpse" {
  tab = open_tab("/")
  tab.click("How to play")
  expect tab.has_text(css("dialog"), "A face has 10 features, each with 7 settings")
  expect tab.has_text(css("dialog"), "If someone else is within 2 steps of that")
  expect tab.has_text(css("dialog"), "switch on \"Didn't see\" to leave it blank")
  tab.press("escape")
  expect tab.count(css("dialog")) == 0
  tab.click("Watch the door")
  expect not tab.is_visible("How to play")
}

test "giving up asks first" {
  tab = start_sketching(level: "legend")
  expect tab.is_visible("Case 7 · Legend")
  tab.click("Pick face 1")
  sketched = portrait(tab)
  tab.click("Give up")
  tab.click("Keep sketching")
  expect portrait(tab) == sketched
  tab.click("Give up")
  tab.click("Let them go")
  expect tab.is_visible("Watch the door")
}
