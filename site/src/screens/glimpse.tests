import test_tabs { css, wait }
import ../helpers { digits, drawn, start_case }
import ../rules/party { Party }

with test_tabs

test "the thief stands still for as long as the first screen promised, and is then gone" {
  (level, seconds) = each(("rookie", 6), ("sleuth", 4), ("legend", 2))
  tab = start_case(7, level)
  wait(1500ms)
  expect tab.is_visible("Shh… footsteps. Watch the door!") and tab.count(css(".thief")) == 0
  wait(1100ms)
  still = tab.attribute(css(".thief"), "transform")
  wait(1s * seconds - 300ms)
  expect tab.attribute(css(".thief"), "transform") == still
  wait(900ms)
  expect tab.count(css(".thief")) == 0
}

test "the face at the door is the thief's, with frosting on it" {
  tab = start_case(7, "sleuth")
  wait(3s)
  expect drawn(tab, ".thief") == digits(Party(7, :sleuth).thief_face())
  expect tab.count(css(".thief .frosting")) > 0
}

test "the thief waits while the tab is hidden" {
  tab = start_case(7, "legend")
  wait(1s)
  tab.hide()
  wait(1m)
  tab.show()
  wait(2s)
  expect tab.is_visible("There! Remember that face.")
}
