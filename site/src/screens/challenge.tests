import test_tabs { css, open_tab, wait }
import ../helpers/playing { ending_for, hand_in_and_skip }
import ../helpers/reading { drawn }

with test_tabs

test "a friend who follows the link sees the same thief" {
  tab = open_tab("/")
  tab.set_frame_rate(10)
  tab.click(css("strong", text: "Legend"))
  tab.click("Watch the door")
  wait(3s)
  thief = drawn(tab, ".thief")
  wait(5s)
  hand_in_and_skip(tab)
  tab.click("Challenge a friend")
  expect tab.is_visible("Link copied. Your friend will see the same thief.")

  link = tab.copied() else panic("a link was copied")
  expect tab.value(css(".shared input")) == link
  query = link.cut('?').1 else panic("the link has a query")
  friend = open_tab("/?{query}", browser: "friend")
  friend.click("Watch the door")
  wait(3s)
  expect drawn(friend, ".thief") == thief
}

test "the message about the link doesn't cover the next thief" {
  set_time_limit(120s)
  tab = ending_for("3333333333")
  tab.resize(667, 320)
  for _ in 0..2 { tab.click("Challenge a friend") }
  tab.click("Next case")
  wait(2500ms)
  (head, scene) = (tab.bounding_box(css(".thief .head")), tab.bounding_box(css(".scene")))
  (x, y) = (head.x + head.width * 0.75 - scene.x, head.y + head.height * 0.75 - scene.y)

  // Pointing fails if something else is in front.
  expect tab.point_at(css(".scene"), x, y) succeeds
}

type RefusingCopier {}

RefusingCopier is Copier {
  fn write(self, text: Str) -> Copier.write { :refused }
}

test "a link that can't be copied is shown, next in line for the keyboard"
    with Copier = RefusingCopier {} {
  tab = ending_for("3333333333")
  tab.press_in("Challenge a friend", "enter")
  expect tab.texts(css(".shared")) == ["The link couldn't be copied for you, so here it is."]
  tab.press("tab")
  expect tab.value(css(":focus")).ends_with("/?case=7&level=rookie")
}
