// The chart as it's laid out and pressed. journey.tests reads back its figures.
import test_tabs { BrowserTab, css, wait }
import ../helpers { Hand, draw, hand_in, middle_of, press_at, slide, start_on_screen }

with test_tabs

fn show_chart(tab: BrowserTab) {
  hand_in(tab)
  tab.click("Skip to the answer")
  wait(2s)
  tab.scroll_by(css("html"), 0.0, tab.bounding_box(css(".chart")).y - 100.0)
}

// Draws the thief, as draft 16, and then spoils the freckles.
fn sketch_17_drafts(hand: Hand, width: Int) -> BrowserTab {
  tab = start_on_screen(hand, width)
  for _ in 0..6 { tab.press("m") }
  draw(tab, "2001653121")
  slide(tab, "Freckles", 3)
  tab
}

fn caption(tab: BrowserTab) -> List<Text> { tab.texts(css(".draft figcaption > *")) }

test "the middle of each dot shows its own draft" {
  set_time_limit(120s)
  hand = each(Hand.all)
  tab = sketch_17_drafts(hand, each(320, 390))
  show_chart(tab)
  expect tab.count(css(".plot .dot")) == 17
  for i, steps in [19, 19, 19, 19, 19, 19, 19, 18, 15, 12, 10, 7, 5, 3, 2, 0, 2] {
    press_at(tab, hand, middle_of(tab, "Draft {i + 1}"))
    expect caption(tab)[0] == "Draft {i + 1}: {steps} steps off"
    if i + 1 == 7 { expect caption(tab)[1] == "Dot would have accused nobody." }
    if i + 1 == 14 { expect caption(tab)[1] == "Dot would have accused Dev." }
  }
}
