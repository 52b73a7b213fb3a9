// Clicks and touches that land on a slider without being meant for it.
import test_tabs { BrowserTab, css, wait }
import ../helpers {
  Hand, double_press_at, expect_last_draft, middle_of, offers, press_at, start_on_screen, track_at,
}

with test_tabs

fn reach_last_round(hand: Hand, width: Int) -> BrowserTab {
  tab = start_on_screen(hand, width)
  for _ in 0..5 {
    tab.click("Mine is closer")
    wait(1s)
  }

  tab
}

test "a double tap answers the last round, and isn't fiddling" {
  set_time_limit(120s)
  tab = reach_last_round(:finger, 390)
  double_press_at(tab, :finger, middle_of(tab, "Mine is closer"), gap: each(80ms, 150ms, 250ms))
  expect tab.count(css(".slider")) == 10
  expect_last_draft(tab, "3333333333", 7)
  wait(1s)
  for button in ["Show Dot", "Skip to the answer"] { tab.click(button) }
  expect tab.texts(css(".journey h2")) == ["No fiddling in this portrait"]
}

test "a second after that double tap, a tap moves the slider" {
  set_time_limit(120s)
  tab = reach_last_round(:finger, 390)
  double_press_at(tab, :finger, middle_of(tab, "Mine is closer"))
  wait(1s)
  press_at(tab, :finger, track_at(tab, "Face shape", 6))
  expect_last_draft(tab, "3336333333", 8)
}

test "a double click on any face of the last round gives exactly that face" {
  set_time_limit(120s)
  tab = reach_last_round(:mouse, 1280)
  place = each(0..6)
  face = offers(tab)[place]
  double_press_at(tab, :mouse, middle_of(tab, "Pick face {place + 1}"))
  expect_last_draft(tab, face, 7)
}
