import test_tabs { BrowserTab, css, open_tab, wait }
import ./helpers { hand_in, start_sketching }

test "the first screen sets the scene" with test_tabs {
  expect open_tab("/").texts(css("h1")) == ["Sketch the Cake Thief"]
}

test "every screen fits a small phone" with test_tabs {
  set_time_limit(120s)
  tab = open_tab("/?case=7&level=legend")
  tab.set_frame_rate(10)
  tab.resize(320, 640)
  expect fits(tab)
  tab.click("Watch the door")
  expect fits(tab)
  wait(6s)
  expect fits(tab)
  for _ in 0..6 { tab.click("Pick face 1") }
  expect fits(tab)
  tab.click("Show Dot")
  tab.click("Skip to the answer")
  tab.click("Challenge a friend")
  expect fits(tab)
  tab.click("Back to the kitchen")
  expect fits(tab)
}

fn fits(tab: BrowserTab) -> Bool { not tab.overflows_horizontally(css("html")) }

test "pressing things at random breaks nothing" with test_tabs {
  set_time_limit(120s)
  tab = start_sketching()
  for _ in 0..each(0, 6) { tab.click("Pick face 1") }
  tab.run_random_steps(60)
}

test "a reload asks before it throws the drafts away" with test_tabs {
  tab = start_sketching()
  tab.click("Pick face 1")
  tab.reload()
  expect tab.browser_messages() == ["Leave site?"]
}

type Place = first_screen | door | bare_desk | sliders | gave_up | verdict | reports | casebook

// Plays a case as far as one place.
fn reach(place: Place) -> BrowserTab {
  tab = open_tab("/?case=7&level=legend")
  tab.set_frame_rate(10)
  if place == :first_screen { return tab }
  tab.click("Watch the door")
  wait(3s)
  if place == :door { return tab }
  wait(3s)
  if place == :bare_desk { return tab }
  for _ in 0..6 { tab.press("1") }
  if place == :sliders { return tab }
  if place == :gave_up {
    for button in ["Give up", "Let them go"] { tab.click(button) }
    return tab
  }

  hand_in(tab)
  if place == :verdict { return tab }
  tab.click("Skip to the answer")
  if place == :casebook { tab.click("Back to the kitchen") }
  tab
}

// At the door, a question would stop the clock with the thief in view.
test "reloading or leaving asks first while sketching, and at no other time" with test_tabs {
  place = each(Place.all)
  tab = reach(place)
  if each(true, false) { tab.reload() } else { tab.visit("/?case=8&level=rookie") }
  expect tab.browser_messages().size == if place is :bare_desk | :sliders { 1 } else { 0 }
}
