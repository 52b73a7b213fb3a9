import test_tabs { BoundingBox, BrowserTab, css, open_blank_tab, open_tab, role, wait }
import ./helpers/playing { draw, hand_in, hand_in_and_skip, slide, start_sketching }
import ./helpers/reading { portrait }

// These seven blanks have the longest names.
const longest_list = "????0?1?5?"

test "the first screen sets the scene" with test_tabs {
  expect open_tab("/").texts(css("h1")) == ["Sketch the Cake Thief"]
}

test "README.md's example plays as shown, even over a casebook that can't be read" with test_tabs {
  tab = open_blank_tab()
  if each(false, true) { tab.store(:local, "casebook", "cake") }
  tab.visit("/?case=7&level=rookie")
  expect tab.count(role(:alert)) == 0
  tab.set_frame_rate(10)
  tab.click("Watch the door")
  wait(10s)
  tab.click("Adjust features")
  slide(tab, "Hair length", 2)
  slide(tab, "Hair color", 0)
  expect portrait(tab) == "2033333333"
  for button in ["Show Dot", "Show her", "Skip to the answer"] { tab.click(button) }
  expect tab.texts(css("h1")) == ["Caught! Dev took the cake."]
  expect tab.is_visible("Dev was 4 steps closer to your portrait than anyone else. Elementary!")
  expect tab.texts(css(".lineup small")) == [19, 23, 23, 15, 23, 21].map(steps => "{steps} steps")
  expect not tab.screen().lower_ascii().contains("casebook")
  tab.reload()
  expect tab.texts(css(".gallery h2 small")) == ["1 caught in 1 case"]
}

test "every screen fits a small phone" with test_tabs {
  set_time_limit(120s)
  tab = open_tab("/?case=7&level=legend")
  tab.set_frame_rate(10)
  tab.resize(320, 640)
  expect fits(tab)
  tab.click("Watch the door")
  expect fits(tab)
  wait(6s)
  expect fits(tab)
  for _ in 0..6 { tab.click("Pick face 1") }
  expect fits(tab)
  if each(false, true) { draw(tab, longest_list) }
  expect fits(tab)
  hand_in_and_skip(tab)
  tab.click("Challenge a friend")
  expect fits(tab)
  tab.click("Back to the kitchen")
  expect fits(tab)
}

fn fits(tab: BrowserTab) -> Bool { not tab.overflows_horizontally(css("html")) }

test "pressing things at random breaks nothing" with test_tabs {
  set_time_limit(120s)
  tab = start_sketching(level: "legend")
  for _ in 0..each(0, 6) { tab.click("Pick face 1") }
  tab.run_random_steps(60)
}

test "a reload asks before it throws the drafts away" with test_tabs {
  tab = start_sketching()
  tab.click("Pick face 1")
  tab.reload()
  expect tab.browser_messages() == ["Leave site?"]
}

type Place =
  | first_screen
  | door
  | bare_desk
  | sliders
  | blanks
  | gave_up
  | verdict
  | reports
  | casebook

// Plays a case as far as one place.
fn reach(place: Place) -> BrowserTab {
  tab = open_tab("/?case=7&level=legend")
  tab.set_frame_rate(10)
  if place == :first_screen { return tab }
  tab.click("Watch the door")
  wait(3s)
  if place == :door { return tab }
  wait(3s)
  if place == :bare_desk { return tab }
  for _ in 0..6 { tab.press("1") }
  if place == :sliders { return tab }
  if place == :blanks {
    draw(tab, longest_list)
    return tab
  }

  if place == :gave_up {
    for button in ["Give up", "Let them go"] { tab.click(button) }
    return tab
  }

  hand_in(tab)
  if place == :verdict { return tab }
  tab.click("Skip to the answer")
  if place == :casebook { tab.click("Back to the kitchen") }
  tab
}

// At the door, a question would stop the clock with the thief in view.
test "reloading or leaving asks first while sketching, and at no other time" with test_tabs {
  place = each(Place.all)
  tab = reach(place)
  if each(true, false) { tab.reload() } else { tab.visit("/?case=8&level=rookie") }
  expect tab.browser_messages().size == if place is :bare_desk | :sliders | :blanks { 1 } else { 0 }
}

// Whether the middle of the focused control is in the window, and clear of what's pinned over it.
fn focus_is_in_view(tab: BrowserTab, window: BoundingBox) -> Bool {
  box = tab.bounding_box(css(":focus"))
  middle = BoundingBox {
    x: box.x + box.width / 2.0,
    y: box.y + box.height / 2.0,
    width: 1.0,
    height: 1.0,
  }

  middle.overlaps(window) and not [".easel:not(:focus-within)", ".limit span"].any(pinned => {
    tab.count(css(pinned)) == 1 and middle.overlaps(tab.bounding_box(css(pinned)))
  })
}

test "a control can be seen when Tab reaches it from either side" with test_tabs {
  set_time_limit(5m)
  tab = reach(each(Place.bare_desk, Place.sliders, Place.blanks, Place.reports, Place.casebook))
  for (width, height) in [(320, 568), (640, 400), (780, 1000), (844, 390)] {
    tab.resize(width, height)
    window = BoundingBox { x: 0.0, y: 0.0, width: F64(width), height: F64(height) }
    controls = tab.count(css("main :is(button, input)"))
    tab.focus("How to play")
    var steps = 0
    for _ in 0..controls {
      tab.press("tab")
      if tab.count(css("main :focus")) == 0 { break }
      if tab.count(css(":is(button, input):focus")) == 1 { expect focus_is_in_view(tab, window) }
      steps += 1
    }

    for _ in 0..steps {
      tab.press("shift+tab")
      if tab.count(css(":is(button, input):focus")) == 1 { expect focus_is_in_view(tab, window) }
    }
  }
}

test "no screen keeps anything in a tooltip, which only a mouse can open" with test_tabs {
  expect reach(each(Place.all)).count(css("body :is([title], title)")) == 0
}
