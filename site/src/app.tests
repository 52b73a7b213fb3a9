import test_tabs { BrowserTab, css, open_tab, wait }
import ./helpers { start_sketching }

test "the first screen sets the scene" with test_tabs {
  expect open_tab("/").texts(css("h1")) == ["Sketch the Cake Thief"]
}

test "every screen fits a small phone" with test_tabs {
  set_time_limit(120s)
  tab = open_tab("/?case=7&level=legend")
  tab.set_frame_rate(10)
  tab.resize(320, 640)
  expect fits(tab)
  tab.click("Watch the door")
  expect fits(tab)
  wait(6s)
  expect fits(tab)
  for _ in 0..6 { tab.click("Pick face 1") }
  expect fits(tab)
  tab.click("Show Dot")
  tab.click("Skip to the answer")
  tab.click("Challenge a friend")
  expect fits(tab)
  tab.click("Back to the kitchen")
  expect fits(tab)
}

fn fits(tab: BrowserTab) -> Bool { not tab.overflows_horizontally(css("html")) }

test "pressing things at random breaks nothing" with test_tabs {
  set_time_limit(120s)
  tab = start_sketching()
  for _ in 0..each(0, 6) { tab.click("Pick face 1") }
  tab.run_random_steps(60)
}

test "a reload asks before it throws the drafts away" with test_tabs {
  tab = start_sketching()
  tab.click("Pick face 1")
  tab.reload()
  expect tab.browser_messages() == ["Leave site?"]
}
