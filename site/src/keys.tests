import test_tabs { wait }
import ./helpers/playing { slide, start_case, start_sketching }
import ./helpers/reading { offers, portrait }

with test_tabs

test "the keys do what the buttons do" {
  tab = start_sketching()
  first_six = offers(tab)
  tab.press("s")
  expect offers(tab) != first_six
  fourth = offers(tab)[3]
  tab.press("4")
  tab.press("m")
  expect portrait(tab) == fourth and tab.is_visible("Round 3 of 6")
  tab.press("ctrl+z")
  expect tab.is_visible("Round 2 of 6")
}

test "among the sliders, a number picks nothing, and going back still works" {
  tab = start_sketching()
  tab.click("Adjust features")
  tab.press("1")
  slide(tab, "Nose", 6)
  expect portrait(tab) == "3333336333"
  tab.press_in("Nose", "ctrl+z")
  expect portrait(tab) == "3333333333"
}

test "keys do nothing during the glimpse, or behind a dialog" {
  tab = start_case(7, "legend")
  tab.press("1")
  wait(10s)
  tab.click("How to play")
  tab.press("2")
  tab.click("Got it")
  expect portrait(tab) == "3333333333"
}

test "a key that's held down picks once" {
  tab = start_sketching()
  tab.key_down("1")
  tab.key_repeat("1")
  tab.key_up("1")
  expect tab.is_visible("Round 2 of 6")
}
