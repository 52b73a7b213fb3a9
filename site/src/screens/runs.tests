// Runs of key presses on a slider, and what carries one on or ends it.
import test_tabs { css, wait }
import ../helpers/playing { hand_in_and_skip, open_sliders, press_keys, slide, start_sketching }
import ../helpers/pointing { Gesture, perform }
import ../helpers/reading { drawn, expect_drafts, expect_last_draft, portrait }
import ../rules/face { Feature }

with test_tabs

test "a run of presses has one draft, which follows each press" {
  tab = open_sliders(start_sketching())
  for face in ["3333334333", "3333335333", "3333336333", "3333336333"] {
    tab.press_in("Nose", "right")
    expect_drafts(tab, ["3333333333", face])
  }
}

test "every key that moves a slider carries the run on, and other keys don't end it" {
  tab = open_sliders(start_sketching())
  for (key, level) in [
    ("end", 6), ("right", 6), ("down", 5), ("pagedown", 4), ("1", 4), ("home", 0), ("left", 0),
    ("up", 1), ("shift", 1), ("pageup", 2), ("shift+left", 1),
  ] {
    tab.press_in("Nose", key)
    expect_drafts(tab, ["3333333333", "333333{level}333"])
  }
}

test "a run has no draft while it's back where it began" {
  tab = open_sliders(start_sketching())
  press_keys(tab, "Nose", ["right", "right", "left", "left"])
  expect_drafts(tab, ["3333333333"])
  expect tab.is_disabled("Go back")
  tab.press("left")
  expect_drafts(tab, ["3333333333", "3333332333"])
}

test "each visit to a slider is a run of its own" {
  tab = open_sliders(start_sketching())
  press_keys(tab, "Nose", ["right", "right"])
  press_keys(tab, "Ears", ["left"])
  press_keys(tab, "Nose", ["left"])
  expect_drafts(tab, ["3333333333", "3333335333", "3333335323", "3333334323"])
}

// The key that takes the sliders away is never heard to come up on one.
test "a slider that's moved with no key or pointer makes a draft for each step" {
  tab = start_sketching()
  for _ in 0..6 { tab.press("m") }
  if each(false, true) {
    tab.press_in("Nose", "ctrl+z")
    tab.click("Back to draft 7")
  }

  for level in [4, 5] { slide(tab, "Nose", level) }
  expect_last_draft(tab, "3333335333", 9)
}

test "moving to another control ends a run, even if nothing is done there" {
  tab = open_sliders(start_sketching())
  press_keys(tab, "Nose", ["right", "right", "tab", "shift+tab", "left"])
  expect_drafts(tab, ["3333333333", "3333335333", "3333334333"])
}

test "a pause doesn't end a run, and a drag does" {
  tab = open_sliders(start_sketching())
  press_keys(tab, "Eyes", ["end"])
  wait(10s)
  tab.press("left")
  perform(tab, each(Gesture.mouse_drag, Gesture.finger_drag, Gesture.tap), "Eyes", 5, 1)
  press_keys(tab, "Eyes", ["right", "right"])
  expect_drafts(tab, ["3333333333", "3333533333", "3333133333", "3333333333"])
}

test "a tap that changes nothing ends a run, and a scroll doesn't" {
  tab = open_sliders(start_sketching())
  tab.resize(390, 900)
  press_keys(tab, "Eyes", ["end", "left"])
  perform(tab, :scroll, "Eyes", 1, 1)
  tab.press("left")
  expect_drafts(tab, ["3333333333", "3333433333"])
  wait(1s)
  perform(tab, :tap, "Eyes", 4, 4)
  tab.press("right")
  expect_drafts(tab, ["3333333333", "3333433333", "3333533333"])
}

// This is the event that a slider gets as the window is left.
test "a visit to another window doesn't end a run" {
  tab = open_sliders(start_sketching())
  press_keys(tab, "Nose", ["right"])
  tab.fire_event("Nose", "blur")
  tab.hide()
  wait(1h)
  tab.show()
  tab.press("right")
  expect_drafts(tab, ["3333333333", "3333335333"])
}

test "a blank comes back at the level where a run ended" {
  tab = open_sliders(start_sketching())
  press_keys(tab, "Nose", ["right", "right"])
  for _ in 0..2 { tab.click("Didn't see nose") }
  expect_drafts(tab, ["3333333333", "3333335333", "333333?333", "3333335333"])
}

test "going back by its key undoes a whole run, and keeps its draft" {
  tab = open_sliders(start_sketching())
  press_keys(tab, "Nose", ["right", "right", "ctrl+z"])
  expect portrait(tab) == "3333333333" and tab.value("Nose") == "3"
  tab.press("left")
  expect_drafts(tab, ["3333333333", "3333335333", "3333332333"])
}

test "a key that's held down is one adjustment, and Dot is given where it got to" {
  tab = start_sketching()
  for _ in 0..6 { tab.click("Mine is closer") }
  tab.focus("Hair color")
  tab.key_down("left")
  for _ in 0..2 { tab.key_repeat("left") }

  // The click alone leaves the focus on the slider, with the run still going.
  if each(true, false) { tab.click("Show Dot") } else { tab.fire_event("Show Dot", "click") }
  tab.click("Skip to the answer")
  expect drawn(tab, ".accusation .poster") == "3033333333"
  expect tab.is_visible(
    "It could be Dev, but it could just as well be Ada. I won't accuse anyone on a near tie."
  )
  expect tab.count(css(".plot .dot")) == 8
  expect tab.texts(css(".journey > p")) == [
    "Picking got you no closer, and your 1 adjustment took you 3 steps closer. "
      + "No draft was closer than the one you handed in.",
  ]
}

test "drawing the thief gives the same drafts and ending by keyboard as by dragging" {
  set_time_limit(120s)
  var endings = List<List<Text>>()
  for by_key in [true, false] {
    tab = start_sketching()
    tab.click("Adjust features")
    for i, level in [2, 0, 0, 1, 6, 5, 3, 1, 2, 1] {
      label = Feature.all[i].label
      if by_key {
        for _ in 0..(level - 3).abs() {
          tab.press_in(label, if level < 3 { "left" } else { "right" })
        }
      } else {
        perform(tab, :mouse_drag, label, 3, level)
      }
    }

    expect_drafts(tab, [
      "3333333333", "2333333333", "2033333333", "2003333333", "2001333333", "2001633333",
      "2001653333", "2001653133", "2001653123", "2001653121",
    ])
    hand_in_and_skip(tab)
    expect tab.texts(css("h1")) == ["Caught! Dev took the cake."]
    expect tab.count(css(".plot .dot")) == 10
    expect tab.texts(css(".journey > :is(h2, p)")) == [
      "Fiddling made it better",
      "Picking got you no closer, and your 9 adjustments took you 19 steps closer. "
        + "No draft was closer than the one you handed in.",
    ]
    endings.push(tab.texts(css("main")))
    tab.close()
  }

  expect endings[0] == endings[1]
}
