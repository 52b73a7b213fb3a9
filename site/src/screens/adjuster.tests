import random
import test_tabs { BoundingBox, BrowserTab, css, wait }
import ../helpers/playing { hand_in_and_skip, open_sliders, press_keys, slide, start_sketching }
import ../helpers/pointing {
  Gesture, drag_nose, grab, middle_of, perform, point_to, slide_to, track_at, use_chromium,
}
import ../helpers/reading { drawn, expect_drafts, portrait }

with test_tabs

test "each slider changes its own feature, and going back undoes them in turn" {
  tab = open_sliders(start_sketching())
  var seen: List<Text> = []
  for i, feature in Feature.all {
    seen.push(portrait(tab))
    slide(tab, feature.label, [0, 1, 2, 4, 5, 6, 0, 6, 1, 5][i])
  }

  expect portrait(tab) == "0124560615"
  for earlier in reverse seen {
    tab.click("Go back")
    expect portrait(tab) == earlier
  }

  expect tab.value("Nose") == "3"
}

test "a drag shows as it goes, and makes just one draft" {
  tab = open_sliders(start_sketching())
  drag_nose(tab)
  expect portrait(tab) == "3333336333" and tab.texts(css(".poster small")) == ["Draft 1"]
  tab.pointer_up()
  expect portrait(tab) == "3333336333" and tab.texts(css(".poster small")) == ["Draft 2"]
}

test "the last round leads to the sliders, and going back returns to it" {
  tab = start_sketching()
  for _ in 0..6 { tab.click("Pick face 1") }
  expect tab.count(css(".slider")) == 10
  tab.click("Go back")
  expect tab.is_visible("Round 6 of 6")
  tab.click("Pick face 2")
  tab.click("Pick the closest")
  tab.click("Pick face 2")
  expect tab.is_visible("Extra round")
}

test "a double click on the last round doesn't move the slider that appears under it" {
  tab = start_sketching()
  tab.resize(1280, 800)
  for _ in 0..5 { tab.click("Pick face 1") }

  // There the second click lands on whatever has taken the face's place.
  use_chromium(tab)
  tab.double_click("Pick face 1")
  expect tab.texts(css(".poster small")) == ["Draft 7"]
}

test "going back in the middle of a drag leaves nothing of it on the portrait" {
  tab = open_sliders(start_sketching())
  slide(tab, "Ears", 0)
  drag_nose(tab)
  tab.press("ctrl+z")
  tab.pointer_up()
  expect portrait(tab) == "3333333333" and tab.value("Nose") == "3"
}

// This sends the click alone, since moving the focus would let go of the slider.
test "Dot is given the portrait that's on show, even if a slider is still held" {
  tab = start_sketching()
  for _ in 0..6 { tab.press("m") }
  drag_nose(tab)
  expect tab.texts(css(".poster small")) == ["Draft 7"]
  tab.fire_event("Show Dot", "click")
  expect drawn(tab, ".accusation .poster") == "3333336333"
}

test "a second finger on another slider keeps what the first one did" {
  tab = open_sliders(start_sketching())
  box = tab.bounding_box("Nose")
  tab.finger_down("Nose", box.width * 0.5, box.height / 2.0)
  tab.finger_move("Nose", box.width * 0.99, box.height / 2.0)
  tab.finger_down("Ears", box.width * 0.5, box.height / 2.0, finger: 2)
  tab.finger_move("Ears", box.width * 0.01, box.height / 2.0, finger: 2)
  expect portrait(tab) == "3333336303"
  tab.finger_up(finger: 2)
  tab.finger_up()
  expect portrait(tab) == "3333336303" and tab.texts(css(".poster small")) == ["Draft 3"]
}

test "scrolling with a finger that lands on a slider doesn't move it" {
  tab = open_sliders(start_sketching())
  tab.resize(390, 664)
  start = track_at(tab, "Hair color", 0)
  grab(tab, :finger, "Hair color", 0)
  slide_to(tab, start.moved(0.0, -170.0))
  tab.finger_up()
  expect middle_of(tab, "Hair color").y < start.y
  expect portrait(tab) == "3333333333" and tab.value("Hair color") == "3"
}

test "a gesture changes just what it asks for, and the sliders and the drafts agree" {
  set_time_limit(120s)
  tab = open_sliders(start_sketching())
  tab.resize(390, 900)
  var dice = random.new(each(1, 2)), levels = List.filled(10, 3), draft_count = 1
  for turn in 0..4 * Gesture.all.size {
    feature = Feature.all[dice.below(10)]
    gesture = Gesture.all[turn % Gesture.all.size]
    (from, to) = (dice.below(7), dice.below(7))
    perform(tab, gesture, feature.label, from, to)
    if gesture != :scroll and to != levels[Int(feature)] {
      levels[Int(feature)] = to
      draft_count += 1
    }

    // This keeps two gestures from counting as a double press.
    wait(1s)
    expected = levels.map(level => "{level}").join("")
    expect portrait(tab) == expected and drawn(tab, ".drafts [aria-pressed=true]") == expected
    expect tab.value(feature.label) == "{levels[Int(feature)]}"
    expect tab.count(css(".drafts li")) == draft_count
  }
}

test "a drag that carries on after going back still makes a draft" {
  tab = open_sliders(start_sketching())
  slide(tab, "Nose", 6)
  drag_nose(tab)
  point_to(tab, track_at(tab, "Nose", 4))
  tab.press("ctrl+z")
  point_to(tab, track_at(tab, "Nose", 6))
  tab.pointer_up()
  expect portrait(tab) == "3333336333" and tab.texts(css(".poster small")) == ["Draft 3"]
}

test "whatever key interrupts a drag, and wherever it ends, the portrait on show is a draft" {
  set_time_limit(120s)
  tab = open_sliders(start_sketching())
  for key in ["ctrl+z", "right", "tab", "escape"] {
    for end in 0..=6 {
      slide(tab, "Nose", 1)
      slide(tab, "Nose", 5)
      grab(tab, :mouse, "Nose", 5)
      point_to(tab, track_at(tab, "Nose", 2))
      tab.press(key)
      point_to(tab, track_at(tab, "Nose", end))
      tab.pointer_up()

      shown = "333333{tab.value("Nose")}333"
      expect portrait(tab) == shown and drawn(tab, ".drafts [aria-pressed=true]") == shown
    }
  }
}

test "a run of presses has one draft, which follows each press" {
  tab = open_sliders(start_sketching())
  for face in ["3333334333", "3333335333", "3333336333", "3333336333"] {
    tab.press_in("Nose", "right")
    expect_drafts(tab, ["3333333333", face])
  }
}

test "every key that moves a slider carries the run on, and other keys don't end it" {
  tab = open_sliders(start_sketching())
  for (key, level) in [
    ("end", 6), ("right", 6), ("down", 5), ("pagedown", 4), ("1", 4), ("home", 0), ("left", 0),
    ("up", 1), ("shift", 1), ("pageup", 2), ("shift+left", 1),
  ] {
    tab.press_in("Nose", key)
    expect_drafts(tab, ["3333333333", "333333{level}333"])
  }
}

test "a run has no draft while it's back where it began" {
  tab = open_sliders(start_sketching())
  press_keys(tab, "Nose", ["right", "right", "left", "left"])
  expect_drafts(tab, ["3333333333"])
  expect tab.is_disabled("Go back")
  tab.press("left")
  expect_drafts(tab, ["3333333333", "3333332333"])
}

test "each visit to a slider is a run of its own" {
  tab = open_sliders(start_sketching())
  press_keys(tab, "Nose", ["right", "right"])
  press_keys(tab, "Ears", ["left"])
  press_keys(tab, "Nose", ["left"])
  expect_drafts(tab, ["3333333333", "3333335333", "3333335323", "3333334323"])
}

test "moving to another control ends a run, even if nothing is done there" {
  tab = open_sliders(start_sketching())
  press_keys(tab, "Nose", ["right", "right", "tab", "shift+tab", "left"])
  expect_drafts(tab, ["3333333333", "3333335333", "3333334333"])
}

test "a pause doesn't end a run, and a drag does" {
  tab = open_sliders(start_sketching())
  press_keys(tab, "Eyes", ["end"])
  wait(10s)
  tab.press("left")
  perform(tab, each(Gesture.mouse_drag, Gesture.finger_drag, Gesture.tap), "Eyes", 5, 1)
  press_keys(tab, "Eyes", ["right", "right"])
  expect_drafts(tab, ["3333333333", "3333533333", "3333133333", "3333333333"])
}

test "a tap that changes nothing ends a run, and a scroll doesn't" {
  tab = open_sliders(start_sketching())
  tab.resize(390, 900)
  press_keys(tab, "Eyes", ["end", "left"])
  perform(tab, :scroll, "Eyes", 1, 1)
  tab.press("left")
  expect_drafts(tab, ["3333333333", "3333433333"])
  wait(1s)
  perform(tab, :tap, "Eyes", 4, 4)
  tab.press("right")
  expect_drafts(tab, ["3333333333", "3333433333", "3333533333"])
}

// This is the event that a slider gets as the window is left.
test "a visit to another window doesn't end a run" {
  tab = open_sliders(start_sketching())
  press_keys(tab, "Nose", ["right"])
  tab.fire_event("Nose", "blur")
  tab.hide()
  wait(1h)
  tab.show()
  tab.press("right")
  expect_drafts(tab, ["3333333333", "3333335333"])
}

test "a blank comes back at the level where a run ended" {
  tab = open_sliders(start_sketching())
  press_keys(tab, "Nose", ["right", "right"])
  for _ in 0..2 { tab.click("Didn't see nose") }
  expect_drafts(tab, ["3333333333", "3333335333", "333333?333", "3333335333"])
}

test "going back by its key undoes a whole run, and keeps its draft" {
  tab = open_sliders(start_sketching())
  press_keys(tab, "Nose", ["right", "right", "ctrl+z"])
  expect portrait(tab) == "3333333333" and tab.value("Nose") == "3"
  tab.press("left")
  expect_drafts(tab, ["3333333333", "3333335333", "3333332333"])
}

test "a drag makes one draft while a key that moves nothing is held" {
  tab = open_sliders(start_sketching())
  press_keys(tab, "Nose", ["left"])
  tab.key_down("a")
  grab(tab, :mouse, "Nose", 4)
  for level in [5, 6] {
    tab.key_repeat("a")
    point_to(tab, track_at(tab, "Nose", level))
  }

  tab.pointer_up()
  expect_drafts(tab, ["3333333333", "3333332333", "3333336333"])
}

test "a key in the middle of a drag keeps what the drag did" {
  tab = open_sliders(start_sketching())
  drag_nose(tab)
  for _ in 0..2 { tab.press("left") }
  tab.pointer_up()
  expect_drafts(tab, ["3333333333", "3333336333", "3333334333"])
}

test "a key that's held down is one adjustment, and Dot is given where it got to" {
  tab = start_sketching()
  for _ in 0..6 { tab.click("Mine is closer") }
  tab.focus("Hair color")
  tab.key_down("left")
  for _ in 0..2 { tab.key_repeat("left") }

  // The click alone leaves the focus on the slider, with the run still going.
  if each(true, false) { tab.click("Show Dot") } else { tab.fire_event("Show Dot", "click") }
  tab.click("Skip to the answer")
  expect drawn(tab, ".accusation .poster") == "3033333333"
  expect tab.is_visible(
    "It could be Dev, but it could just as well be Ada. I won't accuse anyone on a near tie."
  )
  expect tab.count(css(".plot .dot")) == 8
  expect tab.texts(css(".journey > p")) == [
    "Picking got you no closer, and your 1 adjustment took you 3 steps closer. "
      + "No draft was closer than the one you handed in.",
  ]
}

test "drawing the thief gives the same drafts and ending by keyboard as by dragging" {
  set_time_limit(120s)
  var endings = List<List<Text>>()
  for by_key in [true, false] {
    tab = start_sketching()
    tab.click("Adjust features")
    for i, level in [2, 0, 0, 1, 6, 5, 3, 1, 2, 1] {
      label = Feature.all[i].label
      if by_key {
        for _ in 0..(level - 3).abs() {
          tab.press_in(label, if level < 3 { "left" } else { "right" })
        }
      } else {
        perform(tab, :mouse_drag, label, 3, level)
      }
    }

    expect_drafts(tab, [
      "3333333333", "2333333333", "2033333333", "2003333333", "2001333333", "2001633333",
      "2001653333", "2001653133", "2001653123", "2001653121",
    ])
    hand_in_and_skip(tab)
    expect tab.texts(css("h1")) == ["Caught! Dev took the cake."]
    expect tab.count(css(".plot .dot")) == 10
    expect tab.texts(css(".journey > :is(h2, p)")) == [
      "Fiddling made it better",
      "Picking got you no closer, and your 9 adjustments took you 19 steps closer. "
        + "No draft was closer than the one you handed in.",
    ]
    endings.push(tab.texts(css("main")))
    tab.close()
  }

  expect endings[0] == endings[1]
}
