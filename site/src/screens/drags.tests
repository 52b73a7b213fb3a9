// Drags and taps on a slider, and what keeps or drops one that's still under way.
import random
import test_tabs { css, wait }
import ../helpers/playing {
  desk_after, open_sliders, press_keys, slide, start_on_screen, start_sketching,
}
import ../helpers/pointing { Gesture, drag_nose, grab, perform, point_to, slide_to, track_at }
import ../helpers/reading { drawn, expect_drafts, expect_last_draft, portrait }
import ../rules/face { Feature }

with test_tabs

test "a drag shows as it goes, and makes just one draft" {
  tab = open_sliders(start_sketching())
  drag_nose(tab)
  expect portrait(tab) == "3333336333" and tab.texts(css(".poster small")) == ["Draft 1"]
  tab.pointer_up()
  expect portrait(tab) == "3333336333" and tab.texts(css(".poster small")) == ["Draft 2"]
}

test "a gesture changes just what it asks for, and the sliders and the drafts agree" {
  set_time_limit(120s)
  tab = open_sliders(start_sketching())
  tab.resize(390, 900)
  var dice = random.new(each(1, 2)), levels = List.filled(10, 3), draft_count = 1
  for turn in 0..4 * Gesture.all.size {
    feature = Feature.all[dice.below(10)]
    gesture = Gesture.all[turn % Gesture.all.size]
    (from, to) = (dice.below(7), dice.below(7))
    perform(tab, gesture, feature.label, from, to)
    if gesture != :scroll and to != levels[Int(feature)] {
      levels[Int(feature)] = to
      draft_count += 1
    }

    // This keeps two gestures from counting as a double press.
    wait(1s)
    expected = levels.map(level => "{level}").join("")
    expect portrait(tab) == expected and drawn(tab, ".drafts [aria-pressed=true]") == expected
    expect tab.value(feature.label) == "{levels[Int(feature)]}"
    expect tab.count(css(".drafts li")) == draft_count
  }
}

test "a drag makes one draft while a key that moves nothing is held" {
  tab = open_sliders(start_sketching())
  press_keys(tab, "Nose", ["left"])
  tab.key_down("a")
  grab(tab, :mouse, "Nose", 4)
  for level in [5, 6] {
    tab.key_repeat("a")
    point_to(tab, track_at(tab, "Nose", level))
  }

  tab.pointer_up()
  expect_drafts(tab, ["3333333333", "3333332333", "3333336333"])
}

test "two fingers can each drag a slider, whichever lifts first" {
  set_time_limit(120s)
  tab = open_sliders(
    if each(true, false) { start_on_screen(:finger, 390) } else { start_sketching() }
  )
  tab.scroll_by(css(".easel"), 0.0, 400.0)
  for (finger, label, level) in [(1, "Nose", 6), (2, "Ears", 0)] {
    grab(tab, :finger, label, 3, finger: finger)
    slide_to(tab, track_at(tab, label, level), finger: finger)
  }

  expect portrait(tab) == "3333336303"
  for finger in each([1, 2], [2, 1]) { tab.finger_up(finger: finger) }
  expect_last_draft(tab, "3333336303", 3)
}

test "a key in the middle of a drag keeps what the drag did" {
  tab = open_sliders(start_sketching())
  drag_nose(tab)
  for _ in 0..2 { tab.press("left") }
  tab.pointer_up()
  expect_drafts(tab, ["3333333333", "3333336333", "3333334333"])
}

// This sends the change alone, since moving the focus would let go of the slider.
test "a switch keeps what a slider that's still held has done" {
  tab = desk_after(["3333333333"])
  (label, blanked) = each(("Didn't see ears", "33333363?3"), ("Didn't see nose", "333333?333"))
  grab(tab, :mouse, "Nose", 6)
  tab.fire_event(label, "change")
  tab.pointer_up()
  expect_last_draft(tab, blanked, 3)
  tab.click(label)
  expect portrait(tab) == "3333336333"
}

// This sends the click alone, since moving the focus would let go of the slider.
test "opening the other tool keeps what a slider that's still held has done" {
  tab = open_sliders(start_sketching())
  drag_nose(tab)
  tab.fire_event("Pick the closest", "click")
  expect tab.is_visible("Round 1 of 6")
  expect_drafts(tab, ["3333333333", "3333336333"])
}

// This sends the click alone, since moving the focus would let go of the slider.
test "Dot is given the portrait that's on show, even if a slider is still held" {
  tab = start_sketching()
  for _ in 0..6 { tab.press("m") }
  drag_nose(tab)
  expect tab.texts(css(".poster small")) == ["Draft 7"]
  tab.fire_event("Show Dot", "click")
  expect drawn(tab, ".accusation .poster") == "3333336333"
}

test "a touch that's interrupted leaves nothing of its drag" {
  set_time_limit(120s)
  tab = open_sliders(start_on_screen(:finger, 390))
  grab(tab, :finger, "Curls", 3)
  slide_to(tab, track_at(tab, "Curls", 6))
  expect portrait(tab) == "3363333333"
  tab.cancel_touch()
  expect_drafts(tab, ["3333333333"])
}

test "going back in the middle of a drag leaves nothing of it on the portrait" {
  tab = open_sliders(start_sketching())
  slide(tab, "Ears", 0)
  drag_nose(tab)
  tab.press("ctrl+z")
  tab.pointer_up()
  expect portrait(tab) == "3333333333" and tab.value("Nose") == "3"
}

test "a drag that carries on after going back still makes a draft" {
  tab = open_sliders(start_sketching())
  slide(tab, "Nose", 6)
  drag_nose(tab)
  point_to(tab, track_at(tab, "Nose", 4))
  tab.press("ctrl+z")
  point_to(tab, track_at(tab, "Nose", 6))
  tab.pointer_up()
  expect portrait(tab) == "3333336333" and tab.texts(css(".poster small")) == ["Draft 3"]
}

test "whatever key interrupts a drag, and wherever it ends, the portrait on show is a draft" {
  set_time_limit(120s)
  tab = open_sliders(start_sketching())
  for key in ["ctrl+z", "right", "tab", "escape"] {
    for end in 0..=6 {
      slide(tab, "Nose", 1)
      slide(tab, "Nose", 5)
      grab(tab, :mouse, "Nose", 5)
      point_to(tab, track_at(tab, "Nose", 2))
      tab.press(key)
      point_to(tab, track_at(tab, "Nose", end))
      tab.pointer_up()

      shown = "333333{tab.value("Nose")}333"
      expect portrait(tab) == shown and drawn(tab, ".drafts [aria-pressed=true]") == shown
    }
  }
}
