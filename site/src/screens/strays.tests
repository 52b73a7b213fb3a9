// Fingers that land on a slider as they scroll or pinch, and mustn't move it.
import random { Rng }
import test_tabs { BrowserTab, css, wait }
import ../helpers/playing { open_sliders, press_keys, start_on_screen, start_sketching }
import ../helpers/pointing { Spot, grab, land_at, middle_of, slide_to, track_at }
import ../helpers/reading { expect_last_draft, portrait }
import ../rules/face { Feature }

with test_tabs

test "scrolling with a finger that lands on a slider doesn't move it" {
  tab = open_sliders(start_sketching())
  tab.resize(390, 664)
  start = track_at(tab, "Hair color", 0)
  grab(tab, :finger, "Hair color", 0)
  slide_to(tab, start.moved(0.0, -170.0))
  tab.finger_up()
  expect middle_of(tab, "Hair color").y < start.y
  expect portrait(tab) == "3333333333" and tab.value("Hair color") == "3"
}

test "a pinch or a scroll with two fingers changes nothing" {
  set_time_limit(120s)
  tab = open_sliders(start_on_screen(:finger, 390))
  words = middle_of(tab, css("label", text: "Face shape"))
  first = track_at(tab, "Hair color", 5)
  (second, first_down, second_down) = each(
    (words, -50.0, 50.0),
    (track_at(tab, "Face shape", 1), -50.0, 50.0),
    (words, 0.0, 50.0),
    (words, -80.0, -80.0),
  )

  land_at(tab, first)
  land_at(tab, second, finger: 2)
  for share in [0.5, 1.0] {
    slide_to(tab, first.moved(0.0, first_down * share))
    slide_to(tab, second.moved(0.0, second_down * share), finger: 2)
  }

  for finger in [1, 2] { tab.finger_up(finger: finger) }
  expect_last_draft(tab, "3333333333", 1)
}

// What one of two fingers does. Those that go up or down drift sideways too.
type Stroke =
  | rest_on_track(level: Int)
  | cross_track(level: Int, right: F64, down: F64)
  | drag_along(from: Int, to: Int)
  | cross_words(down: F64)
  | rest_on_poster

fn random_stroke(edit dice: Rng, is_on_track: Bool) -> Stroke {
  level = dice.below(7)
  down = F64(30 + dice.below(50)) * if dice.chance(0.5) { 1.0 } else { -1.0 }
  match dice.below(if is_on_track { 3 } else { 5 }) {
    0 => :rest_on_track(level)
    1 => :cross_track(level, F64(dice.below(41) - 20), down)
    2 => :drag_along(level, (level + 1 + dice.below(6)) % 7)
    3 => :cross_words(down)
    else => :rest_on_poster
  }
}

// Where a stroke begins and ends, in the row of one slider.
fn ends_of(tab: BrowserTab, stroke: Stroke, label: Str) -> (Spot, Spot) {
  start = match stroke {
    :rest_on_track(level) | :cross_track(level, _, _) | :drag_along(level, _) =>
      track_at(tab, label, level)
    :cross_words(_) => middle_of(tab, css("label", text: label))
    :rest_on_poster => middle_of(tab, css(".poster"))
  }

  (
    start,
    match stroke {
      :cross_track(_, right, down) => start.moved(right, down)
      :drag_along(_, to) => track_at(tab, label, to)
      :cross_words(down) => start.moved(0.0, down)
      :rest_on_track(_) | :rest_on_poster => start.moved(4.0, 1.0)
    },
  )
}

test "while two fingers are down, only a drag along a slider moves it" {
  set_time_limit(3m)
  tab = open_sliders(start_on_screen(:finger, 390))
  var dice = random.new(each(1, 2)), levels = List.filled(10, 3), draft_count = 1
  for turn in 0..12 {
    row = dice.below(4)
    rows = [row, (row + 1 + dice.below(3)) % 4]
    strokes = [random_stroke(edit dice, turn % 2 == 0), random_stroke(edit dice, turn % 2 == 1)]
    ends = List.filled_by(2, i => ends_of(tab, strokes[i], Feature.all[rows[i]].label))
    for i in 0..2 { land_at(tab, ends[i].0, finger: i + 1) }
    expect portrait(tab) == levels.map(level => "{level}").join("")

    for i in 0..2 {
      slide_to(tab, ends[i].1, finger: i + 1)
      if strokes[i] is :drag_along(_, to) and to != levels[rows[i]] {
        levels[rows[i]] = to
        draft_count += 1
      }
    }

    for finger in if dice.chance(0.5) { [1, 2] } else { [2, 1] } { tab.finger_up(finger: finger) }
    expect_last_draft(tab, levels.map(level => "{level}").join(""), draft_count)
    tab.scroll_by(css(".easel"), 0.0, -2000.0)
    wait(1s)
  }
}

// The browser sends no pointer events for such a finger.
test "a finger that joins a scroll doesn't move the slider that it lands on" {
  set_time_limit(120s)
  tab = open_sliders(start_on_screen(:finger, 390))
  words = middle_of(tab, css("label", text: "Face shape"))
  land_at(tab, words)
  slide_to(tab, words.moved(0.0, -40.0))
  land_at(tab, track_at(tab, "Curls", 0), finger: 2)
  for finger in [2, 1] { tab.finger_up(finger: finger) }
  expect_last_draft(tab, "3333333333", 1)
}

test "a second finger sends a thumb back at once, wherever it lands" {
  set_time_limit(120s)
  tab = open_sliders(start_on_screen(:finger, 390))
  tab.click("Didn't see curls")
  for other in [
    track_at(tab, "Curls", 1),
    track_at(tab, "Hair color", 1),
    Spot { x: 3.0, y: 3.0 },
  ] {
    wait(1s)
    land_at(tab, track_at(tab, "Hair color", 5))
    expect portrait(tab) == "35?3333333"
    land_at(tab, other, finger: 2)
    expect_last_draft(tab, "33?3333333", 2)
    for finger in [2, 1] { tab.finger_up(finger: finger) }
    expect_last_draft(tab, "33?3333333", 2)
  }
}

test "a stray finger neither splits a drag nor ends a run" {
  set_time_limit(120s)
  tab = open_sliders(start_on_screen(:finger, 390))
  land_at(tab, track_at(tab, "Curls", 3))
  slide_to(tab, track_at(tab, "Curls", 5))
  land_at(tab, track_at(tab, "Hair color", 0), finger: 2)
  tab.finger_up(finger: 2)
  slide_to(tab, track_at(tab, "Curls", 6))
  tab.finger_up()
  expect_last_draft(tab, "3363333333", 2)

  wait(1s)
  press_keys(tab, "Curls", ["left"])
  land_at(tab, track_at(tab, "Hair color", 0))
  land_at(tab, track_at(tab, "Face shape", 0), finger: 2)
  for finger in [1, 2] { tab.finger_up(finger: finger) }
  tab.press("left")
  expect_last_draft(tab, "3343333333", 3)
}
