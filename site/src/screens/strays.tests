// Clicks and touches that land on a slider without being meant for it.
import random { Rng }
import test_tabs { BoundingBox, BrowserTab, css, wait }
import ../helpers/playing { hand_in_and_skip, open_sliders, press_keys, start_on_screen }
import ../helpers/pointing {
  Hand, Spot, double_press_at, land_at, middle_of, press_at, slide_to, track_at,
}
import ../helpers/reading { drawn, expect_last_draft, offers, portrait }
import ../rules/face { Feature }

with test_tabs

fn reach_last_round(hand: Hand, width: Int) -> BrowserTab {
  tab = start_on_screen(hand, width)
  for _ in 0..5 {
    tab.click("Mine is closer")
    wait(1s)
  }

  tab
}

test "a double tap answers the last round, and isn't fiddling" {
  set_time_limit(120s)
  tab = reach_last_round(:finger, 390)
  double_press_at(tab, :finger, middle_of(tab, "Mine is closer"), gap: each(80ms, 150ms, 250ms))
  expect tab.count(css(".slider")) == 10
  expect_last_draft(tab, "3333333333", 7)
  wait(1s)
  hand_in_and_skip(tab)
  expect tab.texts(css(".journey h2")) == ["No fiddling in this portrait"]
}

test "a second after that double tap, a tap moves the slider" {
  set_time_limit(120s)
  tab = reach_last_round(:finger, 390)
  double_press_at(tab, :finger, middle_of(tab, "Mine is closer"))
  wait(1s)
  press_at(tab, :finger, track_at(tab, "Face shape", 6))
  expect_last_draft(tab, "3336333333", 8)
}

test "a double click on any face of the last round gives exactly that face" {
  set_time_limit(120s)
  tab = reach_last_round(:mouse, 1280)
  place = each(0..6)
  face = offers(tab)[place]
  double_press_at(tab, :mouse, middle_of(tab, "Pick face {place + 1}"))
  expect_last_draft(tab, face, 7)
}

// The ways in which a press can leave the sliders under the pointer.
type Way = pick | keep_mine | turn_to_draft | close_dialog

// Returns the controls that lead to the sliders in this way, from the last round or a later draft.
fn prepare(tab: BrowserTab, way: Way) -> Text {
  tab.click(if way == :close_dialog { "Back to draft 7" } else { "Back to draft 6" })
  if way == :close_dialog { tab.click("Give up") }
  if way is :pick | :keep_mine { tab.scroll_by(css(".easel"), 0.0, -2000.0) }
  wait(1s)
  match way {
    :pick => css(".offer")
    :keep_mine => css("button", text: "Mine is closer")
    :turn_to_draft => "Back to draft 7"
    :close_dialog => css("dialog button", text: "Keep sketching")
  }
}

// A point of a box, clear of any rounded corners.
fn somewhere_in(box: BoundingBox, edit dice: Rng) -> Spot {
  Spot {
    x: box.x + 8.0 + (box.width - 16.0) * dice.float(),
    y: box.y + 8.0 + (box.height - 16.0) * dice.float(),
  }
}

fn sliders(tab: BrowserTab) -> List<BoundingBox> { tab.bounding_boxes(css("[type=range]")) }

fn is_within(spot: Spot, boxes: [BoundingBox]) -> Bool {
  boxes.any(box => box.overlaps(BoundingBox { x: spot.x, y: spot.y, width: 1.0, height: 1.0 }))
}

// A finger's second tap comes at any pace, and never lands quite where the first did.
fn press_twice(tab: BrowserTab, hand: Hand, spot: Spot, edit dice: Rng) {
  if hand == :mouse { return double_press_at(tab, hand, spot) }

  press_at(tab, hand, spot)
  wait(Duration.from_ms(40 + dice.below(360)))
  press_at(tab, hand, Spot {
    x: spot.x + F64(dice.below(13) - 6),
    y: spot.y + F64(dice.below(13) - 6),
  })
}

test "however the sliders come under a double click or tap, only its first half counts" {
  set_time_limit(3m)
  (hand, width) = each((Hand.finger, 390), (Hand.finger, 1024), (Hand.mouse, 1280))
  tab = reach_last_round(hand, width)
  tab.click("Mine is closer")
  tracks = sliders(tab)
  var dice = random.new(width), draft_count = 7, presses_on_sliders = 0
  for turn in 0..3 * Way.all.size {
    way = Way.all[turn % Way.all.size]
    controls = tab.bounding_boxes(prepare(tab, way))

    // Of many spots, this takes one where a slider is going to be, if there's any.
    var spots = List<(Int, Spot)>()
    for _ in 0..40 {
      control = dice.below(controls.size)
      spots.push((control, somewhere_in(controls[control], edit dice)))
    }

    (place, spot) = spots.first_where(((_, spot)) => is_within(spot, tracks)) else spots[0]
    face = if way == :pick { drawn(tab, ".offer:nth-child({place + 1})") } else { "3333333333" }
    if way is :pick | :keep_mine { draft_count += 1 }

    press_twice(tab, hand, spot, edit dice)
    wait(1s)
    expect portrait(tab) == face and tab.count(css(".drafts li")) == draft_count
    expect tab.count(css("[type=range]:focus")) == 0
    if is_within(spot, sliders(tab)) { presses_on_sliders += 1 }
  }

  expect presses_on_sliders >= 3
}

test "a long series of taps leaves a slider alone, but a drag along it still counts" {
  set_time_limit(120s)
  tab = reach_last_round(:finger, 390)
  spot = middle_of(tab, "Mine is closer")
  for _ in 0..5 {
    press_at(tab, :finger, spot)
    wait(300ms)
  }

  land_at(tab, spot)
  expect is_within(spot, sliders(tab))
  expect_last_draft(tab, "3333333333", 7)
  slide_to(tab, track_at(tab, "Face shape", 1))
  tab.finger_up()
  expect_last_draft(tab, "3331333333", 8)
}

test "quick presses that are meant for the sliders all count" {
  set_time_limit(120s)
  hand = each(Hand.all)
  tab = reach_last_round(hand, 390)
  press_at(tab, hand, middle_of(tab, "Mine is closer"))
  for (label, level) in [("Curls", 0), ("Curls", 1), ("Hair color", 1), ("Hair color", 6)] {
    wait(100ms)
    press_at(tab, hand, track_at(tab, label, level))
  }

  expect_last_draft(tab, "3613333333", 11)
}

test "a pinch or a scroll with two fingers changes nothing" {
  set_time_limit(120s)
  tab = open_sliders(start_on_screen(:finger, 390))
  words = middle_of(tab, css("label", text: "Face shape"))
  first = track_at(tab, "Hair color", 5)
  (second, first_down, second_down) = each(
    (words, -50.0, 50.0),
    (track_at(tab, "Face shape", 1), -50.0, 50.0),
    (words, 0.0, 50.0),
    (words, -80.0, -80.0),
  )

  land_at(tab, first)
  land_at(tab, second, finger: 2)
  for share in [0.5, 1.0] {
    slide_to(tab, first.moved(0.0, first_down * share))
    slide_to(tab, second.moved(0.0, second_down * share), finger: 2)
  }

  for finger in [1, 2] { tab.finger_up(finger: finger) }
  expect_last_draft(tab, "3333333333", 1)
}

test "two fingers can each drag a slider" {
  set_time_limit(120s)
  tab = open_sliders(start_on_screen(:finger, 390))
  tab.scroll_by(css(".easel"), 0.0, 400.0)
  for (finger, label, level) in [(1, "Nose", 6), (2, "Ears", 0)] {
    land_at(tab, track_at(tab, label, 3), finger: finger)
    slide_to(tab, track_at(tab, label, level), finger: finger)
  }

  for finger in [1, 2] { tab.finger_up(finger: finger) }
  expect_last_draft(tab, "3333336303", 3)
}

// What one of two fingers does. Those that go up or down drift sideways too.
type Stroke =
  | rest_on_track(level: Int)
  | cross_track(level: Int, right: F64, down: F64)
  | drag_along(from: Int, to: Int)
  | cross_words(down: F64)
  | rest_on_poster

fn random_stroke(edit dice: Rng, is_on_track: Bool) -> Stroke {
  level = dice.below(7)
  down = F64(30 + dice.below(50)) * if dice.chance(0.5) { 1.0 } else { -1.0 }
  match dice.below(if is_on_track { 3 } else { 5 }) {
    0 => :rest_on_track(level)
    1 => :cross_track(level, F64(dice.below(41) - 20), down)
    2 => :drag_along(level, (level + 1 + dice.below(6)) % 7)
    3 => :cross_words(down)
    else => :rest_on_poster
  }
}

// Where a stroke begins and ends, in the row of one slider.
fn ends_of(tab: BrowserTab, stroke: Stroke, label: Str) -> (Spot, Spot) {
  start = match stroke {
    :rest_on_track(level) | :cross_track(level, _, _) | :drag_along(level, _) =>
      track_at(tab, label, level)
    :cross_words(_) => middle_of(tab, css("label", text: label))
    :rest_on_poster => middle_of(tab, css(".poster"))
  }

  (
    start,
    match stroke {
      :cross_track(_, right, down) => start.moved(right, down)
      :drag_along(_, to) => track_at(tab, label, to)
      :cross_words(down) => start.moved(0.0, down)
      :rest_on_track(_) | :rest_on_poster => start.moved(4.0, 1.0)
    },
  )
}

test "while two fingers are down, only a drag along a slider moves it" {
  set_time_limit(3m)
  tab = open_sliders(start_on_screen(:finger, 390))
  var dice = random.new(each(1, 2)), levels = List.filled(10, 3), draft_count = 1
  for turn in 0..12 {
    row = dice.below(4)
    rows = [row, (row + 1 + dice.below(3)) % 4]
    strokes = [random_stroke(edit dice, turn % 2 == 0), random_stroke(edit dice, turn % 2 == 1)]
    ends = List.filled_by(2, i => ends_of(tab, strokes[i], Feature.all[rows[i]].label))
    for i in 0..2 { land_at(tab, ends[i].0, finger: i + 1) }
    expect portrait(tab) == levels.map(level => "{level}").join("")

    for i in 0..2 {
      slide_to(tab, ends[i].1, finger: i + 1)
      if strokes[i] is :drag_along(_, to) and to != levels[rows[i]] {
        levels[rows[i]] = to
        draft_count += 1
      }
    }

    for finger in if dice.chance(0.5) { [1, 2] } else { [2, 1] } { tab.finger_up(finger: finger) }
    expect_last_draft(tab, levels.map(level => "{level}").join(""), draft_count)
    tab.scroll_by(css(".easel"), 0.0, -2000.0)
    wait(1s)
  }
}

// The browser sends no pointer events for such a finger.
test "a finger that joins a scroll doesn't move the slider that it lands on" {
  set_time_limit(120s)
  tab = open_sliders(start_on_screen(:finger, 390))
  words = middle_of(tab, css("label", text: "Face shape"))
  land_at(tab, words)
  slide_to(tab, words.moved(0.0, -40.0))
  land_at(tab, track_at(tab, "Curls", 0), finger: 2)
  for finger in [2, 1] { tab.finger_up(finger: finger) }
  expect_last_draft(tab, "3333333333", 1)
}

test "a second finger sends a thumb back at once, wherever it lands" {
  set_time_limit(120s)
  tab = open_sliders(start_on_screen(:finger, 390))
  tab.click("Didn't see curls")
  for other in [
    track_at(tab, "Curls", 1),
    track_at(tab, "Hair color", 1),
    Spot { x: 3.0, y: 3.0 },
  ] {
    wait(1s)
    land_at(tab, track_at(tab, "Hair color", 5))
    expect portrait(tab) == "35?3333333"
    land_at(tab, other, finger: 2)
    expect_last_draft(tab, "33?3333333", 2)
    for finger in [2, 1] { tab.finger_up(finger: finger) }
    expect_last_draft(tab, "33?3333333", 2)
  }
}

test "a stray finger neither splits a drag nor ends a run" {
  set_time_limit(120s)
  tab = open_sliders(start_on_screen(:finger, 390))
  land_at(tab, track_at(tab, "Curls", 3))
  slide_to(tab, track_at(tab, "Curls", 5))
  land_at(tab, track_at(tab, "Hair color", 0), finger: 2)
  tab.finger_up(finger: 2)
  slide_to(tab, track_at(tab, "Curls", 6))
  tab.finger_up()
  expect_last_draft(tab, "3363333333", 2)

  wait(1s)
  press_keys(tab, "Curls", ["left"])
  land_at(tab, track_at(tab, "Hair color", 0))
  land_at(tab, track_at(tab, "Face shape", 0), finger: 2)
  for finger in [1, 2] { tab.finger_up(finger: finger) }
  tab.press("left")
  expect_last_draft(tab, "3343333333", 3)
}
