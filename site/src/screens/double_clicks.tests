// A quick series of clicks or taps, and which controls heed more than its first.
import random { Rng }
import test_tabs { BoundingBox, BrowserTab, css, wait }
import ../helpers/playing {
  desk_after, hand_in_and_skip, open_sliders, start_on_screen, start_sketching,
}
import ../helpers/pointing {
  Hand, Spot, double_press_at, land_at, middle_of, press_at, slide_to, track_at, use_chromium,
}
import ../helpers/reading { drawn, expect_last_draft, offers, portrait }

with test_tabs

test "a double click picks once" {
  tab = start_sketching()
  tab.double_click(each("Pick face 3", "Mine is closer"))
  expect tab.is_visible("Round 2 of 6")
}

test "both clicks of a double click on \"Go back\" count" {
  set_time_limit(120s)
  tab = start_on_screen(:mouse, 1280)
  for _ in 0..3 {
    tab.click("Mine is closer")
    wait(1s)
  }

  double_press_at(tab, :mouse, middle_of(tab, "Go back"))
  expect tab.texts(css(".drafts [aria-pressed=true]")) == ["2"]
    and tab.count(css(".drafts li")) == 4
  expect tab.is_visible("Round 2 of 6")
}

test "a double click flips a switch once" {
  tab = desk_after(["3333333333"])

  // How a label passes its clicks on to its switch is up to the real browser.
  use_chromium(tab)
  tab.double_click(each("Didn't see hair length", css("label", text: "Didn't see hair length")))
  expect_last_draft(tab, "?333333333", 2)
}

// The browser counts taps by the real clock, which a test's fingers can't keep up with.
test "on a narrow screen too, a double click flips a switch once" {
  set_time_limit(120s)
  tab = open_sliders(start_on_screen(:mouse, each(320, 360, 390, 412)))
  double_press_at(tab, :mouse, middle_of(tab, "Didn't see hair color"))
  expect_last_draft(tab, "3?33333333", 2)
}

fn reach_last_round(hand: Hand, width: Int) -> BrowserTab {
  tab = start_on_screen(hand, width)
  for _ in 0..5 {
    tab.click("Mine is closer")
    wait(1s)
  }

  tab
}

test "a double tap answers the last round, and isn't fiddling" {
  set_time_limit(120s)
  tab = reach_last_round(:finger, 390)
  double_press_at(tab, :finger, middle_of(tab, "Mine is closer"), gap: each(80ms, 150ms, 250ms))
  expect tab.count(css(".slider")) == 10
  expect_last_draft(tab, "3333333333", 7)
  wait(1s)
  hand_in_and_skip(tab)
  expect tab.texts(css(".journey h2")) == ["No fiddling in this portrait"]
}

test "a second after that double tap, a tap moves the slider" {
  set_time_limit(120s)
  tab = reach_last_round(:finger, 390)
  double_press_at(tab, :finger, middle_of(tab, "Mine is closer"))
  wait(1s)
  press_at(tab, :finger, track_at(tab, "Face shape", 6))
  expect_last_draft(tab, "3336333333", 8)
}

test "a second tap is part of the series only if it's both soon and near" {
  set_time_limit(120s)
  (gap, left, face, count) = each(
    (400ms, 0.0, "3333333333", 7),
    (150ms, 20.0, "3333333333", 7),
    (600ms, 0.0, "3336333333", 8),
    (150ms, 40.0, "3334333333", 8),
  )

  tab = reach_last_round(:finger, 390)
  spot = middle_of(tab, "Mine is closer")
  press_at(tab, :finger, spot)
  wait(gap)
  press_at(tab, :finger, spot.moved(-left, 0.0))
  expect_last_draft(tab, face, count)
}

test "a double click on any face of the last round gives exactly that face" {
  set_time_limit(120s)
  tab = reach_last_round(:mouse, 1280)
  place = each(0..6)
  face = offers(tab)[place]
  double_press_at(tab, :mouse, middle_of(tab, "Pick face {place + 1}"))
  expect_last_draft(tab, face, 7)
}

// The ways in which a press can leave the sliders under the pointer.
type Way = pick | keep_mine | turn_to_draft | close_dialog

// Returns the controls that lead to the sliders in this way, from the last round or a later draft.
fn prepare(tab: BrowserTab, way: Way) -> Text {
  tab.click(if way == :close_dialog { "Back to draft 7" } else { "Back to draft 6" })
  if way == :close_dialog { tab.click("Give up") }
  if way is :pick | :keep_mine { tab.scroll_by(css(".easel"), 0.0, -2000.0) }
  wait(1s)
  match way {
    :pick => css(".offer")
    :keep_mine => css("button", text: "Mine is closer")
    :turn_to_draft => "Back to draft 7"
    :close_dialog => css("dialog button", text: "Keep sketching")
  }
}

// A point of a box, clear of any rounded corners.
fn somewhere_in(box: BoundingBox, edit dice: Rng) -> Spot {
  Spot {
    x: box.x + 8.0 + (box.width - 16.0) * dice.float(),
    y: box.y + 8.0 + (box.height - 16.0) * dice.float(),
  }
}

fn sliders(tab: BrowserTab) -> List<BoundingBox> { tab.bounding_boxes(css("[type=range]")) }

fn is_within(spot: Spot, boxes: [BoundingBox]) -> Bool {
  boxes.any(box => box.overlaps(BoundingBox { x: spot.x, y: spot.y, width: 1.0, height: 1.0 }))
}

// A finger's second tap comes at any pace, and never lands quite where the first did.
fn press_twice(tab: BrowserTab, hand: Hand, spot: Spot, edit dice: Rng) {
  if hand == :mouse { return double_press_at(tab, hand, spot) }

  press_at(tab, hand, spot)
  wait(Duration.from_ms(40 + dice.below(360)))
  press_at(tab, hand, Spot {
    x: spot.x + F64(dice.below(13) - 6),
    y: spot.y + F64(dice.below(13) - 6),
  })
}

test "however the sliders come under a double click or tap, only its first half counts" {
  set_time_limit(3m)
  (hand, width) = each((Hand.finger, 390), (Hand.finger, 1024), (Hand.mouse, 1280))
  tab = reach_last_round(hand, width)
  tab.click("Mine is closer")
  tracks = sliders(tab)
  var dice = random.new(width), draft_count = 7, presses_on_sliders = 0
  for turn in 0..3 * Way.all.size {
    way = Way.all[turn % Way.all.size]
    controls = tab.bounding_boxes(prepare(tab, way))

    // Of many spots, this takes one where a slider is going to be, if there's any.
    var spots = List<(Int, Spot)>()
    for _ in 0..40 {
      control = dice.below(controls.size)
      spots.push((control, somewhere_in(controls[control], edit dice)))
    }

    (place, spot) = spots.first_where(((_, spot)) => is_within(spot, tracks)) else spots[0]
    face = if way == :pick { drawn(tab, ".offer:nth-child({place + 1})") } else { "3333333333" }
    if way is :pick | :keep_mine { draft_count += 1 }

    press_twice(tab, hand, spot, edit dice)
    wait(1s)
    expect portrait(tab) == face and tab.count(css(".drafts li")) == draft_count
    expect tab.count(css("[type=range]:focus")) == 0
    if is_within(spot, sliders(tab)) { presses_on_sliders += 1 }
  }

  expect presses_on_sliders >= 3
}

test "a long series of taps leaves a slider alone, but a drag along it still counts" {
  set_time_limit(120s)
  tab = reach_last_round(:finger, 390)
  spot = middle_of(tab, "Mine is closer")
  for _ in 0..5 {
    press_at(tab, :finger, spot)
    wait(300ms)
  }

  land_at(tab, spot)
  expect is_within(spot, sliders(tab))
  expect_last_draft(tab, "3333333333", 7)
  slide_to(tab, track_at(tab, "Face shape", 1))
  tab.finger_up()
  expect_last_draft(tab, "3331333333", 8)
}

test "quick presses that are meant for the sliders all count" {
  set_time_limit(120s)
  hand = each(Hand.all)
  tab = reach_last_round(hand, 390)
  press_at(tab, hand, middle_of(tab, "Mine is closer"))
  for (label, level) in [("Curls", 0), ("Curls", 1), ("Hair color", 1), ("Hair color", 6)] {
    wait(100ms)
    press_at(tab, hand, track_at(tab, label, level))
  }

  expect_last_draft(tab, "3613333333", 11)
}
