import random
import test_tabs { BoundingBox, BrowserTab, css, wait }
import ../helpers/notation { with_mark }
import ../helpers/playing {
  desk_after, draw, ending_after, open_sliders, start_on_screen, switch_for,
}
import ../helpers/pointing { Hand, Spot, middle_of, press_at, use_chromium }
import ../helpers/reading { drawn, expect_last_draft, portrait }

with test_tabs

const limit = "Dot needs at least three features."

fn draft(tab: BrowserTab) -> Text { tab.texts(css(".poster small")).join("") }

fn locked(tab: BrowserTab) -> List<Feature> {
  Feature.all.filter(feature => tab.is_disabled(switch_for(feature)))
}

test "each switch blanks its own feature and disables its slider, and makes a draft either way" {
  tab = desk_after(["2102114455"])
  expect tab.count(css(".blank-list")) == 0
  for i, feature in Feature.all {
    tab.click(switch_for(feature))
    expect portrait(tab) == with_mark("2102114455", feature, "?")
    expect Feature.all.filter(other => tab.is_disabled(other.label)) == [feature]
    expect Feature.all.filter(other => tab.is_checked(switch_for(other))) == [feature]
    expect tab.attribute(feature.label, "aria-valuetext") == "not seen"
    tab.click(switch_for(feature))
    expect portrait(tab) == "2102114455" and draft(tab) == "Draft {13 + 2 * i}"
  }
}

test "both posters list the blanks in the sliders' order" {
  stages: List<Str> = ["2102114455", "2102??????"]
  list = "Didn't see: eyes, eyebrows, nose, mouth, ears, freckles"
  tab = desk_after(stages)
  expect draft(tab) == "Draft 17" and drawn(tab, ".drafts li:last-child") == "2102??????"
  expect tab.texts(css(".poster p")) == [list]
  expect ending_after(stages).texts(css(".poster p")) == [list]

  tab.click("Didn't see hair color")
  expect tab.texts(css(".poster p")) == [list.replace(": ", ": hair color, ")]
}

test "a blank comes back at the level that it had, and going back blanks it again" {
  tab = desk_after(["2102666666", "2102??????"])
  tab.click("Didn't see nose")
  expect portrait(tab) == "2102??6???" and tab.value("Nose") == "6"
  tab.click("Go back")
  expect portrait(tab) == "2102??????"
  expect tab.is_checked("Didn't see nose") and tab.is_disabled("Nose")
}

test "with seven blanks, the other three switches are disabled" {
  tab = desk_after(["060???????"])
  expect locked(tab) == [:hair_length, :hair_color, :curls] and tab.is_visible(limit)
  tab.click("Didn't see ears")
  expect locked(tab) == [] and not tab.is_visible(limit)
}

test "a switch works by keyboard and keeps the focus, and the keys outlast a disabled slider" {
  tab = desk_after(["3333336333"])

  // What becomes of the focus when its slider is disabled is up to the real browser.
  use_chromium(tab)
  tab.focus("Eyebrows")
  for key in ["tab", "space"] { tab.press(key) }
  expect portrait(tab) == "333333?333" and tab.is_focused("Didn't see nose")
  for key in ["space", "tab", "ctrl+z"] { tab.press(key) }
  expect portrait(tab) == "333333?333"
  tab.press("ctrl+z")
  expect portrait(tab) == "3333336333"
}

fn switches_and_sliders(tab: BrowserTab) -> List<BoundingBox> {
  tab.bounding_boxes(css(".tools input"))
}

test "a second tap on the same spot undoes a switch" {
  set_time_limit(120s)
  tab = open_sliders(start_on_screen(:finger, each(320, 360, 390, 412)))
  (spot, before) = (middle_of(tab, "Didn't see hair color"), switches_and_sliders(tab))
  press_at(tab, :finger, spot)
  expect portrait(tab) == "3?33333333" and tab.texts(css(".poster p")) == ["Didn't see: hair color"]
  expect switches_and_sliders(tab) == before
  wait(1s)
  press_at(tab, :finger, spot)
  expect_last_draft(tab, "3333333333", 3)
}

test "three taps on a round's switch flip it three times, and pick no face" {
  set_time_limit(120s)
  tab = start_on_screen(:finger, 390)
  spot = middle_of(tab, "Didn't see hair length")
  for i, face in ["?333333333", "3333333333", "?333333333"] {
    press_at(tab, :finger, spot)
    wait(1s)
    expect_last_draft(tab, face, i + 2)
  }

  expect tab.is_visible("Round 1 of 6")
}

// Returns the switches that can be pressed without scrolling, each as the box of its label.
fn switches_in_view(tab: BrowserTab, window_height: Int) -> List<BoundingBox> {
  easel = tab.bounding_box(css(".easel"))
  tab.bounding_boxes(css(".unseen:has(:enabled)")).filter(box => {
    middle = BoundingBox { ..box, y: box.y + box.height / 2.0 - 2.0, height: 4.0 }
    not middle.overlaps(easel) and 0.0 < middle.y < F64(window_height) - 4.0
  })
}

fn offer_boxes(tab: BrowserTab) -> List<BoundingBox> {
  if tab.count(css(".offer")) == 0 { [] } else { tab.bounding_boxes(css(".offer")) }
}

// Presses a switch, which has to flip and leave every control where it was.
fn flip_in_place(tab: BrowserTab, hand: Hand, spot: Spot) {
  (controls, offers, drafts) = (switches_and_sliders(tab), offer_boxes(tab), draft(tab))
  press_at(tab, hand, spot)
  wait(1s)
  expect draft(tab) != drafts
  expect switches_and_sliders(tab) == controls
  expect offers.is_empty() or offer_boxes(tab).is_empty() or offer_boxes(tab) == offers
}

// From five blanks, a flip or two can take away a round's offers or lock its other switch.
test "no flip moves a switch, a slider or an offer, in any window and however it's scrolled" {
  set_time_limit(5m)
  (hand, width, height) = each(
    (Hand.finger, 320, 568),
    (Hand.finger, 390, 800),
    (Hand.finger, 640, 400),
    (Hand.mouse, 844, 390),
    (Hand.mouse, 1280, 600),
  )

  tab = start_on_screen(hand, width, height)
  var dice = random.new(width), flips = 0
  for start in ["3333333333", "33?????333", "33??????33"] {
    for tool in ["Pick the closest", "Adjust features"] {
      tab.click("Back to draft 1")
      draw(tab, start)
      tab.click(tool)

      // The page goes to its top, to its foot, and to where its first switch is in the lower half.
      for first_switch_at in [5000, -5000, height - 18 - dice.below(height / 2)] {
        first = tab.bounding_boxes(css(".unseen"))[0]
        tab.scroll_by(css(".easel"), 0.0, first.y - F64(first_switch_at))
        wait(1s)
        for _ in 0..2 {
          boxes = switches_in_view(tab, height)
          if boxes.is_empty() { break }

          // The highest is often close under the easel, where the focus would be scrolled clear.
          box = boxes[if dice.chance(0.5) { 0 } else { dice.below(boxes.size) }]
          x = box.x + box.width * (0.1 + 0.8 * dice.float())
          flip_in_place(tab, hand, Spot { x, y: box.y + box.height / 2.0 })
          flips += 1
        }
      }
    }
  }

  expect flips >= 10
}
