// The chart as it's laid out and pressed. journey.tests reads back its figures.
import random { Rng }
import test_tabs { BrowserTab, css, wait }
import ../helpers/playing { draw, hand_in_and_skip, slide, start_on_screen }
import ../helpers/pointing { Hand, Spot, middle_of, point_to, press_at }
import ../rules/face { Feature }

with test_tabs

fn show_chart(tab: BrowserTab) {
  hand_in_and_skip(tab)
  wait(2s)
  tab.scroll_by(css("html"), 0.0, tab.bounding_box(css(".chart")).y - 100.0)
}

// Draws the thief, as draft 16, and then spoils the freckles.
fn sketch_17_drafts(hand: Hand, width: Int) -> BrowserTab {
  tab = start_on_screen(hand, width)
  for _ in 0..6 { tab.press("m") }
  draw(tab, "2001653121")
  slide(tab, "Freckles", 3)
  tab
}

fn caption(tab: BrowserTab) -> List<Text> { tab.texts(css(".draft figcaption > *")) }

test "the middle of each dot shows its own draft" {
  set_time_limit(120s)
  hand = each(Hand.all)
  tab = sketch_17_drafts(hand, each(320, 390))
  show_chart(tab)
  expect tab.count(css(".plot .dot")) == 17
  for i, steps in [19, 19, 19, 19, 19, 19, 19, 18, 15, 12, 10, 7, 5, 3, 2, 0, 2] {
    press_at(tab, hand, middle_of(tab, "Draft {i + 1}"))
    expect caption(tab)[0] == "Draft {i + 1}: {steps} steps off"
    if i + 1 == 7 { expect caption(tab)[1] == "Dot would have accused nobody." }
    if i + 1 == 14 { expect caption(tab)[1] == "Dot would have accused Dev." }
  }
}

// Makes this many drafts, with level stretches, steep ones and forks.
fn sketch_at_random(hand: Hand, width: Int, drafts: Int, edit dice: Rng) -> BrowserTab {
  tab = start_on_screen(hand, width)
  while tab.count(css(".drafts li")) < drafts {
    match dice.below(8) {
      0 => tab.press("ctrl+z")
      1 | 2 => {
        tab.click("Pick the closest")
        tab.press("m")
      }
      else => {
        tab.click("Adjust features")
        slide(tab, Feature.all[dice.below(10)].label, dice.below(7))
      }
    }
  }

  tab
}

fn dot_middles(tab: BrowserTab) -> List<Spot> {
  tab.bounding_boxes(css(".plot .dot"))
    .map(box => Spot { x: box.x + box.width / 2.0, y: box.y + box.height / 2.0 })
}

fn gap(one: Spot, other: Spot) -> F64 { (one.x - other.x).hypot(one.y - other.y) }

fn shown_draft(tab: BrowserTab) -> Int {
  label = tab.attribute(css(".dot[aria-pressed=true]"), "aria-label") else panic("it has a label")
  expect caption(tab)[0].starts_with("{label}:")
  label.strip_prefix("Draft ")?.to_int() else panic("it has a number")
}

// A dot can be hit from 16 pixels away on each side.
test "a tap, a click or a pointer near any dot shows the draft whose middle is nearest" {
  set_time_limit(3m)
  (hand, width, drafts) = each(
    (Hand.finger, 320, 60),
    (Hand.finger, 390, 20),
    (Hand.mouse, 390, 30),
    (Hand.mouse, 1280, 5),
  )
  var dice = random.new(drafts)
  tab = sketch_at_random(hand, width, drafts, edit dice)
  show_chart(tab)
  dots = dot_middles(tab)
  for _ in 0..30 {
    dot = dots[dice.below(drafts)]
    spot = Spot { x: dot.x + 30.0 * dice.float() - 15.0, y: dot.y + 30.0 * dice.float() - 15.0 }
    if hand == :mouse and dice.chance(0.5) {
      point_to(tab, spot)
    } else {
      press_at(tab, hand, spot)
    }

    // Layout is in 64ths of a pixel, which can decide a near tie either way.
    shown = dots[shown_draft(tab) - 1]
    expect dots.all(other => gap(spot, shown) < gap(spot, other) + 0.1)
  }
}

test "the keyboard reaches each dot of a crowded chart, and a click then gets the pointer's back" {
  set_time_limit(120s)
  tab = sketch_17_drafts(:mouse, 320)
  show_chart(tab)
  press_at(tab, :mouse, middle_of(tab, "Draft 3"))
  tab.focus("Draft 1")
  for draft in 1..=17 {
    if draft > 1 { tab.press("tab") }
    tab.press(if draft % 2 == 0 { "enter" } else { "space" })
    expect shown_draft(tab) == draft
  }

  tab.pointer_down()
  tab.pointer_up()
  expect shown_draft(tab) == 3
}

// The label has to show whole, inside the chart's panel and clear of every dot.
fn expect_clear_label(tab: BrowserTab) {
  expect tab.texts(css(".flag")) == ["handed in"] and not tab.overflows_horizontally(css(".flag"))
  (label, panel) = (tab.bounding_box(css(".flag")), tab.bounding_box(css(".journey")))
  expect panel.x < label.x and label.x + label.width < panel.x + panel.width
  expect not tab.bounding_boxes(css(".plot .dot, .journey > p, .gridline span, .numbers"))
    .any(other => other.overlaps(label))
}

// An arrow has to run straight from the label to the edge of this draft's dot.
fn expect_arrow_to(tab: BrowserTab, draft: Int) {
  (label, arrow) = (tab.bounding_box(css(".flag")), tab.bounding_box(css(".arrow")))
  (dot, middle) = (tab.bounding_box("Draft {draft}"), arrow.x + arrow.width / 2.0)
  expect label.x + 4.0 < middle < label.x + label.width - 4.0
  expect (middle - dot.x - dot.width / 2.0).abs() < 0.5
  expect arrow.y <= label.y + label.height + 0.5 and arrow.height >= 8.0
  expect (arrow.y + arrow.height - dot.y).abs() < 2.0
}

test "\"handed in\" doesn't cover the perfect draft that came just before" {
  set_time_limit(120s)
  tab = sketch_17_drafts(:mouse, 1280)
  handed_in = each(17, 9)
  tab.click("Back to draft {handed_in}")
  show_chart(tab)
  for width in [320, 390, 1280] {
    tab.resize(width, 800)
    expect_clear_label(tab)
    expect_arrow_to(tab, handed_in)
    expect tab.texts(css(".gridline"))[0] == "perfect"
    expect (dot_middles(tab)[15].y - tab.bounding_boxes(css(".gridline"))[0].y).abs() < 1.0
  }
}

test "whichever draft is handed in, the label is clear of every dot and points to that one" {
  set_time_limit(3m)
  (drafts, handed_in) = each((1, 1), (8, 1), (12, 7), (25, 25), (40, 1), (40, 23), (40, 40))
  var dice = random.new(drafts + handed_in)
  tab = sketch_at_random(:mouse, 1280, drafts, edit dice)
  tab.click("Back to draft {handed_in}")
  show_chart(tab)
  for width in [320, 390, 800, 1280] {
    tab.resize(width, 800)
    expect_clear_label(tab)
    expect_arrow_to(tab, handed_in)
  }
}

test "the label has room for its arrow above a perfect draft" {
  set_time_limit(120s)
  tab = sketch_17_drafts(:mouse, 320)
  tab.click("Back to draft 16")
  show_chart(tab)
  expect shown_draft(tab) == 16
  expect_clear_label(tab)
  expect_arrow_to(tab, 16)
}
