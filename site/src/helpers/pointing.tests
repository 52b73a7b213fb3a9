// Moves a mouse or fingers about the window. Measuring where things are takes a test to Chromium.
import test_tabs { BrowserTab, css, wait }

pub type Hand = finger | mouse

// A point of the window. A step that's aimed at one gets whatever is there by then.
pub data Spot { x: F64, y: F64 }

pub fn middle_of(tab: BrowserTab, target: Str) -> Spot {
  box = tab.bounding_box(target)
  Spot { x: box.x + box.width / 2.0, y: box.y + box.height / 2.0 }
}

// A step has to name an element, so this is the one that holds whatever can be pressed.
fn surface(tab: BrowserTab) -> Text {
  css(if tab.count(css("dialog[open]")) > 0 { "dialog[open]" } else { "html" })
}

pub fn point_to(tab: BrowserTab, spot: Spot) {
  box = tab.bounding_box(surface(tab))
  tab.point_at(surface(tab), spot.x - box.x, spot.y - box.y)
}

pub fn land_at(tab: BrowserTab, spot: Spot, finger: Int = 1) {
  box = tab.bounding_box(surface(tab))
  tab.finger_down(surface(tab), spot.x - box.x, spot.y - box.y, finger: finger)
}

pub fn slide_to(tab: BrowserTab, spot: Spot, finger: Int = 1) {
  box = tab.bounding_box(surface(tab))
  tab.finger_move(surface(tab), spot.x - box.x, spot.y - box.y, finger: finger)
}

pub fn press_at(tab: BrowserTab, hand: Hand, spot: Spot) {
  if hand == :finger {
    land_at(tab, spot)
    tab.finger_up()
  } else {
    point_to(tab, spot)
    tab.pointer_down()
    tab.pointer_up()
  }
}

pub fn double_press_at(tab: BrowserTab, hand: Hand, spot: Spot, gap: Duration = 150ms) {
  if hand == :finger {
    press_at(tab, hand, spot)
    wait(gap)
    press_at(tab, hand, spot)
  } else {
    point_to(tab, spot)
    tab.double_click(surface(tab))
  }
}

// Where a level is on a slider's track. The thumb's middle stops 12 pixels short of each end.
pub fn track_at(tab: BrowserTab, label: Str, level: Int) -> Spot {
  box = tab.bounding_box(label)
  Spot { x: box.x + 12.0 + (box.width - 24.0) * F64(level) / 6.0, y: box.y + box.height / 2.0 }
}
