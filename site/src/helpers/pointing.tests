// Moves a mouse or fingers about the window.
import test_tabs { BrowserTab, css, wait }

// The simulated browser has no layout, so a test that measures anything is run in Chromium instead.
pub fn use_chromium(tab: BrowserTab) { _ = tab.bounding_box(css("html")) }

pub type Hand = finger | mouse

// A point of the window. A step that's aimed at one gets whatever is there by then.
pub data Spot { x: F64, y: F64 }

pub fn Spot.moved(self, right: F64, down: F64) -> Spot { Spot { x: @x + right, y: @y + down } }

pub fn middle_of(tab: BrowserTab, target: Str) -> Spot {
  box = tab.bounding_box(target)
  Spot { x: box.x + box.width / 2.0, y: box.y + box.height / 2.0 }
}

// A step has to name an element, so this is the one that holds whatever can be pressed.
fn surface(tab: BrowserTab) -> Text {
  css(if tab.count(css("dialog[open]")) > 0 { "dialog[open]" } else { "html" })
}

pub fn point_to(tab: BrowserTab, spot: Spot) {
  box = tab.bounding_box(surface(tab))
  tab.point_at(surface(tab), spot.x - box.x, spot.y - box.y)
}

pub fn land_at(tab: BrowserTab, spot: Spot, finger: Int = 1) {
  box = tab.bounding_box(surface(tab))
  tab.finger_down(surface(tab), spot.x - box.x, spot.y - box.y, finger: finger)
}

pub fn slide_to(tab: BrowserTab, spot: Spot, finger: Int = 1) {
  box = tab.bounding_box(surface(tab))
  tab.finger_move(surface(tab), spot.x - box.x, spot.y - box.y, finger: finger)
}

pub fn press_at(tab: BrowserTab, hand: Hand, spot: Spot) {
  if hand == :finger {
    land_at(tab, spot)
    tab.finger_up()
  } else {
    point_to(tab, spot)
    tab.pointer_down()
    tab.pointer_up()
  }
}

pub fn double_press_at(tab: BrowserTab, hand: Hand, spot: Spot, gap: Duration = 150ms) {
  if hand == :finger {
    press_at(tab, hand, spot)
    wait(gap)
    press_at(tab, hand, spot)
  } else {
    point_to(tab, spot)
    tab.double_click(surface(tab))
  }
}

// Where a level is on a slider's track. The thumb's middle stops 12 pixels short of each end.
pub fn track_at(tab: BrowserTab, label: Str, level: Int) -> Spot {
  box = tab.bounding_box(label)
  Spot { x: box.x + 12.0 + (box.width - 24.0) * F64(level) / 6.0, y: box.y + box.height / 2.0 }
}

// Puts a finger or the mouse's button down on a slider, and fails if anything is in front of it.
pub fn grab(tab: BrowserTab, hand: Hand, label: Str, level: Int, finger: Int = 1) {
  (box, spot) = (tab.bounding_box(label), track_at(tab, label, level))
  if hand == :finger {
    tab.finger_down(label, spot.x - box.x, spot.y - box.y, finger: finger)
  } else {
    tab.point_at(label, spot.x - box.x, spot.y - box.y)
    tab.pointer_down()
  }
}

// Drags the nose's slider from its middle to its far end with the mouse, and doesn't let go.
pub fn drag_nose(tab: BrowserTab) {
  grab(tab, :mouse, "Nose", 3)
  for level in 4..=6 { point_to(tab, track_at(tab, "Nose", level)) }
}

pub type Gesture = tap | finger_drag | mouse_drag | scroll

// Makes a whole gesture on a slider, from one level toward another.
pub fn perform(tab: BrowserTab, gesture: Gesture, label: Str, from: Int, to: Int) {
  // This scrolls the slider into view.
  tab.hover(label)

  hand = if gesture == :mouse_drag { Hand.mouse } else { :finger }
  (start, end) = (track_at(tab, label, from), track_at(tab, label, to))
  grab(tab, hand, label, if gesture == :tap { to } else { from })
  match gesture {
    :tap => {}
    :finger_drag => slide_to(tab, end)
    :mouse_drag => point_to(tab, end.moved(0.0, 60.0))
    :scroll => {
      down = if start.y > 620.0 { -110.0 } else { 110.0 }
      slide_to(tab, start.moved(F64(to - from) * 5.0, down))
    }
  }

  if hand == :finger { tab.finger_up() } else { tab.pointer_up() }
}
