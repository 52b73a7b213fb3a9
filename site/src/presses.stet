// A slider jumps to any press that lands on it, and the browser never asks whether that was meant.
// This follows the presses all over the page, to tell which are strays.
import browser
import ./sketching

// The browser counts a mouse's clicks, but not taps on a slider. So a tap carries on a series if it
// lands within this many milliseconds and pixels of where the last one lifted.
const series_pause = 500.0
const series_reach = 30.0

// A finger has to go this many pixels before its direction means anything.
const wobble = 15.0

data Spot { x: F64, y: F64 }

fn spot_of(touch: Touch) -> Spot { Spot { x: touch.client_x, y: touch.client_y } }

fn Spot.distance(self, other: Spot) -> F64 { (@x - other.x).hypot(@y - other.y) }

// What a finger is doing. One that's `doubtful` can't be a tap, but may yet turn into a drag.
type Intent = tap | doubtful | drag | stray

data Finger { id: Int, target: browser.Element, landed: Spot, intent: Intent }

var fingers = List<Finger>()

// Where and when the last touch ended, and whether the one since came hard on its heels.
var last_end: (Spot, F64)? = none
var is_quick_return = false

// What the first press of the latest series landed on.
var series_target: browser.Element? = none

// Whether a finger is on this control that's neither tapping it nor dragging along it.
pub fn has_stray_finger(id: Str) -> Bool {
  @fingers.any(finger => {
    finger.intent is :doubtful | :stray and finger.target.is_connected and finger.target.id == id
  })
}

// Notes a press. Returns whether it carries on a series that began on something else, which it
// has only landed on because the page changed under it.
fn is_misplaced(target: browser.Element, is_repeat: Bool) -> Bool {
  if not is_repeat { @series_target = target }
  @series_target != target
}

fn is_mouse(press: PointerEvent) -> Bool { not press.touch and not press.pen }

// The page calls these two for every pointer, which is heard from before its touch is.
pub fn begin(press: PointerEvent) {
  if is_mouse(press) { return }
  @is_quick_return = @last_end is some((spot, time))
    and press.time_stamp - time < series_pause
    and spot.distance(Spot { x: press.client_x, y: press.client_y }) < series_reach
}

pub fn end(press: PointerEvent) {
  if is_mouse(press) { return }
  @last_end = (Spot { x: press.client_x, y: press.client_y }, press.time_stamp)
}

fn press_mouse(press: MouseEvent) {
  target = press.target_element else return
  if is_misplaced(target, press.detail > 1) { press.prevent_default() }
}

fn land(event: TouchEvent) {
  forget_lifted(event)
  target = event.target_element else return
  is_alone = event.touches.size == 1
  if not is_alone { take_back_tap() }
  intent = if is_alone and not is_misplaced(target, @is_quick_return) {
    Intent.tap
  } else {
    :doubtful
  }

  for touch in event.changed_touches {
    @fingers.push(Finger { id: touch.identifier, target, landed: spot_of(touch), intent })
  }
}

// A finger that seemed to be tapping was only the first of a pinch.
fn take_back_tap() {
  edit finger = @fingers.first_where(finger => finger.intent == :tap) else return
  finger.intent = :doubtful
  sketching.drop_drag()
}

fn slide(event: TouchEvent) {
  for touch in event.changed_touches {
    edit finger = @fingers.first_where(finger => finger.id == touch.identifier) else continue
    (from, to) = (finger.landed, spot_of(touch))
    if from.distance(to) < wobble { continue }

    // A lone finger that goes up or down is left to the browser, which cancels it to scroll.
    is_sideways = (to.x - from.x).abs() > (to.y - from.y).abs()
    match (finger.intent, is_sideways) {
      (:tap | :doubtful, true) => finger.intent = :drag
      (:doubtful, false) => finger.intent = :stray
      else => {}
    }
  }
}

// A finger isn't heard to lift if what it landed on has gone, so this goes by those still down. A
// new finger may have such a one's id.
fn forget_lifted(event: TouchEvent) {
  changed = event.changed_touches.map(touch => touch.identifier)
  down = event.touches.map(touch => touch.identifier)
  @fingers.retain(finger => down.has(finger.id) and not changed.has(finger.id))
}

// Fingers are followed by touch events, since one that joins a scroll has no pointer events. The
// listeners last as long as the element whose on.mount calls this.
pub fn follow() {
  document.on_mousedown(event => press_mouse(event), capture: true)
  document.on_touchstart(event => land(event), capture: true, passive: true)
  document.on_touchmove(event => slide(event), capture: true, passive: true)
  document.on_touchend(event => forget_lifted(event), capture: true, passive: true)
  document.on_touchcancel(event => forget_lifted(event), capture: true, passive: true)
}
