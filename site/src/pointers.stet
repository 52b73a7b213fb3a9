// Follows the mouse and the fingers all over the page, to tell which clicks and touches weren't
// meant for what they landed on.
//
// A quick *series* of clicks or taps may go on after its first has changed the page under it.
// - A control that's marked `data-first-click-only` heeds just the first click of a series.
// - A slider, which jumps to whatever lands on it, ignores a series that began on something else.
//
// A finger on a slider is a *stray* if it's in such a series or isn't the only one down, until it
// sets off along the slider.
import browser
import ./sketching

// The browser counts a mouse's clicks, but not taps on a slider. So a tap carries on a series if it
// lands within this many milliseconds and pixels of where the last one lifted.
const series_pause = 500.0
const series_reach = 30.0

// A finger has to go this many pixels before its direction means anything.
const wobble = 15.0

data Spot { x: F64, y: F64 }

fn spot_of(touch: Touch) -> Spot { Spot { x: touch.client_x, y: touch.client_y } }

fn Spot.distance(self, other: Spot) -> F64 { (@x - other.x).hypot(@y - other.y) }

// What a finger is doing. One that's `doubtful` can't be a tap, but may yet turn into a drag.
type Intent = tap | doubtful | drag | stray

data Finger { id: Int, target: browser.Element, landed: Spot, intent: Intent }

var fingers = List<Finger>()

// Where and when a finger last lifted, and whether the latest to land came hard on its heels.
var last_lift: (Spot, F64)? = none
var is_repeat_tap = false

// What the first click or tap of the latest series landed on.
var series_target: browser.Element? = none

// Whether a finger is on this control that's neither tapping it nor dragging along it.
pub fn has_stray_finger(id: Str) -> Bool {
  @fingers.any(finger => {
    finger.intent is :doubtful | :stray and finger.target.is_connected and finger.target.id == id
  })
}

// The element round the whole page. Taps are timed by Stet's own pointer events, whose clock a test
// can run, and each of those comes before its touch event.
pub view Watched(children: view(), ...div) {
  <div
    on.mount={listen()}
    on.pointerdown={time_landing(event)}
    on.pointerup={time_lifting(event)}
    ...
  >
    children()
  </div>
}

// These listeners hear an event before its target does, and last as long as the page's element.
fn listen() {
  document.on_mousedown(event => check_button_down(event), capture: true)
  document.on_click(event => check_click(event), capture: true)

  // Fingers are followed by touch events, since one that joins a scroll has no pointer events.
  document.on_touchstart(event => land(event), capture: true, passive: true)
  document.on_touchmove(event => slide(event), capture: true, passive: true)
  document.on_touchend(event => forget_lifted(event), capture: true, passive: true)
  document.on_touchcancel(event => forget_lifted(event), capture: true, passive: true)
}

fn is_repeat(click: MouseEvent) -> Bool { click.detail > 1 }

fn check_button_down(event: MouseEvent) {
  target = event.target_element else return
  if not is_repeat(event) { @series_target = target }
  if @series_target != target { event.prevent_default() }
}

// A click that's stopped here reaches no handler, and flips no switch.
fn check_click(click: MouseEvent) {
  if is_repeat(click) and click.target_element?.closest("[data-first-click-only]") is not none {
    click.prevent_default()
    click.stop_propagation()
  }
}

fn is_mouse(pointer: PointerEvent) -> Bool { not pointer.touch and not pointer.pen }

fn time_landing(pointer: PointerEvent) {
  if is_mouse(pointer) { return }
  @is_repeat_tap = @last_lift is some((spot, time))
    and pointer.time_stamp - time < series_pause
    and spot.distance(Spot { x: pointer.client_x, y: pointer.client_y }) < series_reach
}

fn time_lifting(pointer: PointerEvent) {
  if is_mouse(pointer) { return }
  @last_lift = (Spot { x: pointer.client_x, y: pointer.client_y }, pointer.time_stamp)
}

fn land(event: TouchEvent) {
  forget_lifted(event)
  target = event.target_element else return
  is_alone = event.touches.size == 1
  if not is_alone { take_back_tap() }
  if is_alone and not @is_repeat_tap { @series_target = target }

  intent = if is_alone and @series_target == target { Intent.tap } else { :doubtful }
  for touch in event.changed_touches {
    @fingers.push(Finger { id: touch.identifier, target, landed: spot_of(touch), intent })
  }
}

// A finger that seemed to be tapping was only the first of a pinch.
fn take_back_tap() {
  edit finger = @fingers.first_where(finger => finger.intent == :tap) else return
  finger.intent = :doubtful
  sketching.drop_drag()
}

fn slide(event: TouchEvent) {
  for touch in event.changed_touches {
    edit finger = @fingers.first_where(finger => finger.id == touch.identifier) else continue
    (from, to) = (finger.landed, spot_of(touch))
    if from.distance(to) < wobble { continue }

    // A lone finger that goes up or down is left to the browser, which cancels it to scroll.
    is_sideways = (to.x - from.x).abs() > (to.y - from.y).abs()
    match (finger.intent, is_sideways) {
      (:tap | :doubtful, true) => finger.intent = :drag
      (:doubtful, false) => finger.intent = :stray
      else => {}
    }
  }
}

// A finger isn't heard to lift if what it landed on has gone, so this goes by those still down. A
// new finger may have such a one's id.
fn forget_lifted(event: TouchEvent) {
  changed = event.changed_touches.map(touch => touch.identifier)
  down = event.touches.map(touch => touch.identifier)
  @fingers.retain(finger => down.has(finger.id) and not changed.has(finger.id))
}
