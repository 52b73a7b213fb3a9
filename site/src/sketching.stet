// What the witness does at the desk, and what becomes of a slider's change that's under way.
//
// A pointer on a slider makes a *drag*, and a tap is just a short one. A drag shows on the
// portrait, but has no draft until it's kept.
// - It's kept when its own slider is let go, when another slider is dragged or any is moved by a
//   key, when a switch is flipped or a tool is opened, and when the portrait is handed in.
// - It's dropped by any other move, such as going back, and when its touch is canceled or turns out
//   to be the start of a pinch.
//
// A key that moves a slider is a *press*, and the presses on one slider make a *run*. A run has its
// draft from the start, which `Game.act` redraws at each press, so it's never kept or dropped.
// - It ends when the focus leaves its slider for elsewhere on the page, and when a pointer lifts
//   from any slider. `Game.act` also ends it at every move, of which a kept drag is one.
//
// A finger that pointers.stet finds to be a *stray* makes no drag, and ends no run.
import ./play
import ./rules/face { Feature, Level }
import ./rules/portrait { Portrait }
import ./rules/sketchbook { Move }

pub table Tool | label: Str {
  pick         | "Pick the closest"
  adjust       | "Adjust features"
}

pub var tool = Tool.pick

data Drag { feature: Feature, level: Level }

var drag: Drag? = none

// Returns the portrait as it's shown, with the drag on it.
pub fn with_drag(portrait: Portrait) -> Portrait {
  if @drag is some(drag) { portrait.adjusted(drag.feature, drag.level) } else { portrait }
}

fn keep_drag() {
  if @drag is some(drag) { play.act(:sketch(:adjust(drag.feature, drag.level))) }
  @drag = none
}

// A slider jumps to a finger as it lands, before anyone can know that it's scrolling or pinching.
pub fn drop_drag() { @drag = none }

// Ends the look, and opens a clean desk.
pub fn begin() {
  drop_drag()
  @tool = :pick
  play.act(:lose_sight)
}

pub fn make(move: Move) {
  if move is :switch(_) { keep_drag() } else { drop_drag() }
  had_done_rounds = play.has_done_rounds
  play.act(:sketch(move))

  // The last round leads on to the sliders, and going back from there returns to it.
  if play.has_done_rounds != had_done_rounds {
    @tool = if play.has_done_rounds { :adjust } else { :pick }
  }
}

pub fn open_tool(choice: Tool) {
  keep_drag()
  @tool = choice
}

pub fn hand_in() {
  keep_drag()
  play.hand_in()
}

// Each slider tells its own grip what the browser says, and the grip decides what that does.
pub helper grip(feature: Feature) {
  // The browser doesn't say what moved a slider, but it's whichever was heard from just before.
  var is_keyed = false

  // How often a stray finger has moved the thumb, which then has to be put back.
  pub var refusals = 0

  pub fn note_key() { @is_keyed = true }

  pub fn forget_key() { @is_keyed = false }

  pub fn move_to(level: Level, is_stray: Bool) {
    if @is_keyed {
      keep_drag()
      play.act(:press(feature, level))
    } else if is_stray {
      @refusals += 1
    } else {
      if @drag?.feature != feature { keep_drag() }
      @drag = Drag { feature, level }
    }
  }

  // Another finger may still be dragging another slider.
  pub fn keep_own_drag() {
    if @drag?.feature == feature { keep_drag() }
  }

  // A tap on the thumb makes no drag, and still ends a run.
  pub fn lift_pointer(is_stray: Bool) {
    keep_own_drag()
    if not is_stray { play.act(:end_run) }
  }

  // A visit to another window blurs the slider too, but leaves it with the page's focus.
  pub fn blur(has_page_focus: Bool) {
    forget_key()
    if not has_page_focus { play.act(:end_run) }
  }
}
