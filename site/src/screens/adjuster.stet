// A slider for each feature.
import browser
import ../art/dot { DotSays }
import ../play
import ../presses
import ../rules/face { Feature, Level, middle_level, top_level }
import ../rules/portrait { Portrait }
import ./blanks { Limit, Switch }

pub view Adjuster(portrait: Portrait) {
  <div class="adjuster">
    <DotSays>
      <p>
        <strong>"Anything not quite right?"</strong> " Careful: fiddling can make a memory worse."
      </p>
    </DotSays>
    <div class="sliders">
      for feature in Feature.all {
        <Slider feature={feature} portrait={portrait}/>
      }
    </div>
    <Limit portrait={portrait} features={Feature.all}/>
  </div>
}

view Slider(feature: Feature, portrait: Portrait) {
  live id: HtmlName = "slider-{feature.name}"

  // A blank's slider has no thumb to be seen, so it doesn't matter where that rests.
  live level = portrait.level(feature) else middle_level
  live is_blank = portrait.is_blank(feature)

  // The browser doesn't say what moved a slider, but it's whichever was heard from just before.
  var is_keyed = false

  // Stet wouldn't move the thumb until the finger had lifted.
  fn put_thumb_back() {
    input = document.get_element_by_id(@id)?.as<HTMLInputElement>() else return
    input.value = "{@level}"
  }

  task follow_level {
    restart on @level

    if presses.has_stray_finger(@id) { put_thumb_back() }
  }

  fn move_to(asked: Level) {
    if @is_keyed {
      play.press(feature, asked)
    } else if presses.has_stray_finger(@id) {
      put_thumb_back()
    } else {
      play.hold(feature, asked)
    }
  }

  fn leave() {
    @is_keyed = false

    // A visit to another window blurs the slider too, but leaves it with the page's focus.
    has_focus = Window.find("#{@id}", "id").any(((_, is_focused)) => is_focused)
    if not has_focus { play.end_run() }
  }

  // Another finger may still be dragging another slider.
  fn let_go() {
    if play.held is some((held, _)) and held == feature { play.let_go() }
  }

  // A tap on the thumb holds nothing, and still ends a run.
  fn release() {
    let_go()
    if not presses.has_stray_finger(@id) { play.end_run() }
  }

  <div class="slider slider-{feature.name}">
    <label for={@id}>{feature.label}</label>
    <div class="aside"><Switch portrait={portrait} feature={feature}/></div>
    <small>{feature.low}</small>
    <input
      type="range"
      id={@id}
      min="0"
      max={top_level}
      value={@level}
      disabled={@is_blank}
      aria-valuetext={
        if @is_blank {
          "not seen"
        } else {
          "{@level + 1} of {top_level + 1}, from {feature.low} to {feature.high}"
        }
      }
      on.keydown={@is_keyed = true}
      on.keyup={@is_keyed = false}
      on.pointerdown={@is_keyed = false}
      on.pointermove={@is_keyed = false}
      on.input={move_to(value)}
      on.change={let_go()}
      on.pointerup={release()}
      on.pointercancel={play.drop_held()}
      on.blur={leave()}
    />
    <small>{feature.high}</small>
  </div>
}
