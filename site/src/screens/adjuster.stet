// A slider for each feature. What keeps its change, drops it or ends its run is in sketching.stet.
import browser
import ../art/dot { DotSays }
import ../pointers
import ../rules/face { Feature, middle_level, top_level }
import ../rules/portrait { Portrait }
import ../sketching
import ./blanks { Limit, Switch }

pub view Adjuster(portrait: Portrait) {
  <div class="adjuster">
    <DotSays>
      <p>
        <strong>"Anything not quite right?"</strong> " Careful: fiddling can make a memory worse."
      </p>
    </DotSays>
    <div class="sliders">
      for feature in Feature.all {
        <Slider feature={feature} portrait={portrait}/>
      }
    </div>
    <Limit portrait={portrait} features={Feature.all}/>
  </div>
}

view Slider(feature: Feature, portrait: Portrait) {
  live id: HtmlName = "slider-{feature.name}"

  // A blank's slider has no thumb to be seen, so it doesn't matter where that rests.
  live level = portrait.level(feature) else middle_level
  live is_blank = portrait.is_blank(feature)
  live grip = sketching.grip(feature)

  // A stray finger mustn't hold the thumb, and Stet wouldn't move it until the finger had lifted.
  task put_thumb_back {
    restart on @level, @grip.refusals

    if not has_stray_finger() { return }
    input = document.get_element_by_id(@id)?.as<HTMLInputElement>() else return
    input.value = "{@level}"
  }

  fn has_stray_finger() -> Bool { pointers.has_stray_finger(@id) }

  fn has_page_focus() -> Bool {
    Window.find("#{@id}", "id").any(((_, is_focused)) => is_focused)
  }

  <div class="slider slider-{feature.name}">
    <label for={@id}>{feature.label}</label>
    <div class="aside"><Switch portrait={portrait} feature={feature}/></div>
    <small>{feature.low}</small>
    <input
      type="range"
      id={@id}
      min="0"
      max={top_level}
      value={@level}
      disabled={@is_blank}
      aria-valuetext={
        if @is_blank {
          "not seen"
        } else {
          "{@level + 1} of {top_level + 1}, from {feature.low} to {feature.high}"
        }
      }
      on.keydown={@grip.note_key()}
      on.keyup={@grip.forget_key()}
      on.pointerdown={@grip.forget_key()}
      on.pointermove={@grip.forget_key()}
      on.input={@grip.move_to(value, has_stray_finger())}
      on.change={@grip.keep_own_drag()}
      on.pointerup={@grip.lift_pointer(has_stray_finger())}
      on.pointercancel={sketching.drop_drag()}
      on.blur={@grip.blur(has_page_focus())}
    />
    <small>{feature.high}</small>
  </div>
}
