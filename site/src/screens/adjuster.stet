// A slider for each feature.
import ../art/dot { DotSays }
import ../play
import ../rules/face { Feature, middle_level, top_level }
import ../rules/portrait { Portrait }
import ./blanks { Limit, Switch }

pub view Adjuster(portrait: Portrait) {
  <div class="adjuster">
    <DotSays>
      <p>
        <strong>"Anything not quite right?"</strong> " Careful: fiddling can make a memory worse."
      </p>
    </DotSays>
    <div class="sliders">
      for feature in Feature.all {
        <Slider feature={feature} portrait={portrait}/>
      }
    </div>
    <Limit portrait={portrait} features={Feature.all}/>
  </div>
}

view Slider(feature: Feature, portrait: Portrait) {
  // A blank's slider has no thumb to be seen, so it doesn't matter where that rests.
  live level = portrait.level(feature) else middle_level
  live is_blank = portrait.is_blank(feature)

  <div class="slider slider-{feature.name}">
    <label for="slider-{feature.name}">{feature.label}</label>
    <div class="aside"><Switch portrait={portrait} feature={feature}/></div>
    <small>{feature.low}</small>
    <input
      type="range"
      id="slider-{feature.name}"
      min="0"
      max={top_level}
      value={@level}
      disabled={@is_blank}
      aria-valuetext={
        if @is_blank {
          "not seen"
        } else {
          "{@level + 1} of {top_level + 1}, from {feature.low} to {feature.high}"
        }
      }
      on.input={play.hold(feature, value)}
      on.change={play.let_go()}
      on.pointerup={play.let_go()}
      on.pointercancel={play.drop_held()}
    />
    <small>{feature.high}</small>
  </div>
}
