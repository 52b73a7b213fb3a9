// A slider for each feature.
import ../art/dot { DotSays }
import ../play
import ../rules/face { Feature, Level, middle_level, top_level }
import ../rules/portrait { Portrait }

pub view Adjuster(portrait: Portrait) {
  <div class="adjuster">
    <DotSays>
      <p>
        <strong>"Anything not quite right?"</strong> " Careful: fiddling can make a memory worse."
      </p>
    </DotSays>
    <div class="sliders">
      for feature in Feature.all {
        <Slider feature={feature} level={portrait.level(feature) else middle_level}/>
      }
    </div>
  </div>
}

view Slider(feature: Feature, level: Level) {
  <div class="slider slider-{feature.name}">
    <label for="slider-{feature.name}">{feature.label}</label>
    <small>{feature.low}</small>
    <input
      type="range"
      id="slider-{feature.name}"
      min="0"
      max={top_level}
      value={level}
      aria-valuetext="{level + 1} of {top_level + 1}, from {feature.low} to {feature.high}"
      on.input={play.hold(feature, value)}
      on.change={play.let_go()}
      on.pointerup={play.let_go()}
      on.pointercancel={play.drop_held()}
    />
    <small>{feature.high}</small>
  </div>
}
