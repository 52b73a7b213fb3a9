// The unfinished marks that stand for blanks. Every level is drawn in solid ink and crayon, and
// these are all in dashed pencil, so none can be taken for a level.
import ./build { Build }

// Hair with no color is shaded with this, so its length still shows. The page has just one.
pub view Hatching() {
  <svg class="patterns" aria-hidden={true}>
    <pattern
      id="hatching"
      width="9"
      height="13"
      patternUnits="userSpaceOnUse"
      patternTransform="rotate(40)"
    >
      <rect width="9" height="13"/>
      <path d="M 4.5 2 v 9"/>
    </pattern>
  </svg>
}

// These trail off at different heights, and never close into a cut.
pub view LooseEnds(build: Build) {
  live side = build.head_width + build.volume()

  <path
    class="pencil no-hair_length"
    d="M {@side} -15 q 9 45 9 120 M {@side - 7.0} -15 q 6 35 3 88 M {@side - 14.0} -15 q 2 60 -6 108"
  />
}

// This is pressed harder, since it's all that shows the length of the fairest hair.
pub view Edge(path: Str) { <path class="pencil edge" d={path}/> }

// A question mark takes the place of the strands.
pub view Curls(build: Build) {
  <Edge path={build.hairline()}/>
  <g class="no-curls" transform="translate(0 -61)">
    <circle class="paper" r="8.5"/>
    <path class="query" d="M -3.2 -2.6 a 3.2 3 0 1 1 4.4 2.8 q -1.2 0.6 -1.2 1.6 M 0 5.4 h 0"/>
  </g>
}

// The lines are set in from the paper's edge, where dark hair would hide them.
pub view Head(build: Build) {
  <path class="paper" d={build.head()}/>
  <path class="pencil no-head" transform="scale(0.95)" d={build.head()}/>
}

pub view Ear(build: Build) {
  <g transform="translate({build.head_width + 5.0} 8)">
    <ellipse class="paper" rx="15" ry="17"/>
    <ellipse class="pencil no-ears" rx="12" ry="14"/>
  </g>
}

pub view Eye() { <ellipse class="pencil no-eyes" rx="9.5" ry="10"/> }

// It's hollow, since one faint line would pass for the thinnest eyebrow.
pub view Brow(build: Build) {
  <rect
    class="pencil no-eyebrows"
    x="-11"
    y={-build.eye_radius - 14.0}
    width="25"
    height="9"
    rx="4.5"
  />
}

pub view Nose() { <path class="pencil no-nose" d="M 0 12 L 10 31 H -10 Z"/> }

pub view Mouth(build: Build) {
  <ellipse class="pencil no-mouth" cy={build.chin * 0.5 + 13.0} rx="19" ry="7.5"/>
}

// A bare cheek would mean no freckles.
pub view Cheek() {
  <ellipse class="pencil no-freckles" cx="2" cy="3" rx="12" ry="8"/>
}
