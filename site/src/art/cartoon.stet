// Draws a face, either as the witness's crayon sketch or as a guest in full color.
import ../rules/face { Face, Feature, plain_face }
import ../rules/party { Coloring, cloth_count, skin_count }
import ../rules/portrait { Portrait }
import ./build { Build, freckles }
import ./pencil

const hair_colors: [Literal; 7] = [
  "#fdf0bd", "#f7cf55", "#eb9a33", "#cd5f28", "#96482a", "#613a2b", "#322b3b",
]

const skin_colors: [Literal; skin_count] = ["#ffdfc6", "#f6c7a1", "#e3ab7b", "#c98d5f", "#ad7350"]

const cloth_colors: [Literal; cloth_count] = [
  "#ef6f91", "#3fb0a5", "#f4b63f", "#6f8fe8", "#9d74d6", "#7fbf5a", "#f0794f", "#58bde6",
]

// The other parts need something to hang on, so a blank is laid out as it is on this face. Any
// waves would pass for a level of curls.
const stand_in = plain_face.adjusted(:curls, 0)

pub view Sketch(portrait: Portrait, label: Str? = none) {
  <Frame label={label} top={-104} bottom={120}>
    <Figure face={portrait.filled_from(stand_in)} coloring={none} blanks={portrait.blanks()}/>
  </Frame>
}

pub view Photo(face: Face, coloring: Coloring, has_frosting: Bool = false, label: Str? = none) {
  <Frame label={label} top={-126} bottom={122}>
    <Partygoer face={face} coloring={coloring} has_frosting={has_frosting}/>
  </Frame>
}

pub view Partygoer(face: Face, coloring: Coloring, has_frosting: Bool) {
  <Figure face={face} coloring={coloring} has_frosting={has_frosting}/>
  <Hat build={Build(face)} color={cloth_colors[coloring.hat]}/>
}

// A picture with no label is left to the words around it.
view Frame(label: Str?, top: Int, bottom: Int, children: view()) {
  <svg
    class="face"
    viewBox="-112 {top} 224 {bottom - top}"
    role="img"
    aria-label={label}
    aria-hidden={label is none}
  >
    children()
  </svg>
}

// A figure with no coloring is a sketch, whose skin and shirt are bare paper.
pub view Figure(
  face: Face,
  coloring: Coloring?,
  has_frosting: Bool = false,
  blanks: [Feature] = [],
) {
  live build = Build(face)

  <g
    class="figure"
    class.sketched={coloring is none}
    class.uncolored={blanks.has(:hair_color)}
    class.unedged={blanks.has(:curls)}
    style.--hair={if blanks.has(:hair_color) { none } else { hair_colors[face.level(:hair_color)] }}
    style.--skin={coloring.map(it => skin_colors[it.skin])}
    style.--shirt={coloring.map(it => cloth_colors[it.shirt])}
  >
    hair = if blanks.has(:hair_length) { @build.hair_top() } else { @build.hair() }
    <path class="hair" d={hair}/>
    if blanks.has(:curls) { <pencil.Edge path={hair}/> }
    if blanks.has(:hair_length) {
      <Mirrored><pencil.LooseEnds build={@build}/></Mirrored>
    } else if not blanks.has(:curls) {
      <path class="strands" d={@build.side_strands()}/>
    }
    <path class="shirt" d="M -62 260 L -58 130 Q -56 90 -15 86 H 15 Q 56 90 58 130 L 62 260 Z"/>
    <path class="skin" d="M -15 60 V 87 Q 0 103 15 87 V 60"/>
    <Mirrored>
      if blanks.has(:ears) { <pencil.Ear build={@build}/> } else { <Ear build={@build}/> }
    </Mirrored>
    if blanks.has(:head) {
      <pencil.Head build={@build}/>
    } else {
      <path class="skin head" d={@build.head()}/>
    }
    <path class="fringe" d={@build.fringe()}/>
    <path class="hairline" d={@build.hairline()}/>
    if blanks.has(:curls) {
      <pencil.Curls build={@build}/>
    } else {
      <path class="strands" d={@build.top_strands()}/>
    }
    <Mirrored>
      <g transform="translate({@build.eye_x * 1.35} 27) scale({@build.head_width / 60.0} 1)">
        if blanks.has(:freckles) {
          <pencil.Cheek/>
        } else {
          <ellipse class="blush" cx="2" cy="3" rx="12" ry="8"/>
          <path class="freckles" d={freckles(face)}/>
        }
      </g>
      <g transform="translate({@build.eye_x} 0)">
        if blanks.has(:eyes) { <pencil.Eye/> } else { <Eye radius={@build.eye_radius}/> }
        if blanks.has(:eyebrows) { <pencil.Brow build={@build}/> } else { <Brow build={@build}/> }
      </g>
    </Mirrored>
    if has_frosting {
      <Frosting build={@build}/>
      <Loot/>
    }
    if blanks.has(:mouth) { <pencil.Mouth build={@build}/> } else { <Mouth build={@build}/> }
    if blanks.has(:nose) { <pencil.Nose/> } else { <Nose radius={@build.nose_radius}/> }
  </g>
}

view Mirrored(children: view()) {
  <g class="right">children()</g>
  <g class="left" transform="scale(-1 1)">children()</g>
}

view Ear(build: Build) {
  live radius = build.ear_radius

  <g transform="translate({build.head_width + @radius * 0.45 - 1.0} 8)">
    <ellipse class="skin ear" rx={@radius * 0.9} ry={@radius}/>
    <path
      class="crease"
      d="M {-@radius * 0.1} {-@radius * 0.45} a {@radius * 0.45} {@radius * 0.45} 0 0 1 0 {@radius * 0.9}"
    />
  </g>
}

view Eye(radius: F64) {
  <ellipse class="eye" rx={radius * 0.92} ry={radius}/>
  <circle class="pupil" cx={-radius * 0.08} r={1.4 + radius * 0.52}/>
  <circle class="glint" cx={radius * 0.1} cy={-radius * 0.26} r={radius * 0.2}/>
}

view Brow(build: Build) {
  live brow_y = -build.eye_radius - 4.0 - build.brow_thickness / 2.0

  <path class="brow" stroke-width={build.brow_thickness} d="M -9 {@brow_y} q 10 -6 21 1"/>
}

view Nose(radius: F64) {
  <path
    class="nose"
    transform="translate(0 23)"
    d="M {-radius * 0.55} {-radius * 0.7} a {radius} {radius * 0.85} 0 1 0 {radius * 1.1} 0"
  />
}

view Mouth(build: Build) {
  <g transform="translate(0 {build.chin * 0.5 + 7.0})">
    <path class="mouth" d={build.mouth()}/>
    <path class="teeth" d={build.teeth()}/>
    <path d={build.mouth()}/>
  </g>
}

// The frosting keeps to the jaw and the fringe, where it hides nothing that's in a likeness.
view Frosting(build: Build) {
  <g transform="translate({build.mouth_width * 0.5 + 9.0} {build.chin - 17.0}) rotate(-24)">
    <path
      class="frosting"
      d="M -20 0 q -3 -9 7 -9 q 5 -6 12 -2 q 9 -5 13 1 q 11 0 9 8 q 3 8 -7 8 q -3 8 -11 4 q -8 5 -13 -1 q -11 1 -10 -9 Z"
    />
    <path class="sprinkles" d="M -11 2 l 3 2 M 0 4 l 3 -1 M 11 -3 l 2 3"/>
  </g>
  <g transform="translate({-build.head_width * 0.5} -54) rotate(-18)">
    <path
      class="frosting"
      d="M -17 6 q -5 -10 5 -12 q 0 -8 9 -9 q 4 -2 4 -8 q 11 5 9 16 q 11 2 7 13 q -17 8 -34 0 Z"
    />
    <path class="sprinkles" d="M -9 1 l 3 -1 M 0 -8 l 3 1 M 6 2 l 3 -2"/>
  </g>
}

view Loot() {
  <g transform="translate(-14 134) rotate(-8)">
    <path class="sponge" d="M -26 -14 H 28 V 12 H -26 Z"/>
    <path class="jam" d="M -22 2 H 24"/>
    <path
      class="frosting"
      d="M -28 -14 L 16 -28 q 14 2 14 14 q -2 12 -10 4 q -6 10 -12 0 q -8 8 -14 0 q -10 8 -22 -4 Z"
    />
    <path class="skin" d="M -34 6 q -4 -12 5 -10 l 8 12 H 6 q 8 6 0 12 H -20 q -10 -2 -14 -14 Z"/>
  </g>
}

view Hat(build: Build, color: Literal) {
  <g class="hat" transform="rotate(20) translate(0 {build.crown - build.volume()})">
    <path fill={color} d="M -17 0 L 0 -33 L 17 0 Q 0 8 -17 0 Z"/>
    <path class="stripes" d="M -9 -7 l 17 -4 M -4 -18 l 7 -2"/>
    <circle class="eye" cy="-34" r="4.5"/>
  </g>
}
