// The scene of the crime. The door is in the middle, so a narrow screen can crop the sides.

// `in_doorway` is drawn out in the hall, with its origin at a child's eye level. `children` are
// drawn in the kitchen.
pub view Kitchen(label: Str, in_doorway: view() = view() {}, children: view() = view() {}) {
  <svg
    class="kitchen"
    viewBox="0 0 800 560"
    preserveAspectRatio="xMidYMid slice"
    role="img"
    aria-label={label}
  >
    <Hall/>
    <g transform="translate(400 275) scale(1.15)">in_doorway()</g>
    <Room/>
    <Bunting/>
    <Shelf/>
    <Clock/>
    <Footprints/>
    <Table/>
    children()
  </svg>
}

view Hall() {
  <rect class="hall" x="240" y="80" width="320" height="400"/>
  <path class="hall-floor" d="M 240 425 H 560 V 480 H 240 Z"/>
  for (x, y) in [(300, 160), (338, 136), (505, 150)] key x {
    <g class="balloon" transform="translate({x} {y})">
      <path d="M 0 28 q -10 50 2 90 t -2 80"/>
      <ellipse rx="23" ry="28"/>
    </g>
  }
}

// The wall has a hole for the door, and hides whatever in the hall is to either side of it.
view Room() {
  <defs>
    <pattern id="tiles" width="40" height="40" y="310" patternUnits="userSpaceOnUse">
      <rect class="tile" width="40" height="40"/>
    </pattern>
    <pattern
      id="checks"
      width="120"
      height="60"
      y="470"
      patternUnits="userSpaceOnUse"
      patternTransform="skewX(-30)"
    >
      <rect class="light-check" width="120" height="60"/>
      <path class="dark-check" d="M 0 0 h 60 v 30 h 60 v 30 h -60 v -30 h -60 Z"/>
    </pattern>
  </defs>
  <path class="wall" d="M -5 -5 H 805 V 470 H 545 V 95 H 255 V 470 H -5 Z"/>
  <path fill="url(#tiles)" d="M -5 310 H 255 V 470 H -5 Z M 545 310 H 805 V 470 H 545 Z"/>
  <rect fill="url(#checks)" x="-5" y="470" width="810" height="95"/>
  <path class="white" d="M 235 474 V 75 H 565 V 474 H 545 V 95 H 255 V 474 Z"/>
}

view Bunting() {
  <path d="M -10 8 Q 400 68 810 8"/>
  for flag in 0..14 {
    across = (F64(flag) + 0.5) / 14.0
    (x, y) = (across * 820.0 - 10.0, 8.0 + 120.0 * across * (1.0 - across))
    <path
      class="paint-{flag % 4}"
      transform="translate({x} {y}) rotate({8.0 - 16.0 * across})"
      d="M -19 0 H 19 L 0 36 Z"
    />
  }
}

view Shelf() {
  <g transform="translate(40 190)">
    <rect class="paint-1" x="14" y="-56" width="40" height="56" rx="8"/>
    <rect class="white" x="18" y="-66" width="32" height="12" rx="4"/>
    <path class="white" d="M 22 -38 h 24 v 20 h -24 Z"/>
    <path d="M 126 -36 q 24 -4 18 14 q -4 10 -16 10"/>
    <path
      class="paint-2"
      d="M 84 0 q -10 -14 -6 -28 l -12 -14 l 18 2 q 22 -18 42 0 q 10 22 -2 40 Z"
    />
    <circle class="white" cx="105" cy="-53" r="5"/>
    <rect class="wood" width="165" height="12" rx="4"/>
  </g>
}

view Clock() {
  <g transform="translate(690 135)">
    <circle class="paint-0" r="42"/>
    <circle class="white" r="32"/>
    <path d="M 0 -22 V 0 L 14 9"/>
  </g>
}

view Footprints() {
  for (x, y) in [(245, 543), (292, 540), (298, 516), (342, 515), (346, 494), (388, 491)] key x {
    <g class="footprint" transform="translate({x} {y}) rotate(-22)">
      <ellipse cx="5" rx="11" ry="6"/>
      <ellipse cx="-13" rx="5" ry="4.5"/>
    </g>
  }
}

view Table() {
  <path class="wood" d="M 34 440 h 16 v 98 h -16 Z M 186 440 h 16 v 98 h -16 Z"/>
  <path
    class="white"
    d="M 18 408 H 218 l 8 52 q -18 18 -36 0 q -18 18 -36 0 q -18 18 -36 0 q -18 18 -36 0 q -18 18 -36 0 q -18 18 -36 0 Z"
  />
  <g transform="translate(118 408)"><Cake/></g>
}

// What's left of it.
view Cake() {
  <path class="paint-3" d="M -28 0 q 20 -6 20 -22 h 16 q 0 16 20 22 Z"/>
  <rect class="paint-3" x="-88" y="-30" width="176" height="10" rx="5"/>
  <path
    class="sponge"
    d="M -72 -30 V -112 H -8 q -4 20 16 22 q -6 22 16 26 q -2 20 20 20 q 0 10 6 14 Z"
  />
  <path class="jam" d="M -69 -68 H 8 M -69 -48 H 24"/>
  <path
    class="icing"
    d="M -76 -94 V -108 q 0 -12 12 -12 H -8 q -4 24 10 28 q -6 14 -14 0 q -8 22 -18 0 q -8 12 -16 0 q -8 24 -18 0 q -8 8 -12 -2 Z"
  />
  <path class="paint-1" d="M -58 -120 v -28 h 8 v 28 Z M -32 -120 v -28 h 8 v 28 Z"/>
  <path
    class="paint-2"
    d="M -54 -153 q -10 -6 0 -19 q 10 13 0 19 Z M -28 -153 q -10 -6 0 -19 q 10 13 0 19 Z"
  />
  <path class="crumbs" d="M 60 -35 h 0 M 72 -34 h 0 M 52 -4 h 0 M 70 -4 h 0 M 84 -4 h 0"/>
}
