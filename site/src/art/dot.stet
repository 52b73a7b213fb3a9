// Detective Dot, who is seven and three quarters.
import ../rules/face { Face }
import ../rules/party { Coloring }
import ./cartoon { Figure }

const her_face = Face { levels: [3, 6, 5, 5, 5, 2, 1, 2, 2, 0] }
const her_coloring = Coloring { skin: 3, shirt: 2, hat: 0 }

// Her origin is between her eyes, like any other figure's.
pub view Dot() {
  <g class="dot">
    <Figure face={her_face} coloring={her_coloring}/>
    <path
      class="lapel"
      d="M -16 85 L 0 104 L -20 126 L -38 94 Z M 16 85 L 0 104 L 20 126 L 38 94 Z"
    />
    <path d="M 0 104 V 260 M 14 146 h 0.1 M 14 176 h 0.1"/>
    <Deerstalker/>
    <Magnifier/>
  </g>
}

view Deerstalker() {
  <path class="tweed" d="M -76 -50 C -78 -122 78 -122 76 -50 Z"/>
  <path
    class="weave"
    d="M -38 -56 Q -34 -90 -8 -102 M 38 -56 Q 34 -90 8 -102 M 0 -60 V -102 M -62 -78 Q 0 -92 62 -78"
  />
  <path class="lapel" d="M -92 -42 Q -84 -66 0 -66 T 92 -42 Q 0 -52 -92 -42 Z"/>
  <path class="lapel" d="M 0 -104 q -24 -20 -22 -2 q 8 6 22 2 q 24 -20 22 -2 q -8 6 -22 2 Z"/>
}

view Magnifier() {
  <g transform="translate(-76 52) rotate(-14)">
    <rect class="tweed" x="-6" y="30" width="12" height="56" rx="6"/>
    <circle class="lens" r="31"/>
    <path class="shine" d="M -18 -6 a 19 19 0 0 1 13 -13"/>
    <circle class="hand" cy="64" r="13"/>
  </g>
}

// Her head and shoulders, with something that she's saying.
pub view DotSays(children: view()) {
  <div class="dot-says">
    <svg viewBox="-116 -124 224 270" role="img" aria-label="Detective Dot"><Dot/></svg>
    <div class="bubble" role="status">children()</div>
  </div>
}
