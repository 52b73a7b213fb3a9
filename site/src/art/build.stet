// The measurements of a cartoon face. The origin is between its eyes, and y runs downward.
import math { pi }
import ../rules/face { Face, Feature, top_level }
import ./outline { Point, scalloped, spaced }

// Widths are measured from the middle line, so they're half of the whole.
pub data Build {
  head_width: F64,
  crown: F64,
  chin: F64,
  eye_x: F64,
  eye_radius: F64,
  brow_thickness: F64,
  nose_radius: F64,
  mouth_width: F64,
  ear_radius: F64,
  cut: Cut,
  curl: F64,
}

// Hair is round down to `temple`, and then flares out to its `end`. `volume` is how far it stands
// out from the head. Large ears hide the heights from -15 to 31, so the short cuts also differ in
// volume. Shoulders hide the longest ends, so those also differ in flare.
pub table Cut | temple: F64 | end: F64 | volume: F64 | flare: F64 {
  cropped     | -36.0       | -28.0    | 4.0         | 1.0
  short       | -20.0       | 16.0     | 12.0        | 4.0
  below_ears  | -20.0       | 54.0     | 17.0        | 10.0
  to_jaw      | -20.0       | 68.0     | 17.5        | 12.0
  to_chin     | -20.0       | 85.0     | 18.0        | 13.0
  shoulders   | -20.0       | 101.0    | 18.5        | 17.0
  long        | -20.0       | 118.0    | 19.0        | 24.0
}

pub fn Build.new(face: Face) -> Build {
  Build {
    head_width: scale(face, :head, 47.0, 74.0),
    crown: scale(face, :head, -70.0, -62.0),
    chin: scale(face, :head, 80.0, 72.0),
    eye_x: scale(face, :head, 20.0, 29.0),
    eye_radius: scale(face, :eyes, 4.5, 16.0),
    brow_thickness: scale(face, :eyebrows, 1.4, 11.0),
    nose_radius: scale(face, :nose, 3.5, 16.0),
    mouth_width: scale(face, :mouth, 7.0, 32.0),
    ear_radius: scale(face, :ears, 7.0, 23.0),
    cut: Cut.all[face.level(:hair_length)],
    curl: scale(face, :curls, 0.0, 1.0),
  }
}

fn scale(face: Face, feature: Feature, low: F64, high: F64) -> F64 {
  low + (high - low) * F64(face.level(feature)) / F64(top_level)
}

pub fn Build.head(self) -> Text {
  (side, jaw) = (@head_width, @head_width * 0.8 - 8.0)
  "M {-side} 0 C {-side} -48 {-side * 0.6} {@crown} 0 {@crown} S {side} -48 {side} 0"
    + " C {side} 48 {jaw} {@chin} 0 {@chin} S {-side} 48 {-side} 0 Z"
}

// How far the hair stands out from the head, not counting the bulge of each curl.
pub fn Build.volume(self) -> F64 { @cut.volume + 3.0 * @curl }

// The head is narrower where a cropped cut meets it.
fn Build.temple_width(self) -> F64 { @head_width * (1.0 + (@cut.temple + 20.0) / 160.0) }

// The hair behind the head is round on top, and flares out to where it's cut.
pub fn Build.hair(self) -> Text { scalloped(spaced(@hair_edge(), @curl_size()), @curl) + " Z" }

// Just the round part, from temple to temple, for hair whose length isn't known.
pub fn Build.hair_top(self) -> Text {
  scalloped(spaced(@hair_edge()[90..271], @curl_size()), @curl)
}

// A point for each degree, clockwise from the bottom.
fn Build.hair_edge(self) -> List<Point> {
  (temple, drop) = (@cut.temple, @cut.end - @cut.temple)
  (side, top) = (@temple_width() + @volume(), @crown - @volume())

  // A round face leaves less of the frame for the hair to flare into.
  room = (87.0 - @head_width) / 40.0
  List.filled_by(361, i => {
    angle = pi / 2.0 + 2.0 * pi * F64(i) / 360.0
    (across, down) = (angle.cos(), angle.sin())
    if down <= 0.0 {
      Point { x: across * side, y: temple + down * (temple - top) }
    } else {
      flare = down * @cut.flare * room
      x = squared_off(across) * (side + flare)
      Point { x, y: temple + down * drop }
    }
  })
}

fn squared_off(x: F64) -> F64 {
  if x < 0.0 { -(-x).pow(0.25) } else { x.pow(0.25) }
}

fn Build.curl_size(self) -> F64 {
  if @curl == 0.0 { 12.0 } else { 52.0 - 32.0 * @curl }
}

// The edge of the fringe, from the right temple to the left.
pub fn Build.hairline(self) -> Text {
  (side, end) = (@temple_width(), @cut.temple + 4.0)
  line = List.filled_by(81, i => {
    angle = pi * F64(i) / 80.0
    Point { x: angle.cos() * side, y: end - angle.sin().abs().pow(0.55) * (end + 49.0) }
  })

  scalloped(spaced(line, @curl_size() * 0.8), @curl * 0.8)
}

// The fringe's top is hidden against the hair behind it.
pub fn Build.fringe(self) -> Text {
  (side, top, end) = (@temple_width() + 2.0, @crown - 2.5, @cut.temple + 4.0)
  "{@hairline()} H {-side} C {-side} -52 {-side * 0.55} {top} 0 {top} S {side} -52 {side} {end} Z"
}

// Strands are marks inside the hair, which bend further round as it gets curlier.
pub fn Build.top_strands(self) -> Text {
  var path = ""
  for (across, y) in [(-0.72, -52.0), (-0.28, -65.0), (0.2, -66.0), (0.66, -55.0)] {
    path.add(@strand(across * @head_width, y + (@crown + 66.0) / 2.0, across))
  }

  path
}

pub fn Build.side_strands(self) -> Text {
  var path = ""
  for y in [44.0, 72.0] {
    if y + 26.0 > @cut.end { break }
    for side in [-1.0, 1.0] {
      path.add(@strand(side * (@head_width - y / 4.0 + 18.0), y, 0.0))
    }
  }

  path
}

fn Build.strand(self, x: F64, y: F64, lean: F64) -> Text {
  bend = 13.0 * @curl
  "M {x - lean * 4.0} {y - 5.0} c {-bend} {3.0 - bend * 0.2} {lean * 8.0 - bend} {7.0 + bend * 0.5} {lean * 8.0 + bend * 0.2} {10.0 - bend * 0.2} "
}

pub fn Build.mouth(self) -> Text {
  (side, depth) = (@mouth_width, 9.0 + @mouth_width * 0.42)
  "M {-side} 0 Q 0 {side * 0.22} {side} 0 C {side * 0.7} {depth} {-side * 0.7} {depth} {-side} 0 Z"
}

pub fn Build.teeth(self) -> Text {
  (side, depth) = (@mouth_width * 0.84, 4.0 + @mouth_width * 0.27)
  "M {-side} 1 Q 0 {side * 0.22} {side} 1 C {side * 0.7} {depth} {-side * 0.7} {depth} {-side} 1 Z"
}

// Where the freckles go on one cheek, in the order that they appear.
const freckle_spots = [
  (0.0, 0.0), (7.0, -3.0), (5.0, 5.0), (-6.0, 3.0), (12.0, 3.0), (-5.0, -4.0), (-1.0, 8.0),
  (13.0, -5.0), (10.0, 10.0), (2.0, -6.0), (17.0, 0.0), (4.0, 12.0), (-10.0, -1.0), (16.0, 8.0),
]

const freckle_counts = [0, 1, 3, 5, 8, 11, 14]

// Each freckle is a line of no length, which a round pen draws as a dot.
pub fn freckles(face: Face) -> Text {
  freckle_spots[..freckle_counts[face.level(:freckles)]].map(((x, y)) => "M {x} {y} h 0").join(" ")
}
