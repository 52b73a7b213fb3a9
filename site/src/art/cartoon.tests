import test_tabs { BrowserTab, css }
import ../helpers/notation { digits }
import ../helpers/playing { open_sliders, slide, start_sketching }
import ../helpers/reading { numbers_in, portrait }
import ../rules/face { Feature, Level, plain_face }

// A level that looked like its neighbor would cost the witness a step that they couldn't have seen.
test "every level of every feature is drawn differently" (face: Face) {
  for feature in Feature.all {
    var looks = Set<Text>()
    for level in 0..=6 { looks.add(look_of(face.adjusted(feature, Level(level)))) }
    expect looks.size == 7
  }
}

fn look_of(face: Face) -> Text {
  build = Build(face)
  [
    build.head(),
    build.hair(),
    build.mouth(),
    freckles(face),
    "{build.eye_radius} {build.brow_thickness} {build.nose_radius} {build.ear_radius}",
    "{hair_colors[face.level(:hair_color)]}",
  ].join(" ")
}

test "each level of a feature is drawn at its own size, and leaves the other parts alone"
    with test_tabs {
  set_time_limit(120s)
  tab = open_sliders(start_sketching())
  feature = each(Feature.all)
  for level in 0..=6 {
    slide(tab, feature.label, level)
    expect portrait(tab) == digits(plain_face.adjusted(feature, Level(level)))
  }
}

// Returns how much longer a path of curves is by way of its control points than without them.
fn kinkiness(path: [F64]) -> F64 {
  points = path.chunks(2).map(pair => (pair[0], pair[1]))
  ends = List.filled_by(points.size / 3 + 1, i => points[3 * i])
  length_of(points) / length_of(ends)
}

fn length_of(points: [(F64, F64)]) -> F64 {
  var length = 0.0
  for i in 1..points.size {
    length += (points[i].0 - points[i - 1].0).hypot(points[i].1 - points[i - 1].1)
  }

  length
}

fn darkness(style: Str) -> F64 {
  hex = style.cut('#').1 else panic("the style has a color")
  channels = [0, 2, 4].map(at => F64(hex[at..at + 2].parse_digits(16) else panic("it's in hex")))
  255.0 - (0.3 * channels[0] + 0.59 * channels[1] + 0.11 * channels[2])
}

// Measures the portrait for the quality that a slider's high word names. Sizes are taken from the
// screen, so that the style sheets count too.
fn how(tab: BrowserTab, word: Str) -> F64 {
  match word {
    "long" => tab.bounding_box(css(".easel .hair")).height
    "dark" => darkness(tab.attribute(css(".easel .figure"), "style") else "")
    "curly" => kinkiness(numbers_in(tab, ".easel .hair", "d"))
    "round" => tab.bounding_box(css(".easel .head")).width
    "huge" => tab.bounding_box(css(".easel .left .eye")).width
    "bushy" => numbers_in(tab, ".easel .left .brow", "stroke-width")[0]
    "big" => tab.bounding_box(css(".easel .nose")).width
    "wide" => tab.bounding_box(css(".easel .mouth")).width
    "large" => tab.bounding_box(css(".easel .left .ear")).width
    "lots" => F64(numbers_in(tab, ".easel .left .freckles", "d").size)
    else => panic("no scale ends in {word}")
  }
}

test "each step along a slider makes the portrait more like the word at its end" with test_tabs {
  set_time_limit(120s)
  tab = open_sliders(start_sketching())
  expect tab.texts(css(".slider small:first-of-type"))
    == ["cropped", "fair", "straight", "narrow", "beady", "thin", "button", "tiny", "small", "none"]

  high_words = tab.texts(css(".slider small:last-of-type"))
  for i, label in tab.texts(css(".slider > label")) {
    var measures = List<F64>()
    for level in 0..=6 {
      slide(tab, label, level)
      measures.push(how(tab, high_words[i]))
    }

    for level in 1..=6 { expect measures[level] > measures[level - 1] }
  }
}
