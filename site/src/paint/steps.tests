// What it takes for a step along a feature's scale to be seen.
import ../helpers/notation { portrait_of, with_mark }
import ../helpers/playing { draw, slide }
import ../rules/face { Feature }
import ./camera { Camera, Picture }
import ./sheets { portraits }

// What a step is looked for in.
pub type Setting = small_sketch | awkward_hair | beside_blanks | starting_face

// How much of the picture a step has to change. The first row that fits counts.
table least_percent(setting: Setting, feature: Feature) -> F64 {
  // A step of length can be seen if it changes 2% of a sharp picture. In a small one the edges
  // blur, and the same step changes nearly 3%.
  :small_sketch  | _               => 3.0

  // The darkest hair hides the outline of whatever it touches, and cropped hair is a small patch.
  :awkward_hair  | :hair_color     => 2.0
  :awkward_hair  | :curls or :eyes => 1.2
  :awkward_hair  | :ears           => 0.4
  :awkward_hair  | _               => 0.3

  // Hair of no length is just a cap, which has about half of the starting face's color to change.
  :beside_blanks | :hair_color     => 5.0

  // These are about three quarters of what the drawing does to the starting face, so a part that's
  // missing, faint or stuck at one size falls short.
  _              | :hair_length    => 2.0
  _              | :hair_color     => 10.0
  _              | :curls          => 4.0
  _              | :head           => 8.0
  _              | :eyes           => 0.75
  _              | :eyebrows       => 0.2
  _              | :nose           => 0.17
  _              | :mouth          => 0.28
  _              | :ears           => 0.7
  _              | :freckles       => 0.03
}

// A picture for each level of one feature, from 0 up, with the others as in `base`.
pub data Scale { base: Text, feature: Feature, pictures: List<Picture> }

pub fn Scale.face_at(self, level: Int) -> Text { with_mark(@base, @feature, "{level}") }

// Returns the portraits that look too like the one a step below them.
pub fn faint_steps(scales: [Scale], setting: Setting) -> List<Text> {
  var faint = List<Text>()
  for scale in scales {
    for level in 1..scale.pictures.size {
      changed = scale.pictures[level].percent_changed(scale.pictures[level - 1])
      if changed < least_percent(setting, scale.feature) { faint.push(scale.face_at(level)) }
    }
  }

  faint
}

pub fn at_each_level(base: Str, feature: Feature) -> List<Text> {
  List.filled_by(7, level => with_mark(base, feature, "{level}"))
}

// Paints a scale for each base, all on one sheet.
pub fn scales_on_sheet(
  bases: [Text],
  feature: Feature,
  pixel_ratio: Int,
  size: Int,
) -> List<Scale> {
  texts = bases.flat_map(base => at_each_level(base, feature))
  pictures = portraits(texts.map(portrait_of), pixel_ratio, size)
  List.filled_by(bases.size, i => Scale {
    base: bases[i],
    feature,
    pictures: pictures[7 * i..7 * i + 7],
  })
}

// Draws `base`, and then moves one slider through its first `count` levels.
pub fn scale_on_easel(camera: Camera, base: Str, feature: Feature, count: Int = 7) -> Scale {
  draw(camera.tab, base)
  pictures = List.filled_by(count, level => {
    slide(camera.tab, feature.label, level)
    camera.picture(".easel .face")
  })

  Scale { base, feature, pictures }
}
